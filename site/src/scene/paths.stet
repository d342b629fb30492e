// The trail behind each clump, and the forecast ahead of it.
import shading { Rgb, Vec2, fract, rgb, sin, smoothstep, sqrt }
import ../space/forecast { Outlook }
import ../space/sky { planet_radius }
import ../space/tracks { Track }
import ../world { World }
import ./marks { Line, Marks, Ring }
import ./paint { clump_color, tide_color }

table outlook_color(outlook: Outlook) -> Rgb {
  :hits                 => rgb(1.1, 0.07, 0.05)
  :grazes               => rgb(1.1, 0.42, 0.03)
  :hits_moon or :orbits => tide_color
  :misses               => rgb(0.1, 0.9, 0.35)
}

pub fn add_marks(edit marks: Marks, world: World) {
  for clump, trail in world.trails.of_clump { add_trail(edit marks, trail, clump_color(clump)) }
  for track in world.flight.tracks {
    // A path for every loose stone would be a tangle, so only the dangerous ones get theirs.
    if track.clump is none and not track.forecast.outlook.is_threat() { continue }
    add_forecast(edit marks, track, world.flight.time())
    add_target(edit marks, track, world.flight.time())
  }
}

fn add_trail(edit marks: Marks, trail: [Vec2], color: Rgb) {
  for k in 1..trail.size {
    freshness = smoothstep(200, 0, F32(trail.size - k))
    marks.lines.push(Line {
      from: trail[k - 1],
      to: trail[k],
      color: color * (0.03 + freshness * 0.17),
      width: 1.3,
    })
  }
}

// Pulses run along the path, which is wider for a larger clump.
fn add_forecast(edit marks: Marks, track: Track, time: F32) {
  path = track.forecast.path
  weight = sqrt(F32(track.stone_count)) / 13
  color = outlook_color(track.forecast.outlook) * (0.25 + weight * 0.75)
  trails_off = track.forecast.outlook is not :hits | :hits_moon
  for k in 1..path.size {
    pulse = 0.7 + 0.3 * sin(F32(k) * 0.45 - time * 4)
    fade = if trails_off { smoothstep(0, 40, F32(path.size - k)) } else { 1 }
    marks.lines.push(Line {
      from: path[k - 1],
      to: path[k],
      color: color * (pulse * fade),
      width: 1 + weight * 1.4,
    })
  }
}

// A hit gets a throbbing ring. A near miss gets the clump's outline, where it will be nearest.
fn add_target(edit marks: Marks, track: Track, time: F32) {
  forecast = track.forecast
  color = outlook_color(forecast.outlook)
  nearest = forecast.path.min_by(point => point.length()) else return
  if forecast.outlook == :hits {
    throb = fract(time * 0.8)
    at = nearest.normalize_or_zero() * planet_radius
    marks.rings.push(Ring {
      at,
      radius: 0.5 + track.bulk.radius * throb,
      color: color * (1.5 * (1 - throb)),
      width: 2,
    })
  } else if forecast.outlook != :hits_moon and forecast.clearance < 20 {
    remoteness = smoothstep(4, 20, (nearest - track.bulk.at).length())
    marks.rings.push(Ring {
      at: nearest,
      radius: track.bulk.radius,
      color: color * (remoteness * 0.7),
      width: 1.4,
      dashes: 16,
    })
  }
}
