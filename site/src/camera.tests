import ./space/encounters
import ./space/flight { Flight, step_seconds }

test "a place in the window and a place in space convert both ways" {
  var camera = Camera([])
  camera.aspect = each(0.4, 1.0, 2.2)
  expect (camera.to_window(camera.to_space(vec2(0.2, 0.7))) - vec2(0.2, 0.7)).length() < 0.001
  expect camera.to_window(Vec2.zero()) == vec2(0.5, 0.5)
}

// These are about what the panels leave of a wide window, a phone, and a phone on its side.
const layouts: List<(F32, Area)> = [
  (1.78, Area { low: vec2(0.02, 0.18), high: vec2(0.98, 0.57) }),
  (0.59, Area { low: vec2(0.08, 0.11), high: vec2(0.92, 0.86) }),
  (2.16, Area { low: vec2(0.46, 0.33), high: vec2(0.96, 0.72) }),
]

fn camera_for(tracks: [Track], layout: Int) -> Camera {
  Camera { ..Camera(tracks), aspect: layouts[layout].0, clear: layouts[layout].1 }
}

fn Camera.shows_in(self, area: Area, at: Vec2, radius: F32) -> Bool {
  (low, high) = (@to_window(at - radius), @to_window(at + radius))
  area.low.x <= low.x and area.low.y <= low.y and high.x <= area.high.x and high.y <= area.high.y
}

fn after_three_seconds(layout: Int, at: Vec2) -> Camera {
  var camera = camera_for([], layout)
  for _ in 0..180 {
    camera.follow([], Bulk { at, velocity: vec2(0, 0), radius: 5 }, step_seconds)
  }

  camera
}

test "in three seconds, a chosen clump is in the clear with room beside it, as far as the limit" {
  at = vec2(each(-140.0, -60.0, 0.0, 140.0), each(-75.0, 0.0, 30.0, 75.0))
  camera = after_three_seconds(each(0..3), at)
  expect camera.shows_in(camera.clear, at, 15)
  expect camera.shows_in(whole_window, vec2(0, 0), 35)
}

test "the picture follows a chosen clump no farther than the limit" {
  layout = each(0..3)
  expect after_three_seconds(layout, vec2(-149, 120)) == after_three_seconds(layout, vec2(-140, 75))
}

test "each piece of a torn asteroid stays in the clear, from three seconds after it's chosen" {
  set_time_limit(240s)
  var flight = Flight(encounters.all[each(0..encounters.all.size)])
  flight.send_tug(flight.tracks[0].bulk.at + vec2(0, 11))

  // Each clump has a camera for each layout, which starts to follow it when it's born.
  var cameras = Map<(Int, Int), Camera>(), looks = 0
  while not flight.is_over {
    flight.step()
    for track in flight.tracks {
      clump = track.clump else continue
      has_had_time = flight.steps >= flight.census.clumps[clump].born * 6 + 180
      is_in_reach = track.bulk.at.x.abs() <= 140 and track.bulk.at.y.abs() <= 75
      for layout in 0..3 {
        edit camera = cameras.get_or_insert((clump, layout), camera_for(flight.tracks, layout))
        camera.follow(flight.tracks, track.bulk, step_seconds)
        if not has_had_time or not is_in_reach { continue }
        expect camera.shows_in(camera.clear, track.bulk.at, track.bulk.radius)
        looks += 1
      }
    }
  }

  expect cameras.size > 3 and looks > 3000
}
