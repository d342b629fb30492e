import ./space/encounters
import ./space/flight { Flight, step_seconds }
import ./viewport { below_narrow_sky }

test "a place in the window and a place in space convert both ways" {
  camera = Camera([], each(0.4, 1.0, 2.2))
  expect (camera.to_window(camera.to_space(vec2(0.2, 0.7))) - vec2(0.2, 0.7)).length() < 0.001
  expect camera.to_window(Vec2.zero()) == vec2(0.5, 0.5)
}

// These are about what the panels leave of a wide window, a phone, and a phone on its side.
const layouts: List<Viewport> = [
  Viewport {
    aspect: 1.78,
    short_side: 720,
    clear: Area { low: vec2(0.02, 0.18), high: vec2(0.98, 0.57) },
  },
  Viewport {
    aspect: 0.59,
    short_side: 390,
    clear: Area { low: vec2(0.08, 0.11), high: vec2(0.92, 0.86) },
  },
  Viewport {
    aspect: 2.16,
    short_side: 390,
    clear: Area { low: vec2(0.46, 0.33), high: vec2(0.96, 0.72) },
  },
]

fn Camera.shows_in(self, area: Area, at: Vec2, radius: F32) -> Bool {
  (low, high) = (@to_window(at - radius), @to_window(at + radius))
  area.low.x <= low.x and area.low.y <= low.y and high.x <= area.high.x and high.y <= area.high.y
}

fn after_three_seconds(layout: Int, at: Vec2) -> Camera {
  var camera = Camera([], layouts[layout].aspect)
  for _ in 0..180 {
    camera.follow([], Bulk { at, velocity: vec2(0, 0), radius: 5 }, layouts[layout], step_seconds)
  }

  camera
}

test "in three seconds, a chosen clump is in the clear with room beside it, as far as the limit" {
  at = vec2(each(-140.0, -60.0, 0.0, 140.0), each(-75.0, 0.0, 30.0, 75.0))
  layout = each(0..3)
  camera = after_three_seconds(layout, at)
  expect camera.shows_in(layouts[layout].clear, at, 15)
  expect camera.shows_in(whole_window, vec2(0, 0), 35)
}

test "the picture follows a chosen clump no farther than the limit" {
  layout = each(0..3)
  expect after_three_seconds(layout, vec2(-149, 120)) == after_three_seconds(layout, vec2(-140, 75))
}

test "each piece of a torn asteroid stays in the clear, from three seconds after it's chosen" {
  set_time_limit(240s)
  var flight = Flight(encounters.all[each(0..encounters.all.size)])
  flight.send_tug(flight.tracks[0].bulk.at + vec2(0, 11))

  // Each clump has a camera for each layout, which starts to follow it when it's born.
  var cameras = Map<(Int, Int), Camera>(), looks = 0
  while not flight.is_over {
    flight.step()
    for track in flight.tracks {
      clump = track.clump else continue
      has_had_time = flight.steps >= flight.census.clumps[clump].born * 6 + 180
      is_in_reach = track.bulk.at.x.abs() <= 140 and track.bulk.at.y.abs() <= 75
      for layout, viewport in layouts {
        edit camera = cameras.get_or_insert((clump, layout), Camera(flight.tracks, viewport.aspect))
        camera.follow(flight.tracks, track.bulk, viewport, step_seconds)
        if not has_had_time or not is_in_reach { continue }
        expect camera.shows_in(viewport.clear, track.bulk.at, track.bulk.radius)
        looks += 1
      }
    }
  }

  expect cameras.size > 3 and looks > 3000
}

// ## Small windows

// A phone on its side, in pixels.
data Phone { sky: Vec2, panels: List<Area>, viewport: Viewport }

fn Phone.new(width: F32, height: F32, tree_height: F32) -> Phone {
  (middle, bottom) = (width * 0.6, height - 90)
  top = bottom - tree_height
  panels: List<Area> = [
    Area { low: vec2(8, 8), high: vec2(width - 8, 70) },
    Area { low: vec2(middle - 8, bottom - 99), high: vec2(width - 8, bottom) },
    Area { low: vec2(8, top), high: vec2(middle - 16, bottom) },
    Area { low: vec2(8, top - 41), high: vec2(109, top - 5) },
  ]
  sky = vec2(width, height - F32(below_narrow_sky))
  Phone { sky, panels, viewport: Viewport(sky, sky, panels) }
}

// The tree has one row or several. In some of these, no gap has room for a name tag.
const phones: List<Phone> = [
  Phone(640, 280, 78),
  Phone(640, 280, 100),
  Phone(667, 310, 78),
  Phone(667, 310, 100),
  Phone(667, 375, 100),
  Phone(568, 255, 78),
]

fn Phone.planet_width(self, camera: Camera) -> F32 {
  (camera.to_window(vec2(15, 0)) - camera.to_window(vec2(-15, 0))).x * @sky.x
}

fn Phone.shows(self, camera: Camera, at: Vec2) -> Bool {
  pixel = camera.to_window(at) * @sky
  camera.shows_in(whole_window, at, 0)
    and not @panels.any(panel => pixel.max(panel.low).min(panel.high) == pixel)
}

test "whichever piece is chosen on a phone, it's under no panel, and the planet stays large enough" {
  set_time_limit(240s)
  var flight = Flight(encounters.all[each(0..encounters.all.size)])
  flight.send_tug(flight.tracks[0].bulk.at + vec2(0, 11))

  // Each phone has a camera with no choice. A copy of it starts to follow each clump at its birth.
  var unchosen = phones.map(phone => Camera(flight.tracks, phone.viewport.aspect))
  var cameras = Map<(Int, Int), Camera>(), looks = 0
  while not flight.is_over {
    flight.step()
    for i, phone in phones {
      before = copy unchosen[i]
      unchosen[i].follow(flight.tracks, none, phone.viewport, step_seconds)
      least = min(45, phone.planet_width(unchosen[i]))
      for track in flight.tracks {
        clump = track.clump else continue
        edit camera = cameras.get_or_insert((clump, i), before)
        camera.follow(flight.tracks, track.bulk, phone.viewport, step_seconds)
        expect phone.planet_width(camera) >= least - 0.001

        has_had_time = flight.steps >= flight.census.clumps[clump].born * 6 + 180
        if not has_had_time or track.bulk.at.x.abs() > 140 or track.bulk.at.y.abs() > 75 {
          continue
        }

        expect phone.shows(camera, track.bulk.at)
        looks += 1
      }
    }
  }

  expect looks > 6000
}

test "the limit leaves a picture alone if its planet is 45 pixels wide without it" {
  phone = Phone(667, F32(each(310, 375, 400, 450)), 78)
  bulk = Bulk {
    at: vec2(each(-140.0, -60.0, 30.0), each(-40.0, 0.0)),
    velocity: vec2(0, 0),
    radius: 5,
  }

  huge = Viewport { ..phone.viewport, short_side: 10_000 }
  var limited = Camera([], phone.viewport.aspect), unlimited = Camera([], huge.aspect)
  for _ in 0..600 {
    limited.follow([], bulk, phone.viewport, step_seconds)
    unlimited.follow([], bulk, huge, step_seconds)
  }

  if phone.planet_width(unlimited) >= 45 {
    expect limited.picture() == unlimited.picture()
  } else {
    expect (phone.planet_width(limited) - 45).abs() < 0.01
  }
}
