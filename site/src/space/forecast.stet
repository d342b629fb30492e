// Where something will go if it's left alone: the tug and the other stones aren't counted.
import shading { Vec2 }
import ./heap { Bulk }
import ./sky { Moon, Sky, has_escaped, planet_radius }

// The time between one point of a path and the next.
pub const stride_seconds: F32 = 0.25
const most_strides = 360

// The sky in the middle of each stride to come, which many forecasts can share.
pub type Almanac { skies: List<Sky> }

pub fn Almanac.new(moons: [Moon], now: F32) -> Almanac {
  Almanac {
    skies: List.filled_by(most_strides, k => Sky(moons, now + (F32(k) + 0.5) * stride_seconds)),
  }
}

pub type Outlook = hits | grazes | hits_moon | misses | orbits

pub fn Outlook.is_threat(self) -> Bool { self is :hits | :grazes }

// `clearance` is the narrowest gap to the planet. `meets_tide` says that the path comes within a
// moon's tidal reach.
pub data Forecast { path: List<Vec2>, outlook: Outlook, clearance: F32, meets_tide: Bool }

// How long it takes to reach the end of the path.
pub fn Forecast.seconds(self) -> F32 { F32(@path.size - 1) * stride_seconds }

// A path that doesn't hit grazes if it clears the planet by less than `margin`.
pub fn Almanac.forecast(self, bulk: Bulk, margin: F32 = 0) -> Forecast {
  var at = bulk.at, velocity = bulk.velocity, meets_tide = false
  var path: List<Vec2> = [at], ending: Outlook? = none
  for ahead in @skies {
    at += velocity * (stride_seconds / 2)
    velocity += ahead.pull_at(at) * stride_seconds
    at += velocity * (stride_seconds / 2)
    path.push(at)
    meets_tide = meets_tide or ahead.is_in_tide(at)
    ending = ending_at(ahead, at, velocity)
    if ending is not none { break }
  }

  nearest = path.map(point => point.length()).min() else panic("a path has a start")
  clearance = nearest - planet_radius - bulk.radius
  outlook: Outlook = if ending != :hits and clearance < margin {
    :grazes
  } else {
    ending else :orbits
  }

  Forecast { path, outlook, clearance, meets_tide }
}

fn ending_at(ahead: Sky, at: Vec2, velocity: Vec2) -> Outlook? {
  match ahead.body_touching(at, 0)?.ground {
    some(:planet) => :hits
    some(:moon) => :hits_moon
    none => if has_escaped(at, velocity) { :misses } else { none }
  }
}
