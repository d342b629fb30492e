// The planet, its moons and their gravity. The planet stays at the origin. Times are in seconds,
// and a mass is given as the pull that it has from one unit away.
import shading { Vec2, direction, sqrt }

pub const planet_radius: F32 = 15
pub const planet_mass: F32 = 70

// How far the planet has turned, in radians.
pub fn planet_turn(time: F32) -> F32 { time * 0.035 }

// Moons are far denser than the planet, which is why their tides are the dangerous ones.
const moon_density: F32 = 2.6

// The pull of a unit mass that's `offset` away, and is spread over a radius of about `softness`.
pub fn attraction(offset: Vec2, softness: F32) -> Vec2 {
  squared = offset.length_squared() + softness * softness
  offset / (squared * sqrt(squared))
}

// A moon keeps to a circle of radius `orbit`. `phase` is its angle when the encounter begins.
pub data Moon { orbit: F32, phase: F32, radius: F32 }

pub fn Moon.mass(self) -> F32 { moon_density * @radius * @radius }

pub fn Moon.at(self, time: F32) -> Vec2 {
  direction(@phase + time * sqrt(planet_mass / @orbit.powi(3))) * @orbit
}

pub type Ground = planet | moon

// The planet or a moon, at one moment.
pub data Body { ground: Ground, at: Vec2, radius: F32, mass: F32 }

// A heap whose center comes about this near to a moon is likely to be pulled apart.
pub fn Body.tidal_reach(self) -> F32 { @radius * 4 }

// Where everything is at one moment.
pub data Sky { bodies: List<Body> }

pub fn Sky.new(moons: [Moon], time: F32) -> Sky {
  var bodies: List<Body> = [
    Body { ground: :planet, at: Vec2.zero(), radius: planet_radius, mass: planet_mass },
  ]
  for moon in moons {
    bodies.push(Body { ground: :moon, at: moon.at(time), radius: moon.radius, mass: moon.mass() })
  }

  Sky { bodies }
}

pub fn Sky.pull_at(self, at: Vec2) -> Vec2 {
  var pull = Vec2.zero()
  for body in @bodies { pull += attraction(body.at - at, 1) * body.mass }
  pull
}

// The body that a circle is touching, if there is one.
pub fn Sky.body_touching(self, at: Vec2, radius: F32) -> Body? {
  @bodies.first_where(body => (body.at - at).length() < body.radius + radius)
}

pub fn Sky.is_in_tide(self, at: Vec2) -> Bool {
  @bodies.any(body => body.ground == :moon and (body.at - at).length() < body.tidal_reach())
}

// Things that leave at escape speed are counted as gone from this far out.
const escape_distance: F32 = 56

// Anything that gets this far away is gone, however slowly it's moving.
const edge_distance: F32 = 150

pub fn has_escaped(at: Vec2, velocity: Vec2) -> Bool {
  distance = at.length()
  is_unbound = velocity.length_squared() * distance > 2 * planet_mass
  distance > edge_distance or (distance > escape_distance and is_unbound and at.dot(velocity) > 0)
}
