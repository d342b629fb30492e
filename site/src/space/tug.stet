// The tug. It never touches a stone, and tows them by its weight alone.
import shading { Vec2, vec2 }
import ../rules/fuel { Fuel, full_tank }
import ./sky { attraction, planet_radius }

// It weighs far more than the whole asteroid.
const mass: F32 = 14
const softness: F32 = 2.5
const top_speed: F32 = 70

// A full tank can change the stones' speeds by about this much, added up over all of them.
const speed_change_a_tank: F32 = 215

// Where it waits, just over the planet's north pole.
pub const dock: Vec2 = vec2(0, -planet_radius - 9)

pub data Tug { at: Vec2 = dock, velocity: Vec2 = Vec2.zero(), fuel: Fuel = Fuel() }

fn is_at_dock(at: Vec2) -> Bool { (at - dock).length() < 1 }

pub fn Tug.is_docked(self) -> Bool { is_at_dock(@at) }

// A tug that's only passing through, or is about to leave, isn't resting.
pub fn Tug.rests_at_dock(self, goal: Vec2, drift: Vec2) -> Bool {
  @is_docked() and is_at_dock(goal) and drift == Vec2.zero()
}

// At the dock, its weight is counted as part of the planet's.
pub fn Tug.pull_at(self, at: Vec2) -> Vec2 {
  if @is_docked() { Vec2.zero() } else { attraction(@at - at, softness) * mass }
}

// Returns the change in a stone's velocity. The stone pulls back just as hard, so the tug burns
// fuel to hold its place, and its engines waste more the harder they work.
pub fn Tug.pull_for(edit self, stone_at: Vec2, seconds: F32) -> Vec2 {
  pull = @pull_at(stone_at)
  effort = pull.length()
  tanks = effort * (1 + effort * 0.25) * seconds / speed_change_a_tank
  @fuel.burn((tanks * F32(full_tank)).round().to_int() else panic("a pull is finite"))
  pull * seconds
}

// Closes in on a goal that is itself moving at `drift`.
pub fn Tug.fly(edit self, goal: Vec2, drift: Vec2, seconds: F32) {
  offset = goal - @at
  wanted = drift + offset.normalize_or_zero() * min(offset.length() * 4, top_speed)
  @velocity = @velocity.mix(wanted, seconds * 14)
  @at += @velocity * seconds
}
