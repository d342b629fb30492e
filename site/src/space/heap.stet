// The stones, and the forces between them. Nothing holds a heap together but its own gravity.
import shading { Vec2, direction, random, sqrt }
import ../rules/grouping { Grouping }

// Every stone weighs the same, so a count of stones is also a weight.
const stone_mass: F32 = 0.0048

// Stones are lumpy, so near ones pull on each other harder than two points would. That's what makes
// a stretched heap bead into clumps, where it would otherwise thin into dust.
const lumpiness: F32 = 8

const stiffness: F32 = 260
const bounce_damping: F32 = 7
const friction: F32 = 0.5

// Two stones count as touching if the gap between them is less than this.
const touching_gap: F32 = 0.55

// Turning by this much each time packs stones evenly, like the seeds of a sunflower.
const golden_angle: F32 = 2.39996

// `id` is the stone's number in the census. `spin` is in radians a second.
pub data Stone { id: Size, at: Vec2, velocity: Vec2, radius: F32, angle: F32 = 0, spin: F32 = 0 }

// A round heap, at rest at the origin.
pub fn pile_up(stone_count: Size, seed: Int) -> List<Stone> {
  claim result.size == stone_count and every id, stone in result { stone.id == id }

  var stones = List.filled_by(stone_count, id => Stone {
    id,
    at: direction(F32(id) * golden_angle) * (0.48 * sqrt(F32(id) + 0.5)),
    velocity: Vec2.zero(),
    radius: 0.32 + 0.42 * random(seed *% 1000 +% id).powi(3),
  })

  // The stones shoulder each other into place. They're stopped each time, or the heap would burst.
  for _ in 0..200 {
    interact(edit stones, 0.035)
    for edit stone in stones {
      stone.at += replace(edit stone.velocity, Vec2.zero()) * 0.035
    }
  }

  stones
}

// Changes the stones' velocities by their pull on each other, and their jostling.
pub fn interact(edit stones: [Stone], seconds: F32) {
  claim every i, stone in stones { stone.id == (old stones)[i].id }

  var forces = List.filled(stones.size, Vec2.zero())
  for i, stone in stones {
    var total = Vec2.zero()
    for j in 0..i {
      force = stone.force_from(stones[j])
      total += force
      forces[j] -= force
    }

    forces[i] += total
  }

  for i, force in forces { stones[i].velocity += force * seconds }
}

inline fn Stone.force_from(self, other: Stone) -> Vec2 {
  offset = other.at - @at
  distance = max(offset.length(), 0.001)
  reach = @radius + other.radius
  if distance >= reach { return offset * (gravity(distance) / distance) }

  // Stones that overlap push apart like a damped spring, and drag on each other as they slide.
  (toward, relative) = (offset / distance, other.velocity - @velocity)
  push = (reach - distance) * stiffness - relative.dot(toward) * bounce_damping
  toward * (gravity(reach) - max(push, 0)) + relative * friction
}

inline fn gravity(distance: F32) -> F32 {
  nearness = 1 / (distance * distance)
  stone_mass * nearness * (1 + lumpiness * nearness)
}

pub fn Stone.coast(edit self, seconds: F32) {
  @at += @velocity * seconds
  @angle += @spin * seconds
}

// Groups the stones that touch, directly or through others. A stone that isn't listed is alone.
pub fn survey(stones: [Stone], stone_count: Size) -> Grouping {
  var touching = Grouping.scattered(stone_count)
  for i, stone in stones {
    for other in stones[..i] {
      reach = stone.radius + other.radius + touching_gap
      if (other.at - stone.at).length_squared() < reach * reach {
        touching.join(other.id, stone.id)
      }
    }
  }

  touching
}

// Some stones, taken as one thing: their center of mass, and the circle there that holds them all.
pub data Bulk { at: Vec2, velocity: Vec2, radius: F32 }

pub fn Bulk.of(stones: [Stone]) -> Bulk {
  require not stones.is_empty()

  share = 1 / F32(stones.size)
  var at = Vec2.zero(), velocity = Vec2.zero()
  for stone in stones {
    at += stone.at * share
    velocity += stone.velocity * share
  }

  radius = stones.map(stone => (stone.at - at).length() + stone.radius).max()
    else panic("there are stones")
  Bulk { at, velocity, radius }
}
