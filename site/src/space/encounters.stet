// The asteroids that come, one after another, and the skies that they come through.
import shading { Vec2, vec2 }
import ./heap { Stone }
import ./sky { Moon }

pub const stone_count = 180

// The asteroid starts at `from`, and turns by `spin` radians a second.
pub data Encounter {
  title: Text,
  advice: Text,
  from: Vec2,
  velocity: Vec2,
  spin: F32,
  moons: List<Moon>,
}

pub const all: List<Encounter> = [
  Encounter {
    title: "A new star",
    advice: "Tow from the side, and be patient. A small nudge now is a wide miss later.",
    from: vec2(-112, -14),
    velocity: vec2(2.5, 0.3),
    spin: 0.03,
    moons: [Moon { orbit: 42, phase: 1.2, radius: 3 }],
  },
]

pub fn Encounter.asteroid(self) -> List<Stone> {
  var stones = heap.pile_up(stone_count, @title.size)
  for edit stone in stones {
    stone.velocity = @velocity + stone.at.perpendicular() * @spin
    stone.spin = @spin
    stone.at += @from
  }

  stones
}
