// The asteroids that come, one after another, and the skies that they come through.
import shading { Vec2, vec2 }
import ./heap { Stone }
import ./sky { Moon }

pub const stone_count = 180

// The asteroid starts at `from`, and turns by `spin` radians a second.
pub data Encounter {
  title: Text,
  advice: Text,
  from: Vec2,
  velocity: Vec2,
  spin: F32,
  moons: List<Moon>,
  can_stay_whole: Bool = true,
}

pub const all: List<Encounter> = [
  Encounter {
    title: "A new star",
    advice: "Tow from the side, about one asteroid's width away. A small nudge now is a wide miss later.",
    from: vec2(-112, -14),
    velocity: vec2(2.3, 0.05),
    spin: 0.03,
    moons: [Moon { orbit: 42, phase: 1.2, radius: 3 }],
  },
  Encounter {
    title: "The moon's toll",
    advice: "A moon will be waiting on one side. Inside its dashed ring, the tide tears heaps apart.",
    from: vec2(-112, 10),
    velocity: vec2(2.4, 0.08),
    spin: -0.02,
    moons: [Moon { orbit: 40, phase: 3.2, radius: 4 }],
  },
  Encounter {
    title: "Spinning top",
    advice: "This one spins so fast that it barely holds together. Keep your distance.",
    from: vec2(-122, -4),
    velocity: vec2(2.1, -0.12),
    spin: 0.065,
    moons: [Moon { orbit: 46, phase: -1.6, radius: 2.5 }],
  },
  Encounter {
    title: "Short notice",
    advice: "It's fast, and it's close. Pick the nearer edge of the planet, and start at once.",
    from: vec2(-100, 22),
    velocity: vec2(3.6, -0.09),
    spin: 0.02,
    moons: [Moon { orbit: 34, phase: -1.6, radius: 3 }],
  },
  Encounter {
    title: "String of pearls",
    advice: "The moon is about to tear this one apart. Save your fuel for the pieces with red paths.",
    from: vec2(-118, -10),
    velocity: vec2(2.5, 1.1),
    spin: 0.04,
    moons: [Moon { orbit: 92, phase: 3.22, radius: 4 }],
    can_stay_whole: false,
  },
  Encounter {
    title: "Three sisters",
    advice: "Each moon bends the path. Watch the forecast, and let go as soon as it's green.",
    from: vec2(-120, 0),
    velocity: vec2(2.5, -0.2),
    spin: -0.03,
    moons: [
      Moon { orbit: 32, phase: -1.2, radius: 2.2 },
      Moon { orbit: 46, phase: 1.3, radius: 3 },
      Moon { orbit: 64, phase: 3.5, radius: 3.4 },
    ],
  },
]

pub fn Encounter.asteroid(self) -> List<Stone> {
  claim result.size == 180 and every id, stone in result { stone.id == id }

  var stones = heap.pile_up(stone_count, @title.size)
  for edit stone in stones {
    stone.velocity = @velocity + stone.at.perpendicular() * @spin
    stone.spin = @spin
    stone.at += @from
  }

  stones
}
