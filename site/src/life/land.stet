// The ground around the planet's rim, and the harm that falling stones do to it. A longitude is an
// angle in radians, which turns with the planet.
import math { pi, tau }
import shading { Vec2, direction, modulo, smoothstep }
import ../space/sky { planet_turn }

pub const plot_count = 72

// `char` and `heat` run from 0 to 1. Heat fades, and char doesn't.
pub data Plot { longitude: F32, char: F32 = 0, heat: F32 = 0 }

pub type Land { pub readonly plots: List<Plot>, pub readonly strikes: Int = 0 }

pub fn Land.new() -> Land {
  Land {
    plots: List.filled_by(plot_count, k => Plot { longitude: F32(k) * tau / F32(plot_count) }),
  }
}

pub fn longitude_under(at: Vec2, time: F32) -> F32 { at.y.atan2(at.x) - planet_turn(time) }

// Which way is up, in space, for someone standing there.
pub fn zenith(longitude: F32, time: F32) -> Vec2 { direction(longitude + planet_turn(time)) }

// The short way round from one longitude to another, which is negative if it goes backward.
pub fn arc(from: F32, to: F32) -> F32 { modulo(to - from + pi, tau) - pi }

// Returns how far the fire reaches on each side. Each stone's goes farther than the last one's, so
// that one stone burns a grove, and the whole asteroid burns the world.
pub fn Land.strike(edit self, longitude: F32) -> F32 {
  @strikes += 1
  reach = 0.11 + F32(@strikes) * 0.018
  for edit plot in @plots {
    nearness = smoothstep(reach * 1.3, 0, arc(plot.longitude, longitude).abs())
    plot.char = max(plot.char, min(nearness * 4, 1))
    plot.heat = max(plot.heat, nearness)
  }

  reach
}

pub fn Land.cool(edit self, seconds: F32) {
  for edit plot in @plots { plot.heat *= 1 - seconds * 0.06 }
}
