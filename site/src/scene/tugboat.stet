// The tug: a ball of something very heavy, in a yellow frame with an engine on each arm.
import gpu
import graphics { RenderPass }
import shading {
  Quad, Rgb, Rgba, Vec2, fract, gray, rgb, saturate, sin, smoothstep, transparent, vec2,
}
import ../space/flight { Flight }
import ./marks { Line, Marks, Ring, Spot }
import ./paint { Exposure, limb }

const frame_color: Rgb = rgb(1, 0.62, 0.03)
const field_color: Rgb = rgb(0.2, 0.75, 1)

// `back` points away from what it's towing.
data Pose { at: Vec2, back: Vec2 }

fn Pose.of(flight: Flight) -> Pose {
  Pose { at: flight.tug.at, back: flight.tow()?.bearing else vec2(0, -1) }
}

pub fn draw(edit pass: RenderPass, flight: Flight, exposure: Exposure) {
  pass.draw_quads(
    gpu.Buffer.of([Pose.of(flight)]),
    :premultiplied,
    pose => Quad.square(pose.at, 4),
    (pixel, pose) => {
      offset = pixel.position_2d() - pose.at
      hull_at(vec2(offset.cross(pose.back).abs(), offset.dot(pose.back)), exposure)
    },
  )
}

// The tug is the same on both sides, so x is the distance from its middle line.
fn hull_at(at: Vec2, exposure: Exposure) -> Rgba {
  arm = limb(at, vec2(0, 0.3), vec2(2.1, 0.6), 0.28, 0.18)
  engine = limb(at, vec2(2, 0.9), vec2(2.55, -0.1), 0.3, 0.48)
  cabin = limb(at, vec2(0, 0.8), vec2(0, 1.8), 0.85, 0.6)
  frame = at.length() - 1.3
  core = rgb(0.01, 0.01, 0.04) + field_color * (smoothstep(0.3, 0.8, at.length()).powi(2) * 2.2)

  var color = transparent
  exposure.lay(edit color, min(min(arm, engine), min(cabin, frame)) - 0.12, gray(0.01))
  exposure.lay(edit color, arm, gray(0.3))
  exposure.lay(edit color, engine, if at.y < 0.15 { rgb(0.85, 0.18, 0.06) } else { gray(0.85) })
  exposure.lay(edit color, cabin, gray(0.85))
  exposure.lay(edit color, (at - vec2(0, 1.8)).length() - 0.32, rgb(0.02, 0.2, 0.5))
  exposure.lay(edit color, frame, frame_color)
  exposure.lay(edit color, frame + 0.55, core)
  color
}

pub fn add_marks(edit marks: Marks, flight: Flight) {
  add_exhaust(edit marks, flight)
  add_brackets(edit marks, flight)
  tug = flight.tug
  if tug.is_docked() { return }

  // Ripples fall inward, and a thread to each stone is as bright as the pull on it is strong.
  for k in 0..3 {
    fallen = fract(flight.time() * 0.45 + F32(k) / 3)
    marks.rings.push(Ring {
      at: tug.at,
      radius: 9 - fallen * 8,
      color: field_color * (fallen.powi(2) * 0.22),
    })
  }

  for stone in flight.stones {
    strength = saturate(tug.pull_at(stone.at).length() * 6).powi(3)
    marks.lines.push(Line { from: tug.at, to: stone.at, color: field_color * (strength * 0.05) })
  }
}

// Brackets in the tug's own yellow mark its clump. They're dim while its order is only being kept.
fn add_brackets(edit marks: Marks, flight: Flight) {
  clump = flight.order?.clump else return
  bulk = flight.track_of(clump)?.bulk else panic("the tug's clump is in flight")
  color = frame_color * if flight.tow() is none { 0.3 } else { 1.4 }
  for corner in [vec2(-1, -1), vec2(1, -1), vec2(-1, 1), vec2(1, 1)] {
    at = bulk.at + corner * (bulk.radius + 1)
    for along in [vec2(corner.x, 0), vec2(0, corner.y)] {
      marks.lines.push(Line { from: at, to: at - along * (1 + bulk.radius / 5), color, width: 2 })
    }
  }
}

// The engines are splayed, so that their exhaust misses the stones.
fn add_exhaust(edit marks: Marks, flight: Flight) {
  pose = Pose.of(flight)
  effort = saturate(flight.stones.sum(stone => flight.tug.pull_at(stone.at).length()) / 25)
  for side in [F32(-1), 1] {
    out = pose.back.perpendicular() * side
    length = (1.2 + effort * 6) * (1 + 0.12 * sin(flight.time() * 43 + side))
    marks.spots.push(Spot {
      at: pose.at + out * 2.4 + pose.back * 0.2,
      radius: 0.9,
      color: rgb(1, 1.7, 3),
      tail: (out * 0.55 - pose.back * 0.83) * length,
    })
  }
}
