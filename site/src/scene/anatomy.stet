// The dinosaurs' shapes, as distances to their outlines. Each faces along x, stands on y = 0 with y
// running up, and is about three units from nose to tail.
import shading { Vec2, cos, direction, modulo, sin, vec2 }
import ../life/herd { Dinosaur }
import ./paint { limb }

// `trim` is the horns, plates or teeth. `heart` is the middle of the body.
pub data Figure { hide: F32, trim: F32 = 9, eye: Vec2, heart: Vec2 }

pub fn figure(at: Vec2, dinosaur: Dinosaur, time: F32) -> Figure {
  gait = direction(dinosaur.stride) * min(dinosaur.speed.abs() * 0.35, 0.2)
  wag = sin(time * 2 + dinosaur.size * 50) * 0.08 + dinosaur.joy * 0.25
  match dinosaur.species {
    :sauropod => sauropod(at, gait, wag, dinosaur.gaze)
    :tyrannosaur => tyrannosaur(at, gait, wag, dinosaur.gaze)
    :triceratops => triceratops(at, gait, wag, dinosaur.gaze)
    :stegosaur => stegosaur(at, gait, wag, dinosaur.gaze)
    :pterosaur => pterosaur(at, sin(dinosaur.stride * 0.45))
  }
}

// Joins two shapes, and fills in the crease between them.
fn weld(a: F32, b: F32) -> F32 { min(a, b) - max(0.14 - (a - b).abs(), 0).powi(2) * 1.8 }

// Two legs that hang from one hip, and step in turn.
fn legs(at: Vec2, hip: Vec2, gait: Vec2, radius: F32) -> F32 {
  near = limb(at, hip, vec2(hip.x + 0.07 + gait.x, 0.05 + max(-gait.y, 0) * 0.6), radius, 0.08)
  far = limb(at, hip, vec2(hip.x - 0.07 - gait.x, 0.05 + max(gait.y, 0) * 0.6), radius, 0.08)
  min(near, far)
}

fn four_legged(at: Vec2, height: F32, gait: Vec2, tail_tip: Vec2) -> F32 {
  (hip, shoulder) = (vec2(-0.32, height), vec2(0.3, height))
  trunk = limb(at, vec2(-0.18, height), vec2(0.18, height), 0.36, 0.35)
  feet = min(legs(at, hip, gait, 0.15), legs(at, shoulder, gait * -1, 0.12))
  weld(weld(trunk, limb(at, hip, tail_tip, 0.24, 0.02)), feet)
}

fn sauropod(at: Vec2, gait: Vec2, wag: F32, gaze: F32) -> Figure {
  bend = vec2(0.85, 0.95).mix(vec2(0.68, 1.3), gaze)
  head = bend + direction(gaze * 2.2 - 0.75) * 0.68
  neck = min(limb(at, vec2(0.3, 0.78), bend, 0.24, 0.13), limb(at, bend, head, 0.13, 0.09))
  skull = limb(at, head, head + vec2(0.2, -0.03), 0.15, 0.1)
  body = four_legged(at, 0.72, gait, vec2(-1.55, 0.6 + wag))
  Figure { hide: weld(body, weld(neck, skull)), eye: head + 0.04, heart: vec2(0, 0.72) }
}

fn tyrannosaur(at: Vec2, gait: Vec2, wag: F32, gaze: F32) -> Figure {
  (hip, head) = (vec2(-0.1, 0.72), vec2(0.66, 0.95).mix(vec2(0.5, 1.35), gaze))
  trunk = weld(limb(at, hip, head, 0.34, 0.17), limb(at, hip, vec2(-1.3, 0.75 + wag), 0.28, 0.02))
  skull = limb(at, head, head + vec2(0.42, 0.04), 0.24, 0.15)
  jaw = limb(at, head - vec2(0, 0.14), head + vec2(0.42, -0.2 - gaze * 0.14), 0.12, 0.05)
  arm = limb(at, vec2(0.25, 0.78), vec2(0.55, 0.66 + wag * 0.5), 0.06, 0.04)
  Figure {
    hide: min(weld(weld(trunk, skull), legs(at, hip, gait * 1.5, 0.22)), min(jaw, arm)),
    trim: limb(at, head - vec2(0, 0.12), head + vec2(0.46, -0.11), 0.06, 0.05)
      + sin(at.x * 55) * 0.02,
    eye: head + vec2(0.06, 0.09),
    heart: vec2(0, 0.8),
  }
}

fn triceratops(at: Vec2, gait: Vec2, wag: F32, gaze: F32) -> Figure {
  head = vec2(0.72, 0.42 + gaze * 0.25)
  skull = limb(at, head, head + vec2(0.32, -0.12), 0.23, 0.11)
  frill = limb(at, head, head + vec2(-0.2, 0.42), 0.16, 0.21)
  brow_horn = limb(at, head + vec2(0.05, 0.15), head + vec2(0.52, 0.48), 0.08, 0.01)
  nose_horn = limb(at, head + vec2(0.3, -0.05), head + vec2(0.46, 0.18), 0.07, 0.01)
  Figure {
    hide: min(weld(four_legged(at, 0.55, gait, vec2(-1.1, 0.35 + wag)), skull), frill),
    trim: min(min(brow_horn, nose_horn), (at - head - vec2(-0.22, 0.46)).length() - 0.25),
    eye: head + vec2(0.09, 0.03),
    heart: vec2(0, 0.55),
  }
}

fn stegosaur(at: Vec2, gait: Vec2, wag: F32, gaze: F32) -> Figure {
  (head, tail_tip) = (vec2(0.88, 0.2 + gaze * 0.38), vec2(-1.25, 0.62 + wag))
  neck = min(
    limb(at, vec2(0.3, 0.55), head, 0.24, 0.1),
    limb(at, head, head + vec2(0.17, -0.03), 0.13, 0.08),
  )
  var plates = limb(at, tail_tip + vec2(0.12, 0), tail_tip + vec2(-0.04, 0.3), 0.05, 0.01)
  for k in 0..5 {
    outward = direction(0.95 + F32(k) * 0.34)
    root = vec2(0, -0.1) + outward * 1.02
    plates =
      min(plates, limb(at, root, root + outward * (0.2 + 0.16 * cos(F32(k - 2) * 0.7)), 0.16, 0.03))
  }

  Figure {
    hide: weld(four_legged(at, 0.58, gait, tail_tip), neck),
    trim: plates,
    eye: head + 0.03,
    heart: vec2(0, 0.58),
  }
}

fn pterosaur(from_ground: Vec2, flap: F32) -> Figure {
  heart = vec2(0, 2.2 - flap * 0.08)
  at = from_ground - heart
  (head, wrist) = (vec2(0.52, 0.14), vec2(0.05, flap * 0.36))
  trunk = weld(
    limb(at, vec2(-0.55, -0.05), vec2(0.1, 0), 0.02, 0.12),
    limb(at, vec2(0.1, 0), head, 0.06, 0.1),
  )
  wing = min(
    limb(at, vec2(-0.08, 0), wrist, 0.19, 0.14),
    limb(at, wrist, vec2(-0.4, flap * 0.85), 0.14, 0.01),
  )
  Figure {
    hide: min(min(trunk, wing), limb(at, head, head + vec2(-0.26, 0.24), 0.07, 0.02)),
    trim: limb(at, head, head + vec2(0.5, -0.1), 0.08, 0.01),
    eye: heart + head,
    heart,
  }
}

// A skull, and a row of ribs that arch out of the ground.
pub fn bones(at: Vec2) -> F32 {
  arch = (at - vec2(-0.1, -0.4)).length() - 0.95
  ribs = max((modulo(at.x + at.y * at.y * 0.4, 0.24) - 0.12).abs() - 0.04, arch)
  skull = limb(at, vec2(0.85, 0.18), vec2(1.2, 0.08), 0.2, 0.1)
  socket = (at - vec2(0.88, 0.21)).length() - 0.08
  max(min(min(arch.abs() - 0.05, ribs), max(skull, -socket)), -0.05 - at.y)
}
