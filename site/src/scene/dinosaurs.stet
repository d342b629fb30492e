// Stands the dinosaurs on the planet's rim, and colors them in.
import gpu
import graphics { RenderPass }
import shading { Quad, Rgb, Rgba, Vec2, gray, rgb, sin, smoothstep, transparent, vec2 }
import ../life/herd { Dinosaur, Herd, Species }
import ../life/land { zenith }
import ../space/sky { planet_radius }
import ./anatomy
import ./paint { Exposure, daylight, on_rim, sunward }

const ivory: Rgb = rgb(0.95, 0.88, 0.68)

table hide_color(species: Species) -> Rgb {
  :sauropod    => rgb(0.36, 0.16, 0.72)
  :tyrannosaur => rgb(0.8, 0.12, 0.06)
  :triceratops => rgb(0.9, 0.42, 0.03)
  :stegosaur   => rgb(0.02, 0.42, 0.36)
  :pterosaur   => rgb(0.9, 0.26, 0.4)
}

pub fn draw(edit pass: RenderPass, herd: Herd, exposure: Exposure) {
  pass.draw_quads(
    gpu.Buffer.of(herd.dinosaurs),
    :premultiplied,
    dinosaur => Quad.square(
      zenith(dinosaur.longitude, exposure.time) * (planet_radius + dinosaur.size * 1.2),
      dinosaur.size * 2.3,
    ),
    (pixel, dinosaur) => color_at(pixel.position_2d(), dinosaur, exposure),
  )
}

fn color_at(in_space: Vec2, dinosaur: Dinosaur, exposure: Exposure) -> Rgba {
  up = zenith(dinosaur.longitude, exposure.time)
  at = on_rim(in_space, up) / dinosaur.size
  close_up = Exposure { ..exposure, pixel: exposure.pixel / dinosaur.size }
  color = if dinosaur.is_alive {
    living_at(at, dinosaur, close_up)
  } else {
    fossil_at(at, close_up)
  }

  color * daylight(up.dot(sunward.xy()) * 0.4 + 0.3).opaque()
}

fn living_at(place: Vec2, dinosaur: Dinosaur, exposure: Exposure) -> Rgba {
  // It narrows as it turns round, like a paper puppet, and hops when it's happy.
  width = if dinosaur.facing < 0 { min(dinosaur.facing, -0.3) } else { max(dinosaur.facing, 0.3) }
  hop = sin(exposure.time * 10 / dinosaur.size).abs() * dinosaur.joy * 0.45
  at = vec2(place.x / width, place.y - hop)
  figure = anatomy.figure(at, dinosaur, exposure.time)

  base = hide_color(dinosaur.species)
  height = at.y - figure.heart.y
  stripes =
    smoothstep(0.2, 0.7, sin(at.x * 20)) * smoothstep(0, 0.2, height) * smoothstep(0.4, 0.3, at.x)
  hide = base * ((0.7 + smoothstep(-0.5, 0.3, height) * 0.4) * (1 - stripes * 0.45))

  var color = transparent
  exposure.lay(edit color, min(figure.hide, figure.trim) - 0.035, base * 0.08)
  exposure.lay(edit color, figure.trim, ivory)
  exposure.lay(edit color, figure.hide, hide)
  exposure.lay(edit color, (at - figure.eye).length() - 0.07, gray(1))
  exposure.lay(edit color, (at - figure.eye - 0.015).length() - 0.04, gray(0))
  color
}

fn fossil_at(at: Vec2, exposure: Exposure) -> Rgba {
  var color = transparent
  bones = anatomy.bones(at / 0.75) * 0.75
  exposure.lay(edit color, bones - 0.04, gray(0.02))
  exposure.lay(edit color, bones, ivory)
  color
}
