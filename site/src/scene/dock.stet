// The dock: a cradle for the tug, with a tank of the store on each side.
import gpu
import graphics { RenderPass }
import shading { Quad, Rgb, Rgba, Vec2, gray, mix, rgb, saturate, transparent, vec2 }
import ../rules/fuel { Fuel, in_tanks }
import ../space/tug { dock }
import ./paint { Exposure, limb }

const fuel_color: Rgb = rgb(0.1, 0.85, 1.1)
const tank_radius: F32 = 1.05

// These are measured from the tug's place, with y toward the planet.
const tank_top: Vec2 = vec2(5.4, -2.4)
const tank_foot: Vec2 = vec2(5.4, 1)

pub fn draw(edit pass: RenderPass, fuel: Fuel, exposure: Exposure) {
  pass.draw_quads(
    gpu.Buffer.of([in_tanks(fuel.store)]),
    :premultiplied,
    _ => Quad.square(dock, 7.5),
    (pixel, tanks) => {
      // The right tank empties first.
      offset = pixel.position_2d() - dock
      level = saturate(if offset.x < 0 { tanks } else { tanks - 1 })
      side_at(vec2(offset.x.abs(), offset.y), level, exposure)
    },
  )
}

// `level` runs from 1, when this side's tank is full, down to 0.
fn side_at(at: Vec2, level: F32, exposure: Exposure) -> Rgba {
  cradle = min(
    limb(at, vec2(0, 2.2), vec2(3.4, 2.2), 0.32, 0.26),
    limb(at, vec2(3.4, 2.2), tank_foot, 0.26, 0.26),
  )
  glass = limb(at, tank_top, tank_foot, tank_radius, tank_radius)
  surface = mix(tank_foot.y + tank_radius, tank_top.y - tank_radius, level)

  var color = transparent
  exposure.lay(edit color, min(cradle, glass - 0.22) - 0.12, gray(0.01))
  exposure.lay(edit color, min(cradle, glass - 0.22), gray(0.5))
  exposure.lay(edit color, glass, rgb(0.01, 0.015, 0.04))
  exposure.lay(edit color, max(glass + 0.1, surface - at.y), fuel_color)
  color
}
