// A conifer or a palm on each plot of the rim. Fire strips it to a black stump.
import gpu
import graphics { RenderPass }
import shading { Quad, Rgba, Vec2, fract, gray, rgb, sin, transparent, vec2 }
import ../life/land { Land, Plot, zenith }
import ../space/sky { planet_radius }
import ./paint { Exposure, daylight, dice, limb, on_rim, sunward }

pub fn draw(edit pass: RenderPass, land: Land, exposure: Exposure) {
  pass.draw_quads(
    gpu.Buffer.of(land.plots),
    :premultiplied,
    plot => Quad.square(zenith(plot.longitude, exposure.time) * (planet_radius + 1.6), 2.6),
    (pixel, plot) => tree_at(pixel.position_2d(), plot, exposure),
  )
}

fn tree_at(in_space: Vec2, plot: Plot, exposure: Exposure) -> Rgba {
  luck = dice((plot.longitude * 64).to_int_clamped(0, 999))
  up = zenith(plot.longitude, exposure.time)
  height = 0.9 + luck.x.powi(3) * 2.4
  upright = on_rim(in_space, up) / height
  sway =
    (sin(exposure.time * 1.2 + plot.longitude * 5) * 0.04 + luck.z * 0.2 - 0.1) * upright.y.powi(2)
  at = vec2((upright.x + sway).abs(), upright.y)

  trunk = limb(at, vec2(0, -0.2), vec2(0, 0.8 - plot.char * 0.25), 0.06, 0.03)
  leaves = (if luck.y < 0.5 { conifer(at) } else { fronds(at) }) + plot.char * 0.35
  green = rgb(0.015, 0.15, 0.06).mix(rgb(0.1, 0.33, 0.04), luck.z) * (0.6 + at.y * 0.7)

  var color = transparent
  exposure.lay(edit color, trunk * height, rgb(0.14, 0.07, 0.03).mix(gray(0.008), plot.char))
  exposure.lay(edit color, leaves * height, green)
  color * daylight(up.dot(sunward.xy())).opaque()
}

fn conifer(at: Vec2) -> F32 {
  width = (1.1 - at.y) * (0.34 - fract(at.y * 4) * 0.13)
  max(at.x - width, 0.25 - at.y)
}

// Each frond is a crescent: a circle with another, a little lower, cut out of it.
fn fronds(at: Vec2) -> F32 {
  min(
    crescent(at - vec2(0.25, 0.62), 0.31),
    min(crescent(at - vec2(0.24, 0.82), 0.26), crescent(at - vec2(0.12, 0.58), 0.19)),
  )
}

fn crescent(at: Vec2, radius: F32) -> F32 {
  max(at.length() - radius, radius * 1.15 - (at + vec2(0, 0.15)).length())
}
