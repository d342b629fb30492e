// The moons, each with its orbit, and a ring that marks how far its tide is dangerous.
import gpu
import graphics { RenderPass }
import shading { Quad, Rgba, Vec2, Vec3, fract, rgb, sin, smoothstep }
import ../space/sky { Body, Sky }
import ./paint { Exposure, ball_normal, billows, dice, light_on, tide_color }

pub fn draw(edit pass: RenderPass, sky: Sky, exposure: Exposure) {
  moons = gpu.Buffer.of(sky.bodies.filter(body => body.ground == :moon))
  pass.draw_quads(
    moons,
    :add,
    moon => Quad.square(Vec2.zero(), moon.at.length() + 1),
    (pixel, moon) => {
      off_orbit = (pixel.position_2d().length() - moon.at.length()).abs()
      rgb(0.02, 0.025, 0.05).with_alpha(exposure.coverage(off_orbit - exposure.pixel * 0.5))
    },
  )
  pass.draw_quads(
    moons,
    :add,
    moon => Quad.square(moon.at, moon.tidal_reach() + 1),
    (pixel, moon) => tide_at(moon, pixel.position_2d() - moon.at, exposure),
  )
  pass.draw_quads(
    moons,
    :alpha,
    moon => Quad.square(moon.at, moon.radius + 1),
    (pixel, moon) => surface_at(moon, pixel.position_2d() - moon.at, exposure),
  )
}

// Faint ripples run inward from a dashed edge.
fn tide_at(moon: Body, offset: Vec2, exposure: Exposure) -> Rgba {
  outside = offset.length() - moon.tidal_reach()
  dashes = smoothstep(-0.2, 0.2, sin(offset.y.atan2(offset.x) * 36 + exposure.time))
  edge = exposure.coverage(outside.abs() - exposure.pixel * 0.5) * dashes
  ripples = fract(-outside * 0.3 - exposure.time * 0.35).powi(5)
  tide_color.with_alpha(edge * 0.22 + exposure.coverage(outside) * (0.008 + ripples * 0.016))
}

fn surface_at(moon: Body, offset: Vec2, exposure: Exposure) -> Rgba {
  on_disc = offset / moon.radius
  var dents = Vec2.zero()
  for k in 0..14 {
    // A crater's wall faces its middle, and its raised lip faces away.
    luck = dice(k + (moon.radius * 100).to_int_clamped(0, 9999))
    from_crater = (on_disc - (luck.xy() * 1.8 - 0.9)) / (0.09 + luck.z.powi(2) * 0.22)
    out = from_crater.length()
    dents += from_crater * (smoothstep(1.4, 1, out) * 0.22 - smoothstep(1.05, 0.9, out) * 0.7)
  }

  normal = (ball_normal(on_disc) + Vec3.of(dents, 0)).normalize_or_zero()
  color = rgb(0.3, 0.29, 0.4)
    .mix(rgb(0.68, 0.68, 0.8), smoothstep(0.3, 0.6, billows(on_disc * 2 + moon.radius)))
  (color * light_on(normal)).with_alpha(exposure.coverage(offset.length() - moon.radius))
}
