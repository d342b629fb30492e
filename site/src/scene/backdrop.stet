// The stars, and the glowing dust between them.
import gpu
import graphics { RenderPass }
import shading { Quad, Rgb, Rgba, Vec2, exp, rgb, sin, smoothstep, vec2 }
import ./paint { Exposure, billows, dice, sunlight }

// `uv` is a place in the picture, and `size` runs from 0 to 1.
data Star { uv: Vec2, size: F32, warmth: F32 }

const stars: List<Star> = List.filled_by(700, k => Star {
  uv: dice(k).xy(),
  size: dice(k).z.powi(9),
  warmth: dice(k + 700).x,
})

pub fn draw(edit pass: RenderPass, exposure: Exposure) {
  shown = pass.camera
  aspect = shown.size.x / shown.size.y
  pass.fill(pixel => nebula(pixel.uv * vec2(aspect, 1), exposure.time))
  pass.draw_quads(
    gpu.Buffer.of(stars),
    :add,
    star => Quad.square(
      shown.top_left + star.uv * shown.size,
      shown.size.y * (0.005 + star.size * 0.011),
    ),
    (pixel, star) => star.color_at(pixel.uv * 2 - 1, exposure.time),
  )
}

// A band of dust slants across the sky, and the sun is just beyond the top left corner.
fn nebula(at: Vec2, time: F32) -> Rgb {
  swirl = billows(at * 2.2 + vec2(3, time * 0.004))
  dust = billows(at * 4.5 + swirl * 2.2)
  band = exp(-(at.y + at.x * 0.5 - 1.35 + swirl * 0.8).powi(2) * 7)
  tint = rgb(0.004, 0.04, 0.075).mix(rgb(0.05, 0.016, 0.095), smoothstep(0.3, 0.7, swirl))
  glare = sunlight * (rgb(-15, -18, -12) * (at + 0.04).length()).map(exp) * rgb(0.7, 0.5, 0.3)
  rgb(0.002, 0.003, 0.011) + tint * (band * (0.05 + dust.powi(3) * 2.2)) + glare
}

fn Star.color_at(self, offset: Vec2, time: F32) -> Rgba {
  core = exp(offset.length_squared() * -32)
  spikes = exp((offset.x * offset.y).abs() * -140) * smoothstep(1, 0, offset.length()) * @size
  twinkle = 0.8 + 0.2 * sin(time * (1 + @warmth * 2) + @uv.x * 400)
  color = rgb(0.55, 0.7, 1).mix(rgb(1, 0.8, 0.6), @warmth)
  (color * (twinkle * (0.18 + @size))).with_alpha(core + spikes * 0.3)
}
