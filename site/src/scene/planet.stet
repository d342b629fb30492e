// The planet and its air. It has land all around its rim, for the dinosaurs to walk on.
import gpu
import graphics { RenderPass }
import shading { Quad, Rgb, Rgba, Vec2, direction, exp, gray, rgb, saturate, smoothstep, vec2 }
import ../space/sky { planet_radius, planet_turn }
import ./paint { Exposure, ball_normal, billows, daylight, sunlight, sunward }

const air_depth: F32 = 9

pub fn draw_air(edit pass: RenderPass) {
  pass.draw_quads(
    gpu.Buffer.of([planet_radius + air_depth]),
    :alpha,
    radius => Quad.square(Vec2.zero(), radius),
    (pixel, _) => air_at(pixel.position_2d()),
  )
}

// The sky is blue at noon and deep violet at night, with a band of sunset between.
fn air_at(at: Vec2) -> Rgba {
  height = saturate((at.length() - planet_radius) / air_depth)
  noon = at.normalize_or_zero().dot(sunward.xy().normalize_or_zero())
  day = rgb(0.4, 0.72, 0.98).mix(rgb(0.03, 0.16, 0.6), smoothstep(0, 0.55, height))
  sunset = exp(-(noon + 0.2).powi(2) * 12) * smoothstep(0.6, 0, height)
  color = rgb(0.04, 0.045, 0.22)
    .mix(day, smoothstep(-0.5, 0.5, noon))
    .mix(rgb(1, 0.36, 0.2), sunset * 0.8)
  color.with_alpha(smoothstep(1, 0, height).powi(2))
}

pub fn draw_globe(edit pass: RenderPass, exposure: Exposure) {
  pass.draw_quads(
    gpu.Buffer.of([planet_radius + 1]),
    :alpha,
    radius => Quad.square(Vec2.zero(), radius),
    (pixel, _) => globe_at(pixel.position_2d(), exposure),
  )
}

fn globe_at(at: Vec2, exposure: Exposure) -> Rgba {
  normal = ball_normal(at / planet_radius)
  rim = at.length() / planet_radius

  // The map is squeezed toward the rim, as it would be on a ball.
  on_map = normal.xy().rotate(direction(-planet_turn(exposure.time))) * (3.4 / (1 + normal.z))
  cloud = cloud_at(on_map, exposure.time) * smoothstep(1, 0.85, rim)
  shadow = cloud_at(on_map + sunward.xy() * 0.1, exposure.time)
  color = (ground_at(on_map, rim) * (1 - shadow * 0.45)).mix(gray(0.85), cloud * 0.9)
  lit = color * daylight(normal.xy().dot(sunward.xy()) + normal.z * 0.12) * 0.9
  sheen = sunlight * (saturate(normal.dot(sunward)).powi(12) * 0.04)
  (lit + sheen).with_alpha(exposure.coverage(at.length() - planet_radius))
}

fn ground_at(on_map: Vec2, rim: F32) -> Rgb {
  height = billows(on_map + vec2(11.3, 4.1)) - 0.53 + smoothstep(0.8, 1, rim) * 0.4
  sea = rgb(0.005, 0.09, 0.34).mix(rgb(0.02, 0.42, 0.55), smoothstep(-0.13, 0, height))
  plants =
    rgb(0.24, 0.48, 0.06).mix(rgb(0.03, 0.22, 0.06), smoothstep(0.42, 0.56, billows(on_map * 3.1)))
  land = rgb(0.8, 0.66, 0.33).mix(plants, smoothstep(0.012, 0.035, height))
  sea.mix(land, smoothstep(-0.004, 0.004, height))
}

fn cloud_at(on_map: Vec2, time: F32) -> F32 {
  smoothstep(0.58, 0.7, billows(on_map * vec2(1.1, 2.4) + vec2(time * 0.04, 7)))
}
