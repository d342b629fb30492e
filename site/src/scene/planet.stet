// The planet and its air. It has land all around its rim, for the dinosaurs to walk on.
import gpu
import graphics { RenderPass }
import shading { Quad, Rgb, Rgba, Vec2, direction, exp, gray, rgb, saturate, smoothstep, vec2 }
import ../life/land { Land, Plot }
import ../space/sky { planet_radius, planet_turn }
import ./paint { Exposure, ball_normal, billows, daylight, sunlight, sunward }

const air_depth: F32 = 9

pub fn draw_air(edit pass: RenderPass, land: Land) {
  ash = smoothstep(5, 150, F32(land.strikes))
  pass.draw_quads(
    gpu.Buffer.of([planet_radius + air_depth]),
    :alpha,
    radius => Quad.square(Vec2.zero(), radius),
    (pixel, _) => air_at(pixel.position_2d(), ash),
  )
}

// The sky is blue at noon and deep violet at night, with a band of sunset between.
fn air_at(at: Vec2, ash: F32) -> Rgba {
  height = saturate((at.length() - planet_radius) / air_depth)
  noon = at.normalize_or_zero().dot(sunward.xy().normalize_or_zero())
  day = rgb(0.4, 0.72, 0.98).mix(rgb(0.03, 0.16, 0.6), smoothstep(0, 0.55, height))
  sunset = exp(-(noon + 0.2).powi(2) * 12) * smoothstep(0.6, 0, height)
  color = rgb(0.04, 0.045, 0.22)
    .mix(day, smoothstep(-0.5, 0.5, noon))
    .mix(rgb(1, 0.36, 0.2), sunset * 0.8)
  smoke =
    rgb(0.6, 0.13, 0.03).mix(rgb(0.1, 0.01, 0.02), smoothstep(0, 0.6, height)) * (0.7 + noon * 0.4)
  color.mix(smoke, ash).with_alpha(smoothstep(1, 0, height).powi(2))
}

pub fn draw_globe(edit pass: RenderPass, land: Land, exposure: Exposure) {
  plots = gpu.Buffer.of(land.plots)
  pass.draw_quads(
    gpu.Buffer.of([planet_radius + 1]),
    :alpha,
    radius => Quad.square(Vec2.zero(), radius),
    (pixel, _) => globe_at(pixel.position_2d(), plots.items(), exposure),
  )
}

fn globe_at(at: Vec2, plots: [Plot], exposure: Exposure) -> Rgba {
  normal = ball_normal(at / planet_radius)
  rim = at.length() / planet_radius

  // The map is squeezed toward the rim, as it would be on a ball.
  on_map = normal.xy().rotate(direction(-planet_turn(exposure.time))) * (3.4 / (1 + normal.z))
  cloud = cloud_at(on_map, exposure.time) * smoothstep(1, 0.85, rim)
  shadow = cloud_at(on_map + sunward.xy() * 0.1, exposure.time)
  (char, heat) = burn_at(plots, on_map, rim)
  ground = ground_at(on_map, rim)
  scorched = ground.mix(rgb(0.06, 0.04, 0.04) * (0.2 + ground.g), char) * (1 - shadow * 0.45)
  color = scorched.mix(gray(0.85).mix(rgb(0.1, 0.08, 0.08), char), cloud * 0.9)
  cracks = smoothstep(0.035, 0, (billows(on_map * 2.2) - 0.5).abs())
  lava = rgb(3, 0.5, 0.05) * (heat * (cracks + heat.powi(9) * 0.25))
  lit = color * daylight(normal.xy().dot(sunward.xy()) + normal.z * 0.12) * 0.9
  sheen = sunlight * (saturate(normal.dot(sunward)).powi(12) * 0.04)
  (lit + sheen + lava).with_alpha(exposure.coverage(at.length() - planet_radius))
}

// The char and the heat here. A burn reaches inland from the plots on the rim, with a ragged edge.
fn burn_at(plots: [Plot], on_map: Vec2, rim: F32) -> (F32, F32) {
  here = on_map.normalize_or_zero() * rim
  var char: F32 = 0, heat: F32 = 0, total: F32 = 0.001
  for plot in plots {
    weight = 1 / ((direction(plot.longitude) - here).length_squared() + 0.004).powi(2)
    char += plot.char * weight
    heat += plot.heat * weight
    total += weight
  }

  burnt = smoothstep(0.35, 0.5, char / total * (0.4 + billows(on_map * 4)))
  (burnt, heat / total * burnt)
}

fn ground_at(on_map: Vec2, rim: F32) -> Rgb {
  height = billows(on_map + vec2(11.3, 4.1)) - 0.53 + smoothstep(0.8, 1, rim) * 0.4
  sea = rgb(0.005, 0.09, 0.34).mix(rgb(0.02, 0.42, 0.55), smoothstep(-0.13, 0, height))
  plants =
    rgb(0.24, 0.48, 0.06).mix(rgb(0.03, 0.22, 0.06), smoothstep(0.42, 0.56, billows(on_map * 3.1)))
  shore = rgb(0.8, 0.66, 0.33).mix(plants, smoothstep(0.012, 0.035, height))
  sea.mix(shore, smoothstep(-0.004, 0.004, height))
}

fn cloud_at(on_map: Vec2, time: F32) -> F32 {
  smoothstep(0.58, 0.7, billows(on_map * vec2(1.1, 2.4) + vec2(time * 0.04, 7)))
}
