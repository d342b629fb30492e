// Draws a frame: the scene from back to front, and then a glow around whatever is bright.
import browser
import graphics { Frame, RenderPass, Texture }
import shading { Rgb, Vec2, black, direction, smoothstep, tanh, transparent, vec2 }
import ../world { World }
import ./backdrop
import ./dinosaurs
import ./dock
import ./fire
import ./forest
import ./marks { Marks }
import ./moons
import ./paint { Exposure }
import ./paths
import ./planet
import ./stones
import ./tugboat

const glow_samples = 40

pub fn draw(canvas: HTMLCanvasElement, world: World) {
  var frame = Frame(canvas)
  camera = world.camera
  (long, short) = (max(frame.width, frame.height), min(frame.width, frame.height))
  exposure = Exposure { time: world.flight.time(), pixel: camera.picture().size.y / F32(short) }
  scene = frame.render_to_texture(long, short, transparent, (edit pass) => {
    pass.camera = camera.picture()
    draw_scene(edit pass, world, exposure)
  })

  reach = vec2(F32(short) / F32(long), 1) * 0.022
  bright = frame.render_to_texture(320, 200, transparent, (edit pass) => {
    pass.fill(pixel => blur(scene, pixel.uv, reach * 0.25, threshold: 0.9))
  })

  glow = frame.render_to_texture(320, 200, transparent, (edit pass) => {
    pass.fill(pixel => blur(bright, pixel.uv, reach))
  })

  frame.render_to_screen(black, (edit pass) => pass.fill(pixel => {
    uv = camera.orient(pixel.uv)
    vignette = 0.6 + 0.55 * smoothstep(0.95, 0.3, (uv - 0.5).length())
    ((scene.sample(uv).rgb() + glow.sample(uv).rgb() * 0.7) * vignette).map(to_film)
  }))
}

fn draw_scene(edit pass: RenderPass, world: World, exposure: Exposure) {
  backdrop.draw(edit pass, exposure)
  moons.draw(edit pass, world.flight.sky(), exposure)
  planet.draw_air(edit pass, world.land)
  forest.draw(edit pass, world.land, exposure)
  planet.draw_globe(edit pass, world.land, exposure)
  dinosaurs.draw(edit pass, world.herd, exposure)
  dock.draw(edit pass, world.flight.tug.fuel, exposure)

  var guides = Marks {}
  paths.add_marks(edit guides, world)
  tugboat.add_marks(edit guides, world.flight)
  guides.draw(edit pass, exposure)
  tugboat.draw(edit pass, world.flight, exposure)
  stones.draw(edit pass, world, exposure)

  var flames = Marks {}
  fire.add_marks(edit flames, world)
  flames.draw(edit pass, exposure)
}

// The mean of the light above a threshold, over a spiral of places that's densest in the middle.
fn blur(texture: Texture, uv: Vec2, reach: Vec2, threshold: F32 = 0) -> Rgb {
  var sum = black
  for k in 0..glow_samples {
    offset = direction(F32(k) * 2.4) * reach * (F32(k) / F32(glow_samples))
    sum += (texture.sample(uv + offset).rgb() - threshold).max(black)
  }

  sum / F32(glow_samples)
}

// Bright light levels off smoothly. Some GPUs give a NaN for the tanh of a large number.
fn to_film(light: F32) -> F32 { tanh(min(light, 8)) }
