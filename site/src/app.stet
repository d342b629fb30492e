// The page: it finds a GPU, moves the game on at each frame, and draws it.
import browser
import gpu
import graphics
import page
import shading { Vec2, vec2 }
import ./clearing { Area }
import ./commands
import ./game
import ./panels/console { Controls }
import ./panels/family { FamilyTree, NameTags }
import ./panels/gauges { Counts }
import ./panels/heading { Heading }
import ./panels/tally { Tally }
import ./scene/picture
import ./viewport { Viewport }

const panel_selectors = [".heading", ".counts", ".family", ".family > button", ".console"]

var screen: HTMLCanvasElement? = none
var has_gpu: Bool? = none

// A browser may take its GPU away, as after a long sleep, and then have none for a while.
task find_gpu {
  loop {
    @has_gpu = await gpu.start()
    if @has_gpu == true {
      await gpu.lost()
      @has_gpu = none
    }

    await sleep(2s)
  }
}

task play {
  run while @has_gpu == true and @screen is some(canvas)

  var last_frame = await Window.next_frame()
  loop {
    now = await Window.next_frame()
    graphics.resize_to_display(canvas)
    game.advance((now - last_frame) / 1000.0, measure(canvas))
    picture.draw(canvas, game.world)
    last_frame = now
  }
}

// The panels change size with the window and with what they say, so they're measured as drawn. That
// takes time, and only a chosen clump is kept clear of them, so they're otherwise left out.
fn measure(canvas: HTMLCanvasElement) -> Viewport {
  sky = area_of("canvas") else panic("the page has a canvas")
  panels = if game.world.flight.chosen is none { [] } else { panel_selectors.filter_map(area_of) }
  Viewport(sky.high, vec2(F32(canvas.width), F32(canvas.height)), panels)
}

fn area_of(selector: Str) -> Area? {
  rect = try page.rect(selector)
  low = vec2(F32(rect.x), F32(rect.y))
  Area { low, high: low + vec2(F32(rect.width), F32(rect.height)) }
}

fn place_of(event: PointerEvent) -> Vec2 {
  vec2(F32(event.x / max(event.width, 1.0)), F32(event.y / max(event.height, 1.0)))
}

view Page() {
  <main class="dark" on.keydown={commands.press(event)}>
    <canvas
      role="img"
      aria-label="A heap of stones falls toward a small planet where dinosaurs live."
      on.mount={@screen = element}
      on.pointerdown={if event.button == 0 { game.point(event.id, place_of(event)) }}
      on.pointermove={game.drag(event.id, place_of(event))}
      on.pointerup={game.lift(event.id)}
      on.pointercancel={game.lift(event.id)}
    ></canvas>
    <NameTags/>
    <Heading/>
    <Counts/>
    <FamilyTree/>
    <Controls/>
    if game.shows_tally { <Tally/> }
    if @has_gpu == false { <p class="no-gpu" role="alert">"This page needs WebGPU."</p> }
  </main>
}
