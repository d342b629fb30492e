// All that the camera needs to know of the window. It's measured at each frame.
import shading { Vec2 }
import ./clearing { Area }

// `aspect` is the picture's width over its height, `short_side` is the lesser of those in the
// page's pixels, and `clear` is a part of the picture that no panel covers.
pub data Viewport { aspect: F32, short_side: F32, clear: Area }

// `sky` and `panels` are in the page's pixels. `resolution` is in the canvas's own, which are
// rounded, so its shape may differ a little.
pub fn Viewport.new(sky: Vec2, resolution: Vec2, panels: [Area]) -> Viewport {
  Viewport {
    aspect: max(resolution.x, 1) / max(resolution.y, 1),
    short_side: min(sky.x, sky.y),
    clear: clearing.among(panels, sky),
  }
}
