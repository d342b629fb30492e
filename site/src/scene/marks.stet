// Lines, rings and spots of light, which other parts of the scene gather and then draw together.
import gpu
import graphics { RenderPass }
import shading { Quad, Rgb, Rgba, Vec2, cos, smoothstep, vec2 }
import ./paint { Exposure }

// A line's ends are square, so that a chain of them has no bright joints. Widths are in hairs.
pub data Line { from: Vec2, to: Vec2, color: Rgb, width: F32 = 1 }
pub data Ring { at: Vec2, radius: F32, color: Rgb, width: F32 = 1, dashes: F32 = 0 }

// `tail` draws a spot out into a streak.
pub data Spot { at: Vec2, radius: F32, color: Rgb, tail: Vec2 = Vec2.zero() }

pub data Marks { lines: List<Line> = [], rings: List<Ring> = [], spots: List<Spot> = [] }

pub fn Marks.draw(self, edit pass: RenderPass, exposure: Exposure) {
  // A hair is one pixel wide, or more on a screen whose pixels are too fine to see.
  hair = max(exposure.pixel, pass.camera.size.y / 850)
  pass.draw_quads(
    gpu.Buffer.of(@lines),
    :add,
    line => line.quad((line.width + 1) * hair),
    (pixel, line) => line.color_at(pixel.position_2d(), hair, exposure),
  )
  pass.draw_quads(
    gpu.Buffer.of(@rings),
    :add,
    ring => Quad.square(ring.at, ring.radius + (ring.width + 1) * hair),
    (pixel, ring) => ring.color_at(pixel.position_2d(), hair, exposure),
  )
  pass.draw_quads(
    gpu.Buffer.of(@spots),
    :add,
    spot => spot.quad(),
    (pixel, spot) => spot.color.with_alpha(smoothstep(0.5, 0, (pixel.uv - 0.5).length()).powi(3)),
  )
}

fn Line.quad(self, half_width: F32) -> Quad {
  across = (@to - @from) / 2
  Quad {
    center: @from + across,
    across,
    down: across.normalize_or_zero().perpendicular() * half_width,
  }
}

fn Line.color_at(self, at: Vec2, hair: F32, exposure: Exposure) -> Rgba {
  off_line = (@to - @from).normalize_or_zero().cross(at - @from).abs()
  @color.with_alpha(exposure.coverage(off_line - @width * hair / 2))
}

fn Ring.color_at(self, at: Vec2, hair: F32, exposure: Exposure) -> Rgba {
  offset = at - @at
  dash = smoothstep(-0.5, 0, cos(offset.y.atan2(offset.x) * @dashes))
  @color.with_alpha(exposure.coverage((offset.length() - @radius).abs() - @width * hair / 2) * dash)
}

fn Spot.quad(self) -> Quad {
  along = (@tail.normalize() else vec2(1, 0)) * @radius
  Quad { center: @at + @tail / 2, across: @tail / 2 + along, down: along.perpendicular() }
}
