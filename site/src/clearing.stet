// Finds a part of the window that no panel covers.
import shading { Vec2, vec2 }

pub data Area { low: Vec2, high: Vec2 }

pub const whole_window: Area = Area { low: vec2(0, 0), high: vec2(1, 1) }

// A name tag is the same size however far out the picture is, so it gets this many pixels more.
const tag_room: Vec2 = vec2(32, 14)

// The window's size and the panels are in pixels, and the result runs from 0 to 1 across the
// window. If no gap has room for a name tag, it's just a line along the middle of the best.
pub fn among(panels: [Area], window: Vec2) -> Area {
  best = best_gap(panels, window, tag_room)
    else best_gap(panels, window, vec2(0, 0)).map(gap => gap.shrunk(tag_room))
    else return whole_window

  Area { low: best.low / window, high: best.high / window }
}

fn best_gap(panels: [Area], window: Vec2, margin: Vec2) -> Area? {
  var areas = [Area { low: tag_room, high: window - tag_room }].filter(area => not area.is_empty())
  for panel in panels {
    grown = Area { low: panel.low - margin, high: panel.high + margin }
    areas = areas.flat_map(area => area.around(grown))
  }

  // A quarter of the height is enough. So the band between the upper and lower panels usually wins,
  // and the clearing doesn't jump about as the family tree grows.
  areas.max_by(area => {
    size = area.high - area.low
    (size.x * min(size.y, window.y / 4), size.y)
  })
}

pub fn Area.is_empty(self) -> Bool { @low.x >= @high.x or @low.y >= @high.y }

// The nearest place in the area. Where its edges have crossed, that's midway between them.
pub fn Area.nearest(self, at: Vec2) -> Vec2 {
  Area { low, high } = @shrunk(vec2(0, 0))
  at.max(low).min(high)
}

// Moves each edge in, but no farther than the middle.
fn Area.shrunk(self, margin: Vec2) -> Area {
  middle = (@low + @high) / 2
  Area { low: (@low + margin).min(middle), high: (@high - margin).max(middle) }
}

// What's left of this area above a panel, below it, and to each side of it.
fn Area.around(self, panel: Area) -> List<Area> {
  [
    Area { ..self, high: vec2(@high.x, min(@high.y, panel.low.y)) },
    Area { ..self, low: vec2(@low.x, max(@low.y, panel.high.y)) },
    Area { ..self, high: vec2(min(@high.x, panel.low.x), @high.y) },
    Area { ..self, low: vec2(max(@low.x, panel.high.x), @low.y) },
  ].filter(area => not area.is_empty())
}
