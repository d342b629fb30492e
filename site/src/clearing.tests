fn area_at(x: F32, y: F32, width: F32, height: F32) -> Area {
  Area { low: vec2(x, y), high: vec2(x + width, y + height) }
}

// The clearing in pixels, with a panel in each corner and a family tree of this height.
fn edges(width: F32, height: F32, tree_height: F32) -> List<F32> {
  window = vec2(width, height)
  panels = [
    area_at(16, 16, width - 300, 80),
    area_at(width - 264, 16, 248, 100),
    area_at(16, height - 16 - tree_height, 344, tree_height),
    area_at(width - 350, height - 94, 334, 78),
  ]
  found = among(panels, window)
  [found.low * window, found.high * window].flat_map(at => [at.x.round(), at.y.round()])
}

test "the clearing is the band between the panels, unless the window is too short for one" {
  expect edges(1280, 720, 80) == [32, 130, 1248, 610]
  expect edges(1280, 720, 280) == [32, 130, 1248, 410]
  expect edges(844, 390, 200) == [392, 130, 812, 282]
}

test "if no gap has room for a name tag, the clearing is a line along the middle of the best" {
  found = among([area_at(0, 0, 400, 70), area_at(0, 90, 400, 110)], vec2(400, 200))
  expect found == Area { low: vec2(64, 80) / vec2(400, 200), high: vec2(336, 80) / vec2(400, 200) }
}

test "a window that's all panels is used as it is" {
  expect among([area_at(0, 0, 300, 200)], vec2(300, 200)) == whole_window
  expect among([], vec2(0, 0)) == whole_window
}
