import shading { vec2 }

// A window with no panels, for tests that don't look at the picture.
pub const laptop: Viewport = Viewport { aspect: 1.6, short_side: 800, clear: clearing.whole_window }

// In a narrow window, the sky ends this many pixels above the bottom. It's --below-sky in
// style.css.
pub const below_narrow_sky = 144

test "a viewport has its canvas's shape, and its short side is in the page's pixels" {
  viewport = Viewport(vec2(390, 656), vec2(1000, 2000), [])
  expect viewport.aspect == 0.5 and viewport.short_side == 390
}

test "a canvas with no size still has a shape" {
  expect Viewport(vec2(0, 0), vec2(0, 0), []).aspect == 1
}
