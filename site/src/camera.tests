test "a place in the window and a place in space convert both ways" {
  var camera = Camera([])
  camera.aspect = each(0.4, 1.0, 2.2)
  expect (camera.to_window(camera.to_space(vec2(0.2, 0.7))) - vec2(0.2, 0.7)).length() < 0.001
  expect camera.to_window(Vec2.zero()) == vec2(0.5, 0.5)
}
