// What the GPU draws: the stones, their paths, the planet and what lives on it.
import test_tabs { TestColor, css }
import ../viewport { below_narrow_sky }
import ./tabs { is_orange, is_yellow, open_small, open_window, press, shows, skip }

with test_tabs

fn is_sandy(color: TestColor) -> Bool { color.r > 130 and color.r > color.g > color.b > 70 }

test "the asteroid is drawn against the dark, and again after the GPU is lost" {
  set_time_limit(720s)
  tab = open_small(is_drawn: true)
  expect shows(tab, 135, 190, is_sandy) and shows(tab, 135, 168, is_sandy)
  expect not shows(tab, 135, 145, is_sandy)
  tab.lose_gpu(missing_for: 1s)
  skip(tab, 2500ms)
  expect shows(tab, 138, 190, is_sandy)
}

fn is_green(color: TestColor) -> Bool { color.g > 110 and color.g > max(color.r, color.b) + 20 }
fn is_blue(color: TestColor) -> Bool { color.b > 120 and color.b > color.r + 50 }
fn is_pale(color: TestColor) -> Bool { min(color.r, min(color.g, color.b)) > 140 }

test "the planet has land, sea and air, and the moon is where its orbit puts it" {
  set_time_limit(720s)
  tab = open_small(is_drawn: true)
  expect shows(tab, 695, 187, is_green)
  expect shows(tab, 648, 226, is_blue)
  expect shows(tab, 630, 195, is_blue)
  expect shows(tab, 771, 452, is_pale) and not shows(tab, 771, 430, is_pale)

  // This is the dashed ring around the moon, 12 units from its center.
  expect shows(tab, 770, 396, color => color.r > 75, reach: 8)
}

fn is_red(color: TestColor) -> Bool { color.r > 150 and color.r > max(color.g, color.b) + 70 }

test "a press sends the tug from its dock, and the stones that it strains turn red" {
  set_time_limit(720s)
  tab = open_small(is_drawn: true)
  expect shows(tab, 700, 140, is_yellow)
  press(tab, 135, 250)
  skip(tab, 4s)
  expect shows(tab, 160, 252, is_yellow) and shows(tab, 176, 240, is_blue, reach: 6)
  expect shows(tab, 157, 218, is_red) and not shows(tab, 158, 190, is_red)
}

fn is_lemon(color: TestColor) -> Bool { color.g > 90 and color.g > max(color.r - 20, color.b + 25) }

test "each clump has its own color, a trail, and a forecast whose color says how it ends" {
  set_time_limit(720s)
  tab = open_small(is_drawn: true)
  expect shows(tab, 400, 198, is_red)
  press(tab, 135, 145)
  skip(tab, 30s)
  expect shows(tab, 318, 180, is_sandy) and shows(tab, 470, 155, is_green)
  expect shows(tab, 331, 84, is_lemon) and shows(tab, 420, 58, is_green)
  expect shows(tab, 260, 109, is_lemon)
}

fn is_purple(color: TestColor) -> Bool { color.b > 170 and color.b > color.r > color.g + 25 }

test "dinosaurs of each color stand around the rim, among the trees" {
  set_time_limit(720s)
  tab = open_small(is_drawn: true)
  expect shows(tab, 780, 260, is_purple)
  expect shows(tab, 767, 302, is_red)
  expect shows(tab, 736, 331, is_orange)
  expect shows(tab, 695, 341, color => color.r < 60 and color.g > 110)
  expect shows(tab, 695, 179, is_green, reach: 20)
}

test "a strike flashes, throws sparks, and leaves a burnt planet with bones on it" {
  set_time_limit(720s)
  tab = open_small(is_drawn: true)
  skip(tab, 39s)
  expect shows(tab, 370, 185, color => color.r > 245 and color.g > 245)
  expect shows(tab, 325, 205, is_orange, reach: 10)
  expect shows(tab, 420, 271, is_orange)
  expect not shows(tab, 520, 250, is_blue)
  expect shows(tab, 464, 354, color => is_pale(color) and color.b < color.r, reach: 6)
}

test "in a tall window, the asteroid comes from the top" {
  set_time_limit(720s)
  tab = open_window(500, 875 + below_narrow_sky, is_drawn: true)
  expect tab.bounding_box(css("canvas")).height == 875
  expect shows(tab, 190, 135, is_sandy) and not shows(tab, 135, 190, is_sandy)
}
