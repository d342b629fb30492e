// Steps and questions that the page's tests share. Each other file here tests one subject.
//
// Most of those tests begin with `set_time_limit(720s)`. A test otherwise gets 30 seconds, but the
// page takes about one for each second of a pass, and far longer to draw in software. The longest
// take a few minutes, and the rest of the limit is for a slower machine. Stet only accepts it as a
// literal in the test's own block, so no helper or constant can hold it.
import test_tabs { BoundingBox, BrowserTab, TestColor, css, open_blank_tab, wait }

// The page runs in this window, but only draws its picture if that's asked for.
pub fn open_window(
  width: Int,
  height: Int,
  has_touch: Bool = false,
  is_drawn: Bool = false,
) -> BrowserTab {
  tab = open_blank_tab()
  tab.add_gpu()
  if has_touch { tab.add_touch_screen() }
  tab.set_gpu_drawing(is_drawn)
  tab.resize(width, height)
  tab.set_frame_rate(10)
  tab.visit("/")
  wait(200ms)
  tab
}

// In a window of this size, the first picture has 5 pixels to a unit. The asteroid's center is at
// (135, 190), and the planet's is at (695, 260).
pub fn open_small(has_touch: Bool = false, is_drawn: Bool = false) -> BrowserTab {
  open_window(875, 500, has_touch, is_drawn)
}

// Begins an encounter, and presses these keys before its first step.
pub fn begin_pass(tab: BrowserTab, encounter: Str, keys: Str) {
  tab.type("Encounter", encounter)
  tab.focus("Pause")
  press_keys(tab, "r {keys}")
}

pub fn open_wide(encounter: Str, keys: Str) -> BrowserTab {
  tab = open_window(1280, 720)
  begin_pass(tab, encounter, keys)
  tab
}

pub fn press_keys(tab: BrowserTab, keys: Str) {
  for key in keys.words() { tab.press(key) }
}

// In a wide window, these orders make more than 16 clumps, over several generations.
pub fn shatter(tab: BrowserTab) {
  begin_pass(tab, "3. Spinning top", "")
  wait(4s)
  press_keys(tab, "left{" right".repeat(8)}")
  wait(11s)
  press_keys(tab, "x down up up up up")
  wait(8s)
  tab.press("b")
  wait(8s)
  press_keys(tab, "x right{" left".repeat(8)}")
}

// Rounding can put a box a fraction of a pixel over.
pub fn is_inside(inner: BoundingBox, outer: BoundingBox) -> Bool {
  outer.x - 0.5 <= inner.x <= outer.x + outer.width - inner.width + 0.5
    and outer.y - 0.5 <= inner.y <= outer.y + outer.height - inner.height + 0.5
}

// The tank is dry at about 13.9 seconds, and the tug is home at about 15.5.
pub const hard_pull = "down up up up up up up"

// Drawing in software is slow, so only the last two frames are drawn.
pub fn skip(tab: BrowserTab, time: Duration) {
  tab.set_gpu_drawing(false)
  wait(time - 200ms)
  tab.set_gpu_drawing(true)
  wait(200ms)
}

// Whether any pixel within `reach` of a place, to its left or right, has the wanted color.
pub fn shows(
  tab: BrowserTab,
  x: F64,
  y: F64,
  is_wanted: fn(TestColor) -> Bool,
  reach: Int = 3,
) -> Bool {
  for step in -reach..=reach {
    if is_wanted(tab.color_at(css("canvas"), x + F64(step), y)) { return true }
  }

  false
}

pub fn is_yellow(color: TestColor) -> Bool { color.r > 200 and color.g > 160 and color.b < 120 }

pub fn is_orange(color: TestColor) -> Bool {
  color.r > 160 and color.r - 30 > color.g > color.b + 30
}

pub fn press(tab: BrowserTab, x: F64, y: F64) {
  tab.point_at(css("canvas"), x, y)
  tab.pointer_down()
  tab.pointer_up()
}

pub fn prompt(tab: BrowserTab) -> Text { tab.texts(css(".prompt"))[0] }

pub fn gauge(tab: BrowserTab, id: Str) -> F64 {
  tab.attribute(css("#{id}"), "value")?.to_float() else panic("a gauge has a number")
}

// Runs the pass to its end, and gives the tally's title.
pub fn finish_pass(tab: BrowserTab) -> Text {
  tab.click("Fast forward")
  while tab.count(css(".tally")) == 0 { wait(1s) }
  tab.texts(css(".tally h2"))[0]
}

// Each row of the family tree: its name, its stones, when it was born, and its forecast or ending.
// A narrow window leaves out the birth.
pub fn rows(tab: BrowserTab) -> List<Text> { tab.texts(css(".story")) }

pub fn names(tab: BrowserTab) -> List<Text> { tab.texts(css(".story b")) }

// What the panels say, and which of their parts are marked.
pub fn panels_of(tab: BrowserTab) -> (List<Text>, List<Text>) {
  marked = css(".chosen, [aria-selected=true], [aria-expanded=false], [aria-pressed=true]")
  (tab.texts(css(".panel, .heading p, .tag")), tab.texts(marked))
}

// In a small window, this starts again, and pulls the asteroid into several clumps.
pub fn tear_it_afresh(tab: BrowserTab) {
  tab.click("Start again")
  press(tab, 135, 145)
  tab.press("f")
  wait(4s)
}

// The moon and the tug between them leave some stones with each of the four fates.
pub fn fly_a_messy_pass(tab: BrowserTab) {
  begin_pass(tab, "5. String of pearls", "f left left left left left")
}

// The names of the row and the tag that stand out.
pub fn marked(tab: BrowserTab) -> List<Text> {
  tab.texts(css(".tag.chosen, [aria-selected=true] b"))
}

pub fn is_chosen(tab: BrowserTab, name: Str) -> Bool { marked(tab) == [name, name] }
