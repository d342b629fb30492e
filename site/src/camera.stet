// The part of space that the window shows. It keeps the planet and the clumps in sight.
import shading { Camera2d, Vec2, vec2 }
import ./clearing { Area, whole_window }
import ./space/flight { safe_gap }
import ./space/heap { Bulk }
import ./space/sky { planet_radius }
import ./space/tracks { Track }
import ./viewport { Viewport }

// This much is always shown on each side of the planet, and never more than the limit.
const planet_room: Vec2 = vec2(36, 37)
const limit: Vec2 = vec2(140, 75)

// There's this much room around a clump, for the tug to work in.
const towing_room: F32 = 27

// A choice never zooms out past where the planet is this many pixels wide.
const least_planet_width: F32 = 45

// The picture is the smallest of the window's shape that holds `must_show`, which is a width and a
// height about `center`. `must_show_unchosen` is what that would be if no clump had been chosen.
// `aspect` is the width over the height of the picture that was last drawn.
pub type Camera {
  center: Vec2,
  must_show: Vec2,
  must_show_unchosen: Vec2,
  pub readonly aspect: F32,
}

pub fn Camera.new(tracks: [Track], aspect: F32) -> Camera {
  var low = planet_room * -1, high = planet_room
  for rank, track in tracks {
    is_threat = track.forecast.outlook.is_threat()
    if track.clump is none and not is_threat { continue }

    // A fragment that's going to miss only has to be seen, and not for as long.
    needs_room = rank == 0 or is_threat
    room = if needs_room { towing_room } else { towing_room / 2 }
    reach = if needs_room { limit } else { limit * 0.8 }
    low = low.min((track.bulk.at - room).max(reach * -1))
    high = high.max((track.bulk.at + room).min(reach))
  }

  Camera { center: (low + high) / 2, must_show: high - low, must_show_unchosen: high - low, aspect }
}

// Gives the picture the window's shape.
pub fn Camera.fit(edit self, viewport: Viewport) { @aspect = viewport.aspect }

// Keeps up with a pass as it moves on. With no clump chosen, it only drifts.
pub fn Camera.follow(edit self, tracks: [Track], chosen: Bulk?, viewport: Viewport, seconds: F32) {
  goal = Camera(tracks, @aspect)
  drift = seconds * 0.7
  @must_show_unchosen = @must_show_unchosen.mix(goal.must_show, drift)
  if chosen is some(bulk) {
    @hurry_to(goal, bulk, viewport, seconds)
  } else {
    @center = @center.mix(goal.center, drift)
    @must_show = @must_show.mix(goal.must_show, drift)
  }
}

// Moves to a chosen clump, without the drift that comes of the pass moving on.
pub fn Camera.aim(edit self, tracks: [Track], chosen: Bulk, viewport: Viewport, seconds: F32) {
  @hurry_to(Camera(tracks, @aspect), chosen, viewport, seconds)
}

// It has to reach a chosen clump within three seconds, and then keep up. `usual` is where it
// would be heading with no choice.
fn Camera.hurry_to(edit self, usual: Camera, chosen: Bulk, viewport: Viewport, seconds: F32) {
  var goal = usual
  zoom_limit = @zoom_limit(viewport)
  goal.make_room(chosen, viewport, zoom_limit)
  @center = @center.mix(goal.center, seconds * 2)
  @must_show = @must_show.mix(goal.must_show, seconds * 2).min(zoom_limit)
}

// The size of the largest picture that a choice may zoom out to.
fn Camera.zoom_limit(self, viewport: Viewport) -> Vec2 {
  units_a_pixel = 2 * planet_radius / least_planet_width
  @size_for(@must_show_unchosen.max(vec2(0, viewport.short_side * units_a_pixel)))
}

// Widens and shifts the picture just enough to put a clump in the clear, with room to press beside
// it, and all that had to be seen still in the window. If that would take more than `zoom_limit`,
// the clump comes first.
fn Camera.make_room(edit self, bulk: Bulk, viewport: Viewport, zoom_limit: Vec2) {
  (at, room) = (bulk.at.max(limit * -1).min(limit), bulk.radius + safe_gap)
  seen = Area { low: @center - @must_show / 2, high: @center + @must_show / 2 }
  clump = Area { low: at - room, high: at + room }
  clear = Area { low: @orient(viewport.clear.low), high: @orient(viewport.clear.high) }

  // No zoom would fit the clump into a clearing that's only a line.
  frame = if clear.is_empty() { whole_window } else { clear }
  @must_show = @must_show
    .max((clump.high - clump.low) / (frame.high - frame.low))
    .max((clump.high - seen.low) / frame.high)
    .max((seen.high - clump.low) / (vec2(1, 1) - frame.low))
    .min(zoom_limit)

  Camera2d { top_left, size } = @picture()
  keeps_seen = Area { low: seen.high - size, high: seen.low }
  clears_clump = Area { low: clump.high - clear.high * size, high: clump.low - clear.low * size }
  (@center, @must_show) = (clears_clump.nearest(keeps_seen.nearest(top_left)) + size / 2, size)
}

// In a tall window the picture's axes are swapped, so that the asteroid comes from the top.
pub fn Camera.is_upright(self) -> Bool { @aspect < 1 }

// Turns a place in the window into one in the picture, or back again. Both run from 0 to 1.
pub fn Camera.orient(self, uv: Vec2) -> Vec2 {
  if @is_upright() { vec2(uv.y, uv.x) } else { uv }
}

pub fn Camera.picture(self) -> Camera2d {
  size = @size_for(@must_show)
  Camera2d { top_left: @center - size / 2, size }
}

// The least size that holds another, and has the window's shape.
fn Camera.size_for(self, inner: Vec2) -> Vec2 {
  wide = max(@aspect, 1 / @aspect)
  vec2(wide, 1) * max(inner.x / wide, inner.y)
}

pub fn Camera.to_space(self, in_window: Vec2) -> Vec2 {
  @picture().top_left + @orient(in_window) * @picture().size
}

pub fn Camera.to_window(self, at: Vec2) -> Vec2 {
  @orient((at - @picture().top_left) / @picture().size)
}
