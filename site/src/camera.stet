// The part of space that the window shows. It keeps the planet and the clumps in sight.
import shading { Camera2d, Vec2, vec2 }
import ./clearing { Area, whole_window }
import ./space/flight { safe_gap }
import ./space/heap { Bulk }
import ./space/sky { planet_radius }
import ./space/tracks { Track }

// This much is always shown on each side of the planet, and never more than the limit.
const planet_room: Vec2 = vec2(36, 37)
const limit: Vec2 = vec2(140, 75)

// There's this much room around a clump, for the tug to work in.
const towing_room: F32 = 27

// A choice never zooms out past where the planet is this many pixels wide.
const least_planet_width: F32 = 45

// `span` is the least that has to be seen, and `usual_span` is what that would be with no choice.
// `aspect` is the window's width over its height, `short_side` is the lesser of those in pixels,
// and `clear` is a part of the window that no panel covers.
pub type Camera {
  center: Vec2,
  span: Vec2,
  usual_span: Vec2,
  pub aspect: F32 = 1.6,
  pub short_side: F32 = 800,
  pub clear: Area = whole_window,
}

pub fn Camera.new(tracks: [Track]) -> Camera {
  var low = planet_room * -1, high = planet_room
  for rank, track in tracks {
    is_threat = track.forecast.outlook.is_threat()
    if track.clump is none and not is_threat { continue }

    // A fragment that's going to miss only has to be seen, and not for as long.
    needs_room = rank == 0 or is_threat
    room = if needs_room { towing_room } else { towing_room / 2 }
    reach = if needs_room { limit } else { limit * 0.8 }
    low = low.min((track.bulk.at - room).max(reach * -1))
    high = high.max((track.bulk.at + room).min(reach))
  }

  Camera { center: (low + high) / 2, span: high - low, usual_span: high - low }
}

// It drifts as a rule, but has to reach a chosen clump within three seconds, and then keep up.
// With no choice, it would stand still in a pause.
pub fn Camera.follow(
  edit self,
  tracks: [Track],
  chosen: Bulk?,
  seconds: F32,
  is_paused: Bool = false,
) {
  var goal = Camera { ..Camera(tracks), aspect: @aspect, clear: @clear }
  drift = seconds * 0.7
  if not is_paused { @usual_span = @usual_span.mix(goal.span, drift) }
  if chosen is some(bulk) {
    goal.make_room(bulk, @widest())
    @center = @center.mix(goal.center, seconds * 2)
    @span = @span.mix(goal.span, seconds * 2).min(@widest())
  } else {
    (@center, @span) = (@center.mix(goal.center, drift), @span.mix(goal.span, drift))
  }
}

// The most that a choice may bring into the picture.
fn Camera.widest(self) -> Vec2 {
  units_a_pixel = 2 * planet_radius / least_planet_width
  @size_for(@usual_span.max(vec2(0, @short_side * units_a_pixel)))
}

// Widens and shifts the picture just enough to put a clump in the clear, with room to press beside
// it, and all that had to be seen still in the window. If that would take more than `widest`, the
// clump comes first.
fn Camera.make_room(edit self, bulk: Bulk, widest: Vec2) {
  (at, room) = (bulk.at.max(limit * -1).min(limit), bulk.radius + safe_gap)
  seen = Area { low: @center - @span / 2, high: @center + @span / 2 }
  clump = Area { low: at - room, high: at + room }
  clear = Area { low: @orient(@clear.low), high: @orient(@clear.high) }

  // No zoom would fit the clump into a clearing that's only a line.
  frame = if clear.is_empty() { whole_window } else { clear }
  @span = @span
    .max((clump.high - clump.low) / (frame.high - frame.low))
    .max((clump.high - seen.low) / frame.high)
    .max((seen.high - clump.low) / (vec2(1, 1) - frame.low))
    .min(widest)

  Camera2d { top_left, size } = @picture()
  keeps_seen = Area { low: seen.high - size, high: seen.low }
  clears_clump = Area { low: clump.high - clear.high * size, high: clump.low - clear.low * size }
  (@center, @span) = (clears_clump.nearest(keeps_seen.nearest(top_left)) + size / 2, size)
}

// In a tall window the picture's axes are swapped, so that the asteroid comes from the top.
pub fn Camera.is_upright(self) -> Bool { @aspect < 1 }

// Turns a place in the window into one in the picture, or back again. Both run from 0 to 1.
pub fn Camera.orient(self, uv: Vec2) -> Vec2 {
  if @is_upright() { vec2(uv.y, uv.x) } else { uv }
}

pub fn Camera.picture(self) -> Camera2d {
  size = @size_for(@span)
  Camera2d { top_left: @center - size / 2, size }
}

// The least size that holds a span, and has the window's shape.
fn Camera.size_for(self, span: Vec2) -> Vec2 {
  wide = max(@aspect, 1 / @aspect)
  vec2(wide, 1) * max(span.x / wide, span.y)
}

pub fn Camera.to_space(self, in_window: Vec2) -> Vec2 {
  @picture().top_left + @orient(in_window) * @picture().size
}

pub fn Camera.to_window(self, at: Vec2) -> Vec2 {
  @orient((at - @picture().top_left) / @picture().size)
}
