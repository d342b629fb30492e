// The part of space that the window shows. It keeps the planet and the clumps in sight.
import shading { Camera2d, Vec2, vec2 }
import ./clearing { Area, whole_window }
import ./space/flight { safe_gap }
import ./space/heap { Bulk }
import ./space/tracks { Track }

// This much is always shown on each side of the planet, and never more than the limit.
const planet_room: Vec2 = vec2(36, 37)
const limit: Vec2 = vec2(140, 75)

// There's this much room around a clump, for the tug to work in.
const towing_room: F32 = 27

// `span` is the least that has to be seen. `aspect` is the window's width over its height, and
// `clear` is a part of the window that no panel covers.
pub type Camera { center: Vec2, span: Vec2, pub aspect: F32 = 1.6, pub clear: Area = whole_window }

pub fn Camera.new(tracks: [Track]) -> Camera {
  var low = planet_room * -1, high = planet_room
  for rank, track in tracks {
    is_threat = track.forecast.outlook.is_threat()
    if track.clump is none and not is_threat { continue }

    // A fragment that's going to miss only has to be seen, and not for as long.
    needs_room = rank == 0 or is_threat
    room = if needs_room { towing_room } else { towing_room / 2 }
    reach = if needs_room { limit } else { limit * 0.8 }
    low = low.min((track.bulk.at - room).max(reach * -1))
    high = high.max((track.bulk.at + room).min(reach))
  }

  Camera { center: (low + high) / 2, span: high - low }
}

// It drifts as a rule, but has to reach a chosen clump within three seconds, and then keep up.
pub fn Camera.follow(edit self, tracks: [Track], chosen: Bulk?, seconds: F32) {
  var goal = Camera { ..Camera(tracks), aspect: @aspect, clear: @clear }
  if chosen is some(bulk) { goal.make_room(bulk) }
  share = seconds * if chosen is none { 0.7 } else { 2 }
  @center = @center.mix(goal.center, share)
  @span = @span.mix(goal.span, share)
}

// Widens and shifts the picture just enough to put a clump in the clear, with room to press beside
// it. All that had to be seen is still in the window.
fn Camera.make_room(edit self, bulk: Bulk) {
  (at, room) = (bulk.at.max(limit * -1).min(limit), bulk.radius + safe_gap)
  seen = Area { low: @center - @span / 2, high: @center + @span / 2 }
  clump = Area { low: at - room, high: at + room }
  clear = Area { low: @orient(@clear.low), high: @orient(@clear.high) }
  @span = @span
    .max((clump.high - clump.low) / (clear.high - clear.low))
    .max((clump.high - seen.low) / clear.high)
    .max((seen.high - clump.low) / (vec2(1, 1) - clear.low))

  Camera2d { top_left, size } = @picture()
  least = (seen.high - size).max(clump.high - clear.high * size)
  most = seen.low.min(clump.low - clear.low * size)
  (@center, @span) = (top_left.max(least).min(most) + size / 2, size)
}

// In a tall window the picture's axes are swapped, so that the asteroid comes from the top.
pub fn Camera.is_upright(self) -> Bool { @aspect < 1 }

// Turns a place in the window into one in the picture, or back again. Both run from 0 to 1.
pub fn Camera.orient(self, uv: Vec2) -> Vec2 {
  if @is_upright() { vec2(uv.y, uv.x) } else { uv }
}

pub fn Camera.picture(self) -> Camera2d {
  wide = max(@aspect, 1 / @aspect)
  size = vec2(wide, 1) * max(@span.x / wide, @span.y)
  Camera2d { top_left: @center - size / 2, size }
}

pub fn Camera.to_space(self, in_window: Vec2) -> Vec2 {
  @picture().top_left + @orient(in_window) * @picture().size
}

pub fn Camera.to_window(self, at: Vec2) -> Vec2 {
  @orient((at - @picture().top_left) / @picture().size)
}
