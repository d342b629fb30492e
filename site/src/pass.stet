// What the page knows of one pass besides its world, and the rules that go by that. Each pass
// begins with all of it afresh.
import shading { Vec2 }
import ./space/flight { Flight }

// The tally waits for the dust to settle, and is then left up for long enough to be read.
const seconds_before_tally = 3.0
const seconds_before_going_on = 13.0

// The pointer that was pressed first, and where it's held, from (0, 0) to (1, 1) across the window.
pub data Hold { pointer: Int, at: Vec2 }

// `was_helped` is whether the autopilot has had a turn. `seconds_since_end` goes by the clock.
pub data Pass {
  is_paused: Bool = false,
  is_fast: Bool = false,
  hold: Hold? = none,
  was_helped: Bool = false,
  seconds_since_end: F64 = 0,
  is_tally_dismissed: Bool = false,
}

// A pass only scores if the player used the tug, without the autopilot's help.
pub fn Pass.keeps_stars(self, flight: Flight) -> Bool { flight.was_tug_used() and not @was_helped }

pub fn Pass.shows_tally(self) -> Bool {
  @seconds_since_end >= seconds_before_tally and not @is_tally_dismissed
}

pub fn Pass.is_time_to_go_on(self) -> Bool { @seconds_since_end >= seconds_before_going_on }
