// The page's state, and the ways in which it can change.
import shading { Vec2 }
import ./clearing { Area }
import ./rules/census { ClumpId }
import ./scoreboard { Scoreboard }
import ./space/encounters
import ./space/flight { steps_a_second }
import ./space/pilot
import ./verdict { Verdict }
import ./world { World }

// The encounter's place in the list of them all.
pub var encounter = 0
pub var world = World(encounters.all[0])
pub var pass_number = 1

pub var has_autopilot = false
pub var is_paused = false
pub var is_fast = false
pub var shows_help = false

pub live strain = @world.flight.worst_strain()
pub live can_crack = not @is_paused and @world.flight.cut_in_reach() is not none

pub live verdict = Verdict.of(
  @world.flight.census,
  @world.herd.survivors(),
  encounters.all[@encounter].can_stay_whole,
)

// A pass only scores if the player used the tug, without the autopilot's help.
pub var scores = Scoreboard(encounters.all.size)
var was_helped = false
var has_ever_steered = false

// The tally waits for the dust to settle. For someone who's only watching, the page then goes on.
const seconds_before_tally = 3.0
const seconds_before_going_on = 13.0
var seconds_since_end = 0.0
var is_tally_dismissed = false
pub live shows_tally = @seconds_since_end >= seconds_before_tally and not @is_tally_dismissed
pub live will_go_on = @shows_tally and (@has_autopilot or not @has_ever_steered)

// The pointer that was pressed first, and where it's held, from (0, 0) to (1, 1) across the window.
data Hold { pointer: Int, at: Vec2 }
var hold: Hold? = none

// Steps are all the same length, so a frame usually leaves part of one over for the next.
var steps_owed = 0.25

// A hidden tab gets no frames, so a long gap between two counts as this many seconds.
const longest_frame = 0.1
const fast_speed = 4.0

pub fn advance(seconds: F64) {
  if @hold is some(hold) { point(hold.pointer, hold.at) }
  if @is_paused or @shows_help {
    // Someone who has paused to aim needs to see the clump that they choose.
    if @world.flight.chosen is not none {
      @world.move_camera(F32(min(seconds, longest_frame)), is_paused: true)
    }

    return
  }

  speed = if @is_fast { fast_speed } else { 1.0 }
  @steps_owed += min(seconds, longest_frame) * speed * F64(steps_a_second)
  while @steps_owed >= 1 {
    if @has_autopilot { pilot.steer(edit @world.flight) }
    @world.step()
    @steps_owed -= 1
  }

  if @world.flight.is_over {
    linger(min(seconds, longest_frame))
  } else if @has_autopilot {
    @was_helped = true
  }
}

fn linger(seconds: F64) {
  if not @was_helped and @world.flight.tug.fuel.burned > 0 {
    @scores.score(@encounter, @verdict.stars)
  }

  @is_fast = false
  @seconds_since_end += seconds
  if not @will_go_on or @seconds_since_end < seconds_before_going_on { return }
  if @has_autopilot { begin_next() } else { begin(@encounter) }
  @has_autopilot = true
}

// `aspect` is the window's width over its height.
pub fn resize(aspect: F32) { @world.camera.aspect = aspect }

// The panels and the window's size are in pixels.
pub fn set_layout(panels: [Area], window: Vec2) {
  @world.camera.clear = clearing.among(panels, window)
  @world.camera.short_side = min(window.x, window.y)
}

pub fn begin(number: Int) {
  aspect = @world.camera.aspect
  (@encounter, @world) = (number, World(encounters.all[number]))
  (@is_paused, @is_fast, @hold) = (false, false, none)
  (@was_helped, @seconds_since_end, @is_tally_dismissed) = (false, 0.0, false)
  @pass_number += 1
  @scores.begin_pass()
  resize(aspect)
}

pub fn begin_next() { begin((@encounter + 1) % encounters.all.size) }
pub fn dismiss_tally() { @is_tally_dismissed = true }

pub fn toggle_autopilot() { (@has_autopilot, @hold) = (not @has_autopilot, none) }
pub fn toggle_pause() { @is_paused = not @is_paused }
pub fn toggle_speed() { @is_fast = not @is_fast }
pub fn show_help(is_shown: Bool) { @shows_help = is_shown }

// ## Steering

pub fn point(pointer: Int, in_window: Vec2) {
  if @hold is some(hold) and hold.pointer != pointer { return }
  @hold = Hold { pointer, at: in_window }
  send_tug(@world.camera.to_space(in_window))
}

pub fn drag(pointer: Int, in_window: Vec2) {
  if @hold?.pointer == pointer { point(pointer, in_window) }
}

pub fn lift(pointer: Int) {
  if @hold?.pointer == pointer { @hold = none }
}

// Moves the tug in a direction across the window.
pub fn nudge(in_window: Vec2) {
  if @world.flight.place_toward(@world.camera.orient(in_window)) is some(place) { send_tug(place) }
}

pub fn choose(clump: ClumpId?) { @world.flight.choose(clump) }

pub fn recall_tug() {
  (@has_autopilot, @hold) = (false, none)
  @world.flight.recall_tug()
}

// A pointer that's still held would send the tug straight back, so its hold ends too.
pub fn crack() {
  if not @can_crack { return }
  (@has_autopilot, @has_ever_steered, @hold) = (false, true, none)
  @world.crack()
}

fn send_tug(to: Vec2) {
  (@has_autopilot, @has_ever_steered) = (false, true)
  @world.flight.send_tug(to)
}
