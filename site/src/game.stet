// The page's state, and the ways in which it can change.
import shading { Vec2 }
import ./pass { Hold, Pass }
import ./rules/census { ClumpId }
import ./scoreboard { Scoreboard }
import ./space/encounters
import ./space/flight { steps_a_second }
import ./space/pilot
import ./verdict { Verdict }
import ./viewport { Viewport }
import ./world { World }

// The name tag is placed before any frame has measured the window, and none does if there's no GPU.
// Until then, it's taken to have a laptop's shape.
const unmeasured_aspect: F32 = 1.6

// ## The present pass

// The encounter's place in the list of them all.
pub var encounter = 0
pub var world = World(encounters.all[0], unmeasured_aspect)
pub var pass = Pass {}

pub live strain = @world.flight.worst_strain()
pub live can_crack = not @pass.is_paused and @world.flight.cut_in_reach() is not none

pub live verdict = Verdict.of(
  @world.flight.census,
  @world.herd.survivors(),
  encounters.all[@encounter].can_stay_whole,
)

// For someone who's only watching, the page goes on from the tally by itself.
pub live shows_tally = @pass.shows_tally()
pub live will_go_on = @shows_tally and (@has_autopilot or not @has_ever_steered)

// ## What outlasts a pass

pub var pass_number = 1
pub var scores = Scoreboard(encounters.all.size)
pub var has_autopilot = false
pub var shows_help = false
var has_ever_steered = false

// Steps are all the same length, so a frame usually leaves part of one over for the next. At 60 or
// 120 frames a second, a start of a quarter keeps the total away from whole numbers, where a slight
// jitter would give one frame an extra step and the next one too few.
var steps_owed = 0.25

// ## Time

// A hidden tab gets no frames, so a long gap between two counts as this many seconds.
const longest_frame = 0.1
const fast_speed = 4.0

pub fn advance(since_last_frame: F64, viewport: Viewport) {
  seconds = min(since_last_frame, longest_frame)
  if @pass.hold is some(hold) { point(hold.pointer, hold.at) }
  if @pass.is_paused or @shows_help {
    @world.stand_still(viewport, F32(seconds))
  } else {
    play(seconds, viewport)
  }

  // This comes last, so that a held pointer is read against the picture that the player saw.
  @world.camera.fit(viewport)
}

fn play(seconds: F64, viewport: Viewport) {
  take_steps(seconds, viewport)
  if @world.flight.is_over {
    keep_score()
    wait_at_end(seconds)
    if @will_go_on and @pass.is_time_to_go_on() { go_on_by_autopilot() }
  } else if @has_autopilot {
    @pass.was_helped = true
  }
}

fn take_steps(seconds: F64, viewport: Viewport) {
  speed = if @pass.is_fast { fast_speed } else { 1.0 }
  @steps_owed += seconds * speed * F64(steps_a_second)
  while @steps_owed >= 1 {
    if @has_autopilot { pilot.steer(edit @world.flight) }
    @world.step(viewport)
    @steps_owed -= 1
  }
}

// Stones go on moving after the end, so this is done at every frame.
fn keep_score() {
  if @pass.keeps_stars(@world.flight) { @scores.score(@encounter, @verdict.stars) }
}

// The end of a pass is always seen at the usual speed.
fn wait_at_end(seconds: F64) {
  @pass.is_fast = false
  @pass.seconds_since_end += seconds
}

// The autopilot first shows how the same asteroid can be made to miss, and then flies each in turn.
fn go_on_by_autopilot() {
  if @has_autopilot { begin_next() } else { begin(@encounter) }
  @has_autopilot = true
}

// ## The controls

pub fn begin(number: Int) {
  @encounter = number
  @world = World(encounters.all[number], @world.camera.aspect)
  @pass = Pass {}
  @pass_number += 1
  @scores.begin_pass()
}

pub fn begin_next() { begin((@encounter + 1) % encounters.all.size) }
pub fn dismiss_tally() { @pass.is_tally_dismissed = true }

pub fn toggle_autopilot() { (@has_autopilot, @pass.hold) = (not @has_autopilot, none) }
pub fn toggle_pause() { @pass.is_paused = not @pass.is_paused }
pub fn toggle_speed() { @pass.is_fast = not @pass.is_fast }
pub fn show_help(is_shown: Bool) { @shows_help = is_shown }

// ## Steering

pub fn point(pointer: Int, in_window: Vec2) {
  if @pass.hold is some(hold) and hold.pointer != pointer { return }
  @pass.hold = Hold { pointer, at: in_window }
  send_tug(@world.camera.to_space(in_window))
}

pub fn drag(pointer: Int, in_window: Vec2) {
  if @pass.hold?.pointer == pointer { point(pointer, in_window) }
}

pub fn lift(pointer: Int) {
  if @pass.hold?.pointer == pointer { @pass.hold = none }
}

// Moves the tug in a direction across the window.
pub fn nudge(in_window: Vec2) {
  if @world.flight.place_toward(@world.camera.orient(in_window)) is some(place) { send_tug(place) }
}

pub fn choose(clump: ClumpId?) { @world.flight.choose(clump) }

pub fn recall_tug() {
  (@has_autopilot, @pass.hold) = (false, none)
  @world.flight.recall_tug()
}

// A pointer that's still held would send the tug straight back, so its hold ends too.
pub fn crack() {
  if not @can_crack { return }
  (@has_autopilot, @has_ever_steered, @pass.hold) = (false, true, none)
  @world.crack()
}

fn send_tug(to: Vec2) {
  (@has_autopilot, @has_ever_steered) = (false, true)
  @world.flight.send_tug(to)
}
