// The page's state, and the ways in which it can change.
import ./space/encounters
import ./space/flight { steps_a_second }
import ./world { World }

pub var world = World(encounters.all[0])

// Steps are all the same length, so a frame usually leaves part of one over for the next.
var steps_owed = 0.25

// A hidden tab gets no frames, so a long gap between two counts as this many seconds.
const longest_frame = 0.1

pub fn advance(seconds: F64) {
  @steps_owed += min(seconds, longest_frame) * F64(steps_a_second)
  while @steps_owed >= 1 {
    @world.step()
    @steps_owed -= 1
  }
}

// `aspect` is the window's width over its height.
pub fn resize(aspect: F32) { @world.camera.aspect = aspect }
