// Everything that's on the screen during one pass. None of it is kept on the GPU.
import ./camera { Camera }
import ./life/herd { Herd, Mood }
import ./life/land { Land, longitude_under }
import ./space/encounters { Encounter }
import ./space/flight { Event, Flight, step_seconds }
import ./space/trails { Trails }
import ./space/wake { Wake }
import ./viewport { Viewport }

pub data World {
  flight: Flight,
  camera: Camera,
  trails: Trails,
  land: Land,
  herd: Herd,
  wake: Wake = Wake {},
}

// `aspect` is the picture's width over its height.
pub fn World.new(encounter: Encounter, aspect: F32) -> World {
  flight = Flight(encounter)
  World {
    camera: Camera(flight.tracks, aspect),
    flight,
    trails: Trails(),
    land: Land(),
    herd: Herd(),
  }
}

pub fn World.step(edit self, viewport: Viewport) {
  for event in @flight.step() { @witness(event) }
  @wake.step(step_seconds)
  @land.cool(step_seconds)
  @herd.step(Mood.of(@flight), @flight.time(), step_seconds)
  @trails.extend(@flight)
  @camera.follow(@flight.tracks, @flight.chosen_track()?.bulk, viewport, step_seconds)
}

pub fn World.crack(edit self) {
  if @flight.crack() is some(cut) { @wake.flash_along(cut) }
}

// Someone who has paused to aim needs to see the clump that they choose. Nothing else moves.
pub fn World.stand_still(edit self, viewport: Viewport, seconds: F32) {
  if @flight.chosen_track()?.bulk is some(chosen) {
    @camera.aim(@flight.tracks, chosen, viewport, seconds)
  }
}

fn World.witness(edit self, event: Event) {
  match event {
    :escaped(stone) => @wake.see_off(stone)
    :landed(stone, body) => {
      @wake.burst(stone, body)
      if body.ground == :planet {
        longitude = longitude_under(stone.at, @flight.time())
        @herd.burn(longitude, @land.strike(longitude))
      }
    }
  }
}
