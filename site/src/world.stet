// Everything that's on the screen during one pass. None of it is kept on the GPU.
import ./camera { Camera }
import ./life/herd { Herd, Mood }
import ./life/land { Land, longitude_under }
import ./space/encounters { Encounter }
import ./space/flight { Event, Flight, step_seconds }
import ./space/trails { Trails }
import ./space/wake { Wake }

pub data World {
  flight: Flight,
  camera: Camera,
  trails: Trails,
  land: Land,
  herd: Herd,
  wake: Wake = Wake {},
}

pub fn World.new(encounter: Encounter) -> World {
  flight = Flight(encounter)
  World { camera: Camera(flight.tracks), flight, trails: Trails(), land: Land(), herd: Herd() }
}

pub fn World.step(edit self) {
  for event in @flight.step() { @witness(event) }
  @wake.step(step_seconds)
  @land.cool(step_seconds)
  @herd.step(Mood.of(@flight), @flight.time(), step_seconds)
  @trails.extend(@flight)
  @move_camera(step_seconds)
}

pub fn World.crack(edit self) {
  if @flight.crack() is some(cut) { @wake.flash_along(cut) }
}

pub fn World.move_camera(edit self, seconds: F32, is_paused: Bool = false) {
  @camera.follow(@flight.tracks, @flight.chosen_track()?.bulk, seconds, is_paused)
}

fn World.witness(edit self, event: Event) {
  match event {
    :escaped(stone) => @wake.see_off(stone)
    :landed(stone, body) => {
      @wake.burst(stone, body)
      if body.ground == :planet {
        longitude = longitude_under(stone.at, @flight.time())
        @herd.burn(longitude, @land.strike(longitude))
      }
    }
  }
}
