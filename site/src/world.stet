// Everything that's on the screen during one pass. None of it is kept on the GPU.
import ./camera { Camera }
import ./space/encounters { Encounter }
import ./space/flight { Flight, step_seconds }

pub data World { flight: Flight, camera: Camera }

pub fn World.new(encounter: Encounter) -> World {
  flight = Flight(encounter)
  World { camera: Camera(flight.tracks), flight }
}

pub fn World.step(edit self) {
  @flight.step()
  @camera.follow(@flight.tracks, step_seconds)
}
