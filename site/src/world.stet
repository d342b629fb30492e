// Everything that's on the screen during one pass. None of it is kept on the GPU.
import ./camera { Camera }
import ./space/encounters { Encounter }
import ./space/flight { Flight, step_seconds }
import ./space/trails { Trails }

pub data World { flight: Flight, camera: Camera, trails: Trails }

pub fn World.new(encounter: Encounter) -> World {
  flight = Flight(encounter)
  World { camera: Camera(flight.tracks), flight, trails: Trails() }
}

pub fn World.step(edit self) {
  @flight.step()
  @trails.extend(@flight)
  @camera.follow(@flight.tracks, step_seconds)
}
