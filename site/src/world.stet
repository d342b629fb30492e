// Everything that's on the screen during one pass. None of it is kept on the GPU.
import ./camera { Camera }
import ./life/herd { Herd, Mood }
import ./life/land { Land, longitude_under }
import ./space/encounters { Encounter }
import ./space/flight { Flight, step_seconds }
import ./space/trails { Trails }

pub data World { flight: Flight, camera: Camera, trails: Trails, land: Land, herd: Herd }

pub fn World.new(encounter: Encounter) -> World {
  flight = Flight(encounter)
  World { camera: Camera(flight.tracks), flight, trails: Trails(), land: Land(), herd: Herd() }
}

pub fn World.step(edit self) {
  for event in @flight.step() {
    if event is :landed(stone, body) and body.ground == :planet {
      longitude = longitude_under(stone.at, @flight.time())
      @herd.burn(longitude, @land.strike(longitude))
    }
  }

  @land.cool(step_seconds)
  @herd.step(Mood.of(@flight), @flight.time(), step_seconds)
  @trails.extend(@flight)
  @camera.follow(@flight.tracks, step_seconds)
}
