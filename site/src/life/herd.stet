// The dinosaurs, who graze, watch the sky, run from what's coming, and cheer when it's gone.
import math { tau }
import shading { mix, noise, random, sign, smoothstep, vec2 }
import ../space/flight { Flight }
import ../space/sky { planet_radius }
import ./land { arc, longitude_under }

pub const head_count = 12

pub type Species = sauropod | tyrannosaur | triceratops | stegosaur | pterosaur

pub type Mood = calm | fleeing(longitude: F32) | cheering

// They run from the first stones that will come down soon, and cheer once all have gone by.
pub fn Mood.of(flight: Flight) -> Mood {
  if flight.is_over() { return :cheering }
  threats = flight.tracks.filter(track => track.forecast.outlook.is_threat())
  if threats.min_by(track => track.bulk.at.length()) is some(nearest) {
    if nearest.bulk.at.length() > 60 { return :calm }
    lowest = nearest.forecast.path.min_by(point => point.length()) else nearest.bulk.at
    return :fleeing(longitude_under(lowest, flight.time()))
  }

  is_past = flight.tracks.all(track => track.bulk.at.dot(track.bulk.velocity) > 0)
  if is_past { :cheering } else { :calm }
}

// `facing` goes between -1 and 1 as it turns round. `stride` is the angle that its legs have
// reached in their cycle. `gaze` runs from 0 with its head down to 1 with it raised.
pub data Dinosaur {
  species: Species,
  size: F32,
  longitude: F32,
  is_alive: Bool = true,
  speed: F32 = 0,
  facing: F32 = 1,
  stride: F32 = 0,
  gaze: F32 = 1,
  joy: F32 = 0,
}

pub type Herd { pub readonly dinosaurs: List<Dinosaur> }

pub fn Herd.new() -> Herd {
  dinosaurs = List.filled_by(head_count, k => Dinosaur {
    species: Species.all[k % Species.all.size],
    size: 2.6 - F32(k) * 0.09,
    longitude: (F32(k * 7) + random(k) * 0.3) * tau / F32(head_count),
  })

  Herd { dinosaurs }
}

pub fn Herd.survivors(self) -> Int { @dinosaurs.count(dinosaur => dinosaur.is_alive) }

pub fn Herd.burn(edit self, longitude: F32, reach: F32) {
  for edit dinosaur in @dinosaurs {
    if arc(dinosaur.longitude, longitude).abs() < reach { dinosaur.is_alive = false }
  }
}

pub fn Herd.step(edit self, mood: Mood, time: F32, seconds: F32) {
  for edit dinosaur in @dinosaurs {
    if dinosaur.is_alive { dinosaur.step(mood, time, seconds) }
  }
}

fn Dinosaur.step(edit self, mood: Mood, time: F32, seconds: F32) {
  // No two are the same size, so that also gives each its own whims.
  whim = noise(vec2(@size * 97, time * 0.12)) * 2 - 1
  pace = @pace(mood, whim)
  @speed = mix(@speed, pace, seconds * 2)
  @facing = mix(@facing, sign(if pace == 0 { @facing } else { pace }), seconds * 9)
  @longitude += @speed * seconds / planet_radius
  @stride += @speed.abs() * seconds * 11 / @size
  @gaze = mix(@gaze, if mood == :calm { smoothstep(0.05, 0.3, whim.abs()) } else { 1 }, seconds * 2)
  @joy = mix(@joy, if mood == :cheering { 1 } else { 0 }, seconds * 2)
}

fn Dinosaur.pace(self, mood: Mood, whim: F32) -> F32 {
  if @species == :pterosaur { return @size }
  if mood is :fleeing(danger) {
    // Some feel safe sooner than others, so they don't all end up on one spot.
    away = arc(danger, @longitude)
    return if away.abs() < 4.6 - @size * 1.1 { sign(away) * 2 } else { 0 }
  }

  sign(whim) * smoothstep(0.25, 0.5, whim.abs()) * 0.55
}
