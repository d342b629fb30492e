// The dinosaurs, who graze, watch the sky, run from what's coming, and cheer when it's gone.
import math { tau }
import shading { mix, noise, sign, smoothstep, vec2 }
import ../space/flight { Flight }
import ../space/sky { planet_radius }
import ./land { arc, longitude_under }

pub const head_count = 12

pub type Species = sauropod | tyrannosaur | triceratops | stegosaur | pterosaur

pub type Mood = calm | fleeing(longitude: F32) | cheering

// They run from the first stones that will come down soon, and cheer if they all go by.
pub fn Mood.of(flight: Flight) -> Mood {
  relief: Mood = if flight.census.count(:on_planet) == 0 { :cheering } else { :calm }
  if flight.is_over { return relief }
  threats = flight.tracks.filter(track => track.forecast.outlook.is_threat())
  if threats.min_by(track => track.bulk.at.length()) is some(nearest) {
    if nearest.bulk.at.length() > 60 { return :calm }
    lowest = nearest.forecast.path.min_by(point => point.length()) else nearest.bulk.at
    return :fleeing(longitude_under(lowest, flight.time()))
  }

  is_past = flight.tracks.all(track => track.bulk.at.dot(track.bulk.velocity) > 0)
  if is_past { relief } else { :calm }
}

// `facing` goes between -1 and 1 as it turns round. `stride` is the angle that its legs have
// reached in their cycle. `gaze` runs from 0 with its head down to 1 with it raised.
pub data Dinosaur {
  species: Species,
  size: F32,
  longitude: F32,
  is_alive: Bool = true,
  speed: F32 = 0,
  facing: F32 = 1,
  stride: F32 = 0,
  gaze: F32 = 1,
  joy: F32 = 0,
}

pub type Herd { pub readonly dinosaurs: List<Dinosaur> }

pub fn Herd.new() -> Herd {
  dinosaurs = List.filled_by(head_count, k => Dinosaur {
    species: Species.all[k % Species.all.size],
    size: 2.9 - F32(k * 7 % head_count) * 0.08,
    longitude: F32(k) * tau / F32(head_count),
  })

  Herd { dinosaurs }
}

pub fn Herd.survivors(self) -> Int { @dinosaurs.count(dinosaur => dinosaur.is_alive) }

pub fn Herd.burn(edit self, longitude: F32, reach: F32) {
  for edit dinosaur in @dinosaurs {
    if arc(dinosaur.longitude, longitude).abs() < reach { dinosaur.is_alive = false }
  }
}

pub fn Herd.step(edit self, mood: Mood, time: F32, seconds: F32) {
  for edit dinosaur in @dinosaurs {
    if dinosaur.is_alive { dinosaur.step(mood, time, seconds) }
  }

  shoves = @dinosaurs.map(dinosaur => @dinosaurs.sum(other => dinosaur.shove_from(other)))
  for k, shove in shoves { @dinosaurs[k].longitude += shove * seconds }
}

fn Dinosaur.is_walking(self) -> Bool { @is_alive and @species != :pterosaur }

// Neighbors edge apart, so that a crowd doesn't pile up on one spot.
fn Dinosaur.shove_from(self, other: Dinosaur) -> F32 {
  if not @is_walking() or not other.is_walking() { return 0 }
  apart = arc(other.longitude, @longitude)
  sign(apart) * smoothstep(0.36, 0.05, apart.abs()) * 0.5
}

fn Dinosaur.step(edit self, mood: Mood, time: F32, seconds: F32) {
  // No two are the same size, so that also gives each its own whims.
  whim = noise(vec2(@size * 97, time * 0.12)) * 2 - 1
  pace = @pace(mood, whim)
  @speed = mix(@speed, pace, seconds * 2)
  @facing = mix(@facing, sign(if pace == 0 { @facing } else { pace }), seconds * 9)
  @longitude += @speed * seconds / planet_radius
  @stride += @speed.abs() * seconds * 11 / @size
  @gaze = mix(@gaze, if mood == :calm { smoothstep(0.05, 0.3, whim.abs()) } else { 1 }, seconds * 2)
  @joy = mix(@joy, if mood == :cheering { 1 } else { 0 }, seconds * 2)
}

fn Dinosaur.pace(self, mood: Mood, whim: F32) -> F32 {
  if @species == :pterosaur { return @size }
  if mood is :fleeing(danger) {
    // Those in front slow down gradually, or they would block those behind.
    away = arc(danger, @longitude)
    return (if away < 0 { -2 } else { 2 }) * smoothstep(2.7, 1.9, away.abs())
  }

  sign(whim) * smoothstep(0.25, 0.5, whim.abs()) * 0.55
}
