// What lingers for a while after a stone's flight is over, or a crack. It's only for show.
import shading { Vec2, direction, random }
import ./flight { Cut }
import ./heap { Stone }
import ./sky { Body }

const sparks_a_stone = 12
const flash_seconds: F32 = 1.4
const departure_seconds: F32 = 12

// Each has a `life` that runs down from 1 to 0.
pub data Spark { at: Vec2, velocity: Vec2, lifetime: F32, life: F32 = 1 }
pub data Flash { at: Vec2, life: F32 = 1 }
pub data Departure { stone: Stone, life: F32 = 1 }
pub data Slash { cut: Cut, life: F32 = 1 }

pub data Wake {
  sparks: List<Spark> = [],
  flashes: List<Flash> = [],
  departures: List<Departure> = [],
  slashes: List<Slash> = [],
}

pub fn Wake.burst(edit self, stone: Stone, body: Body) {
  @flashes.push(Flash { at: stone.at })
  up = (stone.at - body.at).normalize_or_zero()
  for k in 0..sparks_a_stone {
    seed = (stone.id * sparks_a_stone + k) * 3
    velocity = up.rotate(direction(random(seed) * 2.8 - 1.4)) * (2 + random(seed + 1).powi(2) * 15)
    @sparks.push(Spark { at: stone.at, velocity, lifetime: 1 + random(seed + 2) * 3 })
  }
}

pub fn Wake.see_off(edit self, stone: Stone) { @departures.push(Departure { stone }) }

pub fn Wake.flash_along(edit self, cut: Cut) { @slashes.push(Slash { cut }) }

pub fn Wake.step(edit self, seconds: F32) {
  for edit spark in @sparks {
    spark.velocity *= 1 - seconds * 0.7
    spark.at += spark.velocity * seconds
    spark.life -= seconds / spark.lifetime
  }

  for edit flash in @flashes { flash.life -= seconds / flash_seconds }
  for edit departure in @departures {
    departure.stone.coast(seconds)
    departure.life -= seconds / departure_seconds
  }

  for edit slash in @slashes {
    slash.cut.bulk.at += slash.cut.bulk.velocity * seconds
    slash.life -= seconds / flash_seconds
  }

  @sparks.retain(spark => spark.life > 0)
  @flashes.retain(flash => flash.life > 0)
  @departures.retain(departure => departure.life > 0)
  @slashes.retain(slash => slash.life > 0)
}
