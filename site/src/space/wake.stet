// What lingers for a while after a stone's flight is over, or a crack. It's only for show.
import shading { Vec2, direction, random }
import ./flight { Cut }
import ./heap { Stone }
import ./sky { Body }

const sparks_a_stone = 12
const flash_seconds: F32 = 1.4
const departure_seconds: F32 = 12

// Each has a `life` that runs down from 1 to 0.
pub data Spark { at: Vec2, velocity: Vec2, lifetime: F32, life: F32 = 1 }
pub data LandingFlash { at: Vec2, life: F32 = 1 }
pub data Departure { stone: Stone, life: F32 = 1 }
pub data CrackFlash { cut: Cut, life: F32 = 1 }

pub data Wake {
  sparks: List<Spark> = [],
  landing_flashes: List<LandingFlash> = [],
  departures: List<Departure> = [],
  crack_flashes: List<CrackFlash> = [],
}

pub fn Wake.burst(edit self, stone: Stone, body: Body) {
  @landing_flashes.push(LandingFlash { at: stone.at })
  up = (stone.at - body.at).normalize_or_zero()
  for k in 0..sparks_a_stone {
    seed = (stone.id * sparks_a_stone + k) * 3
    velocity = up.rotate(direction(random(seed) * 2.8 - 1.4)) * (2 + random(seed + 1).powi(2) * 15)
    @sparks.push(Spark { at: stone.at, velocity, lifetime: 1 + random(seed + 2) * 3 })
  }
}

pub fn Wake.see_off(edit self, stone: Stone) { @departures.push(Departure { stone }) }

pub fn Wake.flash_along(edit self, cut: Cut) { @crack_flashes.push(CrackFlash { cut }) }

pub fn Wake.step(edit self, seconds: F32) {
  for edit spark in @sparks {
    spark.velocity *= 1 - seconds * 0.7
    spark.at += spark.velocity * seconds
    spark.life -= seconds / spark.lifetime
  }

  for edit flash in @landing_flashes { flash.life -= seconds / flash_seconds }
  for edit departure in @departures {
    departure.stone.coast(seconds)
    departure.life -= seconds / departure_seconds
  }

  for edit flash in @crack_flashes {
    flash.cut.bulk.at += flash.cut.bulk.velocity * seconds
    flash.life -= seconds / flash_seconds
  }

  @sparks.retain(spark => spark.life > 0)
  @landing_flashes.retain(flash => flash.life > 0)
  @departures.retain(departure => departure.life > 0)
  @crack_flashes.retain(flash => flash.life > 0)
}
