// Stones burning in the planet's air, the flashes and sparks where they land, and a crack's flash.
import shading { Rgb, rgb, smoothstep, sqrt }
import ../space/sky { planet_radius }
import ../world { World }
import ./marks { Line, Marks, Ring, Spot }

const ember: Rgb = rgb(1.6, 0.22, 0.03)
const flame: Rgb = rgb(3, 1.6, 0.5)
const arc: Rgb = rgb(1.6, 2.4, 3.2)

pub fn add_marks(edit marks: Marks, world: World) {
  for stone in world.flight.stones {
    heat = smoothstep(planet_radius + 7, planet_radius, stone.at.length())
    if heat == 0 { continue }
    color = ember.mix(flame, heat * heat) * (heat * 0.8)
    marks.spots.push(Spot {
      at: stone.at,
      radius: stone.radius * 3,
      color,
      tail: stone.velocity * -heat,
    })
  }

  // When many stones land together, each flash is dimmer, or they would white out the picture.
  share = 1 / sqrt(F32(world.wake.landing_flashes.size + 1))
  for flash in world.wake.landing_flashes {
    (age, light) = (1 - flash.life, flame * (flash.life.powi(3) * share))
    marks.spots.push(Spot { at: flash.at, radius: 4 + age * 7, color: light * 1.5 })
    marks.rings.push(Ring { at: flash.at, radius: sqrt(age) * 8, color: light * share, width: 2 })
  }

  for flash in world.wake.crack_flashes {
    (bulk, color) = (flash.cut.bulk, arc * flash.life.powi(2))
    half = flash.cut.toward.perpendicular() * (bulk.radius + 2)
    marks.lines.push(Line { from: bulk.at - half, to: bulk.at + half, color, width: 2 })
    marks.spots.push(Spot { at: bulk.at - half * 1.5, radius: 1.8, color, tail: half * 3 })
  }

  for spark in world.wake.sparks {
    color = ember.mix(flame, spark.life.powi(2)) * spark.life
    marks.spots.push(Spot { at: spark.at, radius: 0.32, color, tail: spark.velocity * -0.16 })
  }
}
