// The stones, each cut as a rough gem in the color of its clump.
import gpu
import graphics { RenderPass }
import math { tau }
import shading { Quad, Rgb, Rgba, Vec2, Vec3, direction, gray, noise, random, rgb, smoothstep }
import ../rules/census { Entry }
import ../space/heap { Stone }
import ../world { World }
import ./paint { Exposure, clump_color, dice, light_on }

const facets = 7

// Stones turn this color when they're about to be pulled off.
const strained: Rgb = rgb(3, 0.15, 0.04)

data Rock { at: Vec2, radius: F32, angle: F32, seed: u32, color: Rgb, opacity: F32 = 1 }

fn Rock.new(stone: Stone, tint: Rgb) -> Rock {
  luck = dice(stone.id)
  Rock {
    at: stone.at,
    radius: stone.radius * 1.12,
    angle: stone.angle + luck.x * tau,
    seed: u32.wrap(stone.id * facets),
    color: tint.mix(gray(0.5), luck.y * 0.45) * (0.45 + luck.z * 0.55),
  }
}

fn rocks_in(world: World) -> List<Rock> {
  entries = world.flight.census.entries
  flying = world.flight.stones.map(stone => {
    strain = smoothstep(0.7, 1.6, world.flight.strain_on(stone))
    Rock(stone, tint_of(entries[stone.id]).mix(strained, strain))
  })

  leaving = world.wake.departures.map(gone => Rock {
    ..Rock(gone.stone, tint_of(entries[gone.stone.id])),
    opacity: smoothstep(0, 0.7, gone.life),
  })

  flying + leaving
}

fn tint_of(entry: Entry) -> Rgb {
  clump_color(if entry.is_loose { none } else { entry.family })
}

pub fn draw(edit pass: RenderPass, world: World, exposure: Exposure) {
  rocks = gpu.Buffer.of(rocks_in(world))
  pass.draw_quads(
    rocks,
    :alpha,
    rock => Quad.square(rock.at, rock.radius + 1.3),
    (pixel, rock) => rock.dust_at(pixel.uv * 2 - 1),
  )
  pass.draw_quads(
    rocks,
    :alpha,
    rock => Quad.square(rock.at, rock.radius * 1.5 + exposure.pixel),
    (pixel, rock) => rock.color_at(pixel.position_2d(), exposure),
  )
}

// Dust fills the chinks between neighbors, so that a clump reads as one body.
fn Rock.dust_at(self, offset: Vec2) -> Rgba {
  (@color * 0.13).with_alpha(smoothstep(1, 0, offset.length()).powi(2) * 0.6 * @opacity)
}

fn Rock.color_at(self, at: Vec2, exposure: Exposure) -> Rgba {
  // The outline is where the offset first reaches one of the facets' edges.
  offset = (at - @at) / @radius
  var reach: F32 = 0, facing = Vec2.zero()
  for k in 0..facets {
    luck = random(@seed +% u32.wrap(k))
    outward = direction(@angle + (F32(k) + luck * 0.6) * tau / F32(facets))
    along = offset.dot(outward) / (0.8 + luck * 0.25)
    if along > reach { (reach, facing) = (along, outward) }
  }

  slope = facing * (smoothstep(0.42, 0.58, reach) * 1.1) + direction(@angle) * 0.25
  grain = 0.85 + 0.3 * noise(offset.rotate(direction(-@angle)) * 3 + F32(@seed))
  lit = @color * light_on(Vec3.of(slope, 1).normalize_or_zero()) * grain
  lit.with_alpha(exposure.coverage((reach - 1) * @radius) * @opacity)
}
