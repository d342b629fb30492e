// The autopilot. It goes by the forecasts, and only places the tug or lets go. Unlike a player, it
// never chooses a clump or cracks one.
import math { tau }
import shading { Vec2, direction }
import ./flight { Flight, Station, steps_a_second }
import ./forecast { Almanac, Forecast }
import ./heap { Bulk }

const bearing_count = 16
const wanted_clearance: F32 = 1.5

// It tries changes of speed in steps of this size.
const kick_step: F32 = 0.06
const most_kicks = 40

// Call this before each step. It thinks again twice a second.
pub fn steer(edit flight: Flight) {
  // It only gives orders, and never cracks anything.
  claim identical(flight.stones, old flight.stones) and identical(flight.tug, old flight.tug)

  if flight.steps % (steps_a_second / 2) == 0 and flight.takes_orders() {
    match choose_station(flight) {
      some(station) => flight.order_tug(station)
      none => flight.recall_tug()
    }
  }
}

// Where the tug should be, or none if it may go home. The largest clump in danger comes first.
fn choose_station(flight: Flight) -> Station? {
  track =
    try flight.tracks.first_where(track => track.clump is not none and needs_tow(track.forecast))
  almanac = Almanac(flight.moons, flight.time())
  bearings = List.filled_by(bearing_count, k => direction(F32(k) * tau / F32(bearing_count)))

  // Staying on the same side is worth a little, or the tug would dither between two equal ones.
  current = flight.order?.bearing else Vec2.zero()
  bearing =
    try bearings.min_by(way => kick_needed(almanac, track.bulk, way) - way.dot(current) * 0.1)
  Station { clump: try track.clump, bearing, gap: min(5 + track.bulk.radius, 13) }
}

fn needs_tow(forecast: Forecast) -> Bool { forecast.clearance < wanted_clearance }

// The least change of speed in this direction that clears the planet. A way through a moon's tide
// counts as longer.
fn kick_needed(almanac: Almanac, bulk: Bulk, way: Vec2) -> F32 {
  for k in 1..most_kicks {
    kick = F32(k) * kick_step
    forecast = almanac.forecast(Bulk { ..bulk, velocity: bulk.velocity + way * kick })
    if not needs_tow(forecast) {
      return if forecast.meets_tide { kick + 0.5 } else { kick }
    }
  }

  F32(most_kicks) * kick_step + 1
}
