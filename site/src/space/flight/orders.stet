// The tug's orders. With none, it goes back to its dock. One that ran dry does so too, and keeps
// its order until it may leave. An order that's being carried out is a tow.
part of flight

const north: Vec2 = vec2(0, -1)

// The tug never parks nearer than this to its clump.
const least_gap: F32 = 3

// A first arrow sends it this far beyond the farthest stone, where the pull is gentle.
pub const safe_gap: F32 = 11

// The dock gives half a tank a second.
const refill_a_step = full_tank / 2 / steps_a_second

// The place that the tug holds: `gap` beyond a clump's edge in the direction `bearing`.
// If the near stones are drawn toward the tug, it backs away and draws them out farther. When only
// loose stones are left, a station has no clump, and is measured from the planet's center.
pub data Station { clump: ClumpId?, bearing: Vec2, gap: F32 }

// Whether the tug could carry out an order, now or once it has refuelled.
pub fn Flight.takes_orders(self) -> Bool { not @tug.fuel.is_spent() and not @is_over }

// The tug's order, unless that's being kept while it refuels.
pub fn Flight.tow(self) -> Station? {
  if @tug.fuel.is_refilling { none } else { @order }
}

// Whether the tug has pulled or cracked anything in this pass. That's more than `was_tug_sent`,
// since a tug that's recalled before it leaves its dock burns nothing.
pub fn Flight.was_tug_used(self) -> Bool { @tug.fuel.burned > 0 }

pub fn Flight.order_tug(edit self, station: Station) {
  claim identical(
    self,
    if old @takes_orders() {
      Flight { ..old self, order: station, was_tug_sent: true }
    } else {
      old self
    },
  )

  if @takes_orders() { (@order, @was_tug_sent) = (station, true) }
}

// Sends the tug to a place, from where it keeps pace with the chosen clump, or else the nearest.
pub fn Flight.send_tug(edit self, to: Vec2) {
  spec takes_orders = not old @is_over and old @tug.fuel.tank + old @tug.fuel.store > 0
  claim identical(self, Flight { ..old self, order: @order, was_tug_sent: @was_tug_sent })
  claim if takes_orders { @order is not none } else { identical(self, old self) }

  // While a clump is chosen, the tug is never sent to another.
  claim if takes_orders and @chosen is not none { @order?.clump == @chosen }

  clumps = @tracks.filter(track => track.clump is not none)
  nearest: read Track? = clumps.min_by(track => (to - track.bulk.at).length())
  if (if @chosen is none { nearest } else { @chosen_track() }) is some(towed) {
    bearing = (to - towed.bulk.at).normalize() else north
    gap = (to - towed.bulk.at).length() - @extent(towed, bearing)
    @order_tug(Station { clump: towed.clump, bearing, gap: max(gap, least_gap) })
  } else {
    @order_tug(Station { clump: none, bearing: to.normalize() else north, gap: to.length() })
  }
}

// Where an arrow sends the tug. That's a little way from its station, unless it has none or another
// clump is chosen. Then it's a safe distance on that side of the chosen clump, or else the largest.
pub fn Flight.place_toward(self, way: Vec2) -> Vec2? {
  if @order is some(station) and (@chosen is none or station.clump == @chosen) {
    return @place_of(station).0 + way
  }

  bulk = @chosen_track()?.bulk else try @tracks.first()?.bulk
  bulk.at + way * (bulk.radius + safe_gap)
}

pub fn Flight.recall_tug(edit self) {
  claim identical(self, Flight { ..old self, order: none })

  @order = none
}

// How far a clump reaches from its center, in one direction. This goes by the spread of all its
// stones, so that one straggler hardly counts.
fn Flight.extent(self, track: Track, bearing: Vec2) -> F32 {
  spread = @stones_in(track.clump).sum(stone => (stone.at - track.bulk.at).dot(bearing).powi(2))
  2 * (spread / F32(track.stone_count)).sqrt()
}

// ## At each step

// A tug that's resting at its dock takes on fuel there.
fn Flight.fly_tug(edit self) {
  (goal, drift) = @tug_goal()
  @tug.fly(goal, drift, step_seconds)
  if @tug.rests_at_dock(goal, drift) and not @is_over { @tug.fuel.refill(refill_a_step) }
}

// Running dry ends a tow, so the only order that's kept is one given afterward. `had_fuel` is from
// before this step's pull.
fn Flight.drop_lapsed_order(edit self, had_fuel: Bool) {
  has_run_dry = had_fuel and @tug.fuel.tank == 0
  if has_run_dry or not @takes_orders() { @order = none }
}

// Where the tug is bound for, and how fast that place is moving.
pub fn Flight.tug_goal(self) -> (Vec2, Vec2) {
  // One that ran dry is bound for its dock whatever its orders, as is one with none.
  claim if @tug.fuel.is_refilling or @order is none { identical(result, (dock, Vec2.zero())) }

  if @takes_orders() and @tow() is some(station) { @place_of(station) } else { (dock, Vec2.zero()) }
}

// Where a station is now, and how fast it's moving.
fn Flight.place_of(self, station: Station) -> (Vec2, Vec2) {
  clump = station.clump else return (station.bearing * station.gap, Vec2.zero())
  track = @track_of(clump) else panic("the tug's clump is in flight")
  distance = @extent(track, station.bearing) + station.gap
  (track.bulk.at + station.bearing * distance, track.bulk.velocity)
}
