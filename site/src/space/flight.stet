// One asteroid's pass, from the first sighting to the last stone. This file says what a pass holds,
// what a step does and when the pass ends. Each other job is a part, in flight/.
import shading { Vec2, vec2 }
import ../rules/census { Census, ClumpId }
import ../rules/fuel { full_tank }
import ../rules/watch { surveys_a_second }
import ./encounters { Encounter }
import ./heap { Bulk, Stone }
import ./sky { Body, Moon, Sky, has_escaped }
import ./tracks { Track }
import ./tug { Tug, dock }

part flight/choice, flight/cracking, flight/orders, flight/settling, flight/stones, flight/strain

pub const steps_a_second = 60
pub const step_seconds: F32 = 1 / F32(steps_a_second)

pub type Event = landed(stone: Stone, body: Body) | escaped(stone: Stone)

// `stones` has only those in flight. `order` is where the tug has been sent, whether or not it may
// go there yet, and `was_tug_sent` is whether it has had any order in this pass.
// `chosen` is the clump that the player wants to tow, whichever is nearest.
// `last_in_tide` is the latest step at which a clump's center was in a moon's tide, and
// `last_crack` is the latest at which a clump was cracked.
pub type Flight {
  pub readonly moons: List<Moon>,
  pub readonly stones: List<Stone>,
  pub readonly census: Census,
  pub readonly tracks: List<Track>,
  pub readonly tug: Tug = Tug {},
  pub readonly order: Station? = none,
  pub readonly was_tug_sent: Bool = false,
  pub readonly chosen: ClumpId? = none,
  pub readonly steps: Size = 0,
  pub readonly is_over: Bool = false,
  pub readonly last_in_tide: Size? = none,
  pub readonly last_crack: Size? = none,
}
  // The stones that move are just those that the census has in flight, and each is there once.
  claim lists_flying(@stones, @census)
  claim every stone in @stones { @census.entries[stone.id].fate == :flying }
  // Escaping is no way round the wait for a split.
  claim @census.clumps_escape_whole()
  claim @order is none or @was_tug_sent

// Whether these stones are in order, and include every one that's in flight.
spec fn lists_flying(stones: [Stone], census: Census) -> Bool {
  every stone in stones { stone.id < census.original }
    and every later in 0..stones.size {
      every earlier in 0..later { stones[earlier].id < stones[later].id }
    }
    and every id, entry in census.entries {
      entry.fate != :flying or stones.any(stone => stone.id == id)
    }
}

pub fn Flight.new(encounter: Encounter) -> Flight {
  claim result.last_in_tide == if result.has_clump_in_tide() { some(result.steps) } else { none }
  claim result.tug.fuel.tank == full_tank and result.tug.fuel.store == 2 * full_tank
  claim result.chosen is none and result.order is none and result.last_crack is none

  stones = encounter.asteroid()
  var flight = Flight { moons: encounter.moons, stones, census: Census(stones.size), tracks: [] }
  flight.follow_clumps()
  flight.note_tide()
  flight
}

pub fn Flight.time(self) -> F32 { F32(@steps) * step_seconds }

pub fn Flight.sky(self) -> Sky { Sky(@moons, @time()) }

// How many stones are in clumps, or are loose, on paths that would touch the planet.
pub fn Flight.threat(self) -> Int {
  @tracks.sum(track => if track.forecast.outlook.is_threat() { Int(track.stone_count) } else { 0 })
}

pub fn Flight.track_of(self, clump: ClumpId) -> read Track? {
  @tracks.first_where(track => track.clump == clump)
}

fn Flight.stones_in(self, clump: ClumpId?) -> List<Stone> {
  @stones.filter(stone => @census.entries[stone.id].clump() == clump)
}

// ## Moving on

// Everything goes on moving once the pass is over, but the tug stays at home.
pub fn Flight.step(edit self) -> ignorable List<Event> {
  claim @steps == old @steps + 1

  // The census's stones add up to the same asteroid all through the pass.
  claim @census.original == old @census.original

  // There's a survey at every sixth step, so the 21 that it takes to split a clump span 120 steps.
  claim @stones.is_empty()
    or @census.surveys_taken == old @census.surveys_taken + Int(@steps % 6 == 0)

  // The pass ends at the first survey that finds its time up, and no sooner.
  claim @is_over == (old @is_over or @stones.is_empty() or (@steps % 6 == 0 and @is_time_up()))

  // No step with a clump in a tide goes unnoted, and none is forgotten before the next.
  claim @last_in_tide == if @has_clump_in_tide() { some(@steps) } else { old @last_in_tide }

  // Nor is a crack forgotten.
  claim @last_crack == old @last_crack

  // The tank gains only at the dock, and never after the pass is over.
  spec before = old @tug.fuel
  claim (@tug.is_docked() and not old @is_over)
    or (@tug.fuel.store == before.store and @tug.fuel.tank <= before.tank)

  // A tug that's waiting there gets half a tank a second, if it has room and the store has that
  // much.
  spec flow = min(full_tank / 120, min(before.store, full_tank - before.tank))
  claim @tug.fuel.store == before.store or @tug.fuel.store == before.store - flow
  claim if @tug.is_docked() and not old @is_over and (old @order is none or before.is_refilling) {
    @tug.fuel.store == before.store - flow
  }

  // Running dry ends a tow, and the tug never goes out without an order.
  claim if old @order is none or (before.tank > 0 and @tug.fuel.tank == 0) { @order is none }
  claim @was_tug_sent == old @was_tug_sent

  @fly_tug()
  @steps += 1
  had_fuel = @tug.fuel.tank > 0
  @move_stones()
  @drop_lapsed_order(had_fuel)

  var events = @land_stones()
  if @is_survey_due() {
    events += @survey()
    @end_if_due()
  }

  @note_tide()
  events
}

fn Flight.is_survey_due(self) -> Bool {
  @steps % (steps_a_second / surveys_a_second) == 0 or @stones.is_empty()
}

// ## The end of the pass

// Stones that are caught in orbit might never come down, so a pass is called off after this long.
table most_seconds(stones_in_flight: Int, is_threatened: Bool) -> Int {
  0      | _    => 0
  _      | true => 200
  1..=30 | _    => 60
  _      | _    => 100
}

fn Flight.end_if_due(edit self) {
  @is_over = @is_over or @steps >= most_seconds(@stones.size, @threat() > 0) * steps_a_second
}

// Before 200 seconds, it's never up while any stone is on course for the planet.
spec fn Flight.is_time_up(self) -> Bool {
  seconds = @steps / 60
  is_clear = every track in @tracks {
    track.stone_count == 0 or track.forecast.outlook is not :hits | :grazes
  }

  seconds >= 200 or (is_clear and (seconds >= 100 or (seconds >= 60 and @stones.size <= 30)))
}
