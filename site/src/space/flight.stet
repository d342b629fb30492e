// One asteroid's pass, from the first sighting to the last stone. This moves the stones, and tells
// the census what happens to them.
import shading { Vec2, vec2 }
import ../rules/census { Census, ClumpId }
import ../rules/fuel { full_tank }
import ../rules/watch { surveys_a_second }
import ./encounters { Encounter }
import ./heap { Bulk, Stone }
import ./sky { Body, Moon, Sky, has_escaped }
import ./tracks { Track }
import ./tug { Tug, dock }

pub const steps_a_second = 60
pub const step_seconds: F32 = 1 / F32(steps_a_second)

// Stones that are caught in orbit might never come down, so a pass is called off after this long.
table most_seconds(stones_in_flight: Int, is_threatened: Bool) -> Int {
  0      | _    => 0
  _      | true => 200
  1..=30 | _    => 60
  _      | _    => 100
}

// This was found by towing the asteroid from various distances.
const breaking_tide: F32 = 0.075

// A heap that a tide has stretched, or that's been cracked, goes on shifting for about this long,
// and so does its forecast.
const seconds_to_settle = 3

// The dock gives half a tank a second.
const refill_a_step = full_tank / 2 / steps_a_second

const north: Vec2 = vec2(0, -1)

// The tug never parks nearer than this to its clump.
const least_gap: F32 = 3

// A first arrow sends it this far beyond the farthest stone, where the pull is gentle.
pub const safe_gap: F32 = 11

// A crack burns this much, needs the tug this near, and parts the two sides at this speed.
const crack_cost = full_tank / 2
const crack_reach: F32 = 30
const crack_speed: F32 = 2

// The place that the tug holds: `gap` beyond a clump's edge in the direction `bearing`.
// If the near stones are drawn toward the tug, it backs away and draws them out farther. When only
// loose stones are left, a station has no clump, and is measured from the planet's center.
pub data Station { clump: ClumpId?, bearing: Vec2, gap: F32 }

pub type Event = landed(stone: Stone, body: Body) | escaped(stone: Stone)

// `stones` has only those in flight. With no station, the tug goes back to its dock. One that ran
// dry does so too, and a station is then an order for when it may leave.
// `chosen` is the clump that the player wants to tow, whichever is nearest.
// `last_in_tide` is the latest step at which a clump's center was inside a moon's ring, and
// `last_crack` is the latest at which a clump was cracked.
pub type Flight {
  pub readonly moons: List<Moon>,
  pub readonly stones: List<Stone>,
  pub readonly census: Census,
  pub readonly tracks: List<Track>,
  pub readonly tug: Tug = Tug {},
  pub readonly station: Station? = none,
  pub readonly was_tug_sent: Bool = false,
  pub readonly chosen: ClumpId? = none,
  pub readonly steps: Size = 0,
  pub readonly is_over: Bool = false,
  pub readonly last_in_tide: Size? = none,
  pub readonly last_crack: Size? = none,
}
  // The stones that move are just those that the census has in flight, and each is there once.
  claim lists_flying(@stones, @census)
  claim every stone in @stones { @census.entries[stone.id].fate == :flying }
  // Escaping is no way round the wait for a split.
  claim @census.clumps_escape_whole()
  claim @station is none or @was_tug_sent

// Whether these stones are in order, and include every one that's in flight.
spec fn lists_flying(stones: [Stone], census: Census) -> Bool {
  every stone in stones { stone.id < census.original }
    and every later in 0..stones.size {
      every earlier in 0..later { stones[earlier].id < stones[later].id }
    }
    and every id, entry in census.entries {
      entry.fate != :flying or stones.any(stone => stone.id == id)
    }
}

pub fn Flight.new(encounter: Encounter) -> Flight {
  claim result.last_in_tide == if result.has_clump_in_ring() { some(result.steps) } else { none }
  claim result.tug.fuel.tank == full_tank and result.tug.fuel.store == 2 * full_tank
  claim result.chosen is none and result.station is none and result.last_crack is none

  stones = encounter.asteroid()
  var flight = Flight { moons: encounter.moons, stones, census: Census(stones.size), tracks: [] }
  flight.follow_clumps()
  flight.note_tide()
  flight
}

pub fn Flight.time(self) -> F32 { F32(@steps) * step_seconds }

pub fn Flight.sky(self) -> Sky { Sky(@moons, @time()) }

// How many stones are in clumps, or are loose, on paths that would touch the planet.
pub fn Flight.threat(self) -> Int {
  @tracks.sum(track => if track.forecast.outlook.is_threat() { Int(track.stone_count) } else { 0 })
}

// Whether a clump was in a moon's ring, or was cracked, too lately for its forecast to be trusted.
pub fn Flight.is_settling(self) -> Bool { @is_recent(@last_in_tide) or @is_recent(@last_crack) }

fn Flight.is_recent(self, upset: Size?) -> Bool {
  upset is some(step) and @steps - step <= seconds_to_settle * steps_a_second
}

fn Flight.note_tide(edit self) {
  now = @sky()
  if @tracks.any(track => track.clump is not none and now.is_in_tide(track.bulk.at)) {
    @last_in_tide = @steps
  }
}

pub fn Flight.track_of(self, clump: ClumpId) -> read Track? {
  @tracks.first_where(track => track.clump == clump)
}

// How hard a stone is being drawn away from the middle of its clump, by the tug and the tides. The
// whole asteroid starts to shed stones if this stays above about 1.
pub fn Flight.strain_on(self, stone: Stone) -> F32 {
  now = @sky()
  @strain_from(stone, at => now.pull_at(at) + @tug.pull_at(at))
}

fn Flight.strain_from(self, stone: Stone, pull_at: fn(Vec2) -> Vec2) -> F32 {
  clump = @census.entries[stone.id].clump() else return 0
  track = @track_of(clump) else panic("a clump in flight has a track")
  center = track.bulk.at
  tide = pull_at(stone.at) - pull_at(center)
  max(tide.dot((stone.at - center).normalize_or_zero()), 0) / breaking_tide
}

pub fn Flight.worst_strain(self) -> F32 { @stones.map(stone => @strain_on(stone)).max() else 0 }

// Whether some stone is being pulled off, and mostly by the tug.
pub fn Flight.is_tug_tearing(self) -> Bool {
  @stones.any(stone => 1 < @strain_on(stone) < 2 * @strain_from(stone, at => @tug.pull_at(at)))
}

// ## The tug

// Whether the tug can tow, now or once it has refuelled.
pub fn Flight.can_tow(self) -> Bool { not @tug.fuel.is_spent() and not @is_over }

// The station that the tug holds or is flying to, as against one that's kept as an order.
pub fn Flight.tow(self) -> Station? {
  if @tug.fuel.is_refilling { none } else { @station }
}

pub fn Flight.order_tug(edit self, station: Station) {
  claim identical(
    self,
    if old @can_tow() { Flight { ..old self, station, was_tug_sent: true } } else { old self },
  )

  if @can_tow() { (@station, @was_tug_sent) = (station, true) }
}

// Choosing a clump that's gone is the same as choosing none.
pub fn Flight.choose(edit self, clump: ClumpId?) {
  // Choosing never moves the tug, or changes an order.
  claim identical(self, Flight { ..old self, chosen: @chosen })
  claim @chosen == if @tracks.any(track => track.clump == clump) { clump } else { none }

  @chosen = if clump is some(id) and @track_of(id) is not none { clump } else { none }
}

pub fn Flight.chosen_track(self) -> read Track? {
  @track_of(try @chosen) else panic("the chosen clump is in flight")
}

// Sends the tug to a place, from where it keeps pace with the chosen clump, or else the nearest.
pub fn Flight.send_tug(edit self, to: Vec2) {
  spec takes_orders = not old @is_over and old @tug.fuel.tank + old @tug.fuel.store > 0
  claim identical(self, Flight { ..old self, station: @station, was_tug_sent: @was_tug_sent })
  claim if takes_orders { @station is not none } else { identical(self, old self) }

  // While a clump is chosen, the tug is never sent to another.
  claim if takes_orders and @chosen is not none { @station?.clump == @chosen }

  clumps = @tracks.filter(track => track.clump is not none)
  nearest: read Track? = clumps.min_by(track => (to - track.bulk.at).length())
  if (if @chosen is none { nearest } else { @chosen_track() }) is some(towed) {
    bearing = (to - towed.bulk.at).normalize() else north
    gap = (to - towed.bulk.at).length() - @extent(towed, bearing)
    @order_tug(Station { clump: towed.clump, bearing, gap: max(gap, least_gap) })
  } else {
    @order_tug(Station { clump: none, bearing: to.normalize() else north, gap: to.length() })
  }
}

// Where an arrow sends the tug. That's a little way from its station, unless it has none or another
// clump is chosen. Then it's a safe distance on that side of the chosen clump, or else the largest.
pub fn Flight.place_toward(self, way: Vec2) -> Vec2? {
  if @station is some(station) and (@chosen is none or station.clump == @chosen) {
    return @place_of(station).0 + way
  }

  bulk = @chosen_track()?.bulk else try @tracks.first()?.bulk
  bulk.at + way * (bulk.radius + safe_gap)
}

pub fn Flight.recall_tug(edit self) {
  claim identical(self, Flight { ..old self, station: none })

  @station = none
}

// How far a clump reaches from its center, in one direction. This goes by the spread of all its
// stones, so that one straggler hardly counts.
fn Flight.extent(self, track: Track, bearing: Vec2) -> F32 {
  spread = @stones_in(track.clump).sum(stone => (stone.at - track.bulk.at).dot(bearing).powi(2))
  2 * (spread / F32(track.stone_count)).sqrt()
}

fn Flight.stones_in(self, clump: ClumpId?) -> List<Stone> {
  @stones.filter(stone => @census.entries[stone.id].clump() == clump)
}

// Where the tug is bound for, and how fast that place is moving.
pub fn Flight.tug_goal(self) -> (Vec2, Vec2) {
  // One that ran dry is bound for its dock whatever its orders, as is one with none.
  claim if @tug.fuel.is_refilling or @station is none { identical(result, (dock, Vec2.zero())) }

  station = @tow() else return (dock, Vec2.zero())
  @place_of(station)
}

// Where a station is now, and how fast it's moving.
fn Flight.place_of(self, station: Station) -> (Vec2, Vec2) {
  clump = station.clump else return (station.bearing * station.gap, Vec2.zero())
  track = @track_of(clump) else panic("the tug's clump is in flight")
  distance = @extent(track, station.bearing) + station.gap
  (track.bulk.at + station.bearing * distance, track.bulk.velocity)
}

// ## Cracking

// A line through a clump's center, square to the direction `toward` the tug.
pub data Cut { clump: ClumpId, bulk: Bulk, toward: Vec2 }

fn Cut.has_on_near_side(self, stone: Stone) -> Bool { (stone.at - @bulk.at).dot(@toward) > 0 }

// The cut that a crack would make now, or none if it would be refused.
pub fn Flight.cut_in_reach(self) -> Cut? {
  if @is_over or @tug.fuel.tank < crack_cost { return none }
  station = try @tow()
  clump = try station.clump

  // A track can be a few steps old, and its stones may have landed since.
  members = @stones_in(clump)
  if members.is_empty() { return none }
  bulk = Bulk.of(members)
  offset = @tug.at - bulk.at
  if offset.length() <= crack_reach {
    Cut { clump, bulk, toward: offset.normalize() else station.bearing }
  } else {
    none
  }
}

// Cracks the tug's clump and lets go, or returns none. The census finds the split as it does any.
pub fn Flight.crack(edit self) -> ignorable Cut? {
  claim (result is not none) == old @may_crack()
  claim if result is none { identical(self, old self) }

  // It costs exactly half a tank, and the tug lets go.
  spec before = old @tug.fuel
  claim if result is not none {
    2 * (before.tank - @tug.fuel.tank) == full_tank
      and 2 * (@tug.fuel.burned - before.burned) == full_tank
      and @station is none
  }

  // Each crack starts the wait for the pieces to settle afresh.
  claim if result is not none { @last_crack == some(@steps) }

  // It changes nothing else but the velocities of that clump's stones. So it's no way round the
  // wait for a split.
  claim identical(self, Flight {
    ..old self,
    stones: @stones,
    tug: @tug,
    station: @station,
    last_crack: @last_crack,
  })

  claim identical(@tug, Tug { ..old @tug, fuel: @tug.fuel }) and @stones.size == old @stones.size
  claim every i, stone in old @stones {
    identical(@stones[i], Stone { ..stone, velocity: @stones[i].velocity })
  }

  claim every i, stone in old @stones {
    clump = @census.entries[stone.id].clump()
    identical(@stones[i], stone) or (clump is not none and clump == old @station?.clump)
  }

  cut = try @cut_in_reach()
  members = @stones_in(cut.clump)

  // Each side's speed goes by the other's weight, so that their common center keeps its course.
  near_share = F32(members.count(stone => cut.has_on_near_side(stone))) / F32(members.size)
  for edit stone in @stones {
    if @census.entries[stone.id].clump() != cut.clump { continue }
    share = if cut.has_on_near_side(stone) { 1 - near_share } else { -near_share }
    stone.velocity += cut.toward * (crack_speed * share)
  }

  @tug.fuel.burn(crack_cost)
  @recall_tug()
  @last_crack = @steps
  cut
}

// The tug has half a tank, is towing a clump and not just under orders, and is within 30 units.
spec fn Flight.may_crack(self) -> Bool {
  clump = @station?.clump
  members = @stones.filter(stone => @census.entries[stone.id].clump() == clump)
  not @is_over
    and 2 * @tug.fuel.tank >= full_tank
    and clump is not none
    and not @tug.fuel.is_refilling
    and not members.is_empty()
    and (@tug.at - Bulk.of(members).at).length() <= 30
}

// ## Moving on

// Everything goes on moving once the pass is over, but the tug stays at home.
pub fn Flight.step(edit self) -> ignorable List<Event> {
  claim @steps == old @steps + 1

  // The census's stones add up to the same asteroid all through the pass.
  claim @census.original == old @census.original

  // There's a survey at every sixth step, so the 21 that it takes to split a clump span 120 steps.
  claim @stones.is_empty()
    or @census.surveys_taken == old @census.surveys_taken + Int(@steps % 6 == 0)

  // The pass ends at the first survey that finds its time up, and no sooner.
  claim @is_over == (old @is_over or @stones.is_empty() or (@steps % 6 == 0 and @is_time_up()))

  // It's never called off early with stones on course for the planet.
  claim if @is_over and not old @is_over and not @stones.is_empty() and @steps < 200 * 60 {
    every track in @tracks {
      track.stone_count == 0 or track.forecast.outlook is not :hits | :grazes
    }
  }

  // No step with a clump in a ring goes unnoted, and none is forgotten before the next.
  claim @last_in_tide == if @has_clump_in_ring() { some(@steps) } else { old @last_in_tide }

  // Nor is a crack forgotten.
  claim @last_crack == old @last_crack

  // The tank gains only at the dock, and never after the pass is over.
  spec before = old @tug.fuel
  claim (@tug.is_docked() and not old @is_over)
    or (@tug.fuel.store == before.store and @tug.fuel.tank <= before.tank)

  // A tug that's waiting there gets half a tank a second, if it has room and the store has that
  // much.
  spec flow = min(full_tank / 120, min(before.store, full_tank - before.tank))
  claim @tug.fuel.store == before.store or @tug.fuel.store == before.store - flow
  claim if @tug.is_docked() and not old @is_over and (old @station is none or before.is_refilling) {
    @tug.fuel.store == before.store - flow
  }

  // Running dry ends a tow, and the tug never goes out without an order.
  claim if old @station is none or (before.tank > 0 and @tug.fuel.tank == 0) { @station is none }
  claim @was_tug_sent == old @was_tug_sent

  if not @can_tow() { @station = none }
  (goal, drift) = @tug_goal()
  @tug.fly(goal, drift, step_seconds)
  if @tug.rests_at_dock(goal, drift) and not @is_over { @tug.fuel.refill(refill_a_step) }
  @steps += 1

  // Running dry ends a tow, so the only order that's kept is one given afterward.
  had_fuel = @tug.fuel.tank > 0
  @move_stones()
  if had_fuel and @tug.fuel.tank == 0 { @station = none }

  var events = @land_stones()
  if @steps % (steps_a_second / surveys_a_second) == 0 or @stones.is_empty() {
    events += @survey()
    @is_over = @is_over or @steps >= most_seconds(@stones.size, @threat() > 0) * steps_a_second
  }

  @note_tide()
  events
}

spec fn Flight.is_time_up(self) -> Bool {
  seconds = @steps / 60
  is_clear = every track in @tracks {
    track.stone_count == 0 or track.forecast.outlook is not :hits | :grazes
  }

  seconds >= 200 or (is_clear and (seconds >= 100 or (seconds >= 60 and @stones.size <= 30)))
}

spec fn Flight.has_clump_in_ring(self) -> Bool {
  any track in @tracks { track.clump is not none and @sky().is_in_tide(track.bulk.at) }
}

fn Flight.move_stones(edit self) {
  claim identical(@tug.at, old @tug.at) and @tug.fuel.store == old @tug.fuel.store
  claim @tug.fuel.tank <= old @tug.fuel.tank

  now = @sky()
  heap.interact(edit @stones, step_seconds)
  for edit stone in @stones {
    stone.velocity += now.pull_at(stone.at) * step_seconds + @tug.tow(stone.at, step_seconds)
    stone.coast(step_seconds)
  }

  for edit track in @tracks { track.bulk.at += track.bulk.velocity * step_seconds }
}

fn Flight.land_stones(edit self) -> List<Event> {
  claim @census.surveys_taken == old @census.surveys_taken

  now = @sky()
  var events = List<Event>()
  for stone in @stones {
    invariant lists_flying(@stones, @census) and @census.surveys_taken == old @census.surveys_taken

    body = now.body_touching(stone.at, stone.radius) else continue
    @census.settle(stone.id, if body.ground == :planet { :on_planet } else { :on_moon })
    events.push(:landed(stone, body))
  }

  drop_settled(edit @stones, @census)
  events
}

// Stones that touch escape together. A clump with a gap in it waits until it has closed or split.
fn Flight.survey(edit self) -> List<Event> {
  claim @census.surveys_taken == old @census.surveys_taken + 1 and @stones.size <= old @stones.size
  claim if old @station is none { @station is none }

  touching = heap.survey(@stones, @census.original)
  @census.regroup(touching)
  var events = List<Event>()
  groups = touching.groups(id => @census.entries[id].fate == :flying)
  for group in groups {
    invariant lists_flying(@stones, @census) and @census.clumps_escape_whole()

    stones = @stones.filter(stone => touching.leaders[stone.id] == touching.leaders[group[0]])
    bulk = Bulk.of(stones)
    if not has_escaped(bulk.at, bulk.velocity) { continue }
    if not @census.release(stones.map(stone => stone.id)) { continue }
    for stone in stones {
      events.push(:escaped(Stone { ..stone, velocity: bulk.velocity }))
    }
  }

  drop_settled(edit @stones, @census)
  @follow_clumps()
  events
}

fn drop_settled(edit stones: List<Stone>, census: Census) {
  proved require lists_flying(stones, census)
  claim lists_flying(stones, census) and stones.size <= old stones.size
  claim every stone in stones { census.entries[stone.id].fate == :flying }

  stones.retain(stone => census.entries[stone.id].fate == :flying)
}

// If the tug's clump has gone, it stays with whichever swallowed it, or else goes home. The choice
// passes on in the same way, or is cleared.
fn Flight.follow_clumps(edit self) {
  claim if old @station is some(before)
      and before.clump is some(towed)
      and @track_of(towed) is none {
    if @census.clumps[towed].joined is some(heir) and @track_of(heir) is not none {
      identical(@station, some(Station { ..before, clump: heir }))
    } else {
      @station is none
    }
  } else {
    identical(@station, old @station)
  }

  claim @chosen
    == if old @chosen is some(before) and @track_of(before) is none {
      if @census.clumps[before].joined is some(heir) and @track_of(heir) is not none {
        some(heir)
      } else {
        none
      }
    } else {
      old @chosen
    }

  // The tug is never left keeping pace with nothing.
  claim if @station is some(station) and station.clump is some(towed) {
    @track_of(towed) is not none
  }

  @tracks = tracks.follow(@stones, @census, @moons, @time())
  if @station is some(station) and station.clump is some(towed) {
    @station = @carried_on(towed).map(clump => Station { ..station, clump })
  }

  if @chosen is some(chosen) { @chosen = @carried_on(chosen) }
}

// The clump itself while it's in flight, and then the one that swallowed it, if that is.
fn Flight.carried_on(self, clump: ClumpId) -> ClumpId? {
  if @track_of(clump) is not none { return clump }
  heir = try @census.clumps[clump].joined
  if @track_of(heir) is none { none } else { heir }
}
