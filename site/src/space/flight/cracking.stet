// Cracking the tug's clump in two.
part of flight

// A crack burns this much, needs the tug this near, and parts the two sides at this speed.
const crack_cost = full_tank / 2
const crack_reach: F32 = 30
const crack_speed: F32 = 2

// A line through a clump's center, square to the direction `toward` the tug.
pub data Cut { clump: ClumpId, bulk: Bulk, toward: Vec2 }

fn Cut.has_on_near_side(self, stone: Stone) -> Bool { (stone.at - @bulk.at).dot(@toward) > 0 }

// The cut that a crack would make now, or none if it would be refused.
pub fn Flight.cut_in_reach(self) -> Cut? {
  if @is_over or @tug.fuel.tank < crack_cost { return none }
  station = try @tow()
  clump = try station.clump

  // A track can be a few steps old, and its stones may have landed since.
  members = @stones_in(clump)
  if members.is_empty() { return none }
  bulk = Bulk.of(members)
  offset = @tug.at - bulk.at
  if offset.length() <= crack_reach {
    Cut { clump, bulk, toward: offset.normalize() else station.bearing }
  } else {
    none
  }
}

// Cracks the tug's clump and lets go, or returns none. The census finds the split as it does any.
pub fn Flight.crack(edit self) -> ignorable Cut? {
  claim (result is not none) == old @may_crack()
  claim if result is none { identical(self, old self) }

  // It costs exactly half a tank, and the tug lets go.
  spec before = old @tug.fuel
  claim if result is not none {
    2 * (before.tank - @tug.fuel.tank) == full_tank
      and 2 * (@tug.fuel.burned - before.burned) == full_tank
      and @order is none
  }

  // Each crack starts the wait for the pieces to settle afresh.
  claim if result is not none { @last_crack == some(@steps) }

  // It changes nothing else but the velocities of that clump's stones. So it's no way round the
  // wait for a split.
  claim identical(self, Flight {
    ..old self,
    stones: @stones,
    tug: @tug,
    order: @order,
    last_crack: @last_crack,
  })

  claim identical(@tug, Tug { ..old @tug, fuel: @tug.fuel }) and @stones.size == old @stones.size
  claim every i, stone in old @stones {
    identical(@stones[i], Stone { ..stone, velocity: @stones[i].velocity })
  }

  claim every i, stone in old @stones {
    clump = @census.entries[stone.id].clump()
    identical(@stones[i], stone) or (clump is not none and clump == old @order?.clump)
  }

  cut = try @cut_in_reach()
  members = @stones_in(cut.clump)

  // Each side's speed goes by the other's weight, so that their common center keeps its course.
  near_share = F32(members.count(stone => cut.has_on_near_side(stone))) / F32(members.size)
  for edit stone in @stones {
    if @census.entries[stone.id].clump() != cut.clump { continue }
    share = if cut.has_on_near_side(stone) { 1 - near_share } else { -near_share }
    stone.velocity += cut.toward * (crack_speed * share)
  }

  @tug.fuel.burn(crack_cost)
  @recall_tug()
  @last_crack = @steps
  cut
}

// The tug has half a tank, is towing a clump and not just under orders, and is within 30 units.
spec fn Flight.may_crack(self) -> Bool {
  clump = @order?.clump
  members = @stones.filter(stone => @census.entries[stone.id].clump() == clump)
  not @is_over
    and 2 * @tug.fuel.tank >= full_tank
    and clump is not none
    and not @tug.fuel.is_refilling
    and not members.is_empty()
    and (@tug.at - Bulk.of(members).at).length() <= 30
}
