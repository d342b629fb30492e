// When clumps split and merge, this decides which part keeps which name.
import ./census { Clump, ClumpId, Entry }
import ./grouping { Grouping }

// Fewer stones than this that break away are just loose stones.
pub const smallest_new_clump = 4

// Gives each part's clump, by the number of the part's leader. Larger parts choose first. A part
// carries on the clump that gave it the most stones, of those that are still unclaimed. If there's
// none, it's born as a new clump.
pub fn house(
  edit clumps: List<Clump>,
  entries: [Entry],
  parts: Grouping,
  now: Size,
) -> List<ClumpId?> {
  require parts.leaders.size == entries.size
  proved require every entry in entries { entry.family < clumps.size }
  claim result.size == entries.size
  claim every home in result {
    if home is some(id) { id < clumps.size }
  }

  claim carries_on(clumps, old clumps)
  claim are_distinct(result)
  claim every id in old clumps.size..clumps.size { result.has(id) and clumps[id].born == now }
  claim every leader, home in result {
    if home is some(id) {
      may_be_named(part_of(entries, parts, leader), id, clumps[id], old clumps.size)
    }
  }

  claim every stone, leader in parts.leaders {
    if entries[stone].fate == :flying and result[leader] is none {
      may_be_loose(part_of(entries, parts, leader), result)
    }
  }

  var homes = List<ClumpId?>.filled(entries.size, none)
  groups = parts.groups_among(entries.map(entry => entry.fate == :flying))
  for rank, stones in groups {
    invariant homes.size == entries.size and carries_on(clumps, old clumps)
    invariant every home in homes {
      if home is some(id) { id < clumps.size }
    }

    invariant every later in rank..groups.size { homes[parts.leaders[groups[later][0]]] is none }
    invariant are_distinct(homes)
    invariant every id in old clumps.size..clumps.size { homes.has(id) and clumps[id].born == now }
    invariant every leader, home in homes {
      if home is some(id) {
        may_be_named(part_of(entries, parts, leader), id, clumps[id], old clumps.size)
      }
    }

    invariant every done in 0..rank {
      leader = parts.leaders[groups[done][0]]
      homes[leader] is not none or may_be_loose(part_of(entries, parts, leader), homes)
    }

    part = stones.map(stone => entries[stone])
    prove part == part_of(entries, parts, parts.leaders[stones[0]])
    unclaimed = part.filter(entry => not entry.is_loose and not homes.has(entry.family))
    var home = commonest_family(unclaimed)
    if home is none and part.size >= smallest_new_clump {
      home = clumps.size
      clumps.push(Clump { parent: commonest_family(part), born: now })
    }

    homes[parts.leaders[stones[0]]] = home
  }

  homes
}

// A clump that no part carries on has been swallowed by the one that now has the most of its
// stones.
pub fn record_merges(edit clumps: [Clump], before: [Entry], after: [Entry]) {
  require before.size == after.size
  claim every id, clump in clumps { is_recorded(id, clump, (old clumps)[id], before, after) }

  for id in 0..clumps.size {
    if after.any(entry => entry.clump() == id) { continue }
    if commonest_family(stones_of(id, before, after)) is some(heir) { clumps[id].joined = heir }
  }
}

pub spec fn is_recorded(
  id: ClumpId,
  clump: Clump,
  earlier: Clump,
  before: [Entry],
  after: [Entry],
) -> Bool {
  require before.size == after.size

  is_swallowed =
    before.any(entry => entry.clump() == id) and after.all(entry => entry.clump() != id)
  clump.parent == earlier.parent
    and clump.born == earlier.born
    and if is_swallowed {
      clump.joined is some(heir) and is_commonest(heir, traced(id, before, after))
    } else {
      clump.joined == earlier.joined
    }
}

fn stones_of(clump: ClumpId, before: [Entry], after: [Entry]) -> List<Entry> {
  require before.size == after.size
  claim result == traced(clump, before, after)
  claim result.is_empty() == before.all(entry => entry.clump() != clump)

  var stones = List<Entry>()
  for stone, entry in before {
    invariant stones == grouping.numbers(stone)
      .filter(done => before[done].clump() == clump)
      .map(done => after[done])

    if entry.clump() == clump { stones.push(after[stone]) }
  }

  stones
}

// Finds a clump's stones in `entries`, and gives the entries that they have at another time.
pub spec fn traced(clump: ClumpId, entries: [Entry], other_time: [Entry]) -> List<Entry> {
  require entries.size == other_time.size

  grouping.numbers(entries.size)
    .filter(stone => entries[stone].clump() == clump)
    .map(stone => other_time[stone])
}

// The entries of one part's stones that are in flight.
pub spec fn part_of(entries: [Entry], parts: Grouping, leader: Size) -> List<Entry> {
  require parts.leaders.size == entries.size

  parts.led_by(leader, entries.map(entry => entry.fate == :flying)).map(stone => entries[stone])
}

// A new clump has at least four stones, and its parent is a clump that gave it the most of them.
pub spec fn is_born_of(parent: ClumpId?, stones: [Entry]) -> Bool {
  stones.size >= 4 and parent is some(family) and is_commonest(family, stones)
}

// A part either has some of an earlier clump's stones, or is born as a new one.
spec fn may_be_named(part: [Entry], id: ClumpId, clump: Clump, first_new: ClumpId) -> Bool {
  if id < first_new {
    part.any(entry => entry.clump() == id)
  } else {
    is_born_of(clump.parent, part)
  }
}

// It's small, and other parts carry on the clumps that its stones were in.
spec fn may_be_loose(part: [Entry], homes: [ClumpId?]) -> Bool {
  part.size < 4 and every entry in part { entry.is_loose or homes.has(entry.family) }
}

spec fn are_distinct(homes: [ClumpId?]) -> Bool {
  every a, home in homes {
    every b, other in homes { home is none or home != other or a == b }
  }
}

// The earlier clumps are unchanged, and each new one has an older parent.
pub spec fn carries_on(clumps: [Clump], earlier: [Clump]) -> Bool {
  clumps.size >= earlier.size and every id, clump in clumps {
    if id < earlier.size {
      clump == earlier[id]
    } else {
      clump.parent is some(parent) and parent < id and clump.joined is none
    }
  }
}

// A tie goes to the family that reaches that count first.
fn commonest_family(entries: [Entry]) -> ClumpId? {
  claim (result is none) == entries.is_empty()
  claim if result is some(family) {
    any entry in entries { entry.family == family }
  }

  claim if result is some(family) { is_commonest(family, entries) }

  var counts = Map<ClumpId, Int>(), commonest: ClumpId? = none, most = 0
  for counted, entry in entries {
    invariant every family: ClumpId {
      (counts.get(family) else 0) == share_of(family, entries[..counted]) <= most
    }

    invariant if commonest is some(family) {
      share_of(family, entries[..counted]) == most > 0
    } else {
      counted == 0
    }

    edit count = counts.get_or_insert(entry.family, 0)
    count += 1
    if commonest is none or count > most { (commonest, most) = (entry.family, count) }
  }

  commonest
}

// Some of these stones came from this clump, and no other clump gave more of them.
pub spec fn is_commonest(family: ClumpId, entries: [Entry]) -> Bool {
  share_of(family, entries) > 0
    and every other: ClumpId { share_of(other, entries) <= share_of(family, entries) }
}

spec fn share_of(family: ClumpId, entries: [Entry]) -> Int {
  entries.count(entry => entry.family == family)
}
