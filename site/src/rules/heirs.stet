// When clumps split and merge, this decides which part keeps which name.
import ./census { Clump, ClumpId, Entry }
import ./grouping { Grouping }

// Fewer stones than this that break away are just loose stones.
pub const smallest_new_clump = 4

// Gives each part's clump, by the number of the part's leader. Larger parts choose first. A part
// carries on the clump that gave it the most stones, of those that are still unclaimed. If there's
// none, it's born as a new clump.
pub fn house(
  edit clumps: List<Clump>,
  entries: [Entry],
  parts: Grouping,
  now: Size,
) -> List<ClumpId?> {
  require parts.leaders.size == entries.size
  proved require every entry in entries { entry.family < clumps.size }
  claim result.size == entries.size
  claim every home in result {
    if home is some(id) { id < clumps.size }
  }

  claim carries_on(clumps, old clumps)
  claim are_distinct(result)
  claim every id in old clumps.size..clumps.size { result.has(id) and clumps[id].born == now }
  claim every leader, home in result {
    if home is some(id) and id >= old clumps.size {
      is_born_of(clumps[id].parent, part_of(entries, parts, leader))
    }
  }

  var homes = List<ClumpId?>.filled(entries.size, none)
  groups = parts.groups_among(entries.map(entry => entry.fate == :flying))
  for rank, stones in groups {
    invariant homes.size == entries.size and carries_on(clumps, old clumps)
    invariant every home in homes {
      if home is some(id) { id < clumps.size }
    }

    invariant every later in rank..groups.size { homes[parts.leaders[groups[later][0]]] is none }
    invariant are_distinct(homes)
    invariant every id in old clumps.size..clumps.size { homes.has(id) and clumps[id].born == now }
    invariant every leader, home in homes {
      if home is some(id) and id >= old clumps.size {
        is_born_of(clumps[id].parent, part_of(entries, parts, leader))
      }
    }

    part = stones.map(stone => entries[stone])
    prove part == part_of(entries, parts, parts.leaders[stones[0]])
    unclaimed = part.filter(entry => not entry.is_loose and not homes.has(entry.family))
    var home = commonest_family(unclaimed)
    if home is none and part.size >= smallest_new_clump {
      home = clumps.size
      clumps.push(Clump { parent: commonest_family(part), born: now })
    }

    homes[parts.leaders[stones[0]]] = home
  }

  record_merges(edit clumps, entries, parts, homes)
  homes
}

// A clump that no part carries on has been swallowed by the one that now has its stones.
fn record_merges(edit clumps: [Clump], entries: [Entry], parts: Grouping, homes: [ClumpId?]) {
  claim every id, before in old clumps {
    clumps[id].parent == before.parent and clumps[id].born == before.born
  }

  for stone, entry in entries {
    if entry.clump() is some(id) and not homes.has(id) {
      clumps[id].joined = homes[parts.leaders[stone]]
    }
  }
}

// The entries of one part's stones that are in flight.
pub spec fn part_of(entries: [Entry], parts: Grouping, leader: Size) -> List<Entry> {
  require parts.leaders.size == entries.size

  parts.led_by(leader, entries.map(entry => entry.fate == :flying)).map(stone => entries[stone])
}

// A new clump has at least four stones, and its parent is a clump that gave it the most of them.
pub spec fn is_born_of(parent: ClumpId?, stones: [Entry]) -> Bool {
  stones.size >= 4 and parent is some(family) and is_commonest(family, stones)
}

spec fn are_distinct(homes: [ClumpId?]) -> Bool {
  every a, home in homes {
    every b, other in homes { home is none or home != other or a == b }
  }
}

// The earlier clumps keep their ancestry, and each new one has an older parent.
pub spec fn carries_on(clumps: [Clump], earlier: [Clump]) -> Bool {
  clumps.size >= earlier.size and every id, clump in clumps {
    if id < earlier.size {
      clump.parent == earlier[id].parent and clump.born == earlier[id].born
    } else {
      clump.parent is some(parent) and parent < id
    }
  }
}

// A tie goes to the family that reaches that count first.
fn commonest_family(entries: [Entry]) -> ClumpId? {
  claim (result is none) == entries.is_empty()
  claim if result is some(family) {
    any entry in entries { entry.family == family }
  }

  claim if result is some(family) { is_commonest(family, entries) }

  var counts = Map<ClumpId, Int>(), commonest: ClumpId? = none, most = 0
  for counted, entry in entries {
    invariant every family: ClumpId {
      (counts.get(family) else 0) == share_of(family, entries[..counted]) <= most
    }

    invariant if commonest is some(family) {
      share_of(family, entries[..counted]) == most > 0
    } else {
      counted == 0
    }

    edit count = counts.get_or_insert(entry.family, 0)
    count += 1
    if commonest is none or count > most { (commonest, most) = (entry.family, count) }
  }

  commonest
}

// Some of these stones came from this clump, and no other clump gave more of them.
pub spec fn is_commonest(family: ClumpId, entries: [Entry]) -> Bool {
  share_of(family, entries) > 0
    and every other: ClumpId { share_of(other, entries) <= share_of(family, entries) }
}

spec fn share_of(family: ClumpId, entries: [Entry]) -> Int {
  entries.count(entry => entry.family == family)
}
