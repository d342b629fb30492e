// When clumps split and merge, this decides which part keeps which name.
import ./census { Clump, ClumpId, Entry }
import ./grouping { Grouping }

// Fewer stones than this that break away are just loose stones.
pub const smallest_new_clump = 4

// Gives each part's clump, by the number of the part's leader. Larger parts choose first. A part
// carries on the clump that gave it the most stones, of those that are still unclaimed. If there's
// none, it's born as a new clump.
pub fn house(
  edit clumps: List<Clump>,
  entries: [Entry],
  parts: Grouping,
  now: Size,
) -> List<ClumpId?> {
  require parts.leaders.size == entries.size
  proved require every entry in entries { entry.family < clumps.size }
  claim result.size == entries.size
  claim every home in result {
    if home is some(id) { id < clumps.size }
  }

  claim carries_on(clumps, old clumps)

  var homes = List<ClumpId?>.filled(entries.size, none)
  for stones in parts.groups(stone => entries[stone].fate == :flying) {
    part = stones.map(stone => entries[stone])
    unclaimed = part.filter(entry => not entry.is_loose and not homes.has(entry.family))
    var home = commonest_family(unclaimed)
    if home is none and part.size >= smallest_new_clump {
      home = clumps.size
      clumps.push(Clump { parent: commonest_family(part), born: now })
    }

    homes[parts.leaders[stones[0]]] = home
  }

  // A clump that no part carries on has been swallowed by the one that now has its stones.
  for stone, entry in entries {
    if entry.clump() is some(id) and not homes.has(id) {
      clumps[id].joined = homes[parts.leaders[stone]]
    }
  }

  homes
}

// The earlier clumps keep their ancestry, and each new one has an older parent.
pub spec fn carries_on(clumps: [Clump], earlier: [Clump]) -> Bool {
  clumps.size >= earlier.size and every id, clump in clumps {
    if id < earlier.size {
      clump.parent == earlier[id].parent and clump.born == earlier[id].born
    } else {
      clump.parent is some(parent) and parent < id
    }
  }
}

// A tie goes to the family that reaches that count first.
fn commonest_family(entries: [Entry]) -> ClumpId? {
  claim (result is none) == entries.is_empty()
  claim if result is some(family) {
    any entry in entries { entry.family == family }
  }

  var counts = Map<ClumpId, Int>(), commonest: ClumpId? = none, most = 0
  for entry in entries {
    edit count = counts.get_or_insert(entry.family, 0)
    count += 1
    if commonest is none or count > most { (commonest, most) = (entry.family, count) }
  }

  commonest
}
