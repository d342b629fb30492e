// What has become of each stone, which clump it's in, and where each clump came from. Other modules
// can only change a Census through these methods, so its rules hold however the stones move.
import ./grouping { Grouping }
import ./heirs
import ./watch { Watch }

// A clump is known by its place in the order of birth. The original asteroid is clump 0.
pub type ClumpId = Size

pub type Fate = flying | on_planet | on_moon | escaped

// `family` is the clump that the stone is in, or was last in.
pub data Entry { fate: Fate = :flying, family: ClumpId = 0, is_loose: Bool = false }

pub fn Entry.clump(self) -> ClumpId? {
  if @fate == :flying and not @is_loose { @family } else { none }
}

// `born` counts surveys. `joined` is the clump that swallowed this one, if any did.
pub data Clump { parent: ClumpId?, born: Size, joined: ClumpId? = none }

pub data Totals { flying: Int, landed: Int, escaped: Int }

pub type Census {
  pub readonly original: Size,
  pub readonly entries: List<Entry>,
  pub readonly clumps: List<Clump>,
  pub readonly watch: Watch,
  pub readonly surveys_taken: Size = 0,
}
  // No stone is ever added or lost.
  claim @entries.size == @original and @watch.stone_count == @original
  claim every entry in @entries { entry.family < @clumps.size }
  // Every clump but the first has an older parent, so each descends from the original asteroid.
  claim @clumps.size >= 1
  claim every id, clump in @clumps {
    if clump.parent is some(parent) { parent < id } else { id == 0 }
  }
  // Two stones in flight are only ever told apart after they've stayed apart for the set time.
  claim every a, first in @entries {
    every b, second in @entries {
      if first.fate == :flying and second.fate == :flying and first.clump() != second.clump() {
        @watch.have_stayed_apart(a, b)
      }
    }
  }
  // A split is never late: no clump has stones on two sides that have stayed apart for that time.
  claim every sides: Grouping {
    if @watch.divides(sides) { keeps_to_sides(@entries, sides) }
  }

spec fn keeps_to_sides(entries: [Entry], sides: Grouping) -> Bool {
  require sides.leaders.size == entries.size

  every a, first in entries {
    every b, second in entries {
      if first.clump() is not none and first.clump() == second.clump() {
        sides.leaders[a] == sides.leaders[b]
      }
    }
  }
}

pub fn Census.new(stone_count: Size) -> Census {
  claim result.original == stone_count
  claim every entry in result.entries { entry.clump() == 0 }

  Census {
    original: stone_count,
    entries: List.filled(stone_count, Entry {}),
    clumps: [Clump { parent: none, born: 0 }],
    watch: Watch(stone_count),
  }
}

pub fn Census.count(self, fate: Fate) -> Int { @entries.count(entry => entry.fate == fate) }

pub fn Census.totals(self) -> Totals {
  claim result.flying + result.landed + result.escaped == @original
  claim result.flying == @count(:flying) and result.escaped == @count(:escaped)

  var totals = Totals { flying: 0, landed: 0, escaped: 0 }
  for counted, entry in @entries {
    invariant totals.flying + totals.landed + totals.escaped == counted

    match entry.fate {
      :flying => totals.flying += 1
      :on_planet | :on_moon => totals.landed += 1
      :escaped => totals.escaped += 1
    }
  }

  totals
}

pub fn Census.members(self, clump: ClumpId) -> List<Size> {
  claim every stone in result { stone < @original }
  claim every stone, entry in @entries { result.has(stone) == (entry.clump() == clump) }

  var members = List<Size>()
  for stone, entry in @entries {
    if entry.clump() == clump { members.push(stone) }
  }

  members
}

pub proof fn no_stone_is_in_two_clumps(census: Census, stone: Size, a: ClumpId, b: ClumpId) {
  claim if census.members(a).has(stone) and census.members(b).has(stone) { a == b }
}

// Ends a stone's flight. A stone that has already landed or escaped stays as it is.
pub fn Census.settle(edit self, stone: Size, fate: Fate) {
  require stone < @original
  claim identical(self, Census { ..old self, entries: @entries })
  claim every other, before in old @entries {
    is_settled = other == stone and before.fate == :flying
    @entries[other] == (if is_settled { Entry { ..before, fate } } else { before })
  }

  if @entries[stone].fate == :flying { @entries[stone].fate = fate }
}

// Lets these stones escape, or returns false if they would leave some of a clump behind.
pub fn Census.release(edit self, stones: [Size]) -> Bool {
  require every stone in stones { stone < @original }
  claim result == every stone in stones {
    clump = (old @entries)[stone].clump()
    every other, entry in old @entries {
      clump is none or entry.clump() != clump or stones.has(other)
    }
  }

  claim identical(self, Census { ..old self, entries: @entries })
  claim every stone, before in old @entries {
    is_released = result and stones.has(stone) and before.fate == :flying
    @entries[stone] == (if is_released { Entry { ..before, fate: :escaped } } else { before })
  }

  claim if old @clumps_escape_whole() { @clumps_escape_whole() }

  for other, entry in @entries {
    if stones.has(other) or entry.clump() is none { continue }
    if stones.any(stone => @entries[stone].clump() == entry.clump()) { return false }
  }

  for stone in stones { @settle(stone, :escaped) }
  true
}

// No stone has escaped from a clump that's still in flight.
pub spec fn Census.clumps_escape_whole(self) -> Bool {
  every gone in @entries {
    gone.fate != :escaped
      or gone.is_loose
      or every other in @entries { other.clump() != gone.family }
  }
}

// Takes in a survey of which stones are touching. Clumps that touch become one at once, and a
// clump splits when its parts have been apart in every survey that the watch remembers.
pub fn Census.regroup(edit self, survey: Grouping) {
  require survey.leaders.size == @original
  claim @original == old @original and @surveys_taken == old @surveys_taken + 1
  claim @watch.surveys == (old @watch.surveys)[1..] + [survey]
  claim every stone, before in old @entries {
    if before.fate == :flying { @entries[stone].fate == :flying } else { @entries[stone] == before }
  }

  // History is never rewritten.
  claim @clumps.size >= old @clumps.size
  claim every id, before in old @clumps {
    @clumps[id].parent == before.parent and @clumps[id].born == before.born
  }

  // A new clump is born now, and its parent is where the most of its stones have come from.
  claim every id in old @clumps.size..@clumps.size {
    @clumps[id].born == @surveys_taken
      and heirs.is_born_of(@clumps[id].parent, heirs.traced(id, @entries, old @entries))
  }

  // A clump that loses all of its stones has joined the one that got the most of them.
  claim every id, before in old @clumps {
    heirs.is_recorded(id, @clumps[id], before, old @entries, @entries)
  }

  // A clump only goes on with some of its own stones, so one that's gone never comes back.
  claim every entry in @entries {
    if entry.clump() is some(id) and id < old @clumps.size {
      heirs.traced(id, @entries, old @entries).any(before => before.clump() == id)
    }
  }

  // A stone is only loose if its part has fewer than four. A clump can shrink below that, since a
  // stone only comes loose from a clump that goes on without it.
  claim every stone, entry in @entries {
    if entry.fate == :flying and entry.is_loose {
      heirs.part_of(old @entries, @watch.parts(), @watch.parts().leaders[stone]).size < 4
        and entry.family == (old @entries)[stone].family
        and ((old @entries)[stone].is_loose or @entries.any(other => other.clump() == entry.family))
    }
  }

  @surveys_taken += 1
  @watch.record(survey)
  parts = @watch.parts()
  homes = heirs.house(edit @clumps, @entries, parts, @surveys_taken)
  moved = List.filled_by(@original, stone => @entries[stone].moved_to(homes[parts.leaders[stone]]))
  heirs.record_merges(edit @clumps, @entries, moved)
  @entries = moved

  // Each clump now has just the stones of the part that carries it on.
  prove every leader, home in homes {
    if home is some(id) {
      heirs.traced(id, @entries, old @entries) == heirs.part_of(old @entries, parts, leader)
    }
  }

  prove every home in homes {
    if home is some(id) { @entries.any(entry => entry.clump() == id) }
  }
}

fn Entry.moved_to(self, home: ClumpId?) -> Entry {
  if @fate != :flying { return self }
  Entry { family: home else @family, is_loose: home is none }
}
