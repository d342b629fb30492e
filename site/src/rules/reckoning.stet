// The figures of the final tally: what missed, and what became of each clump's stones.
import ./census { Census, ClumpId, Entry, Fate }

// The loose stones have a row with no clump.
pub data Row { clump: ClumpId?, escaped: Int = 0, moon: Int = 0, planet: Int = 0, flying: Int = 0 }

fn Row.total(self) -> Int { @escaped + @moon + @planet + @flying }

// A stone that's still in flight hasn't missed yet.
pub fn missed(census: Census) -> Int {
  claim result == census.original - census.count(:on_planet) - census.count(:flying)

  census.entries.count(entry => entry.fate is :escaped | :on_moon)
}

// A stone is counted with the clump that it's in, or was in when its flight ended. The oldest clump
// comes first, and the loose stones last.
pub fn rows(census: Census) -> List<Row> {
  claim every row in result { row.total() > 0 and row.is_true_of(census.entries) }

  // No stone is left out, and none is counted twice.
  claim result.sum(row => row.total()) == census.original
  claim every entry in census.entries {
    result.any(row => row.clump == (if entry.is_loose { none } else { some(entry.family) }))
  }

  claim every later in 0..result.size {
    every earlier in 0..later { result[earlier].clump != result[later].clump }
  }

  loose = census.clumps.size
  var all = List.filled_by(loose + 1, id => Row { clump: if id == loose { none } else { id } })
  for counted, entry in census.entries {
    invariant all.sum(row => row.total()) == counted
    invariant every row in all { row.is_true_of(census.entries[..counted]) }
    invariant every id, row in all {
      row.clump == (if id == loose { none } else { some(id) })
    }

    edit row = all[if entry.is_loose { loose } else { entry.family }]
    match entry.fate {
      :escaped => row.escaped += 1
      :on_moon => row.moon += 1
      :on_planet => row.planet += 1
      :flying => row.flying += 1
    }
  }

  all.filter(row => row.total() > 0)
}

pub spec fn counts_a_landing(census: Census, clump: ClumpId) -> Bool {
  rows(census).any(row => row.clump == clump and row.moon + row.planet > 0)
}

pub proof fn landings_are_counted(census: Census, clump: ClumpId) {
  claim counts_a_landing(census, clump) == any entry in census.entries {
    entry.family == clump and not entry.is_loose and entry.fate is :on_planet | :on_moon
  }
}

spec fn Row.is_true_of(self, entries: [Entry]) -> Bool {
  @escaped == share(entries, @clump, :escaped)
    and @moon == share(entries, @clump, :on_moon)
    and @planet == share(entries, @clump, :on_planet)
    and @flying == share(entries, @clump, :flying)
}

spec fn share(entries: [Entry], clump: ClumpId?, fate: Fate) -> Int {
  entries.count(
    entry => entry.fate == fate
      and clump == (if entry.is_loose { none } else { some(entry.family) })
  )
}
