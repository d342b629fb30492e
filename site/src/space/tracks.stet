// Each clump and each loose stone is tracked as one thing, with a forecast of its own.
import ../rules/census { Census, ClumpId }
import ./forecast { Almanac, Forecast }
import ./heap { Bulk, Stone }
import ./sky { Moon }

// A forecast takes a clump as one round body, which it isn't, so its path needs this much to spare.
const clump_margin: F32 = 0.5

// A loose stone's track has no clump.
pub type Track {
  pub readonly clump: ClumpId?,
  pub readonly stone_count: Size,
  pub bulk: Bulk,
  pub readonly forecast: Forecast,
}
  claim @stone_count > 0
  // A path that doesn't hit grazes just when it has too little room: half a unit for a clump, and
  // none for a loose stone.
  claim @forecast.outlook == :hits
    or (@forecast.outlook == :grazes)
      == (@forecast.clearance < if @clump is none { 0 } else { 0.5 })

fn Track.new(clump: ClumpId?, stones: [Stone], almanac: Almanac) -> Track {
  bulk = Bulk.of(stones)
  margin = if clump is none { 0 } else { clump_margin }
  Track { clump, stone_count: stones.size, bulk, forecast: almanac.forecast(bulk, margin) }
}

// The largest comes first.
pub fn follow(stones: [Stone], census: Census, moons: [Moon], now: F32) -> List<Track> {
  almanac = Almanac(moons, now)
  var tracks = List<Track>(), clumps = Map<ClumpId, List<Stone>>()
  for stone in stones {
    match census.entries[stone.id].clump() {
      some(clump) => clumps.get_or_insert(clump, []).push(stone)
      none => tracks.push(Track(none, [stone], almanac))
    }
  }

  for clump, members in clumps { tracks.push(Track(clump, members, almanac)) }
  tracks.sort_by(track => -track.stone_count)
  tracks
}
