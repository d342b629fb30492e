// How hard the tug and the tides are pulling each clump apart.
part of flight

// This was found by towing the asteroid from various distances.
const breaking_tide: F32 = 0.075

// How hard a stone is being drawn away from the middle of its clump, by the tug and the tides. The
// whole asteroid starts to shed stones if this stays above about 1.
pub fn Flight.strain_on(self, stone: Stone) -> F32 {
  now = @sky()
  @strain_from(stone, at => now.pull_at(at) + @tug.pull_at(at))
}

fn Flight.strain_from(self, stone: Stone, pull_at: fn(Vec2) -> Vec2) -> F32 {
  clump = @census.entries[stone.id].clump() else return 0
  track = @track_of(clump) else panic("a clump in flight has a track")
  center = track.bulk.at
  tide = pull_at(stone.at) - pull_at(center)
  max(tide.dot((stone.at - center).normalize_or_zero()), 0) / breaking_tide
}

pub fn Flight.worst_strain(self) -> F32 { @stones.map(stone => @strain_on(stone)).max() else 0 }

// Whether some stone is being pulled off, and mostly by the tug.
pub fn Flight.is_tug_tearing(self) -> Bool {
  @stones.any(stone => 1 < @strain_on(stone) < 2 * @strain_from(stone, at => @tug.pull_at(at)))
}
