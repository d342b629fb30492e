// The clump that the player has chosen to tow, whichever is nearest.
part of flight

// Choosing a clump that's gone is the same as choosing none.
pub fn Flight.choose(edit self, clump: ClumpId?) {
  // Choosing never moves the tug, or changes an order.
  claim identical(self, Flight { ..old self, chosen: @chosen })
  claim @chosen == if @tracks.any(track => track.clump == clump) { clump } else { none }

  @chosen = if clump is some(id) and @track_of(id) is not none { clump } else { none }
}

pub fn Flight.chosen_track(self) -> read Track? {
  @track_of(try @chosen) else panic("the chosen clump is in flight")
}
