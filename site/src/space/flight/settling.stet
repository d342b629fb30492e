// The wait for the pieces to settle, which holds back the all-clear.
part of flight

// A heap that a tide has stretched, or that's been cracked, goes on shifting for about this long,
// and so does its forecast.
const seconds_to_settle = 3

// Whether a clump was in a moon's tide, or was cracked, too lately for its forecast to be trusted.
pub fn Flight.is_settling(self) -> Bool { @is_recent(@last_in_tide) or @is_recent(@last_crack) }

fn Flight.is_recent(self, upset: Size?) -> Bool {
  upset is some(step) and @steps - step <= seconds_to_settle * steps_a_second
}

fn Flight.note_tide(edit self) {
  now = @sky()
  if @tracks.any(track => track.clump is not none and now.is_in_tide(track.bulk.at)) {
    @last_in_tide = @steps
  }
}

spec fn Flight.has_clump_in_tide(self) -> Bool {
  any track in @tracks { track.clump is not none and @sky().is_in_tide(track.bulk.at) }
}
