// How a pass turned out.
import ./rules/census { Census }

pub table Verdict | stars: Int | title: Str {
  extinction      | 0          | "So much for the dinosaurs"
  scorched        | 1          | "Singed, but still here"
  scattered       | 2          | "A miss, in pieces"
  clean           | 3          | "Not a scratch"
}

pub fn Verdict.of(census: Census, survivors: Int, can_stay_whole: Bool) -> Verdict {
  spec has_missed = every entry in census.entries { entry.fate != :on_planet }
  claim (result.stars >= 1) == (survivors != 0)
  claim (result.stars >= 2) == (survivors != 0 and has_missed)
  claim (result.stars == 3)
    == (survivors != 0 and has_missed and (ends_in_one_piece(census) or not can_stay_whole))

  if survivors == 0 { return :extinction }
  if census.count(:on_planet) > 0 { return :scorched }
  entries = census.entries
  is_whole = entries.all(entry => entry.family == entries[0].family and not entry.is_loose)
  if is_whole or not can_stay_whole { :clean } else { :scattered }
}

// Every stone is in the same clump, or was when its flight ended. It needn't be the first clump,
// since pieces that fall back together take the name of the largest.
spec fn ends_in_one_piece(census: Census) -> Bool {
  every a in census.entries {
    every b in census.entries { not a.is_loose and a.family == b.family }
  }
}
