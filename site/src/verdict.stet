// How a pass turned out.
import ./rules/census { Census }

pub table Verdict | stars: Int | title: Str {
  extinction      | 0          | "So much for the dinosaurs"
  scorched        | 1          | "Singed, but still here"
  scattered       | 2          | "A miss, in pieces"
  clean           | 3          | "Not a scratch"
}

pub fn Verdict.of(census: Census, survivors: Int, can_stay_whole: Bool) -> Verdict {
  // Nobody is told that the asteroid missed when any of it struck the planet.
  claim if result.stars >= 2 {
    every entry in census.entries { entry.fate != :on_planet }
  }

  if survivors == 0 { return :extinction }
  if census.count(:on_planet) > 0 { return :scorched }
  is_whole = census.entries.all(entry => entry.family == 0 and not entry.is_loose)
  if is_whole or not can_stay_whole { :clean } else { :scattered }
}
