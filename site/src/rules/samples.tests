// Surveys for tests, written as letters. Stones that have the same letter are touching.
import ./census { Census }
import ./grouping { Grouping }

pub fn survey_of(letters: [u8]) -> Grouping {
  var survey = Grouping.scattered(letters.size)
  for stone, letter in letters { survey.join(letters.find(letter) else stone, stone) }
  survey
}

// The census after each of these surveys has been seen for long enough to split a clump.
pub fn census_after(spells: [Str]) -> Census {
  var stones = Census(spells[0].size)
  for letters in spells {
    for _ in 0..21 { stones.regroup(survey_of(letters)) }
  }

  stones
}
