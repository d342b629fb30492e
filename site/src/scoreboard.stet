// The most stars that the player has earned in each encounter.

pub type Scoreboard { pub readonly best: List<Int> }

pub fn Scoreboard.new(encounter_count: Size) -> Scoreboard {
  Scoreboard { best: List.filled(encounter_count, 0) }
}

// Gives the present pass this many stars.
pub fn Scoreboard.score(edit self, encounter: Size, stars: Int) {
  require encounter < @best.size

  @best[encounter] = max(@best[encounter], stars)
}

// Stones go on moving after a pass is called off, so its verdict can change.
pub proof fn only_the_last_verdict_counts(
  board: Scoreboard,
  encounter: Size,
  first: Int,
  last: Int,
) {
  require encounter < board.best.size
  claim scored(scored(board, encounter, first), encounter, last).best
    == scored(board, encounter, last).best
}

spec fn scored(board: Scoreboard, encounter: Size, stars: Int) -> Scoreboard {
  require encounter < board.best.size

  var after = board
  after.score(encounter, stars)
  after
}
