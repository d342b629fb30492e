// The most stars that the player has earned in each encounter.

// `best` counts the present pass, and `earlier` doesn't.
pub type Scoreboard { pub readonly best: List<Int>, earlier: List<Int> }
  // No pass costs the player the stars of an earlier one.
  claim @best.size == @earlier.size
  claim every encounter, stars in @earlier { @best[encounter] >= stars }

pub fn Scoreboard.new(encounter_count: Size) -> Scoreboard {
  Scoreboard { best: List.filled(encounter_count, 0), earlier: List.filled(encounter_count, 0) }
}

pub fn Scoreboard.begin_pass(edit self) {
  claim @best == old @best and @earlier == old @best

  @earlier = @best
}

// Gives the present pass this many stars.
pub fn Scoreboard.score(edit self, encounter: Size, stars: Int) {
  require encounter < @best.size
  claim @earlier == old @earlier
  claim @best[encounter] >= stars and [stars, @earlier[encounter]].has(@best[encounter])
  claim every other, before in old @best { other == encounter or @best[other] == before }

  @best[encounter] = max(@earlier[encounter], stars)
}

// Stones go on moving after a pass is called off, so its verdict can change.
pub proof fn only_the_last_verdict_counts(
  board: Scoreboard,
  encounter: Size,
  first: Int,
  last: Int,
) {
  require encounter < board.best.size
  claim scored(scored(board, encounter, first), encounter, last).best
    == scored(board, encounter, last).best
}

spec fn scored(board: Scoreboard, encounter: Size, stars: Int) -> Scoreboard {
  require encounter < board.best.size

  var after = board
  after.score(encounter, stars)
  after
}
