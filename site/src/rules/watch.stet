// The last few surveys of which stones are touching. They decide when parts have stayed apart for
// long enough to count as separate.
import ./grouping { Grouping }

pub const surveys_a_second = 10
pub const seconds_to_split = 2

// The first and the last of this many surveys are seconds_to_split apart.
pub const surveys_kept = seconds_to_split * surveys_a_second + 1

// The oldest survey comes first.
pub type Watch { pub readonly stone_count: Size, pub readonly surveys: List<Grouping> }
  claim @surveys.size == surveys_kept == 21
  claim every survey in @surveys { survey.leaders.size == @stone_count }

// The asteroid was in one piece before anyone looked.
pub fn Watch.new(stone_count: Size) -> Watch {
  Watch { stone_count, surveys: List.filled(surveys_kept, Grouping.whole(stone_count)) }
}

pub fn Watch.record(edit self, survey: Grouping) {
  require survey.leaders.size == @stone_count
  claim @surveys == (old @surveys)[1..] + [survey]

  _ = @surveys.remove(0)
  @surveys.push(survey)
}

pub spec fn Watch.have_stayed_apart(self, a: Size, b: Size) -> Bool {
  require a < @stone_count and b < @stone_count

  every survey in @surveys { survey.leaders[a] != survey.leaders[b] }
}

// Whether no survey has seen a touch between one of these sides and another.
pub spec fn Watch.divides(self, sides: Grouping) -> Bool {
  sides.leaders.size == @stone_count and every survey in @surveys { sides.covers(survey) }
}

// Sorts the stones into parts, each of which has stayed apart from all the others.
pub fn Watch.parts(self) -> Grouping {
  claim result.leaders.size == @stone_count
  claim every a in 0..@stone_count {
    every b in 0..@stone_count {
      result.leaders[a] == result.leaders[b] or @have_stayed_apart(a, b)
    }
  }

  claim every sides: Grouping {
    if @divides(sides) { sides.covers(result) }
  }

  grouping.overlay(@stone_count, @surveys)
}
