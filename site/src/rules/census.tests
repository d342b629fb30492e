import ./samples { survey_of }

fn Census.see(edit self, letters: Str, times: Int = 1) {
  for _ in 0..times { @regroup(survey_of(letters)) }
}

// Each stone's clump, or a dot if it's in none.
fn Census.picture(self) -> Text {
  @entries.map(entry => entry.clump().map(id => "{id}") else ".").join("")
}

test "a clump splits two seconds after its parts are first seen apart, and no sooner" {
  var census = Census(9)
  census.see("aaaabbbbb", times: 20)
  expect census.picture() == "000000000"
  census.see("aaaabbbbb")
  expect census.picture() == "111100000"
  expect census.clumps[1] == Clump { parent: 0, born: 21 }
}

test "one touch starts the wait again" {
  var census = Census(9)
  census.see("aaaaabbbb", times: 20)
  census.see("aaaaaaaaa")
  census.see("aaaaabbbb", times: 20)
  expect census.picture() == "000000000"
}

test "parts that leave together must also stay apart from each other" {
  var census = Census(20)
  census.see("aaaaaaaaaaabbbbbbbbb", times: 15)
  census.see("aaaaaaaaaaabbbbbcccc", times: 20)
  expect census.picture() == "00000000000111111111"
  census.see("aaaaaaaaaaabbbbbcccc")
  expect census.picture() == "00000000000111112222"
  expect census.clumps.map(clump => clump.parent) == [none, 0, 1]
}

test "a few stones come loose, and make a clump if enough of them gather" {
  var census = Census(9)
  census.see("aaaaabbbc", times: 21)
  expect census.picture() == "00000...."
  census.see("aaaaabbbb")
  expect census.picture() == "000001111"
  expect census.clumps[1].parent == 0
}

test "a clump keeps its name however small it gets" {
  var census = Census(9)
  census.see("aaaaabbbb", times: 21)
  census.see("aaaaacbbb", times: 21)
  expect census.picture() == "00000.111"
  census.settle(6, :on_moon)
  census.see("aaaaacbde", times: 21)
  expect census.picture() == "00000..1."
}

test "a clump that falls back is recorded as joining the larger one" {
  var census = Census(9)
  census.see("aaaabbbbb", times: 21)
  census.see("aaaaaaaaa")
  expect census.picture() == "000000000"
  expect census.clumps.map(clump => clump.joined) == [none, 0]
}

test "a clump that's shared out has joined the one that got the most of its stones" {
  var census = Census(17)
  census.see("aaaaaaabbbbbbcccc", times: 21)
  census.see("aaaaaaabbbbbbcccd", times: 20)
  census.see("aaaaaaabbbbbbaaab")
  expect census.picture() == "00000001111110001"
  expect census.clumps[2].joined == 0
}

test "a stone lands or escapes only once, and leaves its clump" {
  var census = Census(7)
  census.settle(0, :on_planet)
  census.settle(1, :on_moon)
  census.settle(2, :escaped)
  census.settle(0, :escaped)
  census.settle(2, :flying)
  expect census.totals() == Totals { flying: 4, landed: 2, escaped: 1 }
  expect census.members(0) == [3, 4, 5, 6]
}

test "a loose stone or a whole clump can escape, and part of a clump can't" {
  var census = Census(10)
  census.see("aaaaabbbbc", times: 21)
  expect not census.release([0, 1, 2, 3]) and census.picture() == "000001111."
  expect census.release([9]) and census.release([5, 6, 7, 8])
  expect census.totals() == Totals { flying: 5, landed: 0, escaped: 5 }
}

type Letter = u8 where it < 3
type Repeats = Int where 1 <= it <= 25

// Whether a chain of stones that touched in one of these surveys leads from one stone to the other.
fn are_linked(surveys: [[Letter; 12]], from: Int, to: Int) -> Bool {
  var reached: List<Int> = [from], next = 0
  while next < reached.size {
    for other in 0..12 {
      has_touched = surveys.any(survey => survey[other] == survey[reached[next]])
      if has_touched and not reached.has(other) { reached.push(other) }
    }

    next += 1
  }

  reached.has(to)
}

// This checks by a plain search what the proofs say: that a split is neither early nor late.
test "a clump holds just the stones that recent surveys link" (
  spells: [([Letter; 12], Repeats); 5],
) {
  var census = Census(12), seen = List<[Letter; 12]>.filled(21, [0; 12])
  for spell in spells {
    for _ in 0..spell.1 {
      census.regroup(survey_of(spell.0.map(letter => u8(letter))))
      seen.push(spell.0)
    }

    for a, first in census.entries {
      linked = range_of_stones().filter(b => are_linked(seen[seen.size - 21..], a, b))
      match first.clump() {
        some(clump) => expect census.members(clump) == linked
        none => expect linked.size < 4
      }
    }
  }
}

test "the largest part of a split keeps the name, and the largest clump in a merge gives it" (
  first: [Letter; 14],
  second: [Letter; 14],
) {
  var census = Census(14)
  for _ in 0..21 { census.regroup(survey_of(first.map(letter => u8(letter)))) }
  expect census.members(0).size == first.map(letter => first.count(other => other == letter)).max()

  for _ in 0..21 {
    census.regroup(survey_of(List.filled_by(14, stone => first[stone] * 2 + second[stone] / 2)))
  }

  sizes = List.filled_by(census.clumps.size, clump => census.members(clump).size)
  census.regroup(Grouping.whole(14))
  expect census.entries[0].clump() is some(merged) and sizes[merged] == sizes.max()
}

fn range_of_stones() -> List<Size> { List.filled_by(12, stone => stone) }
