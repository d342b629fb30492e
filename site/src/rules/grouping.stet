// Stones sorted into groups. Stones are known by their numbers, which count from 0.

// Each stone has a leader, and stones that have the same leader are in the same group.
pub type Grouping { pub readonly leaders: List<Size> }
  claim every leader in @leaders { leader < @leaders.size }
  claim every leader in @leaders { @leaders[leader] == leader }

// Each stone is in a group by itself.
pub fn Grouping.scattered(stone_count: Size) -> Grouping {
  claim result.leaders.size == stone_count
  claim every stone in 0..stone_count { result.leaders[stone] == stone }

  Grouping { leaders: List.filled_by(stone_count, stone => stone) }
}

// All of the stones are in one group.
pub fn Grouping.whole(stone_count: Size) -> Grouping {
  claim result.leaders.size == stone_count
  claim every leader in result.leaders { leader == 0 }

  Grouping { leaders: List.filled(stone_count, 0) }
}

// Makes one group of the two that these stones are in.
pub fn Grouping.join(edit self, a: Size, b: Size) {
  require a < @leaders.size and b < @leaders.size
  claim @leaders.size == old @leaders.size
  claim every stone, leader in old @leaders {
    @leaders[stone] == (if leader == old @leaders[b] { old @leaders[a] } else { leader })
  }

  (kept, dropped) = (@leaders[a], @leaders[b])
  if kept == dropped { return }
  @leaders = @leaders.map(leader => if leader == dropped { kept } else { leader })
}

// Whether stones that are together in `other` are always together here too.
pub spec fn Grouping.covers(self, other: Grouping) -> Bool {
  @leaders.size == other.leaders.size and every a in 0..@leaders.size {
    every b in 0..@leaders.size {
      if other.leaders[a] == other.leaders[b] { @leaders[a] == @leaders[b] }
    }
  }
}

fn Grouping.absorb(edit self, other: Grouping) {
  require @leaders.size == other.leaders.size
  claim @covers(other) and @covers(old self)
  claim every sides: Grouping {
    if sides.covers(other) and sides.covers(old self) { sides.covers(self) }
  }

  for stone, leader in other.leaders { @join(leader, stone) }
}

// Puts two stones together if they're together in any of these groupings.
pub fn overlay(stone_count: Size, groupings: [Grouping]) -> Grouping {
  require every grouping in groupings { grouping.leaders.size == stone_count }
  claim result.leaders.size == stone_count
  claim every grouping in groupings { result.covers(grouping) }

  // It puts no others together.
  claim every sides: Grouping {
    if sides.leaders.size == stone_count
        and every grouping in groupings { sides.covers(grouping) } {
      sides.covers(result)
    }
  }

  var combined = Grouping.scattered(stone_count)
  for grouping in groupings { combined.absorb(grouping) }
  combined
}

// The stones of each group, with the largest group first. Only the wanted stones are listed.
pub fn Grouping.groups(self, is_wanted: fn(Size) -> Bool) -> List<List<Size>> {
  @groups_among(List.filled_by(@leaders.size, stone => is_wanted(stone)))
}

// Proofs use this form, since they can't use the claims of a function that takes a closure.
pub fn Grouping.groups_among(self, is_wanted: [Bool]) -> List<List<Size>> {
  require is_wanted.size == @leaders.size
  claim every group in result {
    group.size > 0 and group[0] < @leaders.size and group == @led_by(@leaders[group[0]], is_wanted)
  }

  // Each wanted stone is listed, and no group is listed twice.
  claim every stone, leader in @leaders {
    if is_wanted[stone] {
      any group in result { @leaders[group[0]] == leader }
    }
  }

  claim every later in 0..result.size {
    every earlier in 0..later { @leaders[result[earlier][0]] != @leaders[result[later][0]] }
  }

  var groups = List.filled(@leaders.size, List<Size>())
  for stone, leader in @leaders {
    invariant every own, group in groups {
      group == numbers(stone).filter(other => is_wanted[other] and @leaders[other] == own)
    }

    if is_wanted[stone] { groups[leader].push(stone) }
  }

  spec by_leader = groups
  prove every stone, leader in @leaders {
    if is_wanted[stone] {
      by_leader[leader].has(stone) and @leaders[by_leader[leader][0]] == leader
    }
  }

  groups.retain(group => not group.is_empty())
  groups.sort_by(group => -group.size)
  prove every group in by_leader { group.is_empty() or groups.has(group) }
  groups
}

pub spec fn Grouping.led_by(self, leader: Size, is_wanted: [Bool]) -> List<Size> {
  require is_wanted.size == @leaders.size

  numbers(@leaders.size).filter(stone => is_wanted[stone] and @leaders[stone] == leader)
}

// The numbers of this many stones, in order.
pub spec fn numbers(count: Size) -> List<Size> {
  claim result.size == count and every stone in 0..count { result[stone] == stone }

  if count == 0 { [] } else { numbers(count - 1) + [count - 1] }
}
