// Stones sorted into groups. Stones are known by their numbers, which count from 0.

// Each stone has a leader, and stones that have the same leader are in the same group.
pub type Grouping { pub readonly leaders: List<Size> }
  claim every leader in @leaders { leader < @leaders.size }

// Each stone is in a group by itself.
pub fn Grouping.scattered(stone_count: Size) -> Grouping {
  claim result.leaders.size == stone_count
  claim every stone in 0..stone_count { result.leaders[stone] == stone }

  Grouping { leaders: List.filled_by(stone_count, stone => stone) }
}

// All of the stones are in one group.
pub fn Grouping.whole(stone_count: Size) -> Grouping {
  claim result.leaders.size == stone_count
  claim every leader in result.leaders { leader == 0 }

  Grouping { leaders: List.filled(stone_count, 0) }
}

// Makes one group of the two that these stones are in.
pub fn Grouping.join(edit self, a: Size, b: Size) {
  require a < @leaders.size and b < @leaders.size
  claim @leaders.size == old @leaders.size
  claim every stone, leader in old @leaders {
    @leaders[stone] == (if leader == old @leaders[b] { old @leaders[a] } else { leader })
  }

  (kept, dropped) = (@leaders[a], @leaders[b])
  if kept == dropped { return }
  @leaders = @leaders.map(leader => if leader == dropped { kept } else { leader })
}

// Whether stones that are together in `other` are always together here too.
pub spec fn Grouping.covers(self, other: Grouping) -> Bool {
  @leaders.size == other.leaders.size and every a in 0..@leaders.size {
    every b in 0..@leaders.size {
      if other.leaders[a] == other.leaders[b] { @leaders[a] == @leaders[b] }
    }
  }
}

fn Grouping.absorb(edit self, other: Grouping) {
  require @leaders.size == other.leaders.size
  claim @covers(other) and @covers(old self)

  for stone, leader in other.leaders { @join(leader, stone) }
}

// Puts two stones together if they're together in any of these groupings.
pub fn overlay(stone_count: Size, groupings: [Grouping]) -> Grouping {
  require every grouping in groupings { grouping.leaders.size == stone_count }
  claim result.leaders.size == stone_count
  claim every grouping in groupings { result.covers(grouping) }

  var combined = Grouping.scattered(stone_count)
  for grouping in groupings { combined.absorb(grouping) }
  combined
}

// The stones of each group, with the largest group first. Only the wanted stones are listed.
pub fn Grouping.groups(self, is_wanted: fn(Size) -> Bool) -> List<List<Size>> {
  var groups = List.filled(@leaders.size, List<Size>())
  for stone, leader in @leaders {
    if is_wanted(stone) { groups[leader].push(stone) }
  }

  groups.retain(group => not group.is_empty())
  groups.sort_by(group => -group.size)
  groups
}
