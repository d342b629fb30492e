fn linked(pairs: [(Size, Size)]) -> Grouping {
  var grouping = Grouping.scattered(6)
  for pair in pairs { grouping.join(pair.0, pair.1) }
  grouping
}

test "a chain of links makes one group, and the largest group comes first" {
  expect linked([(0, 1), (5, 3), (2, 3)]).groups(_ => true) == [[2, 3, 5], [0, 1], [4]]
}

test "stones that aren't wanted are left out, and don't count toward a group's size" {
  expect linked([(0, 1), (1, 2), (3, 4)]).groups(stone => 2 <= stone <= 4) == [[3, 4], [2]]
}

test "an overlay joins what any of its groupings joins, and nothing else" {
  combined = overlay(6, [linked([(0, 1)]), linked([(1, 2), (4, 5)])])
  expect combined.groups(_ => true) == [[0, 1, 2], [4, 5], [3]]
}

expect overlay(0, []).groups(_ => true).is_empty()
expect Grouping.whole(3).groups(_ => true) == [[0, 1, 2]]
