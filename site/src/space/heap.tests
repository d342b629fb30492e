import shading { vec2 }

fn drift(edit stones: List<Stone>, seconds: Int) {
  for _ in 0..seconds * 60 {
    interact(edit stones, 1.0 / 60.0)
    for edit stone in stones { stone.coast(1.0 / 60.0) }
  }
}

fn stone_at(id: Size, x: F32, speed: F32 = 0) -> Stone {
  Stone { id, at: vec2(x, 0), velocity: vec2(speed, 0), radius: 0.4 }
}

test "a heap that's left alone holds together, and stays where it is" {
  var stones = pile_up(180, 1)
  before = Bulk.of(stones)
  drift(edit stones, 10)
  expect survey(stones, 180).groups(_ => true).size == 1
  expect (Bulk.of(stones).at - before.at).length() < 0.01
  expect (Bulk.of(stones).radius - before.radius).abs() < 0.5
}

test "two stones that meet gently stay together, and keep their momentum" {
  var stones: List<Stone> = [stone_at(0, 0, speed: 0.2), stone_at(1, 1.5)]
  drift(edit stones, 20)
  expect ((stones[1].at - stones[0].at).length() - 0.8).abs() < 0.02
  expect stones.all(stone => (stone.velocity.x - 0.1).abs() < 0.01)
}

test "a survey joins stones through their neighbors, and not across a gap" {
  stones = [stone_at(0, 0), stone_at(2, 2.4), stone_at(3, 1.2), stone_at(4, 4)]
  expect survey(stones, 5).groups(_ => true) == [[0, 2, 3], [1], [4]]
}
