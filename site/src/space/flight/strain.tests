test "strain passes 1 under a hard pull, and not under a gentle one" {
  var hard = towed_from(13), gentle = towed_from(18)
  hard.run_for(4)
  gentle.run_for(4)
  expect hard.stones.any(stone => hard.strain_on(stone) > 1)
  expect gentle.stones.all(stone => gentle.strain_on(stone) < 1)
}
