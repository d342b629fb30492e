const tenth = full_tank / 10

test "a tank that ran dry waits until it's full, and the last time until the store is empty" {
  var fuel = Fuel()
  fuel.burn(7 * tenth)
  expect not fuel.is_refilling
  fuel.refill(full_tank)
  expect (fuel.tank, fuel.store) == (full_tank, 13 * tenth)

  fuel.burn(12 * tenth)
  fuel.refill(9 * tenth)
  expect fuel.is_refilling and fuel.burned == 17 * tenth
  fuel.refill(9 * tenth)
  expect not fuel.is_refilling and (fuel.tank, fuel.store) == (full_tank, 3 * tenth)

  fuel.burn(full_tank)
  expect fuel.is_refilling and not fuel.is_spent()
  fuel.refill(9 * tenth)
  expect not fuel.is_refilling and (fuel.tank, fuel.store) == (3 * tenth, 0)

  fuel.burn(full_tank)
  expect fuel.is_spent() and not fuel.is_refilling and fuel.burned == 3 * full_tank
}

test "what was burned is rounded to the nearest tenth" {
  (hundredths, tenths) = each((0, 0), (4, 0), (5, 1), (44, 4), (46, 5), (96, 10))
  var fuel = Fuel()
  fuel.burn(full_tank / 100 * hundredths)
  expect fuel.tenths_burned() == tenths
}
