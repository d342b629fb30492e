// Where the pass's fuel is. It's counted in whole drops, so that rounding can't make or lose any.

// A drop is small enough to measure one step's pull on one far stone.
pub const full_tank = 1_200_000_000
pub const tanks_in_store = 2
pub const tanks_in_all = tanks_in_store + 1

// `is_refilling` lasts from running dry until the tank is full or the store is empty.
pub type Fuel {
  pub readonly tank: Int = full_tank,
  pub readonly store: Int = tanks_in_store * full_tank,
  pub readonly burned: Int = 0,
  pub readonly is_refilling: Bool = false,
}
  // No fuel is ever made or lost, and the tank is never overfull.
  claim @tank + @store + @burned == 3 * full_tank
  claim 0 <= @tank <= full_tank and 0 <= @store <= 2 * full_tank and @burned >= 0
  // A dry tank always waits for what the store has, and nothing waits for fuel that can't come.
  claim if @tank == 0 and @store > 0 { @is_refilling }
  claim if @is_refilling { @tank < full_tank and @store > 0 }

pub fn Fuel.new() -> Fuel {
  claim result.tank == full_tank and result.store == 2 * full_tank

  Fuel {}
}

pub fn in_tanks(drops: Int) -> F32 { F32(drops) / F32(full_tank) }

pub fn Fuel.is_spent(self) -> Bool { @tank == 0 and @store == 0 }

// Burns this much, or whatever the tank has.
pub fn Fuel.burn(edit self, drops: Size) {
  claim @tank == max(old @tank - drops, 0) and @store == old @store
  claim @is_refilling == (old @is_refilling or (@tank == 0 and @store > 0))

  used = min(drops, @tank)
  @tank -= used
  @burned += used
  if @tank == 0 and @store > 0 { @is_refilling = true }
}

// Moves this much from the store to the tank, or whatever the one has and the other will take.
pub fn Fuel.refill(edit self, drops: Size) {
  claim @tank == min(old @tank + min(drops, old @store), full_tank) and @burned == old @burned
  claim @is_refilling == (old @is_refilling and @tank < full_tank and @store > 0)

  moved = min(min(drops, @store), full_tank - @tank)
  @store -= moved
  @tank += moved
  if @tank == full_tank or @store == 0 { @is_refilling = false }
}

// What has been burned, to the nearest tenth of a tank.
pub fn Fuel.tenths_burned(self) -> Int {
  claim 0 <= result <= 30 and (result * full_tank - @burned * 10).abs() * 2 <= full_tank

  (@burned * 10 + full_tank / 2) / full_tank
}
