// The steps by which leveling.stet proves that the water ends up flat, and only overflows.
part of leveling

// From gap `west` on, the water is flat, and has crossed no gap unless the side it left is full.
spec fn is_poured(basin: Basin, depths: [Int], west: Int) -> Bool {
  0 <= west < depths.size <= column_count
    and (every column in west..depths.size { depths[column] >= 0 })
    and lies_flat(basin.beds, depths, west)
    and every gap in west + 1..depths.size { only_overflows_at(basin, depths, gap) }
}

spec fn only_overflows_at(basin: Basin, depths: [Int], gap: Int) -> Bool {
  require 0 < gap < depths.size <= column_count

  crossed = basin.depths[..gap].sum() - depths[..gap].sum()
  top = max(basin.beds[gap - 1], basin.beds[gap])
  (crossed <= 0 or basin.beds[gap - 1] + depths[gap - 1] >= top)
    and (crossed >= 0 or basin.beds[gap] + depths[gap] >= top)
}

// The columns from gap `west` on are full to `brim` if there's `water` enough, and are above it
// only if there's more.
spec fn fills(basin: Basin, depths: [Int], west: Int, water: Int, brim: Int) -> Bool {
  require 0 <= west < depths.size <= column_count

  capacity = capacity_at(basin.beds[west..depths.size], brim)
  every column in west..depths.size {
    (water > capacity or basin.beds[column] + depths[column] <= brim)
      and (water < capacity or basin.beds[column] + depths[column] >= brim)
  }
}

// This is `capacity_up_to`, for any level, since a spec's numbers can't overflow.
spec fn capacity_at(beds: [Int], level: Int) -> Int { level * beds.size - beds.sum() }

spec fn is_below(basin: Basin, west: Int, east: Int, brim: Int) -> Bool {
  require 0 <= west <= east <= column_count

  every column in west..east { basin.beds[column] <= brim }
}

// The columns that come next, up to gap `east`, lose no water at either end.
spec fn keeps_its_own(basin: Basin, depths: [Int], east: Gap, water: Int) -> Bool {
  require depths.size <= column_count

  depths.sum() <= basin.depths[..depths.size].sum()
    and depths.sum() + water >= basin.depths[..east].sum()
}

spec fn is_covered(basin: Basin, west: Int, east: Gap, water: Int) -> Bool {
  require 0 <= west <= east

  any brim: Int {
    is_below(basin, west, east, brim) and water >= capacity_at(basin.beds[west..east], brim)
  }
}

spec fn is_spread(beds: [Int], depths: [Int], water: Int) -> Bool {
  require depths.size == beds.size

  (every i in 0..beds.size {
    every j in 0..beds.size { beds[i] + depths[i] <= beds[j] + depths[j] + 1 }
  })
    and every brim: Int {
      every i in 0..beds.size {
        (water > capacity_at(beds, brim) or beds[i] + depths[i] <= brim)
          and (water < capacity_at(beds, brim) or beds[i] + depths[i] >= brim)
      }
    }
}

proof fn capacity_at_grows(beds: [Int], low: Int) {
  claim every high: Int {
    if high >= low { capacity_at(beds, high) >= capacity_at(beds, low) }
  }
}

proof fn capacity_splits(basin: Basin, west: Gap, ridge: Gap, east: Gap, top: Int) {
  require west < ridge < east and is_below(basin, west, east, top)

  spec west_capacity = capacity_at(basin.beds[west..ridge], top)
  spec east_capacity = capacity_at(basin.beds[ridge..east], top)
  claim west_capacity >= 0 and east_capacity >= 0
  claim west_capacity + east_capacity == capacity_at(basin.beds[west..east], top)

  prove every bed in basin.beds[west..ridge] { bed <= top }
  prove every bed in basin.beds[ridge..east] { bed <= top }
}

proof fn flat_is_poured(basin: Basin, before: [Int], flat: [Int], east: Gap, water: Int, top: Int) {
  require before.size < east and before.size + flat.size == east
  require is_spread(basin.beds[before.size..east], flat, water)
  require is_below(basin, before.size, east, top)
  require water >= capacity_at(basin.beds[before.size..east], top)
  claim is_poured(basin, before + flat, before.size)
  claim every brim: Int { fills(basin, before + flat, before.size, water, brim) }

  // All of the ground is covered, so no depth is below zero and every gap is overtopped.
  prove every i in 0..flat.size { basin.beds[before.size..east][i] + flat[i] >= top }
}

// The ridge at the end of `west_side` holds back both sides.
proof fn sides_join(basin: Basin, west_side: [Int], both: [Int], west: Gap) {
  require west < west_side.size < both.size <= column_count and both[..west_side.size] == west_side
  require is_poured(basin, west_side, west) and is_poured(basin, both, west_side.size)
  require holds_back(basin.beds, both, west_side.size)
  require only_overflows_at(basin, both, west_side.size)
  claim is_poured(basin, both, west)

  prove every gap in west + 1..west_side.size { both[..gap] == west_side[..gap] }
}
