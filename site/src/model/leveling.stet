// Works out where the water would lie if it came to rest at once, with no swing to carry it over a
// bank.
import ./basin { Basin, Gap, column_count, holds_back, lies_flat }

part leveling_lemmas

pub fn resting_depths(basin: Basin) -> List<Int> {
  claim result.size == column_count and result.sum() == basin.depths.sum()
  claim is_poured(basin, result, 0)

  var depths = List<Int>()
  pour(edit depths, basin, column_count, basin.depths.sum())
  depths
}

// Adds the columns up to gap `east`, with `water` at rest in them. If that doesn't cover all of
// their ground, their highest ridge parts it, and each side keeps its own as far as it can hold it.
fn pour(edit depths: List<Int>, basin: Basin, east: Gap, water: Int) {
  proved require depths.size < east and water >= 0
  proved require keeps_its_own(basin, depths, east, water)
    or is_covered(basin, depths.size, east, water)

  spec start = old depths.size
  claim depths.size == east and depths[..start] == old depths
  claim depths.sum() == old depths.sum() + water
  claim is_poured(basin, depths, start)
  claim every brim: Int {
    if is_below(basin, start, east, brim) { fills(basin, depths, start, water, brim) }
  }

  west = depths.size
  beds = basin.beds[west..east]
  top = beds.max() else panic("there are no columns to fill")
  prove is_below(basin, west, east, top) and any column in west..east { basin.beds[column] == top }
  proof capacity_at_grows(beds, top)
  if water >= capacity_up_to(beds, top) {
    flat = flat_depths(beds, water)
    proof flat_is_poured(basin, depths, flat, east, water, top)
    return depths.extend(flat)
  }

  ridge = highest_ridge(basin, west, east)
  west_capacity = capacity_up_to(basin.beds[west..ridge], top)
  east_capacity = capacity_up_to(basin.beds[ridge..east], top)
  prove basin.sill(ridge) == top
  proof capacity_splits(basin, west, ridge, east, top)

  // This includes whatever has overflowed from further west.
  west_own = basin.depths[..ridge].sum() - depths.sum()
  prove 0 <= west_own <= water
  west_share = west_own.clamp(water - east_capacity, west_capacity)
  pour(edit depths, basin, ridge, west_share)
  spec west_side = depths
  pour(edit depths, basin, east, water - west_share)
  proof sides_join(basin, west_side, depths, west)
}

// The water that it takes to fill these beds to a level that none of them is above.
fn capacity_up_to(beds: [Int], level: Int) -> Int { level * beds.size - beds.sum() }

// Units are whole, so those that are left over raise the first columns by a millimeter.
fn flat_depths(beds: [Int], water: Int) -> List<Int> {
  proved require beds.size > 0
  claim result.size == beds.size and result.sum() == water and is_spread(beds, result, water)

  total = beds.sum() + water
  (level, spare) = (total.floor_div(beds.size), total.floor_mod(beds.size))
  var depths = List<Int>()
  for i, bed in beds {
    invariant depths.sum() + beds[..i].sum() == level * i + min(i, spare)

    depths.push(level - bed + (if i < spare { 1 } else { 0 }))
  }

  depths
}

// Along a level top it's the driest gap, so that a surge which is only partway across runs back.
fn highest_ridge(basin: Basin, west: Gap, east: Gap) -> Gap {
  proved require west + 1 < east
  claim west < result < east and is_below(basin, west, east, basin.sill(result))

  var ridge = west + 1
  for gap in west + 2..east {
    if (basin.sill(gap), -basin.depth_over(gap)) > (basin.sill(ridge), -basin.depth_over(ridge)) {
      ridge = gap
    }
  }

  ridge
}
