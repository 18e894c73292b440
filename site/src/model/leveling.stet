// Works out where the water would lie if it came to rest at once, with no swing to carry it over a
// bank.
import ./basin { Basin, Gap, column_count }

pub fn resting_depths(basin: Basin) -> List<Int> {
  var depths = List<Int>()
  pour(edit depths, basin, column_count, basin.depths.sum())
  depths
}

// Adds the columns up to gap `east`, with `water` at rest in them. If that doesn't cover all of
// their ground, their highest ridge parts it, and each side keeps its own as far as it has room.
fn pour(edit depths: List<Int>, basin: Basin, east: Gap, water: Int) {
  west = depths.size
  beds = basin.beds[west..east]
  if water >= room_up_to(beds, beds.max() else panic("there are no columns to fill")) {
    return pour_flat(edit depths, beds, water)
  }

  ridge = highest_ridge(basin, west, east)
  west_room = room_up_to(basin.beds[west..ridge], basin.sill(ridge))
  east_room = room_up_to(basin.beds[ridge..east], basin.sill(ridge))

  // This includes whatever has overflowed from further west.
  west_own = basin.depths[..ridge].sum() - depths.sum()
  west_share = west_own.clamp(max(water - east_room, 0), min(west_room, water))
  pour(edit depths, basin, ridge, west_share)
  pour(edit depths, basin, east, water - west_share)
}

// The water that it takes to fill these beds to a level that none of them is above.
fn room_up_to(beds: [Int], level: Int) -> Int { level * beds.size - beds.sum() }

// Units are whole, so those that are left over raise the first columns by a millimeter.
fn pour_flat(edit depths: List<Int>, beds: [Int], water: Int) {
  total = beds.sum() + water
  (level, spare) = (total.floor_div(beds.size), total.floor_mod(beds.size))
  for i, bed in beds {
    depths.push(level - bed + (if i < spare { 1 } else { 0 }))
  }
}

// Along a level top it's the driest gap, so that a surge which is only partway across runs back.
fn highest_ridge(basin: Basin, west: Gap, east: Gap) -> Gap {
  var ridge = west + 1
  for gap in west + 2..east {
    if (basin.sill(gap), -basin.depth_over(gap)) > (basin.sill(ridge), -basin.depth_over(ridge)) {
      ridge = gap
    }
  }

  ridge
}
