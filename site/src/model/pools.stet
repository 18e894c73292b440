// Finds the water that banks have cut off from the open harbor.
import ./basin { Basin, Gap, column_count }
import ./units { meters }

// Anything less than this many units is only a puddle.
const least_water = 800

// `level` is where its water lies when it's still.
pub data Pool { west: Gap, east: Gap, water: Int, level: Int } where west < east

pub fn Pool.level_text(self) -> Text { "{meters(@level).to_fixed(2)} m" }

// The pools, from west to east. The largest body of water is the open harbor, and isn't one.
pub fn find(basin: Basin) -> List<Pool> {
  claim every pool in result { is_true_to(basin, pool) and could_stay(basin.beds, pool) }

  bodies = bodies_of_water(basin)
  open = bodies.max_by(body => body.water) else return []
  bodies.filter(body => body.west != open.west)
}

spec fn is_true_to(basin: Basin, pool: Pool) -> Bool {
  basin.is_bank(pool.west)
    and basin.is_bank(pool.east)
    and pool.water == basin.depths[pool.west..pool.east].sum()
    and fills_to(basin.beds[pool.west..pool.east], pool.water, pool.level)
}

// Water at the pool's level wouldn't run out over either bank, and no ridge would part it in two.
spec fn could_stay(beds: [Int], pool: Pool) -> Bool {
  require beds.size == column_count

  (west, east, level) = (pool.west, pool.east, pool.level)
  (west == 0 or level <= beds[west - 1] or level <= beds[west])
    and (east == column_count or level <= beds[east - 1] or level <= beds[east])
    and every ridge in west..east {
      if beds[ridge] > level {
        (every column in west..ridge { beds[column] >= level })
          or (every column in ridge..east { beds[column] >= level })
      }
    }
}

fn bodies_of_water(basin: Basin) -> List<Pool> {
  claim every pool in result { is_true_to(basin, pool) }

  var bodies = List<Pool>(), west: Gap = 0
  for east in 1..=column_count {
    if not basin.is_bank(east) { continue }
    if basin.depths[west..east].sum() >= least_water {
      bodies.push(body_between(basin, crest_west_of(basin, west), crest_east_of(basin, east)))
    }

    west = east
  }

  bodies
}

fn body_between(basin: Basin, west: Gap, east: Gap) -> Pool {
  water = basin.depths[west..east].sum()
  Pool { west, east, water, level: resting_level(basin.beds[west..east], water) }
}

// A pool includes its dry shores, so that its level doesn't depend on which way it's sloshing.
fn crest_west_of(basin: Basin, shore: Gap) -> Gap {
  claim result == shore or basin.is_bank(result)

  var gap = shore
  while gap > 0 and basin.is_bank(gap - 1) and basin.beds[gap - 1] >= basin.beds[gap] { gap -= 1 }

  gap
}

fn crest_east_of(basin: Basin, shore: Gap) -> Gap {
  claim result == shore or basin.is_bank(result)

  var gap = shore
  while gap < column_count and basin.is_bank(gap + 1) and basin.beds[gap] >= basin.beds[gap - 1] {
    gap += 1
  }

  gap
}

// There's enough water to fill these beds to `level`, and not enough for a millimeter more.
spec fn fills_to(beds: [Int], water: Int, level: Int) -> Bool {
  beds.sum(bed => max(level - bed, 0)) <= water < beds.sum(bed => max(level + 1 - bed, 0))
}

fn resting_level(beds: [Int], water: Int) -> Int {
  require water >= 0
  claim fills_to(beds, water, result)

  var low = beds.min() else panic("a pool has no columns")
  var high = low + water + 1
  while high - low > 1 {
    invariant beds.sum(bed => max(low - bed, 0)) <= water < beds.sum(bed => max(high - bed, 0))

    middle = low + (high - low) / 2
    if beds.sum(bed => max(middle - bed, 0)) <= water { low = middle } else { high = middle }
  }

  low
}
