// Finds the water that banks have cut off from the open harbor.
import ./basin { Basin, Gap, column_count }
import ./pool_rules {
  are_all_tagged, are_distinct_pools_west_to_east, capacity_below, could_stay, deserves_tag,
  falls_both_ways, has_its_water, is_body, is_clear_of, is_cut_off, is_same_water, is_true_to,
  is_untagged, parts_water, would_rest_at_its_level,
}
import ./units { meters }

part pool_lemmas

// Anything less than this many units is only a puddle.
const least_water = 800

// A slope this slight moves no water, so a full pool can stop this many millimeters over its brim.
const meniscus = 2

// `level` is where its water lies when it's still, if none has to run off first.
// `water_to_west` is all the water beyond its west bank, which changes only if some crosses that.
pub data Pool { west: Gap, east: Gap, water_to_west: Int, water: Int, level: Int } where west < east

pub fn Pool.level_text(self) -> Text { "{meters(@level).to_fixed(2)} m" }

// Whether its water can come to rest as it is, without spilling over a bank or parting at a ridge.
pub fn Pool.can_rest(self, basin: Basin) -> Bool {
  claim result == could_stay(basin.beds, self)

  if @level > brim_between(basin, @west, @east) { return false }
  beds = basin.beds[@west..@east]
  for at, height in beds {
    if height <= @level + meniscus { continue }
    if beds[..at].any(bed => bed < height) and beds[at..].any(bed => bed < height) { return false }
  }

  true
}

// The column just outside each end counts, since it may be the top of the bank.
pub fn Pool.has_same_ground(self, before: [Int], after: [Int]) -> Bool {
  (from, to) = (max(@west - 1, 0), min(@east + 1, column_count))
  before[from..to] == after[from..to]
}

// The pools, from west to east. One that was `tagged` over this same ground stays as it was until
// water crosses one of its banks, even if it leans until it looks like two. Of the other bodies of
// water, the largest is the open harbor, and isn't a pool.
pub fn find(basin: Basin, tagged: [Pool] = []) -> List<Pool> {
  claim every pool in tagged {
    if has_its_water(basin, pool) { result.has(pool) }
  }

  claim every pool in result { has_its_water(basin, pool) }
  claim if are_distinct_pools_west_to_east(tagged) { are_distinct_pools_west_to_east(result) }
  claim are_all_tagged(basin, result)
  claim every pool in result {
    tagged.has(pool) or (deserves_tag(basin, result, pool) and would_rest_at_its_level(basin, pool))
  }

  kept = tagged.filter(pool => pool.is_intact(basin))
  others = bodies_of_water(basin).filter(body => not kept.any(pool => share_water(pool, body)))
  found = pools_among(basin, others)
  tags = merged(kept, found)
  prove every body in others {
    is_cut_off(basin, body) and is_true_to(basin, body) and is_clear_of(kept, body)
  }

  prove every body in others {
    if is_clear_of(found, body) { is_clear_of(tags, body) }
  }

  prove every pool in found { deserves_tag(basin, tags, pool) }
  proof all_are_tagged(basin, kept, others, found, tags)
  tags
}

fn pools_among(basin: Basin, bodies: [Pool]) -> List<Pool> {
  proved require are_distinct_pools_west_to_east(bodies)
  claim are_distinct_pools_west_to_east(result)
  claim every pool in result { bodies.has(pool) and could_stay(basin.beds, pool) }
  claim leaves_only_the_largest(basin, bodies, result)
  claim every pool in result {
    any open in bodies { open.water >= pool.water and is_clear_of(result, open) }
  }

  open = bodies.max_by(body => body.water) else return []
  bodies.filter(body => body != open and body.can_rest(basin))
}

fn merged(kept: [Pool], found: [Pool]) -> List<Pool> {
  claim every pool: Pool { result.has(pool) == (kept.has(pool) or found.has(pool)) }
  claim if are_distinct_pools_west_to_east(kept)
      and are_distinct_pools_west_to_east(found)
      and every pool in found { is_clear_of(kept, pool) } {
    are_distinct_pools_west_to_east(result)
  }

  (kept + found).sorted_by(pool => pool.water_to_west)
}

// The amount alone won't do, since water can run in over one bank as fast as it leaves by the
// other.
fn Pool.is_intact(self, basin: Basin) -> Bool {
  basin.depths[..@west].sum() == @water_to_west and basin.depths[@west..@east].sum() == @water
}

// Two neighbors both include the dry top of the bank between them, which doesn't count.
fn share_water(one: Pool, other: Pool) -> Bool {
  one.water_to_west < other.water_to_west + other.water
    and other.water_to_west < one.water_to_west + one.water
}

// Only a dry crest parts two bodies, since water that's left on a slope or a quay will run back.
pub fn bodies_of_water(basin: Basin) -> List<Pool> {
  claim every body in result { is_cut_off(basin, body) and is_true_to(basin, body) }
  claim are_distinct_pools_west_to_east(result)
  claim every body: Pool {
    if is_body(basin, body) {
      any found in result { stands_for(basin, found, body) }
    }
  }

  var bodies = List<Pool>(), west: Gap = 0
  for east in 1..column_count + 1 {
    invariant west < east and parts_water(basin, west)
    invariant every gap in west + 1..east { not parts_water(basin, gap) }
    invariant every body: Pool {
      if is_body(basin, body) and body.east < east {
        any found in bodies { stands_for(basin, found, body) }
      }
    }

    invariant every body in bodies { is_cut_off(basin, body) and is_true_to(basin, body) }
    invariant are_distinct_pools_west_to_east(bodies)
    invariant every body in bodies {
      body.water_to_west + body.water <= basin.depths[..west].sum()
    }

    if not (basin.is_bank(east) and is_crest(basin, east)) { continue }
    if basin.depths[west..east].sum() >= least_water {
      found = body_between(basin, crest_west_of(basin, west), crest_east_of(basin, east))
      prove every body: Pool {
        if is_body(basin, body) and body.east == east { stands_for(basin, found, body) }
      } by {
        prove body.west == west
        tops_change_nothing(basin, body, found)
      }

      prove is_cut_off(basin, found)
      bodies.push(found)
    }

    west = east
  }

  bodies
}

// Whether a gap is an end wall, or a top from which the ground falls away on both sides.
fn is_crest(basin: Basin, gap: Gap) -> Bool {
  claim result == falls_both_ways(basin, gap)

  if gap == 0 or gap == column_count { return true }
  top = basin.sill(gap)
  west = basin.beds[..gap].last_where(bed => bed != top) else return false
  east = basin.beds[gap..].first_where(bed => bed != top) else return false
  max(west, east) < top
}

fn body_between(basin: Basin, west: Gap, east: Gap) -> Pool {
  claim result.west == west and result.east == east and is_true_to(basin, result)
  claim not (0 < result.level - brim_between(basin, west, east) <= meniscus)

  water = basin.depths[west..east].sum()
  level = resting_level(basin.beds[west..east], water)
  brim = brim_between(basin, west, east)
  Pool {
    west,
    east,
    water_to_west: basin.depths[..west].sum(),
    water,
    level: if level - meniscus <= brim < level { brim } else { level },
  }
}

fn brim_between(basin: Basin, west: Gap, east: Gap) -> Int {
  min(basin.sill(west), basin.sill(east))
}

// A pool includes the dry tops of its banks, so that water which only laps onto one hasn't left it.
fn crest_west_of(basin: Basin, shore: Gap) -> Gap {
  proved require parts_water(basin, shore)
  claim parts_water(basin, result)
  claim result <= shore and basin.depths[..result].sum() == basin.depths[..shore].sum()
  claim basin.sill(result) == basin.sill(shore)
  claim every column in result..shore { basin.beds[column] == basin.sill(shore) }

  var gap = shore
  while gap > 0 and basin.is_bank(gap - 1) and basin.beds[gap - 1] >= basin.beds[gap] { gap -= 1 }

  gap
}

fn crest_east_of(basin: Basin, shore: Gap) -> Gap {
  proved require parts_water(basin, shore)
  claim parts_water(basin, result)
  claim result >= shore and basin.depths[..result].sum() == basin.depths[..shore].sum()
  claim basin.sill(result) == basin.sill(shore)
  claim every column in shore..result { basin.beds[column] == basin.sill(shore) }

  var gap = shore
  while gap < column_count and basin.is_bank(gap + 1) and basin.beds[gap] >= basin.beds[gap - 1] {
    gap += 1
  }

  gap
}

fn resting_level(beds: [Int], water: Int) -> Int {
  require water >= 0
  claim capacity_below(beds, result) <= water < capacity_below(beds, result + 1)

  var low = beds.min() else panic("a pool has no columns")
  var high = low + water + 1
  while high - low > 1 {
    invariant beds.sum(bed => max(low - bed, 0)) <= water < beds.sum(bed => max(high - bed, 0))

    middle = low + (high - low) / 2
    if beds.sum(bed => max(middle - bed, 0)) <= water { low = middle } else { high = middle }
  }

  low
}
