// Finds the water that banks have cut off from the open harbor.
import ./basin { Basin, Column, Gap, column_count }
import ./units { meters }

// Anything less than this many units is only a puddle.
const least_water = 800

// A slope this slight moves no water, so a full pool can stop this many millimeters over its brim.
const meniscus = 2

// `level` is where its water lies when it's still, if none has to run off first.
// `water_to_west` is all the water beyond its west bank, which changes only if some crosses that.
pub data Pool { west: Gap, east: Gap, water_to_west: Int, water: Int, level: Int } where west < east

pub fn Pool.level_text(self) -> Text { "{meters(@level).to_fixed(2)} m" }

// Whether its water can come to rest as it is, without spilling over a bank or parting at a ridge.
pub fn Pool.can_rest(self, basin: Basin) -> Bool {
  claim result == could_stay(basin.beds, self)

  if @level > brim_between(basin, @west, @east) { return false }
  beds = basin.beds[@west..@east]
  for at, height in beds {
    if height <= @level + meniscus { continue }
    if beds[..at].any(bed => bed < height) and beds[at..].any(bed => bed < height) { return false }
  }

  true
}

// The pools, from west to east. One that was `tagged` over these same beds stays as it was until
// water crosses one of its banks, even if it leans until it looks like two. Of the other bodies of
// water, the largest is the open harbor, and isn't a pool.
pub fn find(basin: Basin, tagged: [Pool] = []) -> List<Pool> {
  claim every pool in tagged {
    if has_its_water(basin, pool) { result.has(pool) }
  }

  claim every pool in result { has_its_water(basin, pool) }
  claim if are_in_order(tagged) { are_in_order(result) }
  claim are_all_tagged(basin, result)
  claim every pool in result {
    tagged.has(pool) or (deserves_tag(basin, result, pool) and is_right(basin, pool))
  }

  kept = tagged.filter(pool => pool.is_intact(basin))
  others = bodies_of_water(basin).filter(body => not kept.any(pool => share_water(pool, body)))
  found = pools_among(basin, others)
  tags = merged(kept, found)
  prove every body in others {
    is_cut_off(basin, body) and is_true_to(basin, body) and is_clear_of(kept, body)
  }

  prove every body in others {
    if is_clear_of(found, body) { is_clear_of(tags, body) }
  }

  prove every pool in found { deserves_tag(basin, tags, pool) }
  proof all_are_tagged(basin, kept, others, found, tags)
  tags
}

fn pools_among(basin: Basin, bodies: [Pool]) -> List<Pool> {
  proved require are_in_order(bodies)
  claim are_in_order(result)
  claim every pool in result { bodies.has(pool) and could_stay(basin.beds, pool) }
  claim leaves_only_the_largest(basin, bodies, result)
  claim every pool in result {
    any open in bodies { open.water >= pool.water and is_clear_of(result, open) }
  }

  open = bodies.max_by(body => body.water) else return []
  bodies.filter(body => body != open and body.can_rest(basin))
}

fn merged(kept: [Pool], found: [Pool]) -> List<Pool> {
  claim every pool: Pool { result.has(pool) == (kept.has(pool) or found.has(pool)) }
  claim if are_in_order(kept)
      and are_in_order(found)
      and every pool in found { is_clear_of(kept, pool) } {
    are_in_order(result)
  }

  (kept + found).sorted_by(pool => pool.water_to_west)
}

// The amount alone won't do, since water can run in over one bank as fast as it leaves by the
// other.
fn Pool.is_intact(self, basin: Basin) -> Bool {
  basin.depths[..@west].sum() == @water_to_west and basin.depths[@west..@east].sum() == @water
}

spec fn has_its_water(basin: Basin, pool: Pool) -> Bool {
  pool.water_to_west == basin.depths[..pool.west].sum()
    and pool.water == basin.depths[pool.west..pool.east].sum()
}

// A tag gives the level at which the water between its banks would lie at rest.
pub spec fn is_right(basin: Basin, pool: Pool) -> Bool {
  is_true_to(basin, pool) and could_stay(basin.beds, pool)
}

// If a pool has no tag, it's the open harbor: no other untagged body holds more, or is a pool too.
pub spec fn are_all_tagged(basin: Basin, tags: [Pool]) -> Bool {
  every pool: Pool {
    every other: Pool {
      if is_untagged(basin, tags, pool)
          and is_untagged(basin, tags, other)
          and is_right(basin, pool) {
        is_same_water(pool, other) or (other.water <= pool.water and not is_right(basin, other))
      }
    }
  }
}

spec fn is_untagged(basin: Basin, tags: [Pool], body: Pool) -> Bool {
  is_body(basin, body) and is_clear_of(tags, body)
}

spec fn is_clear_of(tags: [Pool], body: Pool) -> Bool {
  every tag in tags { is_west_of(tag, body) or is_west_of(body, tag) }
}

// More than a puddle, from one dry crest to the very next.
spec fn is_body(basin: Basin, body: Pool) -> Bool {
  has_its_water(basin, body)
    and body.water >= least_water
    and parts_water(basin, body.west)
    and parts_water(basin, body.east)
    and every gap in body.west + 1..body.east { not parts_water(basin, gap) }
}

spec fn parts_water(basin: Basin, gap: Gap) -> Bool {
  basin.is_bank(gap) and falls_both_ways(basin, gap)
}

// An end wall counts, and so does any gap along a level top.
spec fn falls_both_ways(basin: Basin, gap: Gap) -> Bool {
  opaque

  if gap == 0 or gap == column_count { return true }
  beds = basin.beds
  top = max(beds[gap - 1], beds[gap])
  (any edge in 0..gap {
    beds[edge] < top and every column in edge + 1..gap { beds[column] == top }
  })
    and (any edge in gap..column_count {
      beds[edge] < top and every column in gap..edge { beds[column] == top }
    })
}

spec fn is_same_water(one: Pool, other: Pool) -> Bool {
  one.water_to_west == other.water_to_west and one.water == other.water
}

// `found` may take in the tops of the banks too, but that doesn't stop it from being a pool.
spec fn stands_for(basin: Basin, found: Pool, body: Pool) -> Bool {
  is_same_water(found, body) and if is_right(basin, body) { could_stay(basin.beds, found) }
}

// Each is more than a puddle, and all of its water lies to the west of all of the next one's.
pub spec fn are_in_order(pools: [Pool]) -> Bool {
  (every pool in pools { pool.water >= least_water }) and every later in 0..pools.size {
    every earlier in 0..later { is_west_of(pools[earlier], pools[later]) }
  }
}

spec fn is_west_of(one: Pool, other: Pool) -> Bool {
  one.water_to_west + one.water <= other.water_to_west
}

// No column that has water in it is under two tags.
pub proof fn no_water_is_tagged_twice(
  basin: Basin,
  tags: [Pool],
  one: Int,
  other: Int,
  column: Column,
) {
  require are_in_order(tags) and every tag in tags { is_right(basin, tag) }
  require 0 <= one < other < tags.size and basin.depths[column] > 0
  claim not (tags[one].west <= column < tags[one].east
    and tags[other].west <= column < tags[other].east)
}

// It's cut off, and it isn't the open harbor, since a body that holds at least as much has no tag.
pub spec fn deserves_tag(basin: Basin, tags: [Pool], pool: Pool) -> Bool {
  is_cut_off(basin, pool) and any open: Pool {
    is_cut_off(basin, open)
      and has_its_water(basin, open)
      and open.water >= pool.water
      and is_clear_of(tags, open)
  }
}

// It ends at a dry crest on each side, and no dry crest has some of its water on each side.
spec fn is_cut_off(basin: Basin, pool: Pool) -> Bool {
  opaque

  parts_water(basin, pool.west)
    and parts_water(basin, pool.east)
    and every gap in pool.west + 1..pool.east {
      if parts_water(basin, gap) {
        not (0 < basin.depths[..gap].sum() - pool.water_to_west < pool.water)
      }
    }
}

// There's enough water to fill the pool to its level, and not enough for a millimeter more.
spec fn is_true_to(basin: Basin, pool: Pool) -> Bool {
  beds = basin.beds[pool.west..pool.east]
  leeway = if pool.level == brim_between(basin, pool.west, pool.east) { meniscus } else { 0 }
  has_its_water(basin, pool)
    and room_below(beds, pool.level) <= pool.water < room_below(beds, pool.level + leeway + 1)
}

// Water at the pool's level wouldn't run out over either bank, and all of its shores drain into it.
spec fn could_stay(beds: [Int], pool: Pool) -> Bool {
  require beds.size == column_count

  (west, east, level) = (pool.west, pool.east, pool.level)
  (west == 0 or level <= beds[west - 1] or level <= beds[west])
    and (east == column_count or level <= beds[east - 1] or level <= beds[east])
    and every ridge in west..east {
      if beds[ridge] > level + meniscus {
        (every column in west..ridge { beds[column] >= beds[ridge] })
          or (every column in ridge..east { beds[column] >= beds[ridge] })
      }
    }
}

// Two neighbors both include the dry top of the bank between them, which doesn't count.
fn share_water(one: Pool, other: Pool) -> Bool {
  one.water_to_west < other.water_to_west + other.water
    and other.water_to_west < one.water_to_west + one.water
}

// Only a dry crest parts two bodies, since water that's left on a slope or a quay will run back.
pub fn bodies_of_water(basin: Basin) -> List<Pool> {
  claim every body in result { is_cut_off(basin, body) and is_true_to(basin, body) }
  claim are_in_order(result)
  claim every body: Pool {
    if is_body(basin, body) {
      any found in result { stands_for(basin, found, body) }
    }
  }

  var bodies = List<Pool>(), west: Gap = 0
  for east in 1..column_count + 1 {
    invariant west < east and parts_water(basin, west)
    invariant every gap in west + 1..east { not parts_water(basin, gap) }
    invariant every body: Pool {
      if is_body(basin, body) and body.east < east {
        any found in bodies { stands_for(basin, found, body) }
      }
    }

    invariant every body in bodies { is_cut_off(basin, body) and is_true_to(basin, body) }
    invariant are_in_order(bodies)
    invariant every body in bodies {
      body.water_to_west + body.water <= basin.depths[..west].sum()
    }

    if not (basin.is_bank(east) and is_crest(basin, east)) { continue }
    if basin.depths[west..east].sum() >= least_water {
      found = body_between(basin, crest_west_of(basin, west), crest_east_of(basin, east))
      prove every body: Pool {
        if is_body(basin, body) and body.east == east { stands_for(basin, found, body) }
      } by {
        prove body.west == west
        tops_change_nothing(basin, body, found)
      }

      prove is_cut_off(basin, found)
      bodies.push(found)
    }

    west = east
  }

  bodies
}

// Whether a gap is an end wall, or a top from which the ground falls away on both sides.
fn is_crest(basin: Basin, gap: Gap) -> Bool {
  claim result == falls_both_ways(basin, gap)

  if gap == 0 or gap == column_count { return true }
  top = basin.sill(gap)
  west = basin.beds[..gap].last_where(bed => bed != top) else return false
  east = basin.beds[gap..].first_where(bed => bed != top) else return false
  max(west, east) < top
}

fn body_between(basin: Basin, west: Gap, east: Gap) -> Pool {
  claim result.west == west and result.east == east and is_true_to(basin, result)
  claim not (0 < result.level - brim_between(basin, west, east) <= meniscus)

  water = basin.depths[west..east].sum()
  level = resting_level(basin.beds[west..east], water)
  brim = brim_between(basin, west, east)
  Pool {
    west,
    east,
    water_to_west: basin.depths[..west].sum(),
    water,
    level: if level - meniscus <= brim < level { brim } else { level },
  }
}

fn brim_between(basin: Basin, west: Gap, east: Gap) -> Int {
  min(basin.sill(west), basin.sill(east))
}

// A pool includes the dry tops of its banks, so that water which only laps onto one hasn't left it.
fn crest_west_of(basin: Basin, shore: Gap) -> Gap {
  proved require parts_water(basin, shore)
  claim parts_water(basin, result)
  claim result <= shore and basin.depths[..result].sum() == basin.depths[..shore].sum()
  claim basin.sill(result) == basin.sill(shore)
  claim every column in result..shore { basin.beds[column] == basin.sill(shore) }

  var gap = shore
  while gap > 0 and basin.is_bank(gap - 1) and basin.beds[gap - 1] >= basin.beds[gap] { gap -= 1 }

  gap
}

fn crest_east_of(basin: Basin, shore: Gap) -> Gap {
  proved require parts_water(basin, shore)
  claim parts_water(basin, result)
  claim result >= shore and basin.depths[..result].sum() == basin.depths[..shore].sum()
  claim basin.sill(result) == basin.sill(shore)
  claim every column in shore..result { basin.beds[column] == basin.sill(shore) }

  var gap = shore
  while gap < column_count and basin.is_bank(gap + 1) and basin.beds[gap] >= basin.beds[gap - 1] {
    gap += 1
  }

  gap
}

// The water that it takes to fill these beds to `level`.
spec fn room_below(beds: [Int], level: Int) -> Int { beds.sum(bed => max(level - bed, 0)) }

fn resting_level(beds: [Int], water: Int) -> Int {
  require water >= 0
  claim room_below(beds, result) <= water < room_below(beds, result + 1)

  var low = beds.min() else panic("a pool has no columns")
  var high = low + water + 1
  while high - low > 1 {
    invariant beds.sum(bed => max(low - bed, 0)) <= water < beds.sum(bed => max(high - bed, 0))

    middle = low + (high - low) / 2
    if beds.sum(bed => max(middle - bed, 0)) <= water { low = middle } else { high = middle }
  }

  low
}

// Taking in the dry tops of a pool's banks leaves it a pool, at the same level.
proof fn tops_change_nothing(basin: Basin, pool: Pool, wider: Pool) {
  require wider.west <= pool.west and pool.east <= wider.east
  require wider.water == pool.water and is_true_to(basin, wider)
  require not (0 < wider.level - brim_between(basin, wider.west, wider.east) <= meniscus)
  require basin.sill(wider.west) == basin.sill(pool.west)
  require basin.sill(wider.east) == basin.sill(pool.east)
  require every column in wider.west..pool.west { basin.beds[column] == basin.sill(pool.west) }
  require every column in pool.east..wider.east { basin.beds[column] == basin.sill(pool.east) }
  claim if is_right(basin, pool) { wider.level == pool.level and could_stay(basin.beds, wider) }

  if not is_right(basin, pool) { return }
  (inner, outer) = (basin.beds[pool.west..pool.east], basin.beds[wider.west..wider.east])
  (west_top, east_top) = (basin.beds[wider.west..pool.west], basin.beds[pool.east..wider.east])
  prove outer == west_top + inner + east_top
  prove room_below(west_top, pool.level) == 0 and room_below(east_top, pool.level) == 0
  prove room_below(outer, pool.level) == room_below(inner, pool.level)
  prove room_below(outer, pool.level + 1) >= room_below(inner, pool.level + 1)
  prove room_below(outer, pool.level + meniscus + 1) >= room_below(inner, pool.level + meniscus + 1)
  room_grows(outer, wider.level + 1, pool.level)
  room_grows(outer, pool.level + 1, wider.level)
  room_grows(outer, pool.level + meniscus + 1, wider.level)
  prove wider.level == pool.level
}

proof fn room_grows(beds: [Int], low: Int, high: Int) {
  claim if low <= high { room_below(beds, low) <= room_below(beds, high) }
}

spec fn leaves_only_the_largest(basin: Basin, bodies: [Pool], chosen: [Pool]) -> Bool {
  every left in bodies {
    if could_stay(basin.beds, left) and not chosen.has(left) {
      every other in bodies {
        other.water <= left.water
          and (other == left or chosen.has(other) or not could_stay(basin.beds, other))
      }
    }
  }
}

proof fn all_are_tagged(basin: Basin, kept: [Pool], others: [Pool], found: [Pool], tags: [Pool]) {
  require every body: Pool {
    if is_untagged(basin, kept, body) {
      any other in others { stands_for(basin, other, body) }
    }
  }

  require leaves_only_the_largest(basin, others, found)
  require every pool in kept { tags.has(pool) }
  require every pool in found { tags.has(pool) }
  claim are_all_tagged(basin, tags)

  prove every body: Pool {
    if is_untagged(basin, tags, body) {
      any other in others { stands_for(basin, other, body) and not found.has(other) }
    }
  } by {
    prove is_untagged(basin, kept, body)
  }
}
