// What the tags have to say about the water. The claims in pools.stet and harbor.stet use these.
// They spell out their own limits, so that a slip in the code that finds pools can't change both.
import ./basin { Basin, Column, Gap, column_count }
import ./pools { Pool }

const puddle_units = 800
const most_over_brim = 2

// A tag gives the level at which the water between its banks would lie at rest.
pub spec fn would_rest_at_its_level(basin: Basin, pool: Pool) -> Bool {
  is_true_to(basin, pool) and could_stay(basin.beds, pool)
}

// There's enough water to fill the pool to its level, and not enough for a millimeter more.
pub spec fn is_true_to(basin: Basin, pool: Pool) -> Bool {
  beds = basin.beds[pool.west..pool.east]
  brim = min(basin.sill(pool.west), basin.sill(pool.east))
  leeway = if pool.level == brim { most_over_brim } else { 0 }
  has_its_water(basin, pool)
    and capacity_below(beds, pool.level)
      <= pool.water
      < capacity_below(beds, pool.level + leeway + 1)
}

pub spec fn has_its_water(basin: Basin, pool: Pool) -> Bool {
  pool.water_to_west == basin.depths[..pool.west].sum()
    and pool.water == basin.depths[pool.west..pool.east].sum()
}

// The water that it takes to fill these beds to `level`.
pub spec fn capacity_below(beds: [Int], level: Int) -> Int { beds.sum(bed => max(level - bed, 0)) }

// Water at the pool's level wouldn't run out over either bank, and all of its shores drain into it.
pub spec fn could_stay(beds: [Int], pool: Pool) -> Bool {
  require beds.size == column_count

  (west, east, level) = (pool.west, pool.east, pool.level)
  (west == 0 or level <= beds[west - 1] or level <= beds[west])
    and (east == column_count or level <= beds[east - 1] or level <= beds[east])
    and every ridge in west..east {
      if beds[ridge] > level + most_over_brim {
        (every column in west..ridge { beds[column] >= beds[ridge] })
          or (every column in ridge..east { beds[column] >= beds[ridge] })
      }
    }
}

// It's cut off, and it isn't the open harbor, since a body that holds at least as much has no tag.
pub spec fn deserves_tag(basin: Basin, tags: [Pool], pool: Pool) -> Bool {
  is_cut_off(basin, pool) and any open: Pool {
    is_cut_off(basin, open)
      and has_its_water(basin, open)
      and open.water >= pool.water
      and is_clear_of(tags, open)
  }
}

// It ends at a dry crest on each side, and no dry crest has some of its water on each side.
pub spec fn is_cut_off(basin: Basin, pool: Pool) -> Bool {
  opaque

  parts_water(basin, pool.west)
    and parts_water(basin, pool.east)
    and every gap in pool.west + 1..pool.east {
      if parts_water(basin, gap) {
        not (0 < basin.depths[..gap].sum() - pool.water_to_west < pool.water)
      }
    }
}

pub spec fn parts_water(basin: Basin, gap: Gap) -> Bool {
  basin.is_bank(gap) and falls_both_ways(basin, gap)
}

// An end wall counts, and so does any gap along a level top.
pub spec fn falls_both_ways(basin: Basin, gap: Gap) -> Bool {
  opaque

  if gap == 0 or gap == column_count { return true }
  beds = basin.beds
  top = max(beds[gap - 1], beds[gap])
  falls_west = any edge in 0..gap {
    beds[edge] < top and every column in edge + 1..gap { beds[column] == top }
  }

  falls_east = any edge in gap..column_count {
    beds[edge] < top and every column in gap..edge { beds[column] == top }
  }

  falls_west and falls_east
}

// If a pool has no tag, it's the open harbor: no other untagged body holds more, or is a pool too.
pub spec fn are_all_tagged(basin: Basin, tags: [Pool]) -> Bool {
  every pool: Pool {
    every other: Pool {
      if is_untagged(basin, tags, pool)
          and is_untagged(basin, tags, other)
          and would_rest_at_its_level(basin, pool) {
        is_same_water(pool, other)
          or (other.water <= pool.water and not would_rest_at_its_level(basin, other))
      }
    }
  }
}

pub spec fn is_untagged(basin: Basin, tags: [Pool], body: Pool) -> Bool {
  is_body(basin, body) and is_clear_of(tags, body)
}

// More than a puddle, from one dry crest to the very next.
pub spec fn is_body(basin: Basin, body: Pool) -> Bool {
  has_its_water(basin, body)
    and body.water >= puddle_units
    and parts_water(basin, body.west)
    and parts_water(basin, body.east)
    and every gap in body.west + 1..body.east { not parts_water(basin, gap) }
}

pub spec fn is_clear_of(tags: [Pool], body: Pool) -> Bool {
  every tag in tags { is_west_of(tag, body) or is_west_of(body, tag) }
}

pub spec fn is_same_water(one: Pool, other: Pool) -> Bool {
  one.water_to_west == other.water_to_west and one.water == other.water
}

// Each is more than a puddle, and all of its water lies to the west of all of the next one's.
pub spec fn are_distinct_pools_west_to_east(pools: [Pool]) -> Bool {
  (every pool in pools { pool.water >= puddle_units }) and every later in 0..pools.size {
    every earlier in 0..later { is_west_of(pools[earlier], pools[later]) }
  }
}

spec fn is_west_of(one: Pool, other: Pool) -> Bool {
  one.water_to_west + one.water <= other.water_to_west
}

// No column that has water in it is under two tags.
pub proof fn no_water_is_tagged_twice(
  basin: Basin,
  tags: [Pool],
  one: Int,
  other: Int,
  column: Column,
) {
  require are_distinct_pools_west_to_east(tags)
    and every tag in tags { would_rest_at_its_level(basin, tag) }
  require 0 <= one < other < tags.size and basin.depths[column] > 0
  claim not (tags[one].west <= column < tags[one].east
    and tags[other].west <= column < tags[other].east)
}
