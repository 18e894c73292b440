// The steps by which pools.stet proves that it finds every pool.
part of pools

// `found` may take in the tops of the banks too, but that doesn't stop it from being a pool.
spec fn stands_for(basin: Basin, found: Pool, body: Pool) -> Bool {
  is_same_water(found, body)
    and if would_rest_at_its_level(basin, body) { could_stay(basin.beds, found) }
}

// Taking in the dry tops of a pool's banks leaves it a pool, at the same level.
proof fn tops_change_nothing(basin: Basin, pool: Pool, wider: Pool) {
  require wider.west <= pool.west and pool.east <= wider.east
  require wider.water == pool.water and is_true_to(basin, wider)
  require not (0 < wider.level - brim_between(basin, wider.west, wider.east) <= meniscus)
  require basin.sill(wider.west) == basin.sill(pool.west)
  require basin.sill(wider.east) == basin.sill(pool.east)
  require every column in wider.west..pool.west { basin.beds[column] == basin.sill(pool.west) }
  require every column in pool.east..wider.east { basin.beds[column] == basin.sill(pool.east) }
  claim if would_rest_at_its_level(basin, pool) {
    wider.level == pool.level and could_stay(basin.beds, wider)
  }

  if not would_rest_at_its_level(basin, pool) { return }
  (inner, outer) = (basin.beds[pool.west..pool.east], basin.beds[wider.west..wider.east])
  (west_top, east_top) = (basin.beds[wider.west..pool.west], basin.beds[pool.east..wider.east])
  prove outer == west_top + inner + east_top
  prove capacity_below(west_top, pool.level) == 0 and capacity_below(east_top, pool.level) == 0
  prove capacity_below(outer, pool.level) == capacity_below(inner, pool.level)
  prove capacity_below(outer, pool.level + 1) >= capacity_below(inner, pool.level + 1)
  prove capacity_below(outer, pool.level + meniscus + 1)
    >= capacity_below(inner, pool.level + meniscus + 1)
  capacity_below_grows(outer, wider.level + 1, pool.level)
  capacity_below_grows(outer, pool.level + 1, wider.level)
  capacity_below_grows(outer, pool.level + meniscus + 1, wider.level)
}

proof fn capacity_below_grows(beds: [Int], low: Int, high: Int) {
  claim if low <= high { capacity_below(beds, low) <= capacity_below(beds, high) }
}

spec fn leaves_only_the_largest(basin: Basin, bodies: [Pool], chosen: [Pool]) -> Bool {
  every left in bodies {
    if could_stay(basin.beds, left) and not chosen.has(left) {
      every other in bodies {
        other.water <= left.water
          and (other == left or chosen.has(other) or not could_stay(basin.beds, other))
      }
    }
  }
}

proof fn all_are_tagged(basin: Basin, kept: [Pool], others: [Pool], found: [Pool], tags: [Pool]) {
  require every body: Pool {
    if is_untagged(basin, kept, body) {
      any other in others { stands_for(basin, other, body) }
    }
  }

  require leaves_only_the_largest(basin, others, found)
  require every pool in kept { tags.has(pool) }
  require every pool in found { tags.has(pool) }
  claim are_all_tagged(basin, tags)

  prove every body: Pool {
    if is_untagged(basin, tags, body) {
      any other in others { stands_for(basin, other, body) and not found.has(other) }
    }
  } by {
    prove is_untagged(basin, kept, body)
  }
}
