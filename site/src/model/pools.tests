// These beds are at the west end, and the rest of the basin is open water down to its floor.
fn beside_the_sea(beds: [Int], level: Int) -> Basin {
  Basin(List.filled_by(column_count, column => beds.get(column) else 0), level)
}

test "a basin that's dry, or all one water, has no pools" {
  expect find(beside_the_sea([], 0)).is_empty()
  expect find(beside_the_sea([0, 0, 1999], 2000)).is_empty()
}

test "each pool is found with its shores, and a puddle is left out" {
  basin = beside_the_sea([1000, 2000, 1900, 3000, 2500, 500, 1500, 2200], 2000)
  expect find(basin) == [
    Pool { west: 0, east: 2, water: 1000, level: 2000 },
    Pool { west: 3, east: 8, water: 2000, level: 2000 },
  ]
}

test "a pool's level is the same while it sloshes" {
  var basin = beside_the_sea([1900, 1000, 1000, 3000], 2000)
  basin.flow(List.filled_by(column_count + 1, gap => if gap == 1 { 100 } else { 0 }))
  expect basin.depths[..3] == [0, 1100, 1000]
  expect find(basin) == [Pool { west: 0, east: 4, water: 2100, level: 2000 }]
}

test "of two equal halves, one is the pool" {
  dam = List.filled_by(column_count, column => if column is 119..=120 { 900 } else { 0 })
  expect find(Basin(dam, 500)).map(pool => pool.level) == [500]
}

expect resting_level([0, 10, 40], 31) == 20
