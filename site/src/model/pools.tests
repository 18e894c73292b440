import ./basin { basin_of }
import ./play { Play }
import ./units { Point }

// These beds are at the west end, and the rest of the basin is open water down to its floor.
fn beside_the_sea(beds: [Int], level: Int) -> Basin {
  Basin(List.filled_by(column_count, column => beds.get(column) else 0), level)
}

test "a basin that's dry, or all one water, has no pools" {
  expect find(beside_the_sea([], 0)).is_empty()
  expect find(beside_the_sea([0, 0, 1999], 2000)).is_empty()
}

test "each pool is found with its shores, and a puddle is left out" {
  basin = beside_the_sea([1000, 2000, 1900, 3000, 2500, 500, 1500, 2200], 2000)
  expect find(basin) == [
    Pool { west: 0, east: 2, water_to_west: 0, water: 1000, level: 2000 },
    Pool { west: 3, east: 8, water_to_west: 1100, water: 2000, level: 2000 },
  ]
}

// So few heights make many level tops, banks that are just awash and hollows of just 800 units.
type Terrace = Int where 0 <= it <= 7

test "in still water, each wet stretch is a pool, but for the sea and the puddles" (
  terraces: [Terrace; 24],
) {
  basin = beside_the_sea(terraces.map(terrace => 400 * terrace), 2000)

  // The sea runs on to the end wall, so it's never added.
  var stretches = List<Int>(), water = 0
  for depth in basin.depths {
    if depth == 0 and water >= 800 { stretches.push(water) }
    water = if depth == 0 { 0 } else { water + depth }
  }

  expect find(basin).map(pool => pool.water) == stretches
  expect find(basin).all(pool => pool.level == 2000)
}

test "a puddle is anything less than 800 units" {
  expect [1200, 1201].map(bed => find(beside_the_sea([bed, 3000], 2000)).size) == [1, 0]
}

test "a pool's level is the same while it sloshes" {
  var basin = beside_the_sea([1900, 1000, 1000, 3000], 2000)
  basin.flow(List.filled_by(column_count + 1, gap => if gap == 1 { 100 } else { 0 }))
  expect basin.depths[..3] == [0, 1100, 1000]
  expect find(basin) == [Pool { west: 0, east: 4, water_to_west: 0, water: 2100, level: 2000 }]
}

test "of two equal halves, one is the pool" {
  dam = List.filled_by(column_count, column => if column is 119..=120 { 900 } else { 0 })
  expect find(Basin(dam, 500)).map(pool => pool.level) == [500]
}

// These beds and depths are at the west end, beside a sea that's half a meter deep.
fn poured(beds: [Int], depths: [Int]) -> Basin {
  basin_of(column => beds.get(column) else 0, column => depths.get(column) else 500)
}

test "a pool is tagged at its brim only if what stands over that is too little to run off" {
  (excess, is_tagged) = each((0, true), (2, true), (3, false))
  basin = poured([1000, 1000, 2000], [1000 + 3 * excess, 1000, 0])
  expect find(basin).map(pool => pool.level) == (if is_tagged { [2000] } else { [] })
}

test "water that would come to rest on both sides of a ridge has no one level to tag" {
  expect find(poured([1000, 2000, 1000, 3000], [1100, 100, 200, 0])).is_empty()

  // This hollow is high on the shore, and will keep its water from the pool below.
  expect find(poured([1000, 1000, 2500, 2200, 3000], [500, 500, 10, 310, 0])).is_empty()
}

test "water that's left on a pool's shore counts toward its level" {
  basin = poured([2600, 2500, 1000, 1000, 3000], [200, 0, 500, 500, 0])
  expect find(basin).map(pool => pool.level) == [1600]
}

test "a pool keeps its tag when the open harbor spills until it's the smaller" {
  beds = List.filled_by(column_count, column => if column is 0 | 2 | 4 { 0 } else { 5000 })
  dry = List.filled(column_count - 5, 0)
  tagged = find(poured(beds, [3000, 0, 4000, 0, 0] + dry))
  after = find(poured(beds, [3000, 0, 2500, 0, 1500] + dry), tagged: tagged)
  expect after.map(pool => pool.level) == [3000, 1500]
}

test "a pool has no tag while water runs through it, though it holds as much as ever" {
  beds = [0, 2000, 0, 1000]
  tagged = find(poured(beds, [2500, 0, 1000, 0]))
  expect tagged.map(pool => (pool.west, pool.east, pool.level)) == [(2, 4, 1000)]

  // A surge is on top of its west bank, but none has come in yet.
  expect find(poured(beds, [2400, 100, 1000, 0]), tagged: tagged) == tagged

  // Now 100 units have come in, and 100 have left for the sea.
  expect find(poured(beds, [2300, 100, 990, 10, 600]), tagged: tagged).is_empty()
}

test "neighbors share the top of a bank only while it's dry" {
  beds = [0, 2000, 0, 3000]
  tagged = find(poured(beds, [1500, 0, 1000, 0]))
  expect tagged.map(pool => (pool.west, pool.east)) == [(0, 2), (1, 4)]
  expect find(poured(beds, [1500, 0, 1000, 0]), tagged: tagged) == tagged
  expect find(poured(beds, [1490, 10, 1000, 0]), tagged: tagged) == [tagged[0]]
}

test "a tag reads to the nearest centimeter" {
  (level, text) = each((2004, "2.00 m"), (2006, "2.01 m"))
  expect find(beside_the_sea([0, 3000], level)) is [pool] and pool.level_text() == text
}

expect resting_level([0, 10, 40], 31) == 20

fn tags(play: Play) -> List<Int> { play.session.harbor.pools.map(pool => pool.level) }

test "a surge behind the bar isn't tagged until the excess has run off" {
  var play = Play(:bar)
  for (wind, seconds) in [(-1.0, 5), (0.0, 240)] {
    play.watch(wind, seconds, now => { expect tags(now).all(level => level <= 6100) })
  }

  expect not play.done.has(:perch)
  expect play.session.harbor.pools is [pool] and pool.west == 0 and 6000 <= pool.level <= 6100
}

test "Pip's pool keeps its level in a gale, and is then filled no higher than its bank" {
  var play = Play(:old_harbor)
  play.watch(1.0, 6, now => { expect tags(now) == [6000] })
  play.watch(0.0, 60, now => { expect tags(now).all(level => level <= 6552) })
  expect tags(play) is [level] and 6450 <= level <= 6552
  expect play.done.has(:perch)
}

test "a tag shows one level from when the pool is cut off until it spills again" {
  var play = Play(:deep_dock), amounts = Set<Int>()
  play.drag(Point(16.0, 2.0), Point(16.0, 7.0))
  play.blow(0.0, 58)
  play.blow(1.0, 3)
  play.watch(0.0, 11, now => {
    calm = now.session.harbor.seconds() - 63.0
    if calm > 8.85 { expect tags(now).all(level => level == 6912) }
    if 8.85 < calm < 10.45 {
      amounts.add(now.session.harbor.basin.depths[..80].sum())
      expect tags(now).size == 1
    }
  })

  expect amounts.size == 1
}

test "a long pool keeps its one tag when it leans so far that a hump in it is bared" {
  var play = Play(:saltings), was_bared = false
  play.dig(23.0, 23.0, 7.5)
  play.dig(10.1, 10.1, 6.0)
  play.blow(0.0, 60)
  water = play.session.harbor.basin.depths[..115].sum()
  play.watch(1.0, 30, now => {
    expect now.session.harbor.basin.depths[..115].sum() == water
    expect tags(now) == [6126]
    if now.session.harbor.basin.depths[50] == 0 { was_bared = true }
  })

  expect was_bared
}

test "digging in another body of water leaves a pool its tag" {
  var play = Play(:old_harbor)
  play.dig(10.2, 6.4, 1.2)
  play.dig(34.4, 29.0, 3.9)
  play.dig(25.8, 25.4, 7.4)
  play.blow(0.0, 60)
  play.blow(1.0, 3)
  play.blow(0.0, 1)
  before = copy play.session.harbor.pools
  expect before is [pool] and pool.east == column_count

  play.session.begin_stroke(Point(8.0, 1.1))
  play.session.advance(0.05, 0.0)
  expect before.all(kept => kept.is_intact(play.session.harbor.basin))
  expect play.session.harbor.pools == before
}
