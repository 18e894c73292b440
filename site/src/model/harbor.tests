import ./layouts { quay_columns }
import ./pools
import ./units { column_at, steps_per_second }

fn blow(edit harbor: Harbor, wind: F64, seconds: Int) {
  for _ in 0..seconds * steps_per_second { harbor.step(wind) }
}

test "every harbor starts still, with dry quays" {
  layout = each(Layout.all)
  var harbor = Harbor(layout)
  blow(edit harbor, 0.0, 1)
  expect harbor.basin == layout.basin()
  expect harbor.basin.depths[..quay_columns].sum() == 0 and harbor.basin.depths[220..].sum() == 0
}

test "the wind gets up, and dies right away" {
  var harbor = Harbor(:old_harbor)
  blow(edit harbor, -1.0, 1)
  expect harbor.wind == -1.0
  blow(edit harbor, 0.0, 2)
  expect harbor.wind == 0.0
}

test "a gale bares the old harbor's shore, and the slosh back tops up its pool" {
  var harbor = Harbor(:old_harbor)
  blow(edit harbor, 1.0, 6)
  expect harbor.basin.depths[column_at(13.0)] == 0
  expect pools.find(harbor.basin).map(pool => pool.level) == [6000]

  blow(edit harbor, 0.0, 30)
  [pool] = pools.find(harbor.basin) else panic("there should be one pool")
  brim = harbor.basin.beds[column_at(8.0)..column_at(12.0)].max() else 0
  expect brim - 100 < pool.level <= brim
}

test "the old harbor is still rocking after a minute, and comes to rest in the end" {
  var harbor = Harbor(:old_harbor)
  blow(edit harbor, 1.0, 6)
  blow(edit harbor, 0.0, 60)
  expect range_over_a_swing(edit harbor) > 250
  blow(edit harbor, 0.0, 300)
  expect range_over_a_swing(edit harbor) < 20
}

fn range_over_a_swing(edit harbor: Harbor) -> Int {
  var levels = List<Int>()
  for _ in 0..12 {
    blow(edit harbor, 0.0, 1)
    levels.push(harbor.basin.surface(column_at(38.0)))
  }

  levels.sort()
  levels[11] - levels[0]
}
