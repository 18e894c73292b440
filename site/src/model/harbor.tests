import ./layouts { quay_columns }
import ./pools
import ./units { column_at, steps_per_second }

fn blow(edit harbor: Harbor, wind: F64, seconds: Int) {
  for _ in 0..seconds * steps_per_second { harbor.step(wind) }
}

test "every harbor starts still, with dry quays" {
  layout = each(Layout.all)
  var harbor = Harbor(layout)
  blow(edit harbor, 0.0, 1)
  expect harbor.basin == layout.basin()
  expect harbor.basin.depths[..quay_columns].sum() == 0 and harbor.basin.depths[220..].sum() == 0
}

test "the wind gets up, and dies right away" {
  var harbor = Harbor(:old_harbor)
  blow(edit harbor, -1.0, 1)
  expect harbor.wind == -1.0
  blow(edit harbor, 0.0, 2)
  expect harbor.wind == 0.0
}

test "a gale bares the old harbor's bank, and the pool behind it stays full" {
  var harbor = Harbor(:old_harbor)
  blow(edit harbor, 1.0, 12)
  expect harbor.basin.depths[column_at(11.8)] == 0
  [pool] = pools.find(harbor.basin) else panic("there should be one pool")
  expect 5600 < pool.level <= 5750
}
