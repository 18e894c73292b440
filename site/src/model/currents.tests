import ./units { steps_per_second }

data Tank { basin: Basin, currents: Currents }

fn Tank.new(level: Int, bed: fn(Int) -> Int) -> Tank {
  Tank { basin: Basin(List.filled_by(column_count, bed), level), currents: Currents() }
}

fn Tank.blow(edit self, wind: F64, seconds: Int) {
  for _ in 0..seconds * steps_per_second { @currents.step(edit @basin, wind) }
}

// The sea is 3 m deep, and the last 30 columns are a pool behind a bank.
fn with_pool(bank: Int) -> Tank {
  Tank(3000, column => if column < 205 { 0 } else if column < 210 { bank } else { 2000 })
}

test "still water stays still over a rough bed" {
  var tank = Tank(3000, column => column * 977 % 4000)
  before = copy tank.basin
  tank.blow(0.0, 2)
  expect tank.basin == before
}

test "wind piles the water up downwind, and leaves the other shore bare" {
  (wind, downwind, upwind) = each((1.0, 239, 0), (-1.0, 0, 239))
  var tank = Tank(2000, column => (2 * column - 239).abs() * 8)
  tank.blow(wind, 10)
  expect tank.basin.surface(downwind) > 3000 and tank.basin.depths[upwind] == 0
}

// Merian's formula gives a level basin's period as 2L / √(gh).
test "a level basin rocks at the period that Merian's formula gives" {
  (depth, period) = each((1500, 25.03), (4000, 15.33))
  var tank = Tank(depth, _ => 0), falls = List<F64>(), was_high = false
  tank.blow(0.15, 5)
  for step in 0..40 * steps_per_second {
    tank.currents.step(edit tank.basin, 0.0)
    is_high = tank.basin.depths[120..].sum() > 120 * depth
    if was_high and not is_high { falls.push(F64(step) * step_seconds) }
    was_high = is_high
  }

  expect (falls[1] - falls[0]).is_near(period, period * 0.03)
}

test "a pool lies dead level in a gale that doesn't reach the top of its bank" {
  var tank = with_pool(7500)
  tank.blow(1.0, 12)
  expect tank.basin.surface(200) > 3500
  expect tank.basin.depths[210..].all(depth => depth == 1000)
}

test "a surge that overtops the bank fills the pool to its brim" {
  var tank = with_pool(3600)
  tank.blow(0.6, 10)
  tank.blow(-0.1, 60)
  expect (tank.basin.surface(225) - 3600).abs() < 30
}
