import ./basin { column_count }
import ./currents { Currents }
import ./layouts { Layout }
import ./units { step_seconds, steps_per_second }

fn period_over(level: Int, bed: fn(Int) -> Int) -> F64? {
  period(Basin(List.filled_by(column_count, bed), level)).map(seconds => seconds.round_to(1))
}

test "a level bottom has Merian's period, and a parabola has Chrystal's" {
  // 2 × 48 m / √(9.81 m/s² × 4 m) is 15.33 s.
  expect period_over(4000, _ => 0) == 15.3

  // π × 40 m / √(2 × 9.81 m/s² × 10 m) is 8.97 s.
  expect period_over(10_000, column => (2 * column - 239).pow(2) / 4) == 9.0
}

test "divided water has the period of its largest part, and a dry basin has none" {
  // The shorter side holds more. 2 × 16 m / √(9.81 m/s² × 4 m) is 5.11 s.
  expect period_over(4000, column => if column < 159 {
    3000
  } else if column == 159 {
    5000
  } else {
    0
  }) == 5.1

  expect period_over(0, _ => 0) is none
}

test "there's no period while water stands higher than the hump that has cut it off" {
  var basin =
    Basin(List.filled_by(column_count, column => if column < 100 { 0 } else { 4000 }), 4000)
  basin.reshape(List.filled_by(column_count, column => if column == 120 { 3000 } else { 0 }))
  expect period(basin) is none
}

// Letting go of a steady breeze sets off the slow swing and little else.
test "each harbor's water really swings in about that time" {
  var basin = each(Layout.all).basin(), currents = Currents()
  expected = period(basin) else panic("still water has a period")
  at_rest = basin.depths[150..].sum()
  for _ in 0..150 * steps_per_second { currents.step(edit basin, 0.1) }

  var falls = List<F64>(), was_high = true
  for step in 0..60 * steps_per_second {
    currents.step(edit basin, 0.0)
    is_high = basin.depths[150..].sum() > at_rest
    if was_high and not is_high { falls.push(F64(step) * step_seconds) }
    was_high = is_high
  }

  expect (falls[1] - falls[0]).is_near(expected, expected * 0.05)
}
