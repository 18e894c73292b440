// Sets the gauge's figure beside the swing that the water really makes, over dug bottoms. The swing
// is measured from the depths, without the gauge's timing or the formula.
import math { tau }
import random
import ./layouts { Layout }
import ./pools
import ./session { Session }
import ./units { Point }

const seconds_watched = 90.0
const seconds_between_looks = 0.4

// A level drag of the spade: from where, to where, and at what height.
type Dig = (F64, F64, F64)

data Outcome { figure: F64?, real: F64 }

fn dig_and_blow(layout: Layout, digs: [Dig], wind: F64, seconds: F64) -> Outcome {
  var session = Session(layout), looks = List<List<Int>>()
  for (from, to, height) in digs {
    session.continue_stroke(Point(from, height), Point(to, height))
    session.advance(2.0, 0.0)
  }

  session.advance(60.0, 0.0)
  session.advance(seconds, wind)
  session.advance(1.0, 0.0)
  while F64(looks.size) * seconds_between_looks < seconds_watched {
    session.advance(seconds_between_looks, 0.0)
    looks.push(session.harbor.basin.depths)
  }

  largest = pools.bodies_of_water(session.harbor.basin).max_by(body => body.water)
    else panic("the harbor is dry")
  centers = looks.map(depths => center_of(depths[largest.west..largest.east]))
  Outcome { figure: session.gauge.rhythm.period, real: strongest_period(centers) }
}

fn center_of(depths: [Int]) -> F64 {
  var moment = 0
  for column, depth in depths { moment += column * depth }
  F64(moment) / F64(depths.sum())
}

// Tries a sine wave of every period from 3 s to 54 s, half a percent apart, for the best match.
fn strongest_period(centers: [F64]) -> F64 {
  later = centers[centers.size / 2..]
  rest = later.sum() / F64(later.size)
  periods = List.filled_by(580, i => 3.0 * 1.005.powi(i))
  periods.max_by(period => {
    var along = 0.0, across = 0.0
    for i, center in centers {
      angle = tau * F64(i) * seconds_between_looks / period
      along += (center - rest) * angle.cos()
      across += (center - rest) * angle.sin()
    }

    along.hypot(across)
  }) else panic("there are periods to try")
}

test "the measure finds a dying swing's period under chop" {
  period = each(6.0, 11.0, 18.5, 25.0)
  centers = List.filled_by(225, i => {
    now = 0.4 * F64(i)
    100.0 + (-now / 40.0).exp() * (tau * now / period).cos() + 0.2 * (tau * now / 4.1).sin()
  })

  expect strongest_period(centers).is_near(period, period * 0.02)
}

test "over a channel, a shoal or a dam, the figure is within 4% of the real swing" {
  (layout, dig) = each(
    (Layout.saltings, (8.0, 22.0, 3.95)),
    (Layout.bar, (17.0, 23.0, 3.0)),
    (Layout.old_harbor, (16.0, 36.0, 1.0)),
    (Layout.old_harbor, (22.0, 30.0, 6.0)),
    (Layout.deep_dock, (20.0, 28.0, 5.0)),
    (Layout.old_harbor, (24.0, 24.0, 7.5)),
    (Layout.deep_dock, (12.0, 12.0, 7.5)),
  )
  (wind, seconds) = each((0.3, 30.0), (1.0, 3.0))
  outcome = dig_and_blow(layout, [dig], wind, seconds)
  expect outcome.figure is some(figure) and figure.is_near(outcome.real, outcome.real * 0.04)
}

// This digging lowers the water until 4 cm covers the bar by Pip's berth. The mud drags on so thin
// a sheet, which the formula leaves out. README.md quotes these numbers.
test "over a bar that's barely covered, the figure is about a fifth too long" {
  (wind, seconds, real) = each((0.3, 30.0, 18.2), (1.0, 3.0, 17.3))
  outcome = dig_and_blow(:saltings, [(16.5, 21.2, 3.95)], wind, seconds)
  expect outcome.figure?.round_to(1) == 21.5 and outcome.real.is_near(real, 0.2)
}

fn drawn_bottom(seed: Int, wind: F64, seconds: F64) -> Outcome {
  var dice = random.new(seed), digs = List<Dig>()
  for _ in 0..1 + dice.below(3) {
    x = 4.0 + 40.0 * dice.float()
    digs.push((x, x + 12.0 * dice.float() - 6.0, 0.5 + 7.0 * dice.float()))
  }

  dig_and_blow(Layout.all[seed % 4], digs, wind, seconds)
}

// By what share each figure is longer than the real swing. A bottom that gives no figure is left
// out. README.md's table is from 400 bottoms.
fn errors_over(bottoms: Int, wind: F64, seconds: F64) -> List<F64> {
  outcomes = List.filled_by(bottoms, seed => drawn_bottom(seed, wind, seconds))
  outcomes.filter_map(outcome => outcome.figure.map(figure => figure / outcome.real - 1.0))
}

test "over drawn bottoms, most figures are within 5% of the real swing, and none is a quarter out" {
  set_time_limit(5m)
  errors = errors_over(24, 0.3, 30.0).map(error => error.abs())
  expect errors.size == 24
  expect errors.count(error => error <= 0.05) >= 17
  expect errors.count(error => error <= 0.1) >= 22
  expect errors.all(error => error <= 0.25)
}
