import random
import ./layouts { Layout }
import ./play { Play }

// Waits five minutes. Any figure is in range, and one that shows stays. Returns when it first did.
fn watch_calm(edit play: Play, low: F64, high: F64) -> F64? {
  start = play.session.harbor.seconds()
  var first_shown: F64? = none
  play.watch(0.0, 300, now => {
    if now.session.gauge.rhythm.period is some(period) {
      expect low <= period <= high
      if first_shown is none { first_shown = now.session.harbor.seconds() - start }
    } else {
      expect first_shown is none
    }
  })

  first_shown
}

test "the chop that a long gale leaves on the saltings isn't taken for their rhythm" {
  (wind, seconds) = each((1.0, 6), (1.0, 5), (-1.0, 5))
  var play = Play(:saltings)
  play.blow(wind, seconds)
  expect watch_calm(edit play, 19.0, 25.0) is not none
  expect not play.done.has(:quicken)
}

test "a harbor's rhythm shows soon after a gale, and stays as the water comes to rest" {
  (layout, gale, patience, low, high) = each(
    (Layout.saltings, 3, 60.0, 19.0, 25.0),
    (Layout.deep_dock, 6, 40.0, 11.7, 12.4),
    (Layout.old_harbor, 6, 40.0, 10.4, 11.5),
  )
  var play = Play(layout)
  play.blow(1.0, gale)
  expect watch_calm(edit play, low, high) is some(seconds) and seconds <= patience
}

test "digging alone can set the water rocking, and that figure stays too" {
  var play = Play(:saltings)
  play.dig(5.0, 5.0, 4.5)
  expect watch_calm(edit play, 22.5, 23.5) is not none
}

test "behind a dam, the rhythm is the larger side's" {
  var play = Play(:deep_dock)
  play.dig(12.0, 12.0, 7.5)
  play.blow(0.5, 4)

  // That side is about 30 m long and 4.7 m deep, for which Merian's formula gives 8.8 s.
  expect watch_calm(edit play, 8.5, 9.1) is not none
}

test "over one undivided water, every figure is the same, whatever the winds and the waits" {
  set_time_limit(2m)
  var dice = random.new(each(0..16)), first: F64? = none
  var play = Play(if dice.below(2) == 0 { :deep_dock } else { :saltings })

  // These shoals stay under the water, so they divide nothing.
  for _ in 0..2 {
    x = 5.0 + 38.0 * dice.float()
    play.dig(x, x, 4.5 + 1.3 * dice.float())
  }

  for _ in 0..2 {
    for (wind, seconds) in [(2.0 * dice.float() - 1.0, 1 + dice.below(20)), (0.0, 140)] {
      play.watch(wind, seconds, now => {
        if first is some(shown) {
          expect now.session.gauge.rhythm.period is some(period)
            and period.is_near(shown, shown * 0.01)
        } else {
          first = now.session.gauge.rhythm.period
        }
      })
    }
  }

  expect first is not none
}

test "stilling changes only the chart's newest reading" {
  var play = Play(:deep_dock)
  play.blow(1.0, 3)
  before = copy play.session.gauge.readings
  play.session.still()
  expect before[599].west is some(level) and level < 5600
  expect play.session.gauge.readings == before[..599] + [Reading { west: 6000, east: 6000 }]
}

test "a swing that stilling cuts short isn't timed, however near its end it was" {
  set_time_limit(2m)
  var play = Play(:deep_dock)
  play.blow(0.3, 3)
  for _ in 0..30 {
    if play.session.gauge.rhythm.period is not none { return }
    var stilled = copy play
    stilled.session.still()
    stilled.blow(0.0, 2)
    expect stilled.session.gauge.rhythm.period is none and not stilled.done.has(:time)
    play.blow(0.0, 1)
  }

  panic("the swing was never timed")
}

test "a figure outlasts a stilling that changes the rhythm, until the water next moves" {
  var play = Play(:saltings)
  play.dig(11.0, 11.0, 6.7)
  for (wind, seconds) in [(0.3, 3), (0.0, 50), (-1.0, 7)] { play.blow(wind, seconds) }
  shown = play.session.gauge.rhythm.period else panic("there should be a figure")
  play.session.still()
  play.blow(0.0, 10)
  expect play.session.gauge.rhythm.period == shown
  play.blow(0.1, 1)
  expect play.session.gauge.rhythm.period is none
}
