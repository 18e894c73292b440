import ./layouts { Layout }
import ./play { Play }

// Waits five minutes. Any figure is in range, and one that shows stays. Returns when it first did.
fn watch_calm(edit play: Play, low: F64, high: F64) -> F64? {
  start = play.harbor.seconds()
  var first_shown: F64? = none
  play.watch(0.0, 300, now => {
    if now.gauge.rhythm.period is some(period) {
      expect low <= period <= high
      if first_shown is none { first_shown = now.harbor.seconds() - start }
    } else {
      expect first_shown is none
    }
  })

  first_shown
}

test "the chop that a long gale leaves on the saltings isn't taken for their rhythm" {
  (wind, seconds) = each((1.0, 6), (1.0, 5), (-1.0, 5))
  var play = Play(:saltings)
  play.blow(wind, seconds)
  expect watch_calm(edit play, 19.0, 25.0) is not none
  expect not play.done.has(:quicken)
}

test "a harbor's rhythm shows soon after a gale, and stays as the water comes to rest" {
  (layout, gale, patience, low, high) = each(
    (Layout.saltings, 3, 60.0, 19.0, 25.0),
    (Layout.deep_dock, 6, 40.0, 11.7, 12.4),
    (Layout.old_harbor, 6, 40.0, 10.4, 11.5),
  )
  var play = Play(layout)
  play.blow(1.0, gale)
  expect watch_calm(edit play, low, high) is some(seconds) and seconds <= patience
}

test "behind a dam, the rhythm is the larger side's" {
  var play = Play(:deep_dock)
  play.dig(12.0, 12.0, 7.5)
  play.blow(0.5, 4)

  // That side is about 30 m long and 4.7 m deep, for which Merian's formula gives 8.8 s.
  expect watch_calm(edit play, 8.5, 9.1) is not none
}

// Its top is from 4.5 to 5.8 m, which is under the water, so it divides nothing.
data Shoal { x: u8, top: u8 }
data Blow { wind: i8, seconds: u8 }

test "over one undivided water, every figure is the same, whatever the winds and the waits" (
  is_deep: Bool,
  shoals: [Shoal; 2],
  blows: [Blow; 2],
) {
  var play = Play(if is_deep { :deep_dock } else { :saltings }), first: F64? = none
  for shoal in shoals {
    x = 5.0 + F64(shoal.x) * 0.15
    play.dig(x, x, 4.5 + F64(shoal.top) / 200.0)
  }

  for blow in blows {
    for (wind, seconds) in [(F64(blow.wind) / 128.0, 1 + Int(blow.seconds) % 20), (0.0, 140)] {
      play.watch(wind, seconds, now => {
        period = now.gauge.rhythm.period else return
        if first is some(shown) {
          expect period.is_near(shown, shown * 0.01)
        } else {
          first = period
        }
      })
    }
  }
}
