import ./layouts { Layout }
import ./play { Play }

// Waits five minutes. Any figure is in range, and one that shows stays. Returns when it first did.
fn watch_calm(edit play: Play, low: F64, high: F64) -> F64? {
  start = play.harbor.seconds()
  var first_shown: F64? = none
  play.watch(0.0, 300, now => {
    if now.gauge.rhythm.period is some(period) {
      expect low <= period <= high
      if first_shown is none { first_shown = now.harbor.seconds() - start }
    } else {
      expect first_shown is none
    }
  })

  first_shown
}

test "the chop that a long gale leaves on the saltings isn't taken for their rhythm" {
  (wind, seconds) = each((1.0, 6), (1.0, 5), (-1.0, 5))
  var play = Play(:saltings)
  play.blow(wind, seconds)
  expect watch_calm(edit play, 19.0, 25.0) is not none
  expect not play.done.has(:quicken)
}

test "a harbor's rhythm shows soon after a gale, and stays as the water comes to rest" {
  (layout, gale, patience, low, high) = each(
    (Layout.saltings, 3, 60.0, 19.0, 25.0),
    (Layout.deep_dock, 6, 40.0, 11.7, 12.4),
    (Layout.old_harbor, 6, 40.0, 10.4, 11.5),
  )
  var play = Play(layout)
  play.blow(1.0, gale)
  expect watch_calm(edit play, low, high) is some(seconds) and seconds <= patience
}
