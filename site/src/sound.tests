import test_tabs { wait }
import ./helpers { open_harbor, wind_shown }
import ./model/session { Session }

// The lines that twang in the first two seconds of a gale, with these frame rates in turn.
fn twangs(rates: [Int]) -> List<F64> {
  var session = Session(:old_harbor), heard = List<F64>(), frame = 0
  while session.harbor.seconds() < 2.0 {
    steps_before = session.harbor.steps
    session.advance(1.0 / F64(rates[frame % rates.size]), 1.0)
    heard.append(snatched_lengths(session.harbor, session.harbor.steps - steps_before))
    frame += 1
  }

  heard
}

test "each boat's first snatch twangs once, even on a fast screen" {
  expect twangs([each(120, 240)]).size == 4
}

type Rate = Int where 4 <= it <= 1000

test "however the frames fall, the same lines twang" (rates: [Rate; 5]) {
  set_time_limit(2m)
  (heard, expected) = (twangs(rates), twangs([120]))
  expect heard.size == expected.size and expected.all(length => heard.has(length))
}

test "the sound is off until it's asked for, and the harbor keeps going while it plays"
    with test_tabs {
  tab = open_harbor()
  expect tab.attribute("Sound", "aria-pressed") == "false"
  tab.click("Sound")
  tab.click("Blow east")
  wait(3s)
  tab.click("Blow east")
  wait(2s)
  expect tab.attribute("Sound", "aria-pressed") == "true" and wind_shown(tab) == "Calm"
  tab.click("Sound")
  expect tab.attribute("Sound", "aria-pressed") == "false"
}
