// Times the basin's rocking, from the moments when its water's center of mass turns back.
//
// A timing alone would be a poor figure. Chop can turn the water as evenly as the slow swing does,
// and whole units make the last small swings quick. So the figure is the period that the bottom
// gives, and a timing only confirms it.

// The center has to come back this many meters before that counts as a turn.
const least_swing = 0.01

// These are shares of the expected period: how far off a swing can be and still confirm it, and
// how far off the figure on show can get, as water crosses a bank, before it's withdrawn.
const swing_leeway = 0.2
const figure_leeway = 0.05

pub type Rhythm {
  // The length of the slow swing, there and back, in seconds, once the water has made one.
  pub readonly period: F64? = none,
  expected: F64? = none,
  // 1 if the water is running east, and -1 if it's running west.
  heading: F64 = 1.0,
  furthest: F64,
  furthest_at: F64 = 0.0,
  free_since: F64 = 0.0,
  turns: List<F64> = [],
}

pub fn Rhythm.new(center: F64) -> Rhythm { Rhythm { furthest: center } }

pub fn Rhythm.look_for(edit self, expected: F64) {
  @expected = expected
  if @period is some(shown) and not shown.is_near(expected, expected * figure_leeway) {
    @period = none
  }
}

pub fn Rhythm.observe(edit self, center: F64, now: F64) {
  advance = (center - @furthest) * @heading
  if advance < -least_swing { @turn() }
  if advance > 0.0 or advance < -least_swing { (@furthest, @furthest_at) = (center, now) }
}

fn Rhythm.turn(edit self) {
  @heading = -@heading
  if @furthest_at <= @free_since { return }
  @turns.push(@furthest_at)
  [first, second, third] = @turns else return
  @turns = [second, third]
  expected = @expected else return

  // Choppy water turns at odd moments, so a swing only counts if its two halves are much alike.
  is_even = 0.42 <= (second - first) / (third - first) <= 0.58
  if is_even and (third - first).is_near(expected, expected * swing_leeway) { @period = expected }
}

// A swing that the wind had a hand in isn't the basin's own, so it isn't timed.
pub fn Rhythm.interrupt(edit self, now: F64) {
  @turns.clear()
  @free_since = now
}

pub fn Rhythm.forget(edit self, now: F64) {
  @interrupt(now)
  @period = none
  @expected = none
}

test "a swing is timed from three turns in a row, and a tremble isn't a turn" {
  var rhythm = Rhythm(0.0)
  rhythm.look_for(6.0)
  for second, center in [0.0, 1.0, 0.995, 2.0, 1.0, 0.0, -2.0, 0.0, 1.0, 2.0] {
    rhythm.observe(center, F64(second))
  }

  expect rhythm.period is none
  is_interrupted = each(false, true)
  if is_interrupted { rhythm.interrupt(9.5) }
  rhythm.observe(1.0, 10.0)
  expect rhythm.period == (if is_interrupted { none } else { 6.0 })
}

test "a lopsided swing isn't a rhythm" {
  var rhythm = Rhythm(0.0)
  rhythm.look_for(6.0)
  for second, center in [0.0, 2.0, -2.0, -1.0, 0.0, 1.0, 2.0, 0.0] {
    rhythm.observe(center, F64(second))
  }

  expect rhythm.period is none
}

test "only a swing of about the expected length confirms it, until a spill makes it untrue" {
  (expected, is_confirmed) = each((4.9, false), (5.1, true), (7.4, true), (7.6, false))
  var rhythm = Rhythm(0.0)
  rhythm.look_for(expected)
  for i, center in [0.0, 2.0, -2.0, 2.0, 0.0] { rhythm.observe(center, F64(3 * i)) }
  rhythm.look_for(expected * 1.03)
  expect rhythm.period == (if is_confirmed { expected } else { none })
  rhythm.look_for(expected * 1.1)
  expect rhythm.period is none
}
