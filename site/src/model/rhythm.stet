// Times the basin's rocking, from the moments when its water's center of mass turns back.

// The center has to come back this many meters before that counts as a turn.
const least_swing = 0.01

pub type Rhythm {
  // The length of the last whole swing, there and back, in seconds.
  pub readonly period: F64? = none,
  // 1 if the water is running east, and -1 if it's running west.
  heading: F64 = 1.0,
  furthest: F64,
  furthest_at: F64 = 0.0,
  free_since: F64 = 0.0,
  turns: List<F64> = [],
}

pub fn Rhythm.new(center: F64) -> Rhythm { Rhythm { furthest: center } }

pub fn Rhythm.observe(edit self, center: F64, now: F64) {
  advance = (center - @furthest) * @heading
  if advance < -least_swing { @turn() }
  if advance > 0.0 or advance < -least_swing { (@furthest, @furthest_at) = (center, now) }
}

fn Rhythm.turn(edit self) {
  @heading = -@heading
  if @furthest_at <= @free_since { return }
  @turns.push(@furthest_at)
  [first, second, third] = @turns else return

  // Choppy water turns at odd moments, so a swing only counts if its two halves are much alike.
  if 0.42 <= (second - first) / (third - first) <= 0.58 { @period = third - first }
  @turns = [second, third]
}

// A swing that the wind had a hand in isn't the basin's own, so it isn't timed.
pub fn Rhythm.interrupt(edit self, now: F64) {
  @turns.clear()
  @free_since = now
}

pub fn Rhythm.forget(edit self, now: F64) {
  @interrupt(now)
  @period = none
}

test "a swing is timed from three turns in a row, and a tremble isn't a turn" {
  var rhythm = Rhythm(0.0)
  for second, center in [0.0, 1.0, 0.995, 2.0, 1.0, 0.0, -2.0, 0.0, 1.0, 2.0] {
    rhythm.observe(center, F64(second))
  }

  expect rhythm.period is none
  is_interrupted = each(false, true)
  if is_interrupted { rhythm.interrupt(9.5) }
  rhythm.observe(1.0, 10.0)
  expect rhythm.period == (if is_interrupted { none } else { 6.0 })
}

test "a lopsided swing isn't a rhythm" {
  var rhythm = Rhythm(0.0)
  for second, center in [0.0, 2.0, -2.0, -1.0, 0.0, 1.0, 2.0, 0.0] {
    rhythm.observe(center, F64(second))
  }

  expect rhythm.period is none
}
