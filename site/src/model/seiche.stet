// Works out the period of the basin's slowest swing, its seiche. It's Merian's formula, for a
// bottom of any shape.
import math { tau }
import ./basin { Basin }
import ./currents { least_sheet }
import ./pools
import ./units { column_width, gravity, harbor_width, meters }

// No water is slower than the thinnest sheet across the whole basin.
const longest_period = 2.0 * harbor_width / (gravity * meters(least_sheet)).sqrt()

// The period of the largest body of water as it will lie at rest, in seconds. It's none while any
// water has yet to run off, since a hump that a wave has bared doesn't divide the basin for good.
pub fn period(basin: Basin) -> F64? {
  bodies = pools.bodies_of_water(basin)
  if not bodies.all(body => body.can_rest(basin)) { return none }
  largest = try bodies.max_by(body => body.water)

  var depths = List<F64>()
  for gap in largest.west + 1..largest.east {
    depth = largest.level - basin.sill(gap)
    if depth > 0 { depths.push(meters(max(depth, least_sheet))) }
  }

  var low = 0.0, high = longest_period
  while high - low > 0.001 {
    middle = (low + high) / 2.0
    if is_too_quick(middle, depths) { low = middle } else { high = middle }
  }

  high
}

// Follows a standing wave eastward from its top at the west shore. All that has risen west of a gap
// has come through it, which takes a steeper slope where it's shallow. In the slowest swing, the
// fall makes up for the rise just at the east shore, and in a quicker one it does so sooner.
fn is_too_quick(seconds: F64, depths: [F64]) -> Bool {
  steepness = (tau * column_width / seconds).powi(2) / gravity
  var rise = 1.0, risen = 1.0
  for depth in depths {
    rise -= steepness * risen / depth
    risen += rise
    if risen < 0.0 { return true }
  }

  false
}
