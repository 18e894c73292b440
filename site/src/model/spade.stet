// Shapes a plan of the bottom, which the mud then moves to meet. A plan's beds are in millimeters,
// and the spade's tip is a Point, in meters.
import ./layouts { is_quay }
import ./units { Point, column_middle, column_width, meters, millimeters, mix }

pub const lowest_bed = 500
const highest_bed = 7500

// The mud slopes away from the tip, and is rounded off for about this many meters around it.
const tip_radius = 0.7
const steepest_slope = 1.7

pub fn can_reach(bed: Int) -> Bool { lowest_bed <= bed <= highest_bed }

// Heaps the mud up or digs it out until its surface passes through `tip`. The quays are stone.
pub fn shaped(plan: [Int], tip: Point) -> List<Int> {
  claim result.size == plan.size
  claim every column in 0..plan.size {
    if is_quay(column) { result[column] == plan[column] }
  }

  height = tip.y.clamp(meters(lowest_bed), meters(highest_bed))
  List.filled_by(plan.size, column => {
    if is_quay(column) { return plan[column] }
    leeway = steepest_slope * ((column_middle(column) - tip.x).hypot(tip_radius) - tip_radius)
    plan[column].clamp(millimeters(height - leeway), millimeters(height + leeway))
  })
}

// Moves one column up by `rise`, or down if that's negative. The mud beside it follows, but only
// the same way, so a slope that's already steep is left standing.
pub fn lifted(plan: [Int], column: Int, rise: Int) -> List<Int> {
  require not is_quay(column)

  height = (plan[column] + rise).clamp(lowest_bed, highest_bed)
  var sloped = shaped(plan, Point(column_middle(column), meters(height)))
  sloped[column] = height
  List.filled_by(plan.size, i => {
    if (sloped[i] - plan[i]).sign() == rise.sign() { sloped[i] } else { plan[i] }
  })
}

// A quick drag reports only a few places, so this fills in the ones between.
pub fn stroked(plan: [Int], from: Point, to: Point) -> List<Int> {
  pieces = (from.distance_to(to) / column_width).ceil().to_int_clamped(1)
  var dug: List<Int> = plan
  for piece in 1..=pieces {
    share = F64(piece) / F64(pieces)
    dug = shaped(dug, Point(mix(from.x, to.x, share), mix(from.y, to.y, share)))
  }

  dug
}
