// What the wind, the water and the mud do to a boat. A push is eastward, in m/s², and a torque is
// counterclockwise, in rad/s². These only propose how she should move, and change nothing.
import ./basin { Basin }
import ./boat { Boat }
import ./footing { bed_at, height_on_mud, surface_at }
import ./hull { cleats, tilted }
import ./units { Point, gravity, meters, millimeters, mix, ramp, step_seconds }

const mud_friction = 0.7

// Water that has come to rest keeps steps of a millimeter, and currents too slow to move a unit.
// Together they push less than this, and mustn't carry a boat off.
const least_push = 0.02

// A hand on a boat holds her this stiffly against her lines and her fenders.
const hand_drag = 30.0

// A stopped boat creeps and turns against these drags, and goes no more than `longest_creep`
// millimeters in a step.
const creeping_drag = 30.0
const turning_drag = 9.0
const longest_creep = 5

// The mud holds a stopped boat against a weaker torque than this. Otherwise one that's barely
// touching it would be tipped clear and back again.
const least_torque = 0.07

// The share of her weight that the mud bears, which grows as the water falls away. The functions
// below take it as `on_mud`.
pub fn weight_on_mud(boat: Boat, basin: Basin) -> F64 {
  ramp(meters(boat.footing.y - surface_at(basin, boat.footing.x)), 0.0, 0.35)
}

// The strongest push that the mud can hold her against.
pub fn mud_grip(on_mud: F64) -> F64 { mud_friction * gravity * on_mud }

// The push on a drifting boat, apart from her lines, her fenders and the mud's grip. The wind and
// the current can't carry off one that's held.
pub fn drifting_push(
  boat: Boat,
  basin: Basin,
  on_mud: F64,
  current: F64,
  wind: F64,
  is_held: Bool,
) -> F64 {
  downhill = sliding(boat, basin, on_mud)
  if is_held { return downhill * on_mud - hand_drag * boat.speed }
  push = 1.1 * current - 0.5 * gravity * water_slope(boat, basin)
  carried = (if push.abs() < least_push { 0.0 } else { push }) - 1.1 * boat.speed
  wind * boat.vessel.windage + mix(carried, downhill, on_mud)
}

// The torque on a drifting boat, less the drag on her spin.
pub fn drifting_torque(boat: Boat, basin: Basin, on_mud: F64, wind: F64) -> F64 {
  torque(boat, basin, on_mud, wind) - mix(2.5, 9.0, on_mud) * boat.spin
}

// The cleats are above the water, so a line that snatches makes a drifting boat nod.
pub fn nodding_torque(pull: F64, on_mud: F64) -> F64 { -0.22 * pull * (1.0 - on_mud) }

// How many millimeters east a stopped boat goes in a step, given the push of her lines and fenders.
pub fn creeping_distance(boat: Boat, basin: Basin, on_mud: F64, pull_and_bump: F64) -> Int {
  push = pull_and_bump + sliding(boat, basin, on_mud) * on_mud
  unresisted = push.abs() - mud_grip(on_mud)
  if unresisted < least_push { return 0 }
  distance = millimeters(unresisted / creeping_drag * step_seconds).clamp(1, longest_creep)
  if push > 0.0 { distance } else { -distance }
}

// How fast a stopped boat turns, in rad/s. There's no wind, or she'd be drifting.
pub fn creeping_spin(boat: Boat, basin: Basin, on_mud: F64) -> F64 {
  turning = torque(boat, basin, on_mud, 0.0)
  is_stuck = boat.footing.is_aground and turning.abs() < least_torque
  if is_stuck { 0.0 } else { turning / turning_drag }
}

// Afloat, a boat lies along the water. Aground, she topples whichever way lets her sit lower.
fn torque(boat: Boat, basin: Basin, on_mud: F64, wind: F64) -> F64 {
  righting = 22.0 * (water_slope(boat, basin).atan() - 0.03 * wind - boat.angle())
  toppling = if on_mud > 0.0 {
    lift_of_ends(boat, basin) - 5.0 * rise_per_radian(boat, basin)
  } else {
    0.0
  }

  mix(righting, toppling, on_mud)
}

// An end that topples into the water is held up by it.
fn lift_of_ends(boat: Boat, basin: Basin) -> F64 {
  (west, east) = cleats(boat.footing)
  (west_freeboard, east_freeboard) = (boat.hull[0].y, boat.hull[boat.hull.size - 1].y)
  30.0 * (immersion(basin, east, east_freeboard) - immersion(basin, west, west_freeboard))
}

fn immersion(basin: Basin, cleat: Point, freeboard: F64) -> F64 {
  x = millimeters(cleat.x)
  waterline = max(millimeters(cleat.y - freeboard), bed_at(basin, x))
  meters(max(surface_at(basin, x) - waterline, 0))
}

fn sliding(boat: Boat, basin: Basin, on_mud: F64) -> F64 {
  if on_mud > 0.0 { -gravity * rise_per_meter(boat, basin) } else { 0.0 }
}

fn water_slope(boat: Boat, basin: Basin) -> F64 {
  meters(surface_at(basin, boat.footing.x + 1000) - surface_at(basin, boat.footing.x - 1000)) / 2.0
}

fn rise_per_radian(boat: Boat, basin: Basin) -> F64 {
  more = height_on_mud(basin, boat.footing.x, tilted(boat.hull, boat.angle() + 0.02))
  less = height_on_mud(basin, boat.footing.x, tilted(boat.hull, boat.angle() - 0.02))
  meters(more - less) / 0.04
}

fn rise_per_meter(boat: Boat, basin: Basin) -> F64 {
  east = height_on_mud(basin, boat.footing.x + 100, boat.footing.hull)
  west = height_on_mud(basin, boat.footing.x - 100, boat.footing.hull)
  meters(east - west) / 0.2
}
