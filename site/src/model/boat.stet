// A moored boat. The forces here only drift it and tilt it. Its height is always left to `settle`.
import ./basin { Basin }
import ./fleet { Vessel }
import ./footing { Footing, Offset, bed_at, height_on_mud, is_right, settle, surface_at }
import ./mooring { Line }
import ./units { Point, gravity, meters, millimeters, mix, ramp, step_seconds }

const steepest_tilt = 0.6
const mud_grip = 0.7

// Water that has come to rest keeps steps of a millimeter, and currents too slow to move a unit.
// Together they push less than this, in m/s², and mustn't carry a boat off.
const least_push = 0.02

// Fenders keep a hull this many meters from its quay or post, whatever its lines allow.
const fender = 0.35

pub type Boat {
  pub readonly vessel: Vessel,
  hull: List<Point>,
  x: F64,
  pub readonly speed: F64 = 0.0,
  // In radians, counterclockwise.
  pub readonly tilt: F64 = 0.0,
  spin: F64 = 0.0,
  pub readonly footing: Footing,
  pub readonly west_line: Line,
  pub readonly east_line: Line,
}
  claim identical(@hull, @vessel.hull())
  claim every method { @vessel == old @vessel }

// Its footing is right for its own hull, at its own place and at the tilt at which it's drawn.
pub spec fn Boat.is_settled(self, basin: Basin) -> Bool {
  is_right(@footing, basin)
    and @footing.x == millimeters(@x)
    and is_turned_from(@footing.hull, @hull, @tilt)
}

// Every point has been turned counterclockwise about the middle of the waterline.
spec fn is_turned_from(turned: [Offset], hull: [Point], angle: F64) -> Bool {
  turned.size == hull.size and every i, point in hull {
    turned[i].x == millimeters(point.x * angle.cos() - point.y * angle.sin())
      and turned[i].y == millimeters(point.x * angle.sin() + point.y * angle.cos())
  }
}

pub fn Boat.new(vessel: Vessel, basin: Basin) -> Boat {
  claim result.vessel == vessel and result.is_settled(basin)

  hull = vessel.hull()
  footing = settle(basin, millimeters(vessel.berth()), tilted(hull, 0.0))
  (west, east) = cleats(footing)
  Boat {
    vessel,
    hull,
    x: vessel.berth(),
    footing,
    west_line: Line(vessel.west_ring, west),
    east_line: Line(vessel.east_ring, east),
  }
}

// The middle of the waterline.
pub fn Boat.place(self) -> Point { Point(meters(@footing.x), meters(@footing.y)) }

// Where the west and the east line are made fast.
pub fn cleats(footing: Footing) -> (Point, Point) {
  (hull_point(footing, 0), hull_point(footing, footing.hull.size - 1))
}

fn hull_point(footing: Footing, index: Int) -> Point {
  Point(meters(footing.x + footing.hull[index].x), meters(footing.y + footing.hull[index].y))
}

pub fn Boat.step(edit self, basin: Basin, current: F64, wind: F64) {
  claim @is_settled(basin)

  on_mud = @weight_on_mud(basin)
  @pitch(basin, on_mud, wind)
  @drift(basin, on_mud, current, wind)
  @resettle(basin)
}

pub fn Boat.resettle(edit self, basin: Basin) {
  claim @is_settled(basin)

  @footing = settle(basin, millimeters(@x), tilted(@hull, @tilt))
}

// The share of the boat's weight that the mud bears, which grows as the water falls away.
fn Boat.weight_on_mud(self, basin: Basin) -> F64 {
  ramp(meters(@footing.y - surface_at(basin, @footing.x)), 0.0, 0.35)
}

// Afloat, a boat lies along the water. Aground, it topples whichever way lets it sit lower.
fn Boat.pitch(edit self, basin: Basin, on_mud: F64, wind: F64) {
  righting = 22.0 * (@water_slope(basin).atan() - 0.03 * wind - @tilt)
  toppling = if on_mud > 0.0 { @lift_of_ends(basin) - 5.0 * @rise_per_radian(basin) } else { 0.0 }
  @spin += (mix(righting, toppling, on_mud) - mix(2.5, 9.0, on_mud) * @spin) * step_seconds
  @tilt = (@tilt + @spin * step_seconds).clamp(-steepest_tilt, steepest_tilt)
}

// An end that topples into the water is held up by it.
fn Boat.lift_of_ends(self, basin: Basin) -> F64 {
  (west, east) = cleats(@footing)
  30.0 * (immersion(basin, east, @hull[@hull.size - 1].y) - immersion(basin, west, @hull[0].y))
}

fn immersion(basin: Basin, cleat: Point, freeboard: F64) -> F64 {
  x = millimeters(cleat.x)
  waterline = max(millimeters(cleat.y - freeboard), bed_at(basin, x))
  meters(max(surface_at(basin, x) - waterline, 0))
}

fn Boat.drift(edit self, basin: Basin, on_mud: F64, current: F64, wind: F64) {
  (west, east) = cleats(@footing)
  pull = @west_line.step(west, @speed) + @east_line.step(east, @speed)
  push = 1.1 * current - 0.5 * gravity * @water_slope(basin)
  carried = (if push.abs() < least_push { 0.0 } else { push }) - 1.1 * @speed
  sliding = if on_mud > 0.0 { -gravity * @rise_per_meter(basin) } else { 0.0 }
  @speed += (pull + wind * @vessel.windage + mix(carried, sliding, on_mud)) * step_seconds

  grip = mud_grip * gravity * on_mud * step_seconds
  @speed -= @speed.clamp(-grip, grip)

  // The cleats are above the water, so a line that snatches makes the boat nod.
  @spin -= 0.22 * pull * (1.0 - on_mud) * step_seconds
  @move_within_berth()
}

fn Boat.move_within_berth(edit self) {
  half_length = (@hull[@hull.size - 1].x - @hull[0].x) / 2.0
  wanted = @x + @speed * step_seconds
  @x = wanted.clamp(
    @vessel.west_ring + half_length + fender,
    @vessel.east_ring - half_length - fender,
  )
  if @x != wanted { @speed = 0.0 }
}

fn Boat.water_slope(self, basin: Basin) -> F64 {
  meters(surface_at(basin, @footing.x + 1000) - surface_at(basin, @footing.x - 1000)) / 2.0
}

fn Boat.rise_per_radian(self, basin: Basin) -> F64 {
  more = height_on_mud(basin, @footing.x, tilted(@hull, @tilt + 0.02))
  less = height_on_mud(basin, @footing.x, tilted(@hull, @tilt - 0.02))
  meters(more - less) / 0.04
}

fn Boat.rise_per_meter(self, basin: Basin) -> F64 {
  east = height_on_mud(basin, @footing.x + 100, @footing.hull)
  west = height_on_mud(basin, @footing.x - 100, @footing.hull)
  meters(east - west) / 0.2
}

fn tilted(hull: [Point], tilt: F64) -> List<Offset> {
  claim is_turned_from(result, hull, tilt)

  (sin, cos) = (tilt.sin(), tilt.cos())
  hull.map(point => Offset {
    x: millimeters(point.x * cos - point.y * sin),
    y: millimeters(point.x * sin + point.y * cos),
  })
}
