// The shallow water equations, with a speed in each gap. They only propose how much water should
// move, and the basin decides how much may.
import ./basin { Basin, column_count, keeps_pools, only_spills }
import ./units { column_at, column_width, gravity, meters, ramp, step_seconds }

// A full gale's push, in m/s². It holds the surface at a slope of about one in fifteen.
const gale_push = 0.66
const top_speed = 5.0
const viscosity = 0.45
const open_drag = 0.025
const bed_drag = 0.006

// Water that's thinner than this many millimeters runs as if it were this deep. Otherwise the last
// of it would trickle over a bank for minutes.
pub const least_sheet = 300

// The wind needs a stretch of open water to get hold of. It has no hold on one that's shorter than
// `sheltered_length`, so a pool lies level in any gale. Water shallower than `open_depth` ends a
// stretch.
const sheltered_length = 10.0
const exposed_length = 16.0
const open_depth = 0.12
const sheltered_drag = 0.7

// The speeds are in m/s, and eastward if they're positive.
pub type Currents { speeds: List<F64> }
  claim @speeds.size == column_count + 1

pub fn Currents.new() -> Currents { Currents { speeds: List.filled(column_count + 1, 0.0) } }

pub fn Currents.are_still(self) -> Bool { @speeds.all(speed => speed == 0.0) }

pub fn Currents.are_at_rest(self, basin: Basin, wind: F64) -> Bool {
  wind == 0.0 and @are_still() and basin.is_level()
}

pub fn Currents.speed_at(self, x: F64) -> F64 { @speeds[column_at(x + column_width / 2.0)] }

// `wind` runs from -1, a gale toward the west, to 1, a gale toward the east.
pub fn Currents.step(edit self, edit basin: Basin, wind: F64) {
  claim basin.beds == old basin.beds and basin.depths.sum() == old basin.depths.sum()
  claim keeps_pools(old basin, basin) and only_spills(old basin, basin)
  claim if (old self).are_at_rest(old basin, wind) { basin == old basin and @are_still() }

  // Level water can have a step of a millimeter in it, which would otherwise keep it trembling.
  if @are_at_rest(basin, wind) { return }

  exposures = wind_exposures(basin)
  speeds = List.filled_by(column_count + 1, gap => @next_speed(basin, gap, wind, exposures[gap]))
  basin.flow(List.filled_by(column_count + 1, gap => units_carried(basin, gap, speeds[gap])))
  @speeds = speeds
}

fn Currents.next_speed(self, basin: Basin, gap: Int, wind: F64, exposure: F64) -> F64 {
  if basin.is_bank(gap) { return 0.0 }
  west = @speeds[gap - 1]
  speed = @speeds[gap]
  east = @speeds[gap + 1]
  depth = meters(basin.depth_over(gap))

  blown = gale_push * wind * exposure
  carried = -speed * (if speed > 0.0 { speed - west } else { east - speed }) / column_width
  smoothed = viscosity * (west - 2.0 * speed + east) / (column_width * column_width)
  push = blown + carried + smoothed - gravity * surface_slope(basin, gap)
  is_sheltered = exposure == 0.0 and depth >= open_depth
  drag = (if is_sheltered { sheltered_drag } else { open_drag })
    + bed_drag * speed.abs() / max(depth, 0.02)

  // Dividing by the drag can slow the water but never turn it round, however thin it is.
  ((speed + push * step_seconds) / (1.0 + drag * step_seconds)).clamp(-top_speed, top_speed)
}

// Water pours off a ledge no faster for the drop being a long one.
fn surface_slope(basin: Basin, gap: Int) -> F64 {
  lowest = max(basin.beds[gap - 1], basin.beds[gap]) - 100
  meters(max(basin.surface(gap), lowest) - max(basin.surface(gap - 1), lowest)) / column_width
}

fn units_carried(basin: Basin, gap: Int, speed: F64) -> Int {
  if speed.abs() < 0.004 { return 0 }
  spill = if speed > 0.0 { basin.spill(gap - 1, gap) } else { basin.spill(gap, gap - 1) }
  count = (F64(max(spill, least_sheet)) * speed.abs() * step_seconds / column_width).ceil()
    .to_int_clamped()
  if speed > 0.0 { count } else { -count }
}

// How much of the wind reaches the water in each gap, from 0 to 1.
fn wind_exposures(basin: Basin) -> List<F64> {
  var exposures = List.filled(column_count + 1, 0.0), start = 0
  for end in 1..=column_count {
    if end < column_count and meters(basin.depth_over(end)) >= open_depth { continue }
    exposure = ramp(F64(end - start) * column_width, sheltered_length, exposed_length)
    for gap in start + 1..end { exposures[gap] = exposure }
    start = end
  }

  exposures
}
