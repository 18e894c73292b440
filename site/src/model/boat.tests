import ./basin { column_count }
import ./units { steps_per_second }

// A level bed, four meters up.
fn filled_to(level: Int) -> Basin { Basin(List.filled(column_count, 4000), level) }

fn lie(edit boat: Boat, basin: Basin, seconds: Int, current: F64 = 0.0, wind: F64 = 0.0) {
  for _ in 0..seconds * steps_per_second { boat.step(basin, current, wind) }
}

test "in still water a boat lies level in its berth, on slack lines" {
  vessel = each(Vessel.all)
  var boat = Boat(vessel, filled_to(6000))
  lie(edit boat, filled_to(6000), 3)
  expect boat.footing.x == millimeters(vessel.berth()) and boat.footing.y == 6000
  expect boat.tilt == 0.0 and not boat.west_line.is_taut and not boat.east_line.is_taut
}

test "the sloop dries out on her keel, tips onto her bow, and rights herself when she refloats" {
  var boat = Boat(:sloop, filled_to(6000))
  lie(edit boat, filled_to(0), 5)
  expect boat.footing.is_aground and boat.tilt < -0.3
  expect boat.footing.hull.map(point => boat.footing.y + point.y).min() == 4000

  lie(edit boat, filled_to(6000), 8)
  expect not boat.footing.is_aground and boat.tilt.abs() < 0.01
}

test "a gale can't shift a boat that has dried out" {
  var boat = Boat(each(Vessel.all), filled_to(6000))
  lie(edit boat, filled_to(0), 5)
  stranded_at = boat.footing.x
  lie(edit boat, filled_to(0), 5, wind: 1.0)
  expect boat.footing.x == stranded_at
}

test "a current carries a boat off until the upstream line snatches and holds it" {
  var boat = Boat(each(Vessel.all), filled_to(6000))
  lie(edit boat, filled_to(6000), 6, current: 2.0)
  expect boat.west_line.is_taut and boat.west_line.seconds_since_snatch is not none
  expect boat.east_line.seconds_since_snatch is none
  expect 0.5 < boat.x - boat.vessel.berth() < 1.0
}

test "a boat that grounds by the stern on a steep bank doesn't dive under the water" {
  slope = List.filled_by(column_count, column => max(4900 - 110 * (column - 72), 0))
  var boat = Boat(:sloop, filled_to(6000))
  lie(edit boat, Basin(slope, 5400), 6)
  (_, bow) = cleats(boat.footing)
  expect boat.footing.is_aground and boat.tilt < -0.15 and bow.y > 5.9
}
