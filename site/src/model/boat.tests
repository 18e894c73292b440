import ./basin { column_count }
import ./fleet { outline }
import ./hull { cleats }
import ./units { mix }

// A level bed, four meters up.
fn filled_to(level: Int) -> Basin { Basin(List.filled(column_count, 4000), level) }

fn lie(edit boat: Boat, basin: Basin, seconds: Int, current: F64 = 0.0, wind: F64 = 0.0) {
  for _ in 0..seconds * steps_per_second { boat.step(basin, current, wind) }
}

test "in still water a boat lies level in its berth, on slack lines" {
  vessel = each(Vessel.all)
  var boat = Boat(vessel, filled_to(6000))
  lie(edit boat, filled_to(6000), 3)
  expect boat.footing.x == millimeters(vessel.berth) and boat.footing.y == 6000
  expect boat.tilt == 0 and boat.is_fast() and not boat.is_tugging()
}

test "the sloop dries out on her keel, tips onto her bow, and rights herself when she refloats" {
  var boat = Boat(:sloop, filled_to(6000))
  lie(edit boat, filled_to(0), 5)
  expect boat.footing.is_aground and boat.angle() < -0.3
  expect boat.footing.hull.map(point => boat.footing.y + point.y).min() == 4000

  lie(edit boat, filled_to(6000), 8)
  expect not boat.footing.is_aground and boat.angle().abs() < 0.01
}

test "a gale can't shift a boat that has dried out" {
  var boat = Boat(each(Vessel.all), filled_to(6000))
  lie(edit boat, filled_to(0), 5)
  stranded_at = boat.footing.x
  lie(edit boat, filled_to(0), 5, wind: 1.0)
  expect boat.footing.x == stranded_at
}

test "a current carries a boat off until the upstream line snatches and holds it" {
  var boat = Boat(each(Vessel.all), filled_to(6000))
  lie(edit boat, filled_to(6000), 6, current: 2.0)
  [west_line, east_line] = boat.lines() else panic("she should have two lines")
  expect west_line.is_taut and west_line.steps_since_snatch is not none
  expect east_line.steps_since_snatch is none
  expect 0.5 < boat.place().x - boat.vessel.berth < 1.0
}

test "a boat that grounds by the stern on a steep bank doesn't dive under the water" {
  slope = List.filled_by(column_count, column => max(4900 - 110 * (column - 72), 0))
  var boat = Boat(:sloop, filled_to(6000))
  lie(edit boat, Basin(slope, 5400), 6)
  (_, bow) = cleats(boat.footing)
  expect boat.footing.is_aground and boat.angle() < -0.15 and bow.y > 5.9
}

// This turns the outline by bearing and distance, so that it shares no sums with the footing.
fn drawn_place(boat: Boat, along: F64, up: F64) -> Point {
  (distance, bearing) = (along.hypot(up), up.atan2(along * boat.vessel.facing) + boat.angle())
  Point(boat.place().x + distance * bearing.cos(), boat.place().y + distance * bearing.sin())
}

test "a dried-out boat touches a slope at a corner of its outline as that's drawn" {
  (vessel, slope) = (each(Vessel.all), each(-0.2, 0.0, 0.2))
  beds = List.filled_by(
    column_count,
    column => millimeters(4.0 + slope * (0.2 * F64(column) + 0.1 - vessel.berth)),
  )
  var boat = Boat(vessel, filled_to(6000))
  for _ in 0..3 * steps_per_second {
    boat.step(Basin(beds, -9000), 0.0, 0.0)
    clearances = outline(vessel).map(((along, up)) => {
      corner = drawn_place(boat, along, up)
      corner.y - (4.0 + slope * (corner.x - vessel.berth))
    })

    // The footing is in whole millimeters.
    expect clearances.all(gap => gap > -0.002) and clearances.any(gap => gap < 0.002)
  }
}

test "a sharp ridge that stands higher than the trawler's keel grounds her" {
  // Her keel is 1.425 m down at 25.3 m. Two holes dug side by side leave a ridge as steep as this.
  (top, y, is_aground) = each((4575, 6000, false), (4650, 6075, true))
  ridge = List.filled_by(column_count, column => max(top - 330 * (column - 126).abs(), 500))
  boat = Boat(:trawler, Basin(ridge, 6000))
  expect boat.footing.is_aground == is_aground and boat.footing.y == y
}

// The least height of the drawn hull above the drawn mud, looked at every few millimeters.
fn least_clearance(boat: Boat, beds: [Int]) -> F64 {
  corners = outline(boat.vessel)
  var least = 99.0
  for i in 1..corners.size {
    for piece in 0..=1000 {
      along = mix(corners[i - 1].0, corners[i].0, F64(piece) / 1000.0)
      up = mix(corners[i - 1].1, corners[i].1, F64(piece) / 1000.0)
      point = drawn_place(boat, along, up)
      place = (point.x - 0.1) / 0.2
      west = place.floor().to_int_clamped()
      least =
        min(least, point.y - mix(meters(beds[west]), meters(beds[west + 1]), place - F64(west)))
    }
  }

  least
}

test "over any jagged bed, the drawn hull is clear of the mud, and touches it if she's aground" (
  vessel: Vessel,
  heights: [u8; 17],
  tide: u8,
) {
  beds = List.filled_by(column_count, column => 4000 + 3 * Int(heights[column % 17]))
  basin = Basin(beds, 4000 + 10 * Int(tide))
  var boat = Boat(vessel, filled_to(6000))
  for _ in 0..steps_per_second / 2 { boat.step(basin, 0.5, 0.0) }

  // The footing is in whole millimeters, and this mud can rise nearly four for each one along.
  clearance = least_clearance(boat, beds)
  expect clearance > -0.004
  if boat.footing.is_aground { expect clearance < 0.008 }
}

test "a boat goes only as far as it has room, whether it's driven or it topples" {
  (level, current) = each((6000, 3.0), (6000, -3.0), (0, 0.0))
  var boat = Boat(:sloop, filled_to(6000))
  room = Span { west: boat.span.west - 150, east: boat.span.east + 150 }
  for _ in 0..3 * steps_per_second {
    boat.step(filled_to(level), current, 0.0, room: room)
    expect boat.footing.hull.all(corner => 12_650 <= boat.footing.x + corner.x <= 18_200)
  }

  expect boat.span.west < 12_660 or boat.span.east > 18_190
}

test "a tilted boat covers her hull as it's drawn, and not her mast or the water under her" {
  vessel = each(Vessel.all)
  var boat = Boat(vessel, filled_to(6000))
  lie(edit boat, filled_to(0), 5)
  for (along, up) in outline(vessel) {
    expect boat.covers(drawn_place(boat, 0.9 * along, 0.8 * up))
    expect not boat.covers(drawn_place(boat, 1.05 * along, up - 0.05))
  }

  expect boat.covers(drawn_place(boat, 0.0, 0.45)) and not boat.covers(drawn_place(boat, 0.5, 1.3))
}
