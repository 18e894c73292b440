// Hauling boats by hand and by order, alone or with others to push.
import ./basin { Basin }
import ./boat { Boat, Order, haul_step }
import ./fleet { Vessel }
import ./flotilla { Hold, all_loose, gaps }
import ./harbor { Harbor }
import ./play { blow, places }
import ./room { Span }
import ./units { millimeters, steps_per_second }

fn drag(edit harbor: Harbor, vessel: Vessel, to: F64, seconds: Int, wind: F64 = 0.0) {
  for _ in 0..seconds * steps_per_second {
    harbor.step(wind, hold: Hold { vessel, x: millimeters(to) })
  }
}

test "a haul goes 2 m/s in a calm or against a gale, even with a boat to push" {
  wind = each(0.0, 1.0)
  var harbor = all_loose(:deep_dock)
  blow(edit harbor, 1.0, 30)
  blow(edit harbor, wind, 2)
  start = harbor.boats[3].footing.x
  drag(edit harbor, :launch, 5.0, 4, wind: wind)
  expect 7400 < start - harbor.boats[3].footing.x < 8400 and gaps(harbor)[3] <= 600
}

test "a boat that's let go at full speed stops, and so does the one that she pushed" {
  var harbor = all_loose(:deep_dock)
  drag(edit harbor, :dinghy, 40.0, 3)
  let_go_at = places(harbor)
  expect let_go_at[1] > 16_500 and gaps(harbor)[1] <= 600
  blow(edit harbor, 0.0, 10)
  expect places(harbor) == let_go_at
}

test "a boat that's made fast stops at the end of her line, whether she's hauled or pushed" {
  (vessel, to, low, high) = each(
    (Vessel.sloop, 40.0, 15_950, 16_050),
    (Vessel.dinghy, 40.0, 15_950, 16_050),
    (Vessel.trawler, 0.0, 14_700, 14_850),
  )
  var harbor = all_loose(:deep_dock)
  harbor.give_order(:sloop, :make_fast)
  if each(false, true) { harbor.still() }
  drag(edit harbor, vessel, to, 5)
  for _ in 0..steps_per_second {
    harbor.step(0.0, hold: Hold { vessel, x: millimeters(to) })
    expect harbor.boats[1].is_tugging() and low < harbor.boats[1].footing.x < high
  }
}

test "a held boat is drawn back by her line as the water falls" {
  var harbor = Harbor(:deep_dock)
  drag(edit harbor, :dinghy, 40.0, 2)
  reach = harbor.boats[0].footing.x
  drag(edit harbor, :dinghy, 40.0, 5, wind: 1.0)
  expect harbor.boats[0].footing.x < reach - 400
}

test "no haul or push takes a boat up Pip's bank, even after it's let go" {
  (vessel, to) = each((Vessel.dinghy, 20.0), (Vessel.sloop, 0.0), (Vessel.launch, 0.0))
  var harbor = all_loose(:old_harbor)
  if each(false, true) { harbor.still() }
  for step in 0..20 * steps_per_second {
    hold = Hold { vessel, x: millimeters(to) }
    harbor.step(0.0, hold: if step < 15 * steps_per_second { hold } else { none })
    expect harbor.boats.all(boat => boat.footing.y == 6000)
  }

  expect harbor.boats[if vessel == :dinghy { 0 } else { 1 }].footing.x != millimeters(vessel.berth)
}

test "a stranded boat can be hauled down a slope and off it, but not up it" {
  (vessel, fall) = (each(Vessel.all), each(-35, -8, -1, 1, 8, 35))
  middle = millimeters(vessel.berth) / 200
  slope = List.filled_by(240, column => 4000 - fall * (column - middle))
  (dry, room) = (Basin(slope, -9000), Span { west: -48_000, east: 96_000 })
  var boat = Boat(vessel, dry)
  boat.obey(:cast_off)
  if each(false, true) { boat.stop(dry) }
  for _ in 0..5 * steps_per_second { boat.step(dry, 0.0, 0.0) }
  stranded = copy boat.footing
  downhill = haul_step * fall.sign()
  for _ in 0..10 * steps_per_second {
    boat.step(dry, 0.0, 0.0, room: room, is_held: true)
    boat.haul(dry, -downhill, room)
  }

  // Her height is in whole millimeters, and her tilt never quite stops changing.
  expect boat.footing.y <= stranded.y + 5
  for _ in 0..steps_per_second {
    boat.step(dry, 0.0, 0.0, room: room, is_held: true)
    boat.haul(dry, downhill, room)
  }

  expect (boat.footing.x - stranded.x) * fall.sign() > 1000
}

test "a boat that's hauled over level mud stops at the foot of a bank" {
  (vessel, heading, rise) = (each(Vessel.all), each(-1, 1), each(15, 60, 200))
  middle = millimeters(vessel.berth) / 200
  beds = List.filled_by(240, column => 4000 + rise * max(heading * (column - middle) - 22, 0))
  (dry, room) = (Basin(beds, 0), Span { west: -48_000, east: 96_000 })
  var boat = Boat(vessel, dry)
  boat.obey(:cast_off)
  if each(false, true) { boat.stop(dry) }
  for _ in 0..5 * steps_per_second { boat.step(dry, 0.0, 0.0, room: room) }
  stranded = copy boat.footing
  for _ in 0..15 * steps_per_second {
    boat.step(dry, 0.0, 0.0, room: room, is_held: true)
    boat.haul(dry, heading * haul_step, room)
    expect boat.footing.y <= stranded.y + 5
  }

  expect (boat.footing.x - stranded.x) * heading > 1000
}

test "a boat that's held against a bank is hauled over it on a surge" {
  var harbor = all_loose(:old_harbor)
  drag(edit harbor, :dinghy, 14.0, 3)
  expect harbor.boats[0].footing.x < 8100
  drag(edit harbor, :dinghy, 14.0, 12, wind: -1.0)
  expect harbor.boats[0].footing.x > 11_000
}

test "each order hauls a meter, and orders to several boats are carried out together" {
  var harbor = all_loose(:deep_dock)
  for _ in 0..3 { harbor.give_order(:trawler, :haul_west) }
  harbor.give_order(:launch, :haul_east)
  for order in [Order.haul_east, :haul_west] { harbor.give_order(:dinghy, order) }
  blow(edit harbor, 0.0, 5)
  expect places(harbor) == [6900, 15_400, 23_900, 39_600]
}

test "a haul that's stopped, or whose boat is made fast, isn't taken up again later" {
  var harbor = all_loose(:deep_dock)
  for _ in 0..50 { harbor.give_order(:dinghy, :haul_west) }
  for order in [Order.haul_east, :make_fast] { harbor.give_order(:trawler, order) }
  blow(edit harbor, 0.0, 1)
  expect gaps(harbor)[0] == 350 and harbor.boats[2].footing.x == 26_900
  harbor.give_order(:dinghy, :haul_east)
  blow(edit harbor, 0.0, 1)
  expect gaps(harbor)[0] == 1350
}

test "two boats that are hauled at each other stop, and drift again" {
  var harbor = all_loose(:deep_dock)
  for _ in 0..5 {
    harbor.give_order(:sloop, :haul_east)
    harbor.give_order(:trawler, :haul_west)
  }

  blow(edit harbor, 0.0, 3)
  expect gaps(harbor)[2] <= 600 and harbor.boats.all(boat => boat.haul_to_go == 0)
}
