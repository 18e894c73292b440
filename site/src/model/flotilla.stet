// The boats together, from west to east. Each has only the room that its neighbors leave it.
import ./basin { Basin }
import ./boat { Boat, SavedBoat, span_at }
import ./currents { Currents }
import ./fleet { Vessel }
import ./room { Span, between_quays, fender }
import ./units { meters, steps_per_second }

const fender_stiffness = 300.0
const fender_damping = 25.0

// A haul goes about 2 m/s, which is this many millimeters in a step.
const haul_step = 2000.ceil_div(steps_per_second)

// A hand that's hauling a boat, and where it wants her middle to be.
pub data Hold { vessel: Vessel, x: Int }

// Every corner of every hull is between the quays' faces, and west of all the next boat's corners.
pub spec fn are_apart(boats: [Boat]) -> Bool {
  (every boat in boats {
    every corner in boat.footing.hull { 4000 < boat.footing.x + corner.x < 44_000 }
  })
    and every i in 1..boats.size {
      (west, east) = (boats[i - 1].footing, boats[i].footing)
      every a in west.hull {
        every b in east.hull { west.x + a.x < east.x + b.x }
      }
    }
}

// Each span keeps its distance from the next, and from both quays.
pub fn leave_room(spans: [Span]) -> Bool {
  for i, span in spans {
    west = if i == 0 { between_quays.west } else { spans[i - 1].east }
    if not span.fits_in(Span { west, east: between_quays.east }) { return false }
  }

  true
}

pub spec fn all_have_room(boats: [Boat]) -> Bool { leave_room(boats.map(boat => boat.span())) }

// Whether play could have left the boats so. Saved ones may have been damaged.
pub fn are_possible(saved: [SavedBoat]) -> Bool {
  if saved.size != Vessel.all.size { return false }
  var spans = List<Span>()
  for i, vessel in Vessel.all {
    if not saved[i].is_possible(vessel) { return false }
    spans.push(span_at(vessel, saved[i].x, saved[i].tilt))
  }

  leave_room(spans)
}

fn room_of(boats: [Boat], index: Int) -> Span {
  Span {
    west: if index == 0 { between_quays.west } else { boats[index - 1].span().east },
    east: if index == boats.size - 1 { between_quays.east } else { boats[index + 1].span().west },
  }
}

pub fn step(edit boats: List<Boat>, basin: Basin, currents: Currents, wind: F64, hold: Hold?) {
  drift(edit boats, basin, currents, wind, hold)
  for i in 0..boats.size {
    (start, to_go) = (boats[i].footing.x, boats[i].haul_to_go)
    hand = hand_on(boats[i], hold)
    distance = (hand.map(x => x - start) else to_go).clamp(-haul_step, haul_step)
    if distance != 0 { haul(edit boats, basin, i, distance) }
    is_over = hand is not none or boats[i].footing.x == start
    boats[i].set_haul_to_go(if is_over { 0 } else { to_go - distance })
  }
}

// Where a hand wants this boat to be, if one has hold of her.
fn hand_on(boat: Boat, hold: Hold?) -> Int? {
  if hold is some(hand) and hand.vessel == boat.vessel { hand.x } else { none }
}

fn drift(edit boats: List<Boat>, basin: Basin, currents: Currents, wind: F64, hold: Hold?) {
  // These are all found before any boat moves, so that two boats push each other equally hard.
  bumps = List.filled_by(boats.size, i => bump_on(boats, i))
  for i, bump in bumps {
    (room, current) = (room_of(boats, i), currents.speed_at(boats[i].place().x))
    is_held = hand_on(boats[i], hold) is not none or boats[i].haul_to_go != 0
    boats[i].step(basin, current, wind, room: room, bump: bump, is_held: is_held)
  }
}

// Any boat that's in the way is pushed first, as far as it will go.
fn haul(edit boats: List<Boat>, basin: Basin, index: Int, distance: Int) {
  (span, room) = (boats[index].span(), room_of(boats, index))
  (to_west, to_east) =
    (max(span.west - room.west - fender, 0), max(room.east - span.east - fender, 0))
  if distance > to_east and index + 1 < boats.size {
    haul(edit boats, basin, index + 1, distance - to_east)
  } else if -distance > to_west and index > 0 {
    haul(edit boats, basin, index - 1, distance + to_west)
  }

  boats[index].haul(basin, distance, room_of(boats, index))
}

// How hard a boat's fenders push her east, in m/s².
fn bump_on(boats: [Boat], index: Int) -> F64 {
  (span, speed, room) = (boats[index].span(), boats[index].speed, room_of(boats, index))

  // Beyond the first boat and the last there's a quay, which stands still.
  (west_speed, east_speed) =
    (boats.get(index - 1)?.speed else 0.0, boats.get(index + 1)?.speed else 0.0)
  fender_push(span.west - room.west, west_speed - speed)
    - fender_push(room.east - span.east, speed - east_speed)
}

fn fender_push(gap: Int, closing_speed: F64) -> F64 {
  if gap >= fender { return 0.0 }
  max(fender_stiffness * meters(fender - gap) + fender_damping * closing_speed, 0.0)
}
