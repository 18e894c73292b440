// The boats together, from west to east. Each has only the room that its neighbors leave it.
import ./basin { Basin }
import ./boat { Boat, haul_step }
import ./currents { Currents }
import ./fleet { Vessel }
import ./hull { span_at }
import ./room { Span, between_quays, fender }
import ./saved_boat { SavedBoat }
import ./settling
import ./units { meters }

const fender_stiffness = 300.0
const fender_damping = 25.0

// A hand that's hauling a boat, and where it wants her middle to be.
pub data Hold { vessel: Vessel, x: Int }

// Every corner of every hull is between the quays' faces, and west of all the next boat's corners.
pub spec fn are_apart(boats: [Boat]) -> Bool {
  (every boat in boats {
    every corner in boat.footing.hull { 4000 < boat.footing.x + corner.x < 44_000 }
  })
    and every i in 1..boats.size {
      (west, east) = (boats[i - 1].footing, boats[i].footing)
      every a in west.hull {
        every b in east.hull { west.x + a.x < east.x + b.x }
      }
    }
}

// Each span keeps its distance from the next, and from both quays.
fn leave_room(spans: [Span]) -> Bool {
  for i, span in spans {
    west = if i == 0 { between_quays.west } else { spans[i - 1].east }
    if not span.fits_in(Span { west, east: between_quays.east }) { return false }
  }

  true
}

// These are the four boats from west to east, and each has room.
pub spec fn are_all_four_in_line_with_room(boats: [Boat]) -> Bool {
  boats.size == 4 and every i, boat in boats {
    boat.vessel == Vessel.all[i] and boat.span.fits_in(room_of(boats, i))
  }
}

pub proof fn order_keeps_them_apart(boats: [Boat]) {
  require are_all_four_in_line_with_room(boats)
  claim are_apart(boats)
}

pub spec fn are_sound(boats: [Boat], basin: Basin) -> Bool {
  are_all_four_in_line_with_room(boats)
    and every boat in boats { boat.floats_or_rests_on_mud(basin) }
}

// Whether play could have left the boats so. Saved ones may have been damaged.
pub fn are_possible(saved: [SavedBoat]) -> Bool {
  if saved.size != 4 { return false }
  for i, boat in saved {
    if not boat.is_possible(Vessel.all[i]) { return false }
  }

  leave_room(List.filled_by(4, i => span_at(Vessel.all[i], saved[i].x, saved[i].tilt)))
}

pub fn restored(saved: [SavedBoat], basin: Basin) -> List<Boat> {
  require are_possible(saved)
  claim are_sound(result, basin) and result.map(boat => boat.saved()) == saved

  List.filled_by(4, i => Boat.restored(Vessel.all[i], saved[i], basin))
}

fn room_of(boats: [Boat], index: Int) -> Span {
  Span {
    west: if index == 0 { between_quays.west } else { boats[index - 1].span.east },
    east: if index == boats.size - 1 { between_quays.east } else { boats[index + 1].span.west },
  }
}

// Each is still stopped, with a step less in which to settle. If none had any left, none has
// drifted or turned.
pub spec fn have_settled_a_step(before: [Boat], after: [Boat]) -> Bool {
  require before.size == after.size

  every i, boat in after {
    has_counted_down(before[i], boat)
      and if before.all(other => other.settling.steps_left == 0) {
        boat.footing.x == before[i].footing.x and boat.tilt == before[i].tilt
      }
  }
}

spec fn has_counted_down(before: Boat, after: Boat) -> Bool {
  after.settling.is_stopped
    and after.haul_to_go == 0
    and after.settling.steps_left == max(before.settling.steps_left - 1, 0)
}

// All the boats are stopped, and there's no wind, current or haul to move them.
pub spec fn are_left_alone(boats: [Boat], currents: Currents, wind: F64, hold: Hold?) -> Bool {
  wind == 0.0
    and currents.are_still()
    and hold is none
    and every boat in boats { boat.settling.is_stopped and boat.haul_to_go == 0 }
}

pub fn step(edit boats: List<Boat>, basin: Basin, currents: Currents, wind: F64, hold: Hold?) {
  proved require are_all_four_in_line_with_room(boats)
  claim are_sound(boats, basin)
  claim if are_left_alone(old boats, currents, wind, hold) { have_settled_a_step(old boats, boats) }

  step_each(edit boats, basin, currents, wind, hold)
  for i in 0..boats.size {
    invariant are_sound(boats, basin)

    (start, to_go) = (boats[i].footing.x, boats[i].haul_to_go)
    hand = hand_on(boats[i], hold)
    distance = (hand.map(x => x - start) else to_go).clamp(-haul_step, haul_step)
    if distance != 0 { haul(edit boats, basin, i, distance) }
    is_over = hand is not none or boats[i].footing.x == start
    boats[i].set_haul_to_go(if is_over { 0 } else { to_go - distance })
  }
}

// Where a hand wants this boat to be, if one has hold of her.
fn hand_on(boat: Boat, hold: Hold?) -> Int? {
  if hold is some(hand) and hand.vessel == boat.vessel { hand.x } else { none }
}

fn step_each(edit boats: List<Boat>, basin: Basin, currents: Currents, wind: F64, hold: Hold?) {
  proved require are_all_four_in_line_with_room(boats)
  claim are_sound(boats, basin)
  claim if are_left_alone(old boats, currents, wind, hold) { have_settled_a_step(old boats, boats) }

  is_out_of_time = settling.is_time_up(boats, currents, wind, hold)

  // These are all found before any boat moves, so that two boats push each other equally hard.
  bumps = List.filled_by(boats.size, i => bump_on(boats, i))
  for i, bump in bumps {
    invariant are_all_four_in_line_with_room(boats)
      and every done in 0..i { boats[done].floats_or_rests_on_mud(basin) }
    invariant if are_left_alone(old boats, currents, wind, hold) {
      every done in 0..i {
        (was, now) = ((old boats)[done], boats[done])
        has_counted_down(was, now)
          and if is_out_of_time { now.footing.x == was.footing.x and now.tilt == was.tilt }
      }
    }

    (room, current) = (room_of(boats, i), currents.speed_at(boats[i].place().x))
    is_held = hand_on(boats[i], hold) is not none or boats[i].haul_to_go != 0
    boats[i].step(
      basin,
      current,
      wind,
      room: room,
      bump: bump,
      is_held: is_held,
      is_out_of_time: is_out_of_time,
    )
  }
}

// Any boat that's in the way is pushed first, as far as it will go.
fn haul(edit boats: List<Boat>, basin: Basin, index: Int, distance: Int) {
  proved require are_sound(boats, basin) and 0 <= index < 4
  claim are_sound(boats, basin)

  // No boat is left any higher on the mud than she was, and none that's astern is moved.
  claim every i, boat in boats {
    if boat.footing.is_aground { boat.footing.y <= (old boats)[i].footing.y }
  }

  claim every i, boat in boats {
    if (i < index and distance >= 0) or (i > index and distance <= 0) {
      boat.footing == (old boats)[i].footing
    }
  }

  (to_west, to_east) = boats[index].span.room_to_fenders(room_of(boats, index))
  if distance > to_east and index + 1 < boats.size {
    haul(edit boats, basin, index + 1, distance - to_east)
  } else if -distance > to_west and index > 0 {
    haul(edit boats, basin, index - 1, distance + to_west)
  }

  boats[index].haul(basin, distance, room_of(boats, index))
}

// How hard a boat's fenders push her east, in m/s².
fn bump_on(boats: [Boat], index: Int) -> F64 {
  (span, speed, room) = (boats[index].span, boats[index].speed, room_of(boats, index))

  // Beyond the first boat and the last there's a quay, which stands still.
  (west_speed, east_speed) =
    (boats.get(index - 1)?.speed else 0.0, boats.get(index + 1)?.speed else 0.0)
  fender_push(span.west - room.west, west_speed - speed)
    - fender_push(room.east - span.east, speed - east_speed)
}

fn fender_push(gap: Int, closing_speed: F64) -> F64 {
  if gap >= fender { return 0.0 }
  max(fender_stiffness * meters(fender - gap) + fender_damping * closing_speed, 0.0)
}
