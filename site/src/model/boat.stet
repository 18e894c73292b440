// A boat. The forces only propose how she should move and tilt. She goes only where she has room,
// and her height is always left to `footing_at`.
import ./basin { Basin }
import ./fleet { Vessel }
import ./footing { Footing, floats_or_rests_on_mud, footing_at, height_on_mud }
import ./forces
import ./hull { Tilt, is_turned_from, radians, span_at, steepest_tilt, tilted }
import ./mooring { Berth, Line, Mooring, most_stretch, ring_east_of, ring_west_of }
import ./room { Span, between_quays, span_of }
import ./saved_boat { SavedBoat }
import ./settling { Settling }
import ./units { Point, meters, millimeters, step_seconds, steps_per_second }

part hauling, orders

pub type Boat {
  pub readonly vessel: Vessel,
  pub readonly hull: List<Point>,
  // How far she has drifted beyond her footing, which is in whole millimeters.
  spare_meters: F64 = 0.0,
  pub readonly speed: F64 = 0.0,
  pub readonly tilt: Tilt = 0,
  pub readonly spin: F64 = 0.0,
  pub readonly footing: Footing,
  pub readonly span: Span,
  // A loose boat has none.
  pub readonly mooring: Mooring?,
  // What's left of the hauls that have been ordered.
  pub readonly haul_to_go: Haul = 0,
  pub readonly settling: Settling,
}
  claim identical(@hull, @vessel.hull())
  // Her footing has her own hull, at the tilt at which she's drawn.
  claim is_turned_from(@footing.hull, @hull, radians(@tilt))
  claim @span.covers(@footing.x, @footing.hull)
  // A stopped boat gathers no way, which a visit or a reload would take from her.
  claim if @settling.is_stopped { identical((@speed, @spin, @spare_meters), (0.0, 0.0, 0.0)) }
  claim every method { @vessel == old @vessel }

pub spec fn Boat.floats_or_rests_on_mud(self, basin: Basin) -> Bool {
  floats_or_rests_on_mud(@footing, basin)
}

pub fn Boat.new(vessel: Vessel, basin: Basin) -> Boat {
  claim result.vessel == vessel and result.floats_or_rests_on_mud(basin)

  Boat.restored(vessel, SavedBoat.original(vessel, basin), basin)
}

// The boat as she was saved, at rest.
pub fn Boat.restored(vessel: Vessel, saved: SavedBoat, basin: Basin) -> Boat {
  claim result.vessel == vessel and result.floats_or_rests_on_mud(basin)
  claim result.saved() == saved and result.span == span_at(vessel, saved.x, saved.tilt)

  hull = vessel.hull()
  Boat {
    vessel,
    hull,
    tilt: saved.tilt,
    footing: footing_at(basin, saved.x, tilted(hull, radians(saved.tilt))),
    span: span_at(vessel, saved.x, saved.tilt),
    mooring: saved.berth.map(berth => Mooring(hull, berth)),
    haul_to_go: saved.haul_to_go,
    settling: Settling { is_stopped: saved.is_stopped, steps_left: saved.steps_to_settle },
  }
}

pub fn Boat.saved(self) -> SavedBoat {
  SavedBoat {
    x: @footing.x,
    tilt: @tilt,
    berth: @mooring?.berth,
    haul_to_go: @haul_to_go,
    is_stopped: @settling.is_stopped,
    steps_to_settle: @settling.steps_left,
  }
}

// Saving a stopped boat loses nothing that decides where she goes next. The three fields that are
// left out are worked out afresh from her place, her tilt and her berth.
pub proof fn comes_back_unchanged(boat: Boat, basin: Basin) {
  require boat.settling.is_stopped
  claim if Boat.restored(boat.vessel, boat.saved(), basin) returns back {
    identical(Boat { ..back, footing: boat.footing, span: boat.span, mooring: boat.mooring }, boat)
  }
}

pub fn Boat.is_fast(self) -> Bool { @mooring is not none }

// The west line and the east line, or none at all.
pub fn Boat.lines(self) -> List<Line> {
  if @mooring is some(mooring) { [mooring.west_line, mooring.east_line] } else { [] }
}

pub fn Boat.is_tugging(self) -> Bool { @lines().any(line => line.is_taut) }

// The middle of the waterline.
pub fn Boat.place(self) -> Point { Point(meters(@footing.x), meters(@footing.y)) }

// The tilt in radians.
pub fn Boat.angle(self) -> F64 { radians(@tilt) }

// Whether a place in the picture is on her hull.
pub fn Boat.covers(self, place: Point) -> Bool {
  (east, up) = (place.x - @place().x, place.y - @place().y)
  (sin, cos) = (@angle().sin(), @angle().cos())
  @vessel.covers(Point((east * cos + up * sin) * @vessel.facing, up * cos - east * sin))
}

// `bump` is how hard her fenders push her east, in m/s². `is_out_of_time` is what
// `settling.is_time_up` says of all four boats.
pub fn Boat.step(
  edit self,
  basin: Basin,
  current: F64,
  wind: F64,
  room: Span = between_quays,
  bump: F64 = 0.0,
  is_held: Bool = false,
  is_out_of_time: Bool = false,
) {
  claim @floats_or_rests_on_mud(basin)
  claim if (old @span).fits_in(room) { @span.fits_in(room) }
  claim @settling.is_stopped == (old @settling.is_stopped and wind == 0.0 and current == 0.0)
  claim if @settling.is_stopped { -5 <= @footing.x - old @footing.x <= 5 }
  claim if @settling.is_stopped and is_out_of_time {
    @footing.x == old @footing.x and @tilt == old @tilt
  }

  claim if @settling.is_stopped and not is_held {
    @settling.steps_left == max(old @settling.steps_left - 1, 0) and @haul_to_go == old @haul_to_go
  }

  is_stirred = wind != 0.0 or current != 0.0
  match @settling.step(is_stirred, is_held, is_out_of_time) {
    :drifting => @drift(basin, current, wind, room, bump, is_held)
    :creeping => @creep(basin, room, bump)
    :lying_still => @lie_still(basin)
  }
}

// She gathers way and spin, and carries them on to the next step.
fn Boat.drift(
  edit self,
  basin: Basin,
  current: F64,
  wind: F64,
  room: Span,
  bump: F64,
  is_held: Bool,
) {
  proved require not @settling.is_stopped

  on_mud = forces.weight_on_mud(self, basin)
  pull = @pull_of_lines()
  @spin += forces.drifting_torque(self, basin, on_mud, wind) * step_seconds
  @spin += forces.nodding_torque(pull, on_mud) * step_seconds

  push = forces.drifting_push(self, basin, on_mud, current, wind, is_held)
  @speed += (pull + bump + push) * step_seconds
  grip = forces.mud_grip(on_mud) * step_seconds
  @speed -= @speed.clamp(-grip, grip)

  wanted = @spare_meters + @speed * step_seconds
  distance = millimeters(wanted)
  @spare_meters = wanted - meters(distance)
  @move_within(basin, room, distance, @spin)
}

// She gathers no way, so where she goes depends only on where she lies.
fn Boat.creep(edit self, basin: Basin, room: Span, bump: F64) {
  on_mud = forces.weight_on_mud(self, basin)
  pull = @pull_of_lines()
  distance = forces.creeping_distance(self, basin, on_mud, pull + bump)
  @move_within(basin, room, distance, forces.creeping_spin(self, basin, on_mud))
}

// She doesn't move or turn. Her lines still go taut or slack, and stop quivering.
fn Boat.lie_still(edit self, basin: Basin) {
  claim @floats_or_rests_on_mud(basin) and @span == old @span

  @find_footing(basin)
  _ = @pull_of_lines()
}

// Goes `distance` millimeters east and turns at `spin`, or stops whichever she has no room for.
fn Boat.move_within(edit self, basin: Basin, room: Span, distance: Int, spin: F64) {
  var x = @footing.x + @within_lines(distance, most_stretch)
  if not @span.moved(x - @footing.x).fits_in(room) { x = @footing.x }
  if x != @footing.x + distance { @speed = 0.0 }

  tilt =
    (F64(@tilt) + 1e6 * spin * step_seconds).round().to_int_clamped(-steepest_tilt, steepest_tilt)
  turned = tilted(@hull, radians(tilt))
  span = span_of(x, turned)
  if span.fits_in(room) {
    (@tilt, @span, @footing) = (tilt, span, footing_at(basin, x, turned))
  } else {
    @spin = 0.0
    (@span, @footing) = (@span.moved(x - @footing.x), footing_at(basin, x, @footing.hull))
  }
}

// As much of a move east as stretches neither line by more than `stretch`.
fn Boat.within_lines(self, distance: Int, stretch: F64) -> Int {
  claim min(distance, 0) <= result <= max(distance, 0)

  @mooring?.allowed_move(@footing, distance, stretch) else distance
}

// The mud has moved under her.
pub fn Boat.follow_mud(edit self, basin: Basin) {
  claim @floats_or_rests_on_mud(basin) and @span == old @span

  @settling.note(:mud_moved)
  @find_footing(basin)
}

// She stays where she is, and rises or falls to the water that's there now.
pub fn Boat.stop(edit self, basin: Basin) {
  claim @floats_or_rests_on_mud(basin) and @span == old @span and @is_stopped_from(old self)

  (@speed, @spin, @spare_meters, @haul_to_go) = (0.0, 0.0, 0.0, 0)
  @settling.note(:stilled)
  @find_footing(basin)
}

// She's no further east or west, has the same lines or none, and has no way or haul left.
pub spec fn Boat.is_stopped_from(self, before: Boat) -> Bool {
  @footing.x == before.footing.x
    and identical(@mooring, before.mooring)
    and @speed == 0.0
    and @spin == 0.0
    and @haul_to_go == 0
    and @settling.is_stopped
    and @settling.steps_left == 25 * 120
}

fn Boat.find_footing(edit self, basin: Basin) {
  @footing = footing_at(basin, @footing.x, @footing.hull)
}

fn Boat.pull_of_lines(edit self) -> F64 {
  if edit @mooring is some(mooring) { mooring.step(@footing, @speed) } else { 0.0 }
}
