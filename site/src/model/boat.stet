// A boat. The forces only propose how she should move and tilt. She goes only where she has room,
// and her height is always left to `footing_at`.
import ./basin { Basin }
import ./fleet { Vessel }
import ./footing { Footing, floats_or_rests_on_mud, footing_at, height_on_mud }
import ./forces
import ./hull { Tilt, is_turned_from, radians, span_at, steepest_tilt, tilted }
import ./mooring { Berth, Line, Mooring, most_stretch, ring_east_of, ring_west_of }
import ./room { Span, between_quays, fender, span_of }
import ./saved_boat { SavedBoat }
import ./settling { Settling }
import ./units { Point, meters, millimeters, step_seconds }

// A haul stretches a line by this many meters, which is just enough to keep it taut.
const hauled_stretch = 0.01

// A haul, in millimeters to the east. No boat can go further than from one quay to the other.
const longest_haul = between_quays.east - between_quays.west
pub type Haul = Int where -longest_haul <= it <= longest_haul

pub type Boat {
  pub readonly vessel: Vessel,
  pub readonly hull: List<Point>,
  // How far it has drifted beyond its footing, which is in whole millimeters.
  spare_meters: F64 = 0.0,
  pub readonly speed: F64 = 0.0,
  pub readonly tilt: Tilt = 0,
  pub readonly spin: F64 = 0.0,
  pub readonly footing: Footing,
  pub readonly span: Span,
  // A loose boat has none.
  pub readonly mooring: Mooring?,
  // What's left of the hauls that have been ordered.
  pub readonly haul_to_go: Haul = 0,
  pub readonly settling: Settling,
}
  claim identical(@hull, @vessel.hull())
  // Its footing has its own hull, at the tilt at which it's drawn.
  claim is_turned_from(@footing.hull, @hull, radians(@tilt))
  claim @span.covers(@footing.x, @footing.hull)
  // A stopped boat gathers no way, which a visit or a reload would take from it.
  claim if @settling.is_stopped { identical((@speed, @spin, @spare_meters), (0.0, 0.0, 0.0)) }
  claim every method { @vessel == old @vessel }

pub spec fn Boat.floats_or_rests_on_mud(self, basin: Basin) -> Bool {
  floats_or_rests_on_mud(@footing, basin)
}

pub fn Boat.new(vessel: Vessel, basin: Basin) -> Boat {
  claim result.vessel == vessel and result.floats_or_rests_on_mud(basin)

  Boat.restored(vessel, SavedBoat.original(vessel, basin), basin)
}

// The boat as it was saved, at rest.
pub fn Boat.restored(vessel: Vessel, saved: SavedBoat, basin: Basin) -> Boat {
  claim result.vessel == vessel and result.floats_or_rests_on_mud(basin)
  claim result.saved() == saved and result.span == span_at(vessel, saved.x, saved.tilt)

  hull = vessel.hull()
  Boat {
    vessel,
    hull,
    tilt: saved.tilt,
    footing: footing_at(basin, saved.x, tilted(hull, radians(saved.tilt))),
    span: span_at(vessel, saved.x, saved.tilt),
    mooring: saved.berth.map(berth => Mooring(hull, berth)),
    haul_to_go: saved.haul_to_go,
    settling: Settling { is_stopped: saved.is_stopped, steps_left: saved.steps_to_settle },
  }
}

pub fn Boat.saved(self) -> SavedBoat {
  SavedBoat {
    x: @footing.x,
    tilt: @tilt,
    berth: @mooring?.berth,
    haul_to_go: @haul_to_go,
    is_stopped: @settling.is_stopped,
    steps_to_settle: @settling.steps_left,
  }
}

// Saving a stopped boat loses nothing that decides where it goes next. The three fields that are
// left out are worked out afresh from its place, its tilt and its berth.
pub proof fn comes_back_unchanged(boat: Boat, basin: Basin) {
  require boat.settling.is_stopped
  claim if Boat.restored(boat.vessel, boat.saved(), basin) returns back {
    identical(Boat { ..back, footing: boat.footing, span: boat.span, mooring: boat.mooring }, boat)
  }
}

pub type Order = cast_off | make_fast | haul_west | haul_east

// No order moves a boat by itself.
pub fn Boat.obey(edit self, order: Order) {
  claim @footing == old @footing and @span == old @span and @tilt == old @tilt
  claim @is_fast() == (order == :make_fast or (order != :cast_off and old @is_fast()))
  claim if @mooring is some(mooring) and not old @is_fast() {
    (west, east) = (@footing.hull[0], @footing.hull[@footing.hull.size - 1])
    identical(mooring.west_line.ring.x, meters(ring_west_of(@footing.x + west.x)))
      and identical(mooring.east_line.ring.x, meters(ring_east_of(@footing.x + east.x)))
  }

  @settling.note(:handled)
  match order {
    :cast_off => @mooring = none
    :make_fast => if @mooring is none {
      @mooring = Mooring(@hull, Berth { x: @footing.x, y: @footing.y, tilt: @tilt })
      @haul_to_go = 0
    }
    :haul_west => @haul_to_go = max(@haul_to_go - 1000, -longest_haul)
    :haul_east => @haul_to_go = min(@haul_to_go + 1000, longest_haul)
  }
}

pub fn Boat.set_haul_to_go(edit self, distance: Haul) { @haul_to_go = distance }

pub fn Boat.is_fast(self) -> Bool { @mooring is not none }

// The west line and the east line, or none at all.
pub fn Boat.lines(self) -> List<Line> {
  if @mooring is some(mooring) { [mooring.west_line, mooring.east_line] } else { [] }
}

pub fn Boat.is_tugging(self) -> Bool { @lines().any(line => line.is_taut) }

// The middle of the waterline.
pub fn Boat.place(self) -> Point { Point(meters(@footing.x), meters(@footing.y)) }

// The tilt in radians.
pub fn Boat.angle(self) -> F64 { radians(@tilt) }

// Whether a place in the picture is on its hull.
pub fn Boat.covers(self, place: Point) -> Bool {
  (east, up) = (place.x - @place().x, place.y - @place().y)
  (sin, cos) = (@angle().sin(), @angle().cos())
  @vessel.covers(Point((east * cos + up * sin) * @vessel.facing, up * cos - east * sin))
}

// `bump` is how hard her fenders push her east, in m/s². `is_out_of_time` is what
// `settling.is_time_up` says of all four boats.
pub fn Boat.step(
  edit self,
  basin: Basin,
  current: F64,
  wind: F64,
  room: Span = between_quays,
  bump: F64 = 0.0,
  is_held: Bool = false,
  is_out_of_time: Bool = false,
) {
  claim @floats_or_rests_on_mud(basin)
  claim if (old @span).fits_in(room) { @span.fits_in(room) }
  claim @settling.is_stopped == (old @settling.is_stopped and wind == 0.0 and current == 0.0)
  claim if @settling.is_stopped { -5 <= @footing.x - old @footing.x <= 5 }

  is_stirred = wind != 0.0 or current != 0.0
  match @settling.step(is_stirred, is_held, is_out_of_time) {
    :drifting => @drift(basin, current, wind, room, bump, is_held)
    :creeping => @creep(basin, room, bump)
    :lying_still => @lie_still(basin)
  }
}

// She gathers way and spin, and carries them on to the next step.
fn Boat.drift(
  edit self,
  basin: Basin,
  current: F64,
  wind: F64,
  room: Span,
  bump: F64,
  is_held: Bool,
) {
  proved require not @settling.is_stopped

  on_mud = forces.weight_on_mud(self, basin)
  pull = @pull_of_lines()
  @spin += forces.drifting_torque(self, basin, on_mud, wind) * step_seconds
  @spin += forces.nodding_torque(pull, on_mud) * step_seconds

  push = forces.drifting_push(self, basin, on_mud, current, wind, is_held)
  @speed += (pull + bump + push) * step_seconds
  grip = forces.mud_grip(on_mud) * step_seconds
  @speed -= @speed.clamp(-grip, grip)

  wanted = @spare_meters + @speed * step_seconds
  distance = millimeters(wanted)
  @spare_meters = wanted - meters(distance)
  @move_within(basin, room, distance, @spin)
}

// She gathers no way, so where she goes depends only on where she lies.
fn Boat.creep(edit self, basin: Basin, room: Span, bump: F64) {
  on_mud = forces.weight_on_mud(self, basin)
  pull = @pull_of_lines()
  distance = forces.creeping_distance(self, basin, on_mud, pull + bump)
  @move_within(basin, room, distance, forces.creeping_spin(self, basin, on_mud))
}

// She doesn't move or turn. Her lines still go taut or slack, and stop quivering.
fn Boat.lie_still(edit self, basin: Basin) {
  claim @floats_or_rests_on_mud(basin) and @span == old @span

  @find_footing(basin)
  _ = @pull_of_lines()
}

// Goes `distance` millimeters east and turns at `spin`, or stops whichever it has no room for.
fn Boat.move_within(edit self, basin: Basin, room: Span, distance: Int, spin: F64) {
  var x = @footing.x + @within_lines(distance, most_stretch)
  if not @span.moved(x - @footing.x).fits_in(room) { x = @footing.x }
  if x != @footing.x + distance { @speed = 0.0 }

  tilt =
    (F64(@tilt) + 1e6 * spin * step_seconds).round().to_int_clamped(-steepest_tilt, steepest_tilt)
  turned = tilted(@hull, radians(tilt))
  span = span_of(x, turned)
  if span.fits_in(room) {
    (@tilt, @span, @footing) = (tilt, span, footing_at(basin, x, turned))
  } else {
    @spin = 0.0
    (@span, @footing) = (@span.moved(x - @footing.x), footing_at(basin, x, @footing.hull))
  }
}

// Moves it up to `distance` millimeters east. It's given no speed, which could carry it up the mud
// once it was let go.
pub fn Boat.haul(edit self, basin: Basin, distance: Int, room: Span) {
  proved require @floats_or_rests_on_mud(basin)
  claim @floats_or_rests_on_mud(basin)
  claim if (old @span).fits_in(room) { @span.fits_in(room) }
  claim if @footing.is_aground { @footing.y <= old @footing.y }

  (to_west, to_east) = (@span.west - room.west - fender, room.east - @span.east - fender)
  var tried = @within_lines(distance.clamp(-max(to_west, 0), max(to_east, 0)), hauled_stretch)
  would_climb = @footing.is_aground and @has_rise_ahead(basin, distance.sign())
  while tried != 0 {
    invariant -max(to_west, 0) <= tried <= max(to_east, 0)

    footing = footing_at(basin, @footing.x + tried, @footing.hull)
    if not footing.is_aground or (footing.y <= @footing.y and not would_climb) {
      (@span, @footing) = (@span.moved(tried), footing)
      if @speed * F64(tried) < 0.0 { @speed = 0.0 }
      return
    }

    tried /= 2
  }
}

// A grounded hull rocks a little between the two places where it touches. Both have to be looked
// at, or it could be walked up a bank in the moments when its leading end was clear.
fn Boat.has_rise_ahead(self, basin: Basin, heading: Int) -> Bool {
  [-0.005, 0.005].any(rock => {
    hull = tilted(@hull, @angle() + rock)
    height_on_mud(basin, @footing.x + 100 * heading, hull) > height_on_mud(basin, @footing.x, hull)
  })
}

// As much of a move east as stretches neither line by more than `stretch`.
fn Boat.within_lines(self, distance: Int, stretch: F64) -> Int {
  claim min(distance, 0) <= result <= max(distance, 0)

  @mooring?.allowed_move(@footing, distance, stretch) else distance
}

// The mud has moved under her.
pub fn Boat.follow_mud(edit self, basin: Basin) {
  claim @floats_or_rests_on_mud(basin) and @span == old @span

  @settling.note(:mud_moved)
  @find_footing(basin)
}

// It stays where it is, and rises or falls to the water that's there now.
pub fn Boat.stop(edit self, basin: Basin) {
  claim @floats_or_rests_on_mud(basin) and @span == old @span and @is_stopped_from(old self)

  (@speed, @spin, @spare_meters, @haul_to_go) = (0.0, 0.0, 0.0, 0)
  @settling.note(:stilled)
  @find_footing(basin)
}

// It's no further east or west, has the same lines or none, and has no way on it and no haul to go.
pub spec fn Boat.is_stopped_from(self, before: Boat) -> Bool {
  @footing.x == before.footing.x
    and identical(@mooring, before.mooring)
    and @speed == 0.0
    and @spin == 0.0
    and @haul_to_go == 0
    and @settling.is_stopped
    and @settling.steps_left == 25 * 120
}

fn Boat.find_footing(edit self, basin: Basin) {
  @footing = footing_at(basin, @footing.x, @footing.hull)
}

fn Boat.pull_of_lines(edit self) -> F64 {
  if edit @mooring is some(mooring) { mooring.step(@footing, @speed) } else { 0.0 }
}
