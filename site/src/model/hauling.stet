// Hauls one boat, as far as her room, her lines and the mud allow. flotilla.stet has her push the
// others.
part of boat

// A haul goes about 2 m/s, which is this many millimeters in a step.
pub const haul_step = 2000.ceil_div(steps_per_second)

// A haul stretches a line by this many meters, which is just enough to keep it taut.
const hauled_stretch = 0.01

// A haul, in millimeters to the east. No boat can go further than from one quay to the other.
const longest_haul = between_quays.east - between_quays.west
pub type Haul = Int where -longest_haul <= it <= longest_haul

pub fn Boat.set_haul_to_go(edit self, distance: Haul) { @haul_to_go = distance }

// Moves her up to `distance` millimeters east. She's given no speed, which could carry her up the
// mud once she was let go.
pub fn Boat.haul(edit self, basin: Basin, distance: Int, room: Span) {
  proved require @floats_or_rests_on_mud(basin)
  claim @floats_or_rests_on_mud(basin)
  claim if (old @span).fits_in(room) { @span.fits_in(room) }
  claim if @footing.is_aground { @footing.y <= old @footing.y }

  (to_west, to_east) = @span.room_to_fenders(room)
  var tried = @within_lines(distance.clamp(-to_west, to_east), hauled_stretch)
  would_climb = @footing.is_aground and @has_rise_ahead(basin, distance.sign())
  while tried != 0 {
    invariant -to_west <= tried <= to_east

    footing = footing_at(basin, @footing.x + tried, @footing.hull)
    if not footing.is_aground or (footing.y <= @footing.y and not would_climb) {
      (@span, @footing) = (@span.moved(tried), footing)
      if @speed * F64(tried) < 0.0 { @speed = 0.0 }
      return
    }

    tried /= 2
  }
}

// A grounded hull rocks a little between the two places where it touches. Both have to be looked
// at, or it could be walked up a bank in the moments when its leading end was clear.
fn Boat.has_rise_ahead(self, basin: Basin, heading: Int) -> Bool {
  [-0.005, 0.005].any(rock => {
    hull = tilted(@hull, @angle() + rock)
    height_on_mud(basin, @footing.x + 100 * heading, hull) > height_on_mud(basin, @footing.x, hull)
  })
}
