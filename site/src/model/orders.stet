// What the buttons in a boat's row tell her to do.
part of boat

// Each order hauls her this many millimeters.
const ordered_haul = 1000

pub type Order = cast_off | make_fast | haul_west | haul_east

// No order moves a boat by itself.
pub fn Boat.obey(edit self, order: Order) {
  claim @footing == old @footing and @span == old @span and @tilt == old @tilt
  claim @is_fast() == (order == :make_fast or (order != :cast_off and old @is_fast()))
  claim if @mooring is some(mooring) and not old @is_fast() {
    (west, east) = (@footing.hull[0], @footing.hull[@footing.hull.size - 1])
    identical(mooring.west_line.ring.x, meters(ring_west_of(@footing.x + west.x)))
      and identical(mooring.east_line.ring.x, meters(ring_east_of(@footing.x + east.x)))
  }

  @settling.note(:handled)
  match order {
    :cast_off => @mooring = none
    :make_fast => if @mooring is none {
      @mooring = Mooring(@hull, Berth { x: @footing.x, y: @footing.y, tilt: @tilt })
      @haul_to_go = 0
    }
    :haul_west => @haul_to_go = max(@haul_to_go - ordered_haul, -longest_haul)
    :haul_east => @haul_to_go = min(@haul_to_go + ordered_haul, longest_haul)
  }
}
