// The room that a hull takes up, and the room that it has. Places are in millimeters from the
// basin's west wall.
import ./footing { Offset }
import ./layouts { quay_width }
import ./units { harbor_width, millimeters }

// Fenders begin to push when a hull is this near to another, or to a quay.
pub const fender = 350

// However hard they're squeezed, they leave this much.
pub const least_gap = 100

pub data Span { west: Int, east: Int }

// From the face of one quay to the face of the other.
pub const between_quays = Span {
  west: millimeters(quay_width),
  east: millimeters(harbor_width - quay_width),
}

// From a tilted hull's westernmost corner to its easternmost.
pub fn span_of(x: Int, hull: [Offset]) -> Span {
  claim result.covers(x, hull) and result.west <= result.east

  var west = hull[0].x, east = hull[0].x
  for corner in hull { (west, east) = (min(west, corner.x), max(east, corner.x)) }
  Span { west: x + west, east: x + east }
}

pub spec fn Span.covers(self, x: Int, hull: [Offset]) -> Bool {
  every corner in hull { @west <= x + corner.x <= @east }
}

pub fn Span.fits_in(self, room: Span) -> Bool {
  room.west + least_gap <= @west and @east + least_gap <= room.east
}

// How far it can go to the west and to the east before a fender begins to push.
pub fn Span.room_to_fenders(self, room: Span) -> (Int, Int) {
  (max(@west - room.west - fender, 0), max(room.east - @east - fender, 0))
}

pub fn Span.moved(self, distance: Int) -> Span {
  Span { west: @west + distance, east: @east + distance }
}
