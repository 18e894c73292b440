// A hull as it lies at a tilt.
import ./fleet { Vessel }
import ./footing { Footing, Offset }
import ./room { Span, span_of }
import ./units { Point, meters, millimeters }

// A tilt is in millionths of a radian, counterclockwise. It's a whole number, as a place is, so
// that a hull which had room when it was saved has just the same when it's read.
pub const steepest_tilt = 600_000
pub type Tilt = Int where -steepest_tilt <= it <= steepest_tilt

pub fn radians(tilt: Tilt) -> F64 { F64(tilt) / 1e6 }

pub fn tilted(hull: [Point], tilt: F64) -> List<Offset> {
  claim is_turned_from(result, hull, tilt)

  (sin, cos) = (tilt.sin(), tilt.cos())
  hull.map(point => Offset {
    x: millimeters(point.x * cos - point.y * sin),
    y: millimeters(point.x * sin + point.y * cos),
  })
}

// Every point has been turned counterclockwise about the middle of the waterline.
pub spec fn is_turned_from(turned: [Offset], hull: [Point], angle: F64) -> Bool {
  turned.size == hull.size and every i, point in hull {
    turned[i].x == millimeters(point.x * angle.cos() - point.y * angle.sin())
      and turned[i].y == millimeters(point.x * angle.sin() + point.y * angle.cos())
  }
}

pub fn span_at(vessel: Vessel, x: Int, tilt: Tilt) -> Span {
  span_of(x, tilted(vessel.hull(), radians(tilt)))
}

// Where the west and the east line are made fast.
pub fn cleats(footing: Footing) -> (Point, Point) {
  (hull_point(footing, 0), hull_point(footing, footing.hull.size - 1))
}

fn hull_point(footing: Footing, index: Int) -> Point {
  Point(meters(footing.x + footing.hull[index].x), meters(footing.y + footing.hull[index].y))
}
