// A boat's two lines. Each runs from a ring to a cleat, and hangs slack until she reaches its end.
import ./footing { Footing }
import ./hull { Tilt, cleats, radians, tilted }
import ./room { between_quays }
import ./units { Point, meters, millimeters }

pub const ring_height = 8.0

// The middle of each post, in millimeters. It has a ring on either side.
pub const posts = [10_000, 20_800, 33_000]
const post_radius = 200

const spare_rope = 0.55
const stiffness = 70.0
const damping = 4.0

// A cleat's place is in whole millimeters, so a stretch this small may be only rounding.
const least_stretch = 0.0015

// However hard a boat is driven, her line stretches no further than this.
pub const most_stretch = 0.3

// A line snatches if the boat is going this fast, in m/s, when it comes taut.
const snatch_speed = 0.6

// The ring on the nearest post or quay that's west of a hull's end.
pub fn ring_west_of(end: Int) -> Int {
  claim result
    == if end > 33_000 {
      33_200
    } else if end > 20_800 {
      21_000
    } else if end > 10_000 {
      10_200
    } else {
      4000
    }

  posts.last_where(post => post < end).map(post => post + post_radius) else between_quays.west
}

pub fn ring_east_of(end: Int) -> Int {
  claim result
    == if end < 10_000 {
      9800
    } else if end < 20_800 {
      20_600
    } else if end < 33_000 {
      32_800
    } else {
      44_000
    }

  posts.first_where(post => post > end).map(post => post - post_radius) else between_quays.east
}

// Where a boat lay when she was made fast, which decides her lines' rings and lengths.
pub data Berth { x: Int, y: Int, tilt: Tilt }

pub data Mooring { berth: Berth, west_line: Line, east_line: Line }

pub fn Mooring.new(hull: [Point], berth: Berth) -> Mooring {
  turned = tilted(hull, radians(berth.tilt))
  (west, east) = (turned[0], turned[turned.size - 1])
  (west_x, east_x) = (berth.x + west.x, berth.x + east.x)
  Mooring {
    berth,
    west_line: Line(meters(ring_west_of(west_x)), Point(meters(west_x), meters(berth.y + west.y))),
    east_line: Line(meters(ring_east_of(east_x)), Point(meters(east_x), meters(berth.y + east.y))),
  }
}

// Returns the lines' eastward pull on a boat that's moving at `speed`, in m/s².
pub fn Mooring.step(edit self, footing: Footing, speed: F64) -> F64 {
  (west, east) = cleats(footing)
  @west_line.step(west, speed) + @east_line.step(east, speed)
}

// As much of a move east, in millimeters, as stretches neither line by more than `stretch`.
pub fn Mooring.allowed_move(self, footing: Footing, distance: Int, stretch: F64) -> Int {
  (west, east) = cleats(footing)
  heading = if distance > 0 { 1.0 } else { -1.0 }
  leeway = min(@west_line.leeway(west, heading, stretch), @east_line.leeway(east, heading, stretch))
  distance.sign() * min(distance.abs(), leeway)
}

// Whether both lines could let the middle of this hull get to `x`, at any height and tilt.
pub fn Mooring.could_reach(self, hull: [Point], x: Int) -> Bool {
  @west_line.could_reach(hull[0], x) and @east_line.could_reach(hull[hull.size - 1], x)
}

pub type Line {
  pub readonly ring: Point,
  pub readonly length: F64,
  least_reach: F64,
  pub readonly is_taut: Bool = false,
  pub readonly steps_since_snatch: Int? = none,
}

fn Line.new(ring_x: F64, cleat: Point) -> Line {
  ring = Point(ring_x, ring_height)
  Line {
    ring,
    length: ring.distance_to(cleat) + spare_rope,
    least_reach: (ring.x - cleat.x).abs() + 0.2,
  }
}

// Returns the line's eastward pull on a boat that's moving at `speed`, in m/s².
fn Line.step(edit self, cleat: Point, speed: F64) -> F64 {
  if edit @steps_since_snatch is some(steps) { steps += 1 }
  away = (cleat.x - @ring.x).sign()
  stretch = (cleat.x - @ring.x).abs() - @reach(cleat.y)
  is_taut = stretch > least_stretch
  if is_taut and not @is_taut and speed * away > snatch_speed { @steps_since_snatch = 0 }
  @is_taut = is_taut
  if stretch > 0.0 {
    -away * max(stiffness * stretch + damping * speed * away, 0.0)
  } else {
    0.0
  }
}

// How many millimeters further a cleat can go, east if `heading` is 1 and west if it's -1, before
// the line is stretched by `stretch`.
fn Line.leeway(self, cleat: Point, heading: F64, stretch: F64) -> Int {
  max(millimeters(@reach(cleat.y) + stretch - heading * (cleat.x - @ring.x)), 0)
}

// How far sideways the line lets a cleat go. It gives when the boat is very low, so that no boat is
// left hanging from its lines above the mud.
fn Line.reach(self, cleat_height: F64) -> F64 {
  drop = @ring.y - cleat_height
  max(@length * @length - drop * drop, @least_reach * @least_reach).sqrt()
}

// The cleat is measured from the boat's middle. The last centimeter is for rounding.
fn Line.could_reach(self, cleat: Point, x: Int) -> Bool {
  (meters(x) - @ring.x).abs() <= @length + most_stretch + cleat.x.hypot(cleat.y) + 0.01
}

test "a line only pulls once it's taut, and only snatches at a boat that's moving fast" {
  (speed, snatches) = each((0.2, false), (1.5, true))
  var line = Line(10.0, Point(13.0, ring_height))
  expect line.step(Point(13.5, ring_height), speed) == 0.0
  expect line.step(Point(13.6, ring_height), speed) < 0.0
  expect (line.steps_since_snatch is not none) == snatches
}
