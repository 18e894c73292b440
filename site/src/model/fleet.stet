// The four boats' shapes and berths.
import ./units { Point, mix, ramp }

pub const rail_width = 0.13

// `berth` is where a boat's middle lies at first. `facing` is 1 if its bow is to the east, and -1
// if it's to the west. `windage` is how hard a gale pushes it, in m/s².
pub table Vessel | title: Str | berth: F64 | facing: F64 | windage: F64 {
  dinghy         | "Pip"      | 6.9        | 1.0         | 1.6
  sloop          | "Curlew"   | 15.4       | 1.0         | 1.0
  trawler        | "Marigold" | 26.9       | 1.0         | 0.8
  launch         | "Dunlin"   | 38.6       | -1.0        | 1.2
}

// The hull from the top of the stern, along the keel, to the top of the bow. It's in meters from
// the middle of the waterline, with the bow to the east. The picture and the mud use the same one.
pub table outline(vessel: Vessel) -> List<(F64, F64)> {
  :dinghy  => [
    (-1.3, 0.45), (-1.2, -0.1), (-0.7, -0.28), (0.2, -0.32), (0.8, -0.2), (1.15, 0.1), (1.35, 0.6),
  ]
  :sloop   => [
    (-2.7, 0.65), (-2.45, 0.1), (-1.5, -0.35), (-1.25, -1.3), (-0.6, -1.3), (0.2, -0.7),
    (1.3, -0.42), (2.1, 0.05), (2.75, 0.9),
  ]
  :trawler => [
    (-3.5, 1.0), (-3.35, 0.0), (-2.7, -0.6), (-2.4, -1.45), (-0.8, -1.4), (1.8, -1.0),
    (2.7, -0.6), (3.2, 0.3), (3.55, 1.65),
  ]
  :launch  => [
    (-2.3, 0.65), (-2.2, -0.15), (-1.5, -0.4), (-1.3, -0.8), (-0.4, -0.75), (1.1, -0.45),
    (1.9, 0.05), (2.35, 0.95),
  ]
}

// The top of a hull from the bow to the stern, which dips between them.
pub fn sheer(vessel: Vessel) -> List<(F64, F64)> {
  corners = outline(vessel)
  (bow, stern) = (corners[corners.size - 1], corners[0])
  List.filled_by(11, i => {
    along = F64(i) / 10.0
    dip = 0.15 * (bow.0 - stern.0) * along * (1.0 - along)
    (mix(bow.0, stern.0, along), mix(bow.1, stern.1, along) - dip)
  })
}

// Whether a point, measured as the outline is, is on the hull or its rail.
pub fn Vessel.covers(self, point: Point) -> Bool {
  keel = height_at(outline(self), point.x) else return false
  top = height_at(sheer(self).reversed(), point.x) else return false
  keel <= point.y <= top + rail_width / 2.0
}

fn height_at(corners: [(F64, F64)], x: F64) -> F64? {
  for i in 1..corners.size {
    (aft, fore) = (corners[i - 1], corners[i])
    if aft.0 <= x <= fore.0 { return mix(aft.1, fore.1, ramp(x, aft.0, fore.0)) }
  }

  none
}

// The outline as it faces in the harbor, from its west end to its east end.
pub fn Vessel.hull(self) -> List<Point> {
  corners = outline(self).map(((x, y)) => Point(x * @facing, y))
  if @facing < 0.0 { corners.reversed() } else { corners }
}

test "a hull runs from west to east through every corner, and nowhere else" {
  vessel = each(Vessel.all)
  hull = vessel.hull()
  expect hull.size == outline(vessel).size
  for (along, up) in outline(vessel) {
    corner = Point(if vessel == :launch { -along } else { along }, up)
    expect hull.any(point => point.distance_to(corner) < 1e-9)
  }

  for i in 1..hull.size { expect hull[i - 1].x < hull[i].x }
}
