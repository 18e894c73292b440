// A hull that's two meters long, and draws half a meter.
const wedge: List<Offset> = [
  Offset { x: -1000, y: 0 },
  Offset { x: 0, y: -500 },
  Offset { x: 1000, y: 0 },
]

test "a hull floats until the water is shallower than its draft" {
  (level, y, is_aground) =
    each((3000, 3000, false), (1500, 1500, false), (1499, 1500, true), (0, 1500, true))
  footing = footing_at(Basin(List.filled(column_count, 1000), level), 5000, wedge)
  expect footing.y == y and footing.is_aground == is_aground
}

test "a bank under one end grounds a hull that has deep water under its keel" {
  basin = Basin(List.filled_by(column_count, column => if column >= 29 { 3200 } else { 0 }), 3000)
  footing = footing_at(basin, 5000, wedge)

  // The bank's edge is 10 cm in from the end, where the hull is 5 cm down.
  expect footing.y == 3250 and footing.is_aground
}

test "the bed runs straight between the middles of the columns" {
  basin = Basin(List.filled_by(column_count, column => column * 10), 0)
  expect [-50, 100, 200, 300, 47_900, 50_000].map(x => bed_at(basin, x))
    == [0, 0, 5, 10, 2390, 2390]
}
