// Places things that drift with the water. Water never overtakes other water here, so a thing that
// always has the same share of it to the west moves just as the water does, and needs no state.
import ./basin { Basin }
import ./units { column_width }

// Where `count` things are, if they're spread evenly through the water.
pub fn places(basin: Basin, count: Int) -> List<F64> {
  spacing = F64(basin.depths.sum()) / F64(count)
  var found = List<F64>(), to_next = spacing / 2.0
  for column, depth in basin.depths {
    while to_next < F64(depth) {
      found.push((F64(column) + to_next / F64(depth)) * column_width)
      to_next += spacing
    }

    to_next -= F64(depth)
  }

  found
}

test "drifters keep to the water, and are closer together where it's deep" {
  beds = List.filled_by(240, column => [0, 900, 200, 200].get(column) else 900)
  expect places(Basin(beds, 400), 4).map(x => x.to_fixed(2)) == ["0.05", "0.15", "0.50", "0.70"]
  expect places(Basin(beds, 0), 4).is_empty()
}
