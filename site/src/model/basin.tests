// A basin with any bed and any depth in each column, whether or not the water could rest so.
pub fn basin_of(bed: fn(Int) -> Int, depth: fn(Int) -> Int) -> Basin {
  Basin { beds: List.filled_by(column_count, bed), depths: List.filled_by(column_count, depth) }
}

// A level bed with a bank in column 10.
fn banked(bank: Int, level: Int) -> Basin {
  Basin(List.filled_by(column_count, column => if column == 10 { bank } else { 0 }), level)
}

fn across(gap: Gap, units: Int) -> List<Int> {
  List.filled_by(column_count + 1, other => if other == gap { units } else { 0 })
}

test "water crosses a gap in either direction" {
  var basin = banked(0, 100)
  basin.flow(across(1, 30))
  expect basin.depths[..3] == [70, 130, 100]
  basin.flow(across(2, -45))
  expect basin.depths[..3] == [70, 175, 55]
}

test "a column that's asked for water on both sides gives no more than it has" {
  var basin = banked(0, 100), wanted = across(1, -80)
  wanted[2] = 80
  basin.flow(wanted)
  expect basin.depths[..3] == [180, 0, 120]
}

test "nothing crosses an end wall, or a bank that the water only just reaches" {
  var basin = banked(100, 100)
  basin.flow(across(each(0, 10, 11, column_count), each(-50, 50)))
  expect basin == banked(100, 100)
}

test "only the water above a bank spills over it" {
  var basin = banked(90, 100)
  basin.flow(across(10, 50))
  expect basin.depths[9..12] == [90, 20, 100]
}

test "raising the bed lifts the water on it" {
  var basin = banked(0, 100)
  basin.reshape(banked(500, 0).beds)
  expect basin.surface(10) == 600 and basin.surface(11) == 100
}
