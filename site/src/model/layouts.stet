// The harbors that one can start from. They share their quays, and differ in the mud between them.
import ./basin { Basin, column_count }
import ./units { column_middle, column_width, harbor_width, millimeters, mix, ramp }

pub const still_level = 6.0
pub const quay_height = 8.4
pub const quay_columns = 20
pub const quay_width = F64(quay_columns) * column_width

pub table Layout | title: Str {
  old_harbor     | "Old Harbor"
  bar            | "The Bar"
  saltings       | "The Saltings"
  deep_dock      | "Deep Dock"
}

// The height of the mud every two meters, from one quay to the other. A bottom that's close to a
// parabola rocks the longest, since no wave breaks on it.
table soundings(layout: Layout) -> List<F64> {
  :old_harbor => [
    5.5, 5.2, 5.3, 6.85, 5.7, 4.7, 3.9, 3.2, 2.7, 2.3, 2.1,
    2.0, 2.0, 2.2, 2.5, 2.9, 3.5, 4.2, 5.0, 5.9, 6.9,
  ]
  :bar        => [
    6.4, 5.0, 3.7, 2.9, 2.5, 2.6, 3.2, 4.6, 6.3, 5.7, 3.8,
    2.8, 2.3, 2.0, 2.0, 2.3, 2.9, 3.6, 4.5, 5.5, 6.6,
  ]
  :saltings   => [
    5.6, 5.2, 5.2, 6.0, 5.2, 4.4, 4.3, 4.6, 5.7, 4.9, 4.1,
    3.8, 3.6, 3.0, 2.2, 1.6, 1.4, 1.4, 1.6, 2.0, 2.6,
  ]
  :deep_dock  => List.filled(21, 1.5)
}

pub fn Layout.basin(self) -> Basin {
  heights = soundings(self)
  beds = List.filled_by(column_count, column => quay_top(column) else mud_top(heights, column))
  Basin(beds, millimeters(still_level))
}

pub fn is_quay(column: Int) -> Bool { quay_top(column) is not none }

// A quay slopes a little toward its edge, so that a flood drains off it.
fn quay_top(column: Int) -> Int? {
  from_edge = quay_columns - 1 - min(column, column_count - 1 - column)
  if from_edge < 0 { none } else { millimeters(quay_height) + 8 * from_edge }
}

// An average over the nearby columns rounds off the corners between the soundings.
fn mud_top(heights: [F64], column: Int) -> Int {
  var total = 0.0
  for near in column - 4..=column + 4 {
    place = ramp(column_middle(near), quay_width, harbor_width - quay_width) * F64(heights.size - 1)
    west = place.floor().to_int_clamped(0, heights.size - 2)
    total += mix(heights[west], heights[west + 1], place - F64(west))
  }

  millimeters(total / 9.0)
}
