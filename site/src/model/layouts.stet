// The harbors that one can start from. They share their quays, and differ in the mud between them.
import math { pi }
import ./basin { Basin, column_count }
import ./units { column_middle, column_width, millimeters, mix, ramp }

pub const still_level = 6.0
pub const quay_height = 8.4
pub const quay_columns = 20
pub const quay_width = F64(quay_columns) * column_width

pub table Layout | title: Str {
  old_harbor     | "Old Harbor"
  bar            | "The Bar"
  saltings       | "The Saltings"
  deep_dock      | "Deep Dock"
}

// The mud's crests and hollows, as (x, height), from one quay to the other.
fn Layout.soundings(self) -> List<(F64, F64)> {
  match self {
    :old_harbor => [
      (4.0, 5.3), (7.2, 4.5), (11.8, 5.75), (17.0, 4.3), (26.5, 1.2), (37.0, 4.9), (44.0, 6.3),
    ]
    :bar => [(4.0, 5.6), (15.0, 2.2), (22.4, 6.15), (29.5, 2.0), (44.0, 5.8)]
    :saltings => [
      (4.0, 6.3), (7.6, 5.4), (11.8, 6.5), (16.6, 4.2), (21.6, 5.5), (30.0, 1.4), (44.0, 2.4),
    ]
    :deep_dock => [(4.0, 1.5), (44.0, 1.5)]
  }
}

pub fn Layout.basin(self) -> Basin {
  soundings = @soundings()
  beds = List.filled_by(column_count, column => {
    quay_top(column) else millimeters(mud_height(soundings, column_middle(column)))
  })

  Basin(beds, millimeters(still_level))
}

pub fn is_quay(column: Int) -> Bool { quay_top(column) is not none }

// A quay slopes a little toward its edge, so that a flood drains off it.
fn quay_top(column: Int) -> Int? {
  from_edge = quay_columns - 1 - min(column, column_count - 1 - column)
  if from_edge < 0 { none } else { millimeters(quay_height) + 8 * from_edge }
}

fn mud_height(soundings: [(F64, F64)], x: F64) -> F64 {
  next = soundings.partition_point(sounding => sounding.0 < x)
  (west, east) = (soundings[next - 1], soundings[next])
  mix(west.1, east.1, (1.0 - (pi * ramp(x, west.0, east.0)).cos()) / 2.0)
}
