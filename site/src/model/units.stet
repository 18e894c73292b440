// The rules work in whole millimeters. The physics and the picture work in meters and seconds, with
// x running east from the basin's west wall and y running up from its floor.
import ./basin { Column, column_count }

pub const column_mm = 200
pub const column_width = meters(column_mm)
pub const harbor_width = meters(column_count * column_mm)
pub const gravity = 9.81

// The length of one step. A wave mustn't cross a whole column in that time.
pub const steps_per_second = 120
pub const step_seconds = 1.0 / F64(steps_per_second)

pub data Point { x: F64, y: F64 }

pub fn Point.new(x: F64, y: F64) -> Point { Point { x, y } }

pub fn Point.distance_to(self, other: Point) -> F64 { (@x - other.x).hypot(@y - other.y) }

pub fn meters(mm: Int) -> F64 { F64(mm) / 1000.0 }

pub fn millimeters(length: F64) -> Int {
  (length * 1000.0).round().to_int() else panic("a length isn't a finite number")
}

pub fn column_middle(column: Int) -> F64 { (F64(column) + 0.5) * column_width }

// The nearest column, even to a place outside the basin.
pub fn column_at(x: F64) -> Column {
  (x / column_width).floor().to_int_clamped(0, column_count - 1)
}

pub fn mix(from: F64, to: F64, share: F64) -> F64 { from + (to - from) * share }

// How far `value` has got from `start` to `end`, from 0 to 1.
pub fn ramp(value: F64, start: F64, end: F64) -> F64 {
  ((value - start) / (end - start)).clamp(0.0, 1.0)
}
