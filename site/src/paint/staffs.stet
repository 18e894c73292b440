// The tide gauge's two staffs. Each has the color that style.css gives its line on the chart.
import ../model/gauge { east_staff, west_staff }
import ./pen { Pen }

// Each is tall enough to show above the boat that starts in front of it, and is marked in meters.
pub fn paint_staffs(pen: Pen) {
  paint_staff(pen, "#b34a2e", west_staff, 12)
  paint_staff(pen, "#14657f", east_staff, 10)
}

fn paint_staff(pen: Pen, color: Str, x: F64, top_mark: Int) {
  pen.box("#fbf3df", x - 0.16, 0.0, 0.32, F64(top_mark) + 0.4)
  pen.box(color, x - 0.11, 0.0, 0.22, F64(top_mark) + 0.35)
  for height in 1..=top_mark { pen.box("#fbf3df", x - 0.11, F64(height) - 0.04, 0.22, 0.08) }
}
