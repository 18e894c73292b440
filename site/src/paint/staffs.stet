// The tide gauge's two staffs. Each has the color that style.css gives its line on the chart.
import ../model/gauge { east_staff, west_staff }
import ./pen { Pen }

// A staff reaches as high as the chart's usual scale, and has a mark at each meter.
const top_mark = 9

pub fn paint_staffs(pen: Pen) {
  paint_staff(pen, "#b34a2e", west_staff)
  paint_staff(pen, "#14657f", east_staff)
}

fn paint_staff(pen: Pen, color: Str, x: F64) {
  pen.box("#fbf3df", x - 0.16, 0.0, 0.32, F64(top_mark) + 0.4)
  pen.box(color, x - 0.11, 0.0, 0.22, F64(top_mark) + 0.35)
  for height in 1..=top_mark { pen.box("#fbf3df", x - 0.11, F64(height) - 0.04, 0.22, 0.08) }
}
