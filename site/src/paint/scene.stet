// Paints one frame, from the back to the front.
import ../model/harbor { Harbor }
import ../model/units { harbor_width }
import ./ground
import ./pen { Pen, rectangle }
import ./water

pub fn paint(pen: Pen, harbor: Harbor) {
  pen.shade(
    ["#fde6c0", "#cfe6e4", "#8cc3e0"],
    9.0,
    pen.top,
    rectangle(0.0, 0.0, harbor_width, pen.top),
  )
  water.paint_water(pen, harbor)
  ground.paint_mud(pen, harbor.basin)
  ground.paint_quays(pen)
}
