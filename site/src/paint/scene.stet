// Paints one frame, from the back to the front.
import ../model/harbor { Harbor }
import ../model/units { harbor_width }
import ./boats
import ./ground
import ./moorings
import ./pen { Pen, rectangle }
import ./water

pub fn paint(pen: Pen, harbor: Harbor) {
  pen.shade(
    ["#fde6c0", "#cfe6e4", "#8cc3e0"],
    9.0,
    pen.top,
    rectangle(0.0, 0.0, harbor_width, pen.top),
  )
  moorings.paint_posts(pen)
  for boat in harbor.boats {
    boats.paint_boat(pen, boat, harbor.wind, harbor.seconds())
    moorings.paint_lines(pen, harbor.basin, boat)
  }

  water.paint_water(pen, harbor)
  ground.paint_mud(pen, harbor.basin)
  ground.paint_quays(pen)
}
