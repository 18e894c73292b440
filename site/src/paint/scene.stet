// Paints one frame, from the back to the front.
import ../model/harbor { Harbor }
import ./boats
import ./ground
import ./layer { Layer }
import ./life
import ./moorings
import ./pen { Pen }
import ./quayside
import ./sky
import ./staffs
import ./town
import ./water

// The parts that stay still, for a canvas that's `width` pixels wide.
pub type Scenery { pub readonly width: Int, town: Layer, quays: Layer }

pub fn Scenery.new(width: Int) -> Scenery {
  Scenery {
    width,
    town: Layer(width, 14.0, town.paint_town),
    quays: Layer(width, 9.0, ground.paint_quays),
  }
}

pub fn paint(pen: Pen, scenery: Scenery, harbor: Harbor) {
  sky.paint_sky(pen, harbor)
  scenery.town.stamp(pen)
  sky.paint_gulls(pen, harbor)
  quayside.paint_quayside(pen, harbor)
  moorings.paint_posts(pen)
  staffs.paint_staffs(pen)
  for boat in harbor.boats { boats.paint_boat(pen, boat, harbor.wind, harbor.seconds()) }

  // A line that went behind another boat would seem to be hers.
  for boat in harbor.boats { moorings.paint_lines(pen, harbor.basin, boat) }
  sky.paint_streaks(pen, harbor)
  life.paint_weed(pen, harbor)
  life.paint_crabs(pen, harbor)
  water.paint_water(pen, harbor)
  life.paint_specks(pen, harbor.basin)
  life.paint_fish(pen, harbor)
  ground.paint_mud(pen, harbor.basin)
  scenery.quays.stamp(pen)
}
