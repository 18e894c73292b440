// Paints one frame, from the back to the front.
import ../model/harbor { Harbor }
import ./boats
import ./ground
import ./life
import ./moorings
import ./pen { Pen }
import ./quayside
import ./sky
import ./town
import ./water

pub fn paint(pen: Pen, harbor: Harbor) {
  sky.paint_sky(pen, harbor)
  town.paint_town(pen)
  sky.paint_gulls(pen, harbor)
  quayside.paint_quayside(pen, harbor)
  moorings.paint_posts(pen)
  for boat in harbor.boats {
    boats.paint_boat(pen, boat, harbor.wind, harbor.seconds())
    moorings.paint_lines(pen, harbor.basin, boat)
  }

  sky.paint_streaks(pen, harbor)
  life.paint_weed(pen, harbor)
  life.paint_crabs(pen, harbor)
  water.paint_water(pen, harbor)
  life.paint_specks(pen, harbor.basin)
  life.paint_fish(pen, harbor)
  ground.paint_mud(pen, harbor.basin)
  ground.paint_quays(pen)
}
