// What's drawn over the harbor to explain it: the pools' levels, the spade and the gust.
import ../model/gust { Gust }
import ../model/pools { Pool }
import ../model/basin { Basin }
import ../model/spade
import ../model/units { Point, column_middle, meters }
import ./pen { Pen }
import ./tag_places { tag_height, tag_width }

pub fn paint_pool_tags(pen: Pen, basin: Basin, pools: [Pool]) {
  places = tag_places.find(basin, pools)

  // The pointers go first, since a long one passes behind its neighbor's tag.
  for place in places {
    (x, y) = (meters(place.x), meters(place.y))
    tip = max(meters(place.bottom) - 0.3, 1.3)
    base = if tip > y { y + 0.4 } else { y - 0.4 }
    pen.shape("#17394b", [(x - 0.25, base), (x, tip), (x + 0.25, base)])
  }

  for i, place in places {
    (x, y, reach) = (meters(place.x), meters(place.y), meters(tag_width - tag_height) / 2.0)
    pen.line("#17394b", meters(tag_height), [(x - reach, y), (x + reach, y)])
    pen.write("#c9f5ee", "Pool, {pools[i].level_text()}", Point(x, y - 0.02), 0.46)
  }
}

// Dots show where the mud would go if the spade were pressed here.
pub fn paint_spade(pen: Pen, plan: [Int], tip: Point) {
  for column, bed in spade.shaped(plan, tip) {
    if bed != plan[column] {
      pen.disc("#fff3d0", column_middle(column), meters(bed), 0.055)
    }
  }

  pen.placed(tip, -0.45, 1.0, () => {
    pen.line("#17394b", 0.24, [(0.0, 0.7), (0.0, 1.9), (-0.22, 1.9), (0.22, 1.9)])
    pen.line("#f2b02e", 0.13, [(0.0, 0.7), (0.0, 1.9), (-0.22, 1.9), (0.22, 1.9)])
    blade = [(0.0, 0.0), (0.3, 0.3), (0.3, 0.8), (-0.3, 0.8), (-0.3, 0.3), (0.0, 0.0)]
    pen.shape("#eef3f5", blade)
    pen.line("#17394b", 0.06, blade)
  })
}

pub fn paint_gust(pen: Pen, gust: Gust) {
  (x, y) = (gust.tip.x, gust.tip.y)
  back = -0.7 * (gust.wind() * 8.0).clamp(-1.0, 1.0)
  arrow = [(gust.tail_x, y), (x, y), (x + back, y + back), (x, y), (x + back, y - back)]
  width = 0.12 + 0.16 * gust.wind().abs()
  pen.line("rgb(23 57 75 / 0.3)", width + 0.14, arrow)
  pen.line("white", width, arrow)
  pen.disc("white", gust.tail_x, y, 0.3)
}
