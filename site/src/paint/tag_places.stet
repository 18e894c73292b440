// Finds a place in the picture for each pool's tag. Lengths are in millimeters.
import ../model/basin { Basin }
import ../model/pools { Pool }
import ../model/units { column_mm }

pub const tag_width = 3650
pub const tag_height = 850

// Any lower, and a tag would be cut off by the picture's edge.
const lowest = 600
const row_height = 1150

// The middle of a tag, and the height of the pool's bottom, which it points up at.
pub data Place { x: Int, y: Int, bottom: Int }

// A tag goes in the mud, under the deepest part of its pool.
pub fn find(basin: Basin, pools: [Pool]) -> List<Place> {
  claim result.size == pools.size
  claim every i, place in result {
    pools[i].west * 200 < place.x < pools[i].east * 200 and place.y > tag_height / 2
  }

  // No tag covers any of another.
  claim every later in 0..result.size {
    every earlier in 0..later {
      (result[earlier].x - result[later].x).abs() >= tag_width
        or (result[earlier].y - result[later].y).abs() >= tag_height
    }
  }

  var places = List<Place>()
  for pool in pools {
    column = deepest_column(basin, pool)
    (x, bottom) = (column * column_mm + column_mm / 2, basin.beds[column])
    places.push(Place { x, y: free_height(places, x, max(bottom - 1000, lowest)), bottom })
  }

  places
}

// A crowded tag goes further down, or else up if the mud is too thin.
fn free_height(taken: [Place], x: Int, wanted: Int) -> Int {
  var y = wanted
  while y >= lowest {
    if is_free(taken, x, y) { return y }
    y -= row_height
  }

  y = wanted
  while not is_free(taken, x, y) { y += row_height }
  y
}

fn is_free(taken: [Place], x: Int, y: Int) -> Bool {
  taken.all(other => (other.x - x).abs() >= tag_width or (other.y - y).abs() >= tag_height)
}

fn deepest_column(basin: Basin, pool: Pool) -> Int {
  var deepest: Int = pool.west
  for column in pool.west..pool.east {
    if basin.beds[column] < basin.beds[deepest] { deepest = column }
  }

  deepest
}

test "crowded tags step down while there's mud to do it in, and otherwise up" {
  (bed, heights) = each((7000, [6000, 4850, 6000]), (500, [600, 1750, 600]))
  pools =
    [50, 60, 70].map(west => Pool { west, east: west + 10, water_to_west: 0, water: 0, level: 0 })
  expect find(Basin(List.filled(240, bed), 0), pools).map(place => place.y) == heights
}
