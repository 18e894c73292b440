import ../model/basin { Basin }
import ../model/boat { Boat }
import ../model/hull { cleats }
import ../model/mooring { Line, posts, ring_height }
import ../model/units { Point, column_at, gravity, meters, mix, step_seconds }
import ./pen { Pen, scatter }

const spray_seconds = 0.8

pub fn paint_posts(pen: Pen) {
  for post in posts {
    x = meters(post) - 0.2
    pen.box("#5c4331", x, 0.0, 0.4, ring_height + 0.6)
    pen.box("#7d5c40", x, 0.0, 0.14, ring_height + 0.6)
    pen.box("rgb(35 60 40 / 0.55)", x, 0.0, 0.4, 6.2)
    pen.box("#fbf3df", x - 0.04, ring_height + 0.45, 0.48, 0.25)
    pen.box("#e6c88f", x - 0.04, ring_height - 0.1, 0.48, 0.2)
  }
}

pub fn paint_lines(pen: Pen, basin: Basin, boat: Boat) {
  mooring = boat.mooring else return
  (west, east) = cleats(boat.footing)
  paint_line(pen, basin, mooring.west_line, west)
  paint_line(pen, basin, mooring.east_line, east)
}

// A slack line hangs in a parabola, as far as the mud. One that has just snatched quivers.
fn paint_line(pen: Pen, basin: Basin, line: Line, cleat: Point) {
  span = line.ring.distance_to(cleat)
  sag = (3.0 / 8.0 * span * max(line.length - span, 0.0)).sqrt()
  seconds_since_snatch = line.steps_since_snatch.map(steps => F64(steps) * step_seconds)
  quiver = seconds_since_snatch.map(age => 0.22 * (-5.0 * age).exp() * (age * 55.0).sin()) else 0.0
  rope = List.filled_by(15, i => {
    along = F64(i) / 14.0
    x = mix(line.ring.x, cleat.x, along)
    straight = mix(line.ring.y, cleat.y, along)
    floor = min(meters(basin.beds[column_at(x)]) + 0.05, straight)
    (x, max(straight - 4.0 * (sag + quiver) * along * (1.0 - along), floor))
  })

  pen.line("#5a4024", 0.12, rope)
  pen.line(if line.is_taut { "#fff6dc" } else { "#e6c88f" }, 0.065, rope)
  pen.disc("#33393f", line.ring.x, line.ring.y, 0.11)
  if seconds_since_snatch is some(age) and age < spray_seconds {
    paint_spray(pen, line.ring, cleat, age)
  }
}

// A snatch wrings the water out of a rope.
fn paint_spray(pen: Pen, ring: Point, cleat: Point, age: F64) {
  color = "rgb(255 255 255 / {1.0 - (age / spray_seconds).powi(2)})"
  for drop in 0..16 {
    along = scatter(drop, 1)
    x = mix(ring.x, cleat.x, along) + (scatter(drop, 2) - 0.5) * age
    rise = (1.5 + 2.8 * scatter(drop, 3)) * age - gravity / 2.0 * age * age
    pen.disc(color, x, mix(ring.y, cleat.y, along) + rise, 0.04 + 0.05 * scatter(drop, 4))
  }
}
