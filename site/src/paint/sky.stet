// The sun, the clouds, the gulls and the streaks that show the wind.
import ../model/harbor { Harbor }
import ../model/units { Point, harbor_width, mix }
import ./pen { Corner, Pen, rectangle, scatter }

const horizon = 8.0

// A cloud is the top of a row of circles, each given as (middle, radius).
const puffs = [(-2.4, 0.6), (-1.4, 0.95), (-0.1, 1.45), (1.35, 1.0), (2.45, 0.55)]
const cloud_outline = List.filled_by(61, i => cloud_top(F64(i) / 10.0 - 3.0))

fn cloud_top(x: F64) -> Corner {
  heights = puffs.map(((middle, radius)) => max(radius.powi(2) - (x - middle).powi(2), 0.0).sqrt())
  (x, 0.85 * (heights.max() else 0.0))
}

pub fn paint_sky(pen: Pen, harbor: Harbor) {
  // A gale grays the sky.
  gray = harbor.wind.abs()
  low = "hsl(33 {mix(98.0, 60.0, gray)}% 85%)"
  middle = "hsl(175 {mix(36.0, 14.0, gray)}% {mix(86.0, 80.0, gray)}%)"
  high = "hsl(204 {mix(62.0, 32.0, gray)}% {mix(73.0, 66.0, gray)}%)"
  pen.shade(
    [low, middle, high],
    10.5,
    pen.top,
    rectangle(0.0, horizon, harbor_width, pen.top + 1.0),
  )
  for radius in [3.2, 2.3, 1.6] { pen.disc("rgb(255 246 214 / 0.22)", 38.5, 13.6, radius) }
  pen.disc("#fffbe6", 38.5, 13.6, 1.1)
  for cloud in 0..7 {
    paint_cloud(pen, cloud, harbor.wind_run * 7.0 + harbor.seconds() * 0.08)
  }
}

// Something that drifts off one side comes back on the other, `margin` meters out of sight.
fn wrapped(x: F64, margin: F64) -> F64 { x.floor_mod(harbor_width + 2.0 * margin) - margin }

fn paint_cloud(pen: Pen, cloud: Int, drift: F64) {
  size = 0.55 + 0.75 * scatter(cloud, 1)
  x = wrapped(F64(cloud) * 8.3 + drift * size, 5.0)
  y = mix(13.0, pen.top - 1.5, scatter(cloud, 1))
  facing = if cloud % 2 == 0 { 1.0 } else { -1.0 }
  outline = cloud_outline.map(((across, up)) => (x + facing * size * across, y + size * up))
  pen.shade(["rgb(255 240 228 / 0.7)", "rgb(255 255 255 / 0.85)"], y, y + size, outline)
}

pub fn paint_gulls(pen: Pen, harbor: Harbor) {
  for gull in 0..5 {
    time = harbor.seconds() + 40.0 * scatter(gull, 1)
    x = wrapped(52.0 * scatter(gull, 2) + 4.0 * (time * 0.21).sin() + harbor.wind_run * 3.0, 2.0)
    y = 12.0 + 3.0 * scatter(gull, 3) + (time * 0.37).sin()
    flap = 0.16 * (time * 5.0).sin()
    wing = [(0.0, 0.0), (0.2, 0.14 + flap * 0.4), (0.48, 0.06 + flap)]
    for side in [-1.0, 1.0] {
      pen.placed(Point(x, y), 0.4 * harbor.wind, side, () => pen.line("#4f6675", 0.06, wing))
    }
  }
}

pub fn paint_streaks(pen: Pen, harbor: Harbor) {
  if harbor.wind == 0.0 { return }
  for streak in 0..36 {
    head =
      wrapped(60.0 * scatter(streak, 1) + harbor.wind_run * (20.0 + 16.0 * scatter(streak, 2)), 6.0)
    y = mix(8.8, pen.top, scatter(streak, 3))
    path = List.filled_by(9, i => {
      x = head - harbor.wind * F64(i) * (0.25 + 0.4 * scatter(streak, 4))
      (x, y + 0.22 * (x * 0.5 + F64(streak)).sin())
    })

    pen.line(
      "rgb(255 255 255 / {0.7 * harbor.wind.abs().sqrt()})",
      0.03 + 0.05 * scatter(streak, 2),
      path,
    )
  }
}
