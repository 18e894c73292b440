import ../model/units { Point }
import ./pen { Corner, Pen }

// A pennant hangs from `hoist` in a calm, and streams out as the wind rises.
pub fn paint_pennant(pen: Pen, color: Str, hoist: Point, length: F64, wind: F64, seconds: F64) {
  lift = 1.5 * (wind * 4.0 + 0.3).tanh()
  (across, down) = (lift.sin(), lift.cos())
  var upper = List<Corner>(), lower = List<Corner>()
  for i in 0..=8 {
    along = F64(i) / 8.0
    flutter =
      0.1 * wind * (along * 7.0 - seconds * 15.0).sin() + 0.03 * (along * 4.0 - seconds * 2.0).sin()
    x = hoist.x + length * along * (across + flutter * down)
    y = hoist.y + length * along * (flutter * across - down)
    upper.push((x, y))
    lower.push((x, y - 0.38 * length * (1.0 - along)))
  }

  pen.shape(color, upper + lower.reversed())
}
