// The wind that a drag through the sky makes. It blows for as long as the drag is held.
import ./units { Point }

// A drag of this many meters makes a full gale.
const gale_drag = 10.0

pub data Gust { tail_x: F64, tip: Point }

pub fn Gust.new(start: Point) -> Gust { Gust { tail_x: start.x, tip: start } }

// The tail is towed behind a long drag, so that turning back eases the wind at once.
pub fn Gust.pull_to(edit self, tip: Point) {
  @tail_x = @tail_x.clamp(tip.x - gale_drag, tip.x + gale_drag)
  @tip = tip
}

pub fn Gust.wind(self) -> F64 { (@tip.x - @tail_x) / gale_drag }

pub fn describe(wind: F64) -> Text {
  knots = (wind.abs() * 40.0).round().to_int_clamped()
  if knots == 0 { return "Calm" }
  "{force_name(knots)}, {knots} kn {if wind > 0.0 { "→" } else { "←" }}"
}

table force_name(knots: Int) -> Str {
  0..=10  => "Light breeze"
  11..=21 => "Fresh breeze"
  22..=33 => "Strong wind"
  else    => "Gale"
}

test "a long drag makes no more than a gale, and turning back eases it at once" {
  var gust = Gust(Point(5.0, 12.0))
  expect describe(gust.wind()) == "Calm"
  gust.pull_to(Point(40.0, 12.0))
  expect describe(gust.wind()) == "Gale, 40 kn →"
  gust.pull_to(Point(35.0, 3.0))
  expect describe(gust.wind()) == "Fresh breeze, 20 kn →"
  gust.pull_to(Point(28.0, 3.0))
  expect describe(gust.wind()) == "Light breeze, 8 kn ←"
}
