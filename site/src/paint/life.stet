// The weed, specks, fish and crabs, which show how the water is moving and where it has gone.
import ../model/basin { Basin }
import ../model/drifters
import ../model/footing { bed_at, surface_at }
import ../model/harbor { Harbor }
import ../model/units { Point, meters, millimeters, mix, ramp }
import ./pen { Corner, Pen, scatter }

pub fn paint_weed(pen: Pen, harbor: Harbor) {
  for blade in 0..66 {
    tuft = blade / 3
    x = 4.6 + 1.75 * F64(tuft) + 1.3 * scatter(tuft, 1) + 0.13 * F64(blade % 3)
    color = if blade % 2 == 0 { "#2f6b3c" } else { "#6a9a3e" }
    pen.line(
      color,
      0.1,
      blade_of_weed(harbor, x, 0.45 + 0.9 * scatter(blade, 2) * scatter(tuft, 3)),
    )
  }
}

// A blade bends with the current, and lies down as the water leaves it.
fn blade_of_weed(harbor: Harbor, root: F64, length: F64) -> List<Corner> {
  (bed, depth) = sounding(harbor.basin, root)
  sway = 1.3 * harbor.currents.speed_at(root).tanh() + 0.3 * (harbor.seconds() + root * 9.0).sin()
  lean = mix(4.0, sway, ramp(depth, 0.0, length))
  var blade: List<Corner> = [(root, bed)], x = root, y = bed
  for joint in 1..=5 {
    angle = min(lean * F64(joint + 1) / 6.0, 2.0)
    x += length / 5.0 * angle.sin()
    y = max(y + length / 5.0 * angle.cos(), sounding(harbor.basin, x).0 + 0.04)
    blade.push((x, y))
  }

  blade
}

pub fn paint_specks(pen: Pen, basin: Basin) {
  for speck, x in drifters.places(basin, 90) {
    (bed, depth) = sounding(basin, x)
    y = bed + depth * mix(0.05, 0.9, scatter(speck, 1))
    pen.disc("rgb(220 255 250 / 0.35)", x, y, 0.025 + 0.03 * scatter(speck, 2))
  }
}

pub fn paint_fish(pen: Pen, harbor: Harbor) {
  for fish, home in drifters.places(harbor.basin, 13) {
    time = harbor.seconds() * (0.3 + 0.2 * scatter(fish, 1)) + 9.0 * scatter(fish, 2)
    x = home + 0.8 * time.sin() * ramp(sounding(harbor.basin, home).1, 0.0, 2.5)
    (bed, depth) = sounding(harbor.basin, x)
    wag = 0.04 * (time * 22.0).sin()
    color = if fish % 4 == 0 { "rgb(255 190 120 / 0.85)" } else { "rgb(190 235 235 / 0.6)" }
    place = Point(x, bed + 0.08 + depth * mix(0.15, 0.5, scatter(fish, 3)))
    pen.placed(place, 0.0, (time.cos() * 5.0).tanh(), () => {
      pen.oval(color, 0.0, 0.0, 0.25, 0.1)
      pen.shape(color, [(-0.23, 0.0), (-0.42 + wag, 0.12), (-0.42 + wag, -0.12)])
      pen.disc("#17394b", 0.14, 0.02, 0.025)
    })
  }
}

// Crabs climb out of the mud wherever it's bare.
pub fn paint_crabs(pen: Pen, harbor: Harbor) {
  for crab in 0..11 {
    time = harbor.seconds() + 20.0 * scatter(crab, 1)
    x = 5.2 + 3.72 * F64(crab) + 0.45 * (time * 0.9).sin()
    (bed, depth) = sounding(harbor.basin, x)
    if depth >= 0.25 { continue }
    slope = (sounding(harbor.basin, x + 0.2).0 - sounding(harbor.basin, x - 0.2).0) / 0.4
    for side in [-1.0, 1.0] {
      pen.placed(
        Point(x, bed - 2.0 * depth),
        slope.atan(),
        side,
        () => paint_half_crab(pen, time + side),
      )
    }
  }
}

fn paint_half_crab(pen: Pen, time: F64) {
  shell = "#e0502f"
  claw = 0.38 + 0.06 * (time * 5.0).sin()
  pen.oval(shell, 0.0, 0.17, 0.2, 0.12)
  pen.line(shell, 0.04, [(0.1, 0.14), (0.27, 0.14), (0.31 + 0.04 * (time * 14.0).sin(), 0.0)])
  pen.line(shell, 0.04, [(0.15, 0.2), (0.28, claw)])
  pen.disc(shell, 0.28, claw, 0.07)
  pen.disc("#17394b", 0.07, 0.31, 0.035)
}

// The bed's height and the water's depth.
fn sounding(basin: Basin, x: F64) -> (F64, F64) {
  bed = bed_at(basin, millimeters(x))
  (meters(bed), meters(surface_at(basin, millimeters(x)) - bed))
}
