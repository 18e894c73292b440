// The heights that the gauge's chart shows. It has seven marks, and half a step to spare at each
// end.

// Both are in meters.
pub data Scale { lowest_mark: Int, step: Int }

const usual = Scale { lowest_mark: 3, step: 1 }

// From the top down.
pub fn Scale.marks(self) -> List<Int> { List.filled_by(7, row => @lowest_mark + (6 - row) * @step) }

pub fn Scale.top_cm(self) -> Int { 100 * @lowest_mark + 650 * @step }

pub fn Scale.height_cm(self) -> Int { 700 * @step }

// The levels are in millimeters.
pub fn fitting(levels: [Int]) -> Scale {
  // No level is off the chart.
  claim every level in levels {
    10 * (result.top_cm() - result.height_cm()) <= level <= 10 * result.top_cm()
  }

  // Ordinary tides don't move the marks.
  claim if every level in levels { 2500 <= level <= 9500 } { result == usual }

  low = levels.min() else return usual
  high = levels.max() else return usual
  if 2500 <= low and high <= 9500 { return usual }
  lowest_mark = low.floor_div(1000)
  Scale { lowest_mark, step: (high - 1000 * lowest_mark) / 6500 + 1 }
}
