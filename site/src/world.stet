// The harbor that's on the page, its clock, and the plan of its bottom.
import extra/undo
import ./model/gauge { Gauge, steps_per_reading }
import ./model/harbor { Harbor }
import ./model/layouts { Layout }
import ./model/pools { Pool, find }
import ./model/spade
import ./model/units { Point, step_seconds }

pub var layout = Layout.old_harbor
pub var harbor = Harbor(@layout)
pub var gauge = Gauge(@harbor.basin)
pub live cut_off_pools: List<Pool> = find(@harbor.basin)

// The spade and Undo change the plan at once, and the mud follows at its own pace.
pub var plan = @layout.basin().beds
pub var history = undo.History<List<Int>>.new(max_steps: 200)

// The time that has passed and is too short for another step.
var spare_seconds = 0.0

pub fn start_over(chosen: Layout) {
  @layout = chosen
  @harbor = Harbor(chosen)
  @gauge = Gauge(@harbor.basin)
  @plan = chosen.basin().beds
  @history.clear()
}

pub fn advance(seconds: F64, wind: F64) {
  @spare_seconds += seconds
  while @spare_seconds >= step_seconds {
    @spare_seconds -= step_seconds
    @harbor.shift_mud(@plan)
    @harbor.step(wind)
    if @harbor.steps % steps_per_reading == 0 { @gauge.record(@harbor) }
  }
}

// Undo takes back everything from here to the next stroke.
pub fn begin_stroke(at: Point) {
  @history.record(@plan)
  continue_stroke(at, at)
}

pub fn continue_stroke(from: Point, to: Point) { spade.stroke(edit @plan, from, to) }

pub fn undo_stroke() { @history.undo(edit @plan) }
