// The harbor that's on the page, its clock, and the plan of its bottom.
import extra/undo
import ./model/gauge { Gauge, steps_per_reading }
import ./model/harbor { Harbor }
import ./model/layouts { Layout }
import ./model/spade
import ./model/units { Point, step_seconds }

pub var layout = Layout.old_harbor
pub var harbor = Harbor(@layout)
pub var gauge = Gauge(@harbor.basin)

// The spade and Undo change the plan at once, and the mud follows at its own pace.
pub var plan = @layout.basin().beds
pub var history = undo.History<List<Int>>.new(max_steps: 200)
var before_stroke: List<Int>? = none

// Anything that changes the harbor ends a pause, or it would seem to have done nothing.
pub var is_paused = false

// The time that has passed and is too short for another step.
var spare_seconds = 0.0

pub fn set_paused(pauses: Bool) { @is_paused = pauses }

// Undo can bring back the bottom from before a reset, but not that of another harbor.
pub fn start_over(chosen: Layout) {
  @history.change(edit @plan, it => it = chosen.basin().beds)
  if chosen != @layout { @history.clear() }
  @layout = chosen
  @harbor = Harbor(chosen)
  @gauge = Gauge(@harbor.basin)
  @is_paused = false
}

pub fn advance(seconds: F64, wind: F64) {
  if @is_paused { return }
  @spare_seconds += seconds
  while @spare_seconds >= step_seconds {
    @spare_seconds -= step_seconds
    @harbor.shift_mud(@plan)
    @harbor.step(wind)
    if @harbor.steps % steps_per_reading == 0 { @gauge.record(@harbor) }
  }
}

pub fn begin_stroke(at: Point) {
  @is_paused = false
  @before_stroke = @plan
  continue_stroke(at, at)
}

// A stroke is one step for Undo, from the moment that it changes anything.
pub fn continue_stroke(from: Point, to: Point) {
  spade.stroke(edit @plan, from, to)
  if @before_stroke is some(before) and before != @plan {
    @history.record(before)
    @before_stroke = none
  }
}

pub fn undo_stroke() {
  if @history.undo(edit @plan) { @is_paused = false }
}
