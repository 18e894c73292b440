// The harbor that's being played, with its gauge, its clock and the plan of its bottom.
import extra/undo
import ./gauge { Gauge, steps_per_reading }
import ./harbor { Harbor }
import ./layouts { Layout }
import ./spade
import ./units { Point, step_seconds }

pub type Session {
  pub readonly layout: Layout,
  pub readonly harbor: Harbor,
  pub readonly gauge: Gauge,
  // The spade and Undo change the plan at once, and the mud follows at its own pace.
  pub readonly plan: List<Int>,
  pub readonly history: undo.History<List<Int>>,
  before_stroke: List<Int>? = none,
  // Anything that changes the harbor ends a pause, or it would seem to have done nothing.
  pub is_paused: Bool = false,
  // The time that has passed and is too short for another step.
  spare_seconds: F64 = 0.0,
}

pub fn Session.new(layout: Layout) -> Session {
  harbor = Harbor(layout)
  Session {
    layout,
    gauge: Gauge(harbor.basin),
    plan: harbor.basin.beds,
    harbor,
    history: undo.History<List<Int>>.new(max_steps: 200),
  }
}

// Undo can bring back the bottom from before a reset, but not that of another harbor.
pub fn Session.start_over(edit self, chosen: Layout) {
  @history.change(edit @plan, it => it = chosen.basin().beds)
  if chosen != @layout { @history.clear() }
  @layout = chosen
  @harbor = Harbor(chosen)
  @gauge = Gauge(@harbor.basin)
  @is_paused = false
}

pub fn Session.advance(edit self, seconds: F64, wind: F64) {
  if @is_paused { return }
  @spare_seconds += seconds
  while @spare_seconds >= step_seconds {
    @spare_seconds -= step_seconds
    @harbor.shift_mud(@plan)
    @harbor.step(wind)
    if @harbor.steps % steps_per_reading == 0 { @gauge.record(@harbor) }
  }
}

pub fn Session.begin_stroke(edit self, at: Point) {
  @is_paused = false
  @before_stroke = @plan
  @continue_stroke(at, at)
}

// A stroke is one step for Undo, from the moment that it changes anything.
pub fn Session.continue_stroke(edit self, from: Point, to: Point) {
  spade.stroke(edit @plan, from, to)
  if @before_stroke is some(before) and before != @plan {
    @history.record(before)
    @before_stroke = none
  }
}

pub fn Session.undo_stroke(edit self) {
  if @history.undo(edit @plan) { @is_paused = false }
}
