// The harbor that's being played, with its gauge, its clock and the plan of its bottom.
import extra/undo
import ./gauge { Gauge, steps_per_reading }
import ./harbor { Harbor, follows_plan }
import ./layouts { Layout }
import ./spade
import ./units { Point, step_seconds }

pub type Session {
  pub readonly layout: Layout,
  pub readonly harbor: Harbor,
  pub readonly gauge: Gauge,
  // The spade and Undo change the plan at once, and the mud follows at its own pace.
  pub readonly plan: List<Int>,
  pub readonly history: undo.History<List<Int>>,
  before_stroke: List<Int>? = none,
  // Anything that changes the harbor ends a pause, or it would seem to have done nothing.
  pub is_paused: Bool = false,
  // The time that has passed and is too short for another step.
  spare_seconds: F64 = 0.0,
}
  // Whatever is done, there's just as much water as this harbor starts with.
  claim @harbor.basin.depths.sum() == @layout.basin().depths.sum()
  // The spade and Undo don't touch the water, the mud, the boats or the tags. Only time does.
  claim every method except [advance, start_over] {
    identical(@harbor, old @harbor) and @layout == old @layout
  }

// It's just as it is when the harbor is first chosen, and the mud has nowhere to go.
spec fn Session.is_fresh(self, layout: Layout) -> Bool {
  @layout == layout
    and @harbor.basin == layout.basin()
    and @harbor.wind == 0.0
    and @harbor.currents.are_still()
    and @plan == @harbor.basin.beds
    and @gauge.rhythm.period is none
    and not @is_paused
}

pub fn Session.new(layout: Layout) -> Session {
  claim result.is_fresh(layout)

  harbor = Harbor(layout)
  Session {
    layout,
    gauge: Gauge(harbor.basin),
    plan: harbor.basin.beds,
    harbor,
    history: undo.History<List<Int>>.new(max_steps: 200),
  }
}

// Undo can bring back the bottom from before a reset, but not that of another harbor.
pub fn Session.start_over(edit self, chosen: Layout) {
  claim @is_fresh(chosen)

  @history.change(edit @plan, it => it = chosen.basin().beds)
  if chosen != @layout { @history.clear() }
  @layout = chosen
  @harbor = Harbor(chosen)
  @gauge = Gauge(@harbor.basin)
  @is_paused = false
}

pub fn Session.advance(edit self, seconds: F64, wind: F64) {
  claim @plan == old @plan and @layout == old @layout and @is_paused == old @is_paused
  claim if @harbor.steps == old @harbor.steps {
    identical(@harbor, old @harbor)
  } else {
    follows_plan(
      old @harbor.basin.beds,
      @harbor.basin.beds,
      @plan,
      @harbor.steps - old @harbor.steps,
    )
  }

  // Time passes unless it's paused, and no whole step is left owing.
  claim (@harbor.steps > old @harbor.steps)
    == (not @is_paused and old @spare_seconds + seconds >= step_seconds)
  claim @is_paused or not (@spare_seconds >= step_seconds)

  // The harbor is only changed by its own steps, so their claims about pools hold here too.
  claim never uses Harbor.new

  if @is_paused { return }
  @spare_seconds += seconds
  while @spare_seconds >= step_seconds {
    invariant @harbor.steps >= old @harbor.steps
    invariant if @harbor.steps == old @harbor.steps {
      identical(@harbor, old @harbor) and identical(@spare_seconds, old @spare_seconds + seconds)
    } else {
      old @spare_seconds + seconds >= step_seconds
        and follows_plan(
          old @harbor.basin.beds,
          @harbor.basin.beds,
          @plan,
          @harbor.steps - old @harbor.steps,
        )
    }

    @spare_seconds -= step_seconds
    @harbor.shift_mud(@plan)
    @harbor.step(wind)
    if @harbor.steps % steps_per_reading == 0 { @gauge.record(@harbor) }
  }
}

pub fn Session.begin_stroke(edit self, at: Point) {
  @is_paused = false
  @before_stroke = @plan
  @continue_stroke(at, at)
}

// A stroke is one step for Undo, from the moment that it changes anything.
pub fn Session.continue_stroke(edit self, from: Point, to: Point) {
  spade.stroke(edit @plan, from, to)
  if @before_stroke is some(before) and before != @plan {
    @history.record(before)
    @before_stroke = none
  }
}

pub fn Session.undo_stroke(edit self) {
  if @history.undo(edit @plan) { @is_paused = false }
}
