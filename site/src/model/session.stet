// The harbor that's being played, with its gauge, its clock and the plan of its bottom, and the
// other harbors as they were left.
import extra/undo
import ./basin { Column }
import ./boat { Order }
import ./fleet { Vessel }
import ./flotilla { Hold }
import ./gauge { Gauge, steps_per_reading }
import ./harbor { Harbor, follows_plan, original_boats, possible_boats }
import ./layouts { Layout }
import ./snapshot { Snapshot, is_sound }
import ./spade
import ./units { Point, step_seconds }

type History = undo.History<List<Int>>

data LeftHarbor { snapshot: Snapshot, history: History }

pub type Session {
  pub readonly layout: Layout,
  pub readonly harbor: Harbor,
  pub readonly gauge: Gauge,
  // The spade and Undo change the plan at once, and the mud follows at its own pace.
  pub readonly plan: List<Int>,
  pub readonly history: History,
  left: Map<Layout, LeftHarbor> = Map(),
  // A drag, a lift or a Reset has begun, and hasn't yet changed the plan.
  owes_undo_step: Bool = false,
  // Anything that changes the harbor ends a pause, or it would seem to have done nothing.
  pub readonly is_paused: Bool = false,
  // The time that has passed and is too short for another step.
  spare_seconds: F64 = 0.0,
}
  // Whatever is done, there's just as much water as this harbor starts with.
  claim @harbor.basin.depths.sum() == @layout.basin().depths.sum()
  claim every layout, left in @left {
    left.snapshot.basin.depths.sum() == layout.basin().depths.sum()
  }
  // Nothing that's done in one harbor changes another, and no time passes there.
  claim every method except [choose, take_up] {
    @layout == old @layout and identical(@left, old @left)
  }
  // The spade and Undo don't touch the water, the mud, the boats or the tags. Only time does.
  claim every method except [advance, reset, choose, restore, take_up, give_order, still] {
    identical(@harbor, old @harbor)
  }

// It's just as it is before anything is done in it, and the mud has nowhere to go.
spec fn Session.is_fresh(self, layout: Layout) -> Bool {
  @layout == layout
    and @harbor.basin == layout.basin()
    and @plan == @harbor.basin.beds
    and @harbor.saved_boats() == original_boats(layout)
    and @is_calm()
}

spec fn Session.is_calm(self) -> Bool {
  @harbor.wind == 0.0
    and @harbor.currents.are_still()
    and @gauge.rhythm.period is none
    and not @is_paused
}

pub fn Session.new(layout: Layout) -> Session {
  claim result.is_fresh(layout)

  harbor = Harbor(layout)
  Session {
    layout,
    gauge: Gauge(harbor.basin),
    plan: harbor.basin.beds,
    harbor,
    history: empty_history(),
  }
}

fn empty_history() -> History { History.new(max_steps: 200) }

// Any of the four harbors as it is now, whether or not it's on show.
pub fn Session.snapshot(self, layout: Layout) -> Snapshot {
  claim result.basin.depths.sum() == layout.basin().depths.sum()

  if layout == @layout {
    return Snapshot { basin: @harbor.basin, plan: @plan, boats: @harbor.saved_boats() }
  }

  @left.get(layout)?.snapshot else Snapshot.original(layout)
}

pub fn Session.choose(edit self, chosen: Layout) {
  claim @layout == chosen
  claim if chosen == old @layout { identical(self, old self) } else { @is_calm() }

  // Leaving a harbor and coming back changes no column's mud or water, and no boat.
  spec kept = old @snapshot(chosen)
  claim @harbor.basin == kept.basin and @plan == kept.plan
  claim if chosen != old @layout { @harbor.saved_boats() == possible_boats(kept.boats, chosen) }
  claim @snapshot(old @layout)
    == Snapshot { basin: old @harbor.basin, plan: old @plan, boats: old @harbor.saved_boats() }
  claim every other: Layout {
    if other != chosen and other != old @layout {
      identical(@left.get(other), (old @left).get(other))
    }
  }

  if chosen == @layout { return }
  leaving = LeftHarbor { snapshot: @snapshot(@layout), history: @history }
  found = @snapshot(chosen)
  @history = @left.swap_remove(chosen)?.history else empty_history()
  @left[@layout] = leaving
  @take_up(chosen, found)
}

// Takes up a saved version of the harbor on show, unless it's damaged.
pub fn Session.restore(edit self, saved: Snapshot) {
  claim if is_sound(saved, @layout) {
    @harbor.basin == saved.basin
      and @plan == saved.plan
      and @is_calm()
      and @harbor.saved_boats() == possible_boats(saved.boats, @layout)
  } else {
    identical(self, old self)
  }

  if not saved.fits(@layout) { return }

  // If it was dug in another tab, an Undo here would throw all of that away.
  if saved.plan != @plan { @history.clear() }
  @take_up(@layout, saved)
}

// Puts a harbor on show as it was kept.
fn Session.take_up(edit self, layout: Layout, kept: Snapshot) {
  proved require kept.basin.depths.sum() == layout.basin().depths.sum()

  @layout = layout
  @harbor = Harbor.resumed(layout, kept.basin, kept.boats)
  @gauge = Gauge(kept.basin)
  @plan = kept.plan
  @owes_undo_step = false
  @is_paused = false
}

// Undo can bring back the bottom from before a reset.
pub fn Session.reset(edit self) {
  claim @is_fresh(old @layout)

  @harbor = Harbor(@layout)
  @gauge = Gauge(@harbor.basin)
  @begin_change()
  @change_plan(@harbor.basin.beds)
}

pub fn Session.still(edit self) {
  claim @harbor.is_at_rest() and @harbor.basin.beds == old @harbor.basin.beds
  claim identical(@gauge.rhythm.period, old @gauge.rhythm.period)

  // It gives Undo nothing to take back, and takes nothing from it.
  claim identical(self, Session { ..old self, harbor: @harbor, gauge: @gauge, is_paused: false })

  @harbor.still()
  @gauge.cut_short(@harbor)
  @is_paused = false
}

pub fn Session.set_paused(edit self, pauses: Bool) { @is_paused = pauses }

pub fn Session.advance(edit self, seconds: F64, wind: F64, hold: Hold? = none) {
  claim @plan == old @plan and @is_paused == old @is_paused
  claim if @harbor.steps == old @harbor.steps {
    identical(@harbor, old @harbor)
  } else {
    follows_plan(
      old @harbor.basin.beds,
      @harbor.basin.beds,
      @plan,
      @harbor.steps - old @harbor.steps,
    )
  }

  // Time passes unless it's paused, and no whole step is left owing.
  claim (@harbor.steps > old @harbor.steps)
    == (not @is_paused and old @spare_seconds + seconds >= step_seconds)
  claim @is_paused or not (@spare_seconds >= step_seconds)

  // Water that's at rest stays so until the wind or the mud moves it.
  spec is_left_alone = wind == 0.0 and old (@harbor.is_at_rest() and @harbor.basin.beds == @plan)
  claim if is_left_alone { @harbor.is_at_rest() and @harbor.basin == old @harbor.basin }

  // The harbor is only changed by its own steps, so their claims about pools hold here too.
  claim never uses Harbor.new
  claim never uses Harbor.resumed
  claim never uses Harbor.still

  if @is_paused { return }
  @spare_seconds += seconds
  while @spare_seconds >= step_seconds {
    // The claims above hold after each step. Without these, their proof takes a long search.
    invariant @harbor.steps >= old @harbor.steps
    invariant if is_left_alone { @harbor.is_at_rest() and @harbor.basin == old @harbor.basin }
    invariant if @harbor.steps == old @harbor.steps {
      identical(@harbor, old @harbor) and identical(@spare_seconds, old @spare_seconds + seconds)
    } else {
      old @spare_seconds + seconds >= step_seconds
        and follows_plan(
          old @harbor.basin.beds,
          @harbor.basin.beds,
          @plan,
          @harbor.steps - old @harbor.steps,
        )
    }

    @spare_seconds -= step_seconds
    @harbor.shift_mud(@plan)
    @harbor.step(wind, hold: hold)
    if @harbor.steps % steps_per_reading == 0 { @gauge.record(@harbor) }
  }
}

pub fn Session.give_order(edit self, vessel: Vessel, order: Order) {
  // It moves no water or mud, and gives Undo nothing to take back.
  claim @harbor.basin == old @harbor.basin and identical(@harbor.currents, old @harbor.currents)
  claim identical(self, Session { ..old self, harbor: @harbor, is_paused: false })

  @is_paused = false
  @harbor.give_order(vessel, order)
}

pub fn Session.begin_stroke(edit self, at: Point) {
  @begin_change()
  @continue_stroke(at, at)
}

pub fn Session.continue_stroke(edit self, from: Point, to: Point) {
  @change_plan(spade.stroked(@plan, from, to))
}

// Heaps a column up by `rise` millimeters, or digs it out if that's negative.
pub fn Session.lift_mud(edit self, column: Column, rise: Int) {
  // Heaping lowers no mud, and digging raises none.
  claim @plan.size == old @plan.size
  claim every i, was in old @plan {
    (rise < 0 or @plan[i] >= was) and (rise > 0 or @plan[i] <= was)
  }

  // The mud under the spade moves by just that much, as far as the spade can reach.
  claim if 20 <= column < 220 and 500 <= (old @plan)[column] <= 7500 {
    @plan[column] == min(max((old @plan)[column] + rise, 500), 7500)
  }

  @begin_change()
  @change_plan(spade.lifted(@plan, column, rise))
}

// All that's done to the plan from now until the next change begins is one step for Undo.
fn Session.begin_change(edit self) {
  @is_paused = false
  @owes_undo_step = true
}

// A change gets its step for Undo at the moment that it first alters the plan, if it ever does.
fn Session.change_plan(edit self, take plan: List<Int>) {
  before = replace(edit @plan, plan)
  if @owes_undo_step and before != @plan {
    @history.record(before)
    @owes_undo_step = false
  }
}

pub fn Session.undo(edit self) {
  if @history.undo(edit @plan) { @is_paused = false }
}
