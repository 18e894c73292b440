// The session that's on the page. It's all in one var, so that no handler can get round its claims.
import ./model/basin { Column }
import ./model/boat { Order }
import ./model/fleet { Vessel }
import ./model/flotilla { Hold }
import ./model/layouts { Layout }
import ./model/session { Session }
import ./model/units { Point, steps_per_second }
import ./store

pub var current = store.open()

var is_touched = false
var steps_until_save = steps_per_second

pub fn set_paused(pauses: Bool) { act(it => it.set_paused(pauses)) }

pub fn choose(chosen: Layout) {
  @current.choose(chosen)
  touch()
  store.save_choice(chosen)
}

pub fn reset() { act(it => it.reset()) }

pub fn still() { act(it => it.still()) }

pub fn begin_stroke(at: Point) { act(it => it.begin_stroke(at)) }

pub fn continue_stroke(from: Point, to: Point) { act(it => it.continue_stroke(from, to)) }

pub fn lift_mud(column: Column, rise: Int) { act(it => it.lift_mud(column, rise)) }

pub fn undo() { act(it => it.undo()) }

pub fn give_order(vessel: Vessel, order: Order) { act(it => it.give_order(vessel, order)) }

pub fn touch() {
  act(_ => {})
}

// What the person does is saved at once.
fn act(change: fn(edit Session)) {
  @is_touched = true
  catch_up()
  change(edit @current)
  store.save(@current)

  // The next step is saved too, or another tab where the water still rocks might save first.
  @steps_until_save = 1
}

// Play goes on from what another tab has made of this harbor, so that none of that is lost.
pub fn catch_up() {
  if store.take_news(@current.layout) is some(saved) { @current.restore(saved) }
}

// What the water and the mud do is saved every second.
pub fn advance(seconds: F64, wind: F64, hold: Hold?) {
  steps_before = @current.harbor.steps
  @current.advance(seconds, wind, hold: hold)
  @steps_until_save -= @current.harbor.steps - steps_before
  if @steps_until_save > 0 { return }
  @steps_until_save = steps_per_second
  if @is_touched { store.save(@current) } else { store.save_for_this_tab(@current) }
}
