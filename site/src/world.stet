// The session that's on the page. It's all in one var, so that no handler can get round its claims.
import ./model/layouts { Layout }
import ./model/session { Session }
import ./model/units { Point }

pub var current = Session(:old_harbor)

pub fn set_paused(pauses: Bool) { @current.set_paused(pauses) }

pub fn choose(chosen: Layout) { @current.choose(chosen) }

pub fn reset() { @current.reset() }

pub fn advance(seconds: F64, wind: F64) { @current.advance(seconds, wind) }

pub fn begin_stroke(at: Point) { @current.begin_stroke(at) }

pub fn continue_stroke(from: Point, to: Point) { @current.continue_stroke(from, to) }

pub fn undo_stroke() { @current.undo_stroke() }
