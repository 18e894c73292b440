// Drawn play, for the tests that take parameters. It's drawn as bytes, which are scaled here.
import ./boat { Order }
import ./fleet { Vessel }
import ./flotilla { Hold }
import ./session { Session }
import ./units { Point, millimeters }

// These reach 51 m east and 8.5 m up, which is past the east wall and the top of the spade's reach.
const steps_per_meter_east = 5.0
const steps_per_meter_up = 30.0

// An i8 then runs from a gale toward the west to very nearly one toward the east.
const steps_per_gale = 128.0

fn meters_east(x: u8) -> F64 { F64(x) / steps_per_meter_east }

fn point(x: u8, y: u8) -> Point { Point(meters_east(x), F64(y) / steps_per_meter_up) }

// A drawn drag would seldom be level or a mere press, so those are cases of their own.
pub type Dig =
  | press(x: u8, y: u8)
  | level_drag(from_x: u8, to_x: u8, y: u8)
  | drag(from_x: u8, from_y: u8, to_x: u8, to_y: u8)

pub fn Dig.ends(self) -> (Point, Point) {
  match self {
    :press(x, y) => (point(x, y), point(x, y))
    :level_drag(from_x, to_x, y) => (point(from_x, y), point(to_x, y))
    :drag(from_x, from_y, to_x, to_y) => (point(from_x, from_y), point(to_x, to_y))
  }
}

pub fn Dig.play(self, edit session: Session) {
  (from, to) = @ends()
  session.begin_stroke(from)
  session.continue_stroke(from, to)
}

// Some digging and an order to each boat, and then a wind to blow while a hull is dragged.
pub data Turn { dig: Dig?, orders: [Order?; 4], wind: i8, hold: (Vessel, u8)? }

// For a test that's mostly about upheavals of the mud.
pub type DraggingTurn = Turn where it.dig is some(:drag(_, _, _, _))

pub fn Turn.play(self, edit session: Session, seconds: F64) {
  @begin(edit session)
  @advance(edit session, seconds)
}

pub fn Turn.begin(self, edit session: Session) {
  if @dig is some(dig) { dig.play(edit session) }
  for i, vessel in Vessel.all {
    if @orders[i] is some(order) { session.give_order(vessel, order) }
  }
}

pub fn Turn.advance(self, edit session: Session, seconds: F64) {
  hold = @hold.map(((vessel, x)) => Hold { vessel, x: millimeters(meters_east(x)) })
  session.advance(seconds, F64(@wind) / steps_per_gale, hold: hold)
}

pub fn Turn.leaving_boats_alone(self) -> Turn { Turn { ..self, orders: [none; 4], hold: none } }
