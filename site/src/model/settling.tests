// How the boats settle on stilled water.
import ./footing { Footing }
import ./harbor { Harbor }
import ./layouts { Layout }
import ./play { blow, places, visit_another }
import ./session { Session }
import ./turns { Turn }
import ./units { Point, step_seconds }

test "a line that's left stretched draws its boat in, and doesn't fling her" {
  var harbor = Harbor(:deep_dock)
  blow(edit harbor, -1.0, 3)
  harbor.still()

  // The water has fallen by over a meter under Pip, whose line then reaches only to 6.21 m.
  expect places(harbor)[0] < 5800
  for _ in 0..10 * steps_per_second {
    harbor.step(0.0)
    expect places(harbor)[0] < 6250 and harbor.boats[0].angle().abs() < 0.1
  }

  expect places(harbor)[0] > 6200 and not harbor.boats.any(boat => boat.is_tugging())
}

test "a button's haul is dropped, and the boat answers to the next haul and the next wind" {
  var harbor = Harbor(:deep_dock)
  harbor.give_order(:trawler, :cast_off)
  for _ in 0..4 { harbor.give_order(:trawler, :haul_west) }
  blow(edit harbor, 0.0, 1)
  harbor.still()
  stopped = places(harbor)[2]
  blow(edit harbor, 0.0, 5)
  expect 24_800 < stopped < 25_000 and places(harbor)[2] == stopped
  harbor.give_order(:trawler, :haul_east)
  blow(edit harbor, 0.0, 2)
  expect places(harbor)[2] == stopped + 1000
  blow(edit harbor, 1.0, 3)
  expect places(harbor)[2] > stopped + 3000
}

fn stilled_after(layout: Layout, turns: [Turn]) -> Session {
  var session = Session(layout)
  for turn in turns { turn.play(edit session, 3.0) }
  session.still()
  session
}

test "leaving a stilled harbor at any moment doesn't change where its boats settle" (
  layout: Layout,
  turns: [Turn; 2],
  steps_before_leaving: u8,
) {
  set_time_limit(4m)
  var stayed = stilled_after(layout, turns)
  for _ in 0..steps_before_leaving { stayed.advance(step_seconds, 0.0) }
  var left = copy stayed
  visit_another(edit left)
  for _ in 0..20 {
    stayed.advance(0.5, 0.0)
    left.advance(0.5, 0.0)
    for i, boat in left.harbor.boats {
      expect (boat.footing.x - stayed.harbor.boats[i].footing.x).abs() <= 50
    }
  }
}

// All that a boat's row and her picture go by.
fn poses(session: Session) -> List<(Footing, Int, Bool)> {
  session.harbor.boats.map(boat => (boat.footing, Int(boat.tilt), boat.is_tugging()))
}

test "30 s after a stilling, no boat moves by a hair, even after a visit elsewhere" (
  layout: Layout,
  turns: [Turn; 2],
) {
  set_time_limit(4m)
  var session = stilled_after(layout, turns)
  session.advance(30.0, 0.0)
  settled = poses(session)
  for step in 0..240 {
    if step == 120 { visit_another(edit session) }
    session.advance(step_seconds, 0.0)
    expect poses(session) == settled
  }
}

test "boats that a gale left tilted have righted themselves within seconds of a stilling" {
  var session = Session(:deep_dock)
  session.advance(3.0, each(-1.0, 1.0))
  session.still()
  expect session.harbor.boats.any(boat => boat.angle().abs() > 0.05)
  session.advance(5.0, 0.0)
  expect session.harbor.boats.all(boat => boat.angle().abs() < 0.001 and not boat.is_tugging())
}

fn settled_dock() -> Session {
  var session = Session(:deep_dock)
  session.give_order(:trawler, :cast_off)
  session.still()
  session.advance(30.0, 0.0)
  session
}

test "a boat that has come to rest still answers to a button, a drag and the wind" {
  var session = settled_dock()
  match each("button", "drag", "wind") {
    "button" => {
      session.give_order(:trawler, :haul_east)
      session.advance(2.0, 0.0)
    }
    "drag" => session.advance(2.0, 0.0, hold: Hold { vessel: :trawler, x: 27_900 })
    else => session.advance(2.0, 1.0)
  }

  expect session.harbor.boats[2].footing.x >= 27_900
}

test "a stranded boat that has come to rest settles afresh when the dry mud under her is dug" {
  var session = Session(:saltings)
  session.continue_stroke(Point(4.0, 0.5), Point(44.0, 0.5))
  session.continue_stroke(Point(21.0, 7.5), Point(33.0, 7.5))
  session.advance(3.0, 0.0)
  session.still()
  session.advance(30.0, 0.0)
  tilt = copy session.harbor.boats[2].tilt

  // Her keel lies on the mud from 26 m to 28.5 m, and this digs under its after half.
  for column in [126, 130, 134] { session.lift_mud(column, -500) }
  session.advance(5.0, 0.0)
  expect session.harbor.is_at_rest()
  expect session.harbor.boats[2].tilt > tilt + 20_000
}
