// What stilling does to a harbor's water. The boats' part is in settling.tests.
import ./flotilla
import ./harbor { Harbor }
import ./layouts { Layout }
import ./play { blow, visit_another }
import ./saved_boat { SavedBoat }
import ./session { Session }
import ./turns { DraggingTurn }
import ./units { Point, column_at }

test "a harbor that's at rest isn't changed" {
  layout = each(Layout.all)
  var harbor = Harbor(layout)
  harbor.still()
  expect harbor.basin == layout.basin() and harbor.pools == Harbor(layout).pools
}

test "a pool that a gale topped up keeps its water and its tag" {
  var harbor = Harbor(:old_harbor)
  blow(edit harbor, 1.0, 6)
  blow(edit harbor, 0.0, 30)
  pools = copy harbor.pools
  harbor.still()
  expect harbor.pools == pools and pools.map(pool => pool.level_text()) == ["6.52 m"]
  expect (harbor.basin.surface(column_at(6.0)) - pools[0].level).abs() <= 1
  expect harbor.basin.surface(column_at(27.0)) < 5950
}

test "a hump that a gale has only bared is covered again, and the pool behind it loses its tag" {
  var harbor = Harbor(:saltings)
  blow(edit harbor, 1.0, 20)
  expect not harbor.pools.is_empty()
  harbor.still()
  expect harbor.basin == Layout.saltings.basin() and harbor.pools.is_empty()
}

test "stilled water is still at rest after a visit elsewhere, though it has a step in it" {
  var session = Session(:bar)
  session.advance(3.0, 1.0)
  session.still()
  stilled = copy session.harbor.basin
  expect stilled.surface(120) != stilled.surface(200) or stilled.surface(40) != stilled.surface(80)
  visit_another(edit session)
  session.advance(10.0, 0.0)
  expect session.harbor.basin == stilled and session.harbor.currents.are_still()
}

test "mud that's on its way goes on after a stilling, and stirs the water" {
  var session = Session(:deep_dock)
  session.begin_stroke(Point(20.0, 5.0))
  session.advance(0.2, 0.0)
  beds = copy session.harbor.basin.beds
  session.still()
  expect session.harbor.basin.beds == beds and beds != session.plan
  session.advance(2.0, 0.0)
  expect session.harbor.basin.beds == session.plan and not session.harbor.currents.are_still()
}

test "whatever was dug and blown, stilled water stays at rest, and the boats are as they were" (
  layout: Layout,
  turns: [DraggingTurn; 3],
) {
  set_time_limit(4m)
  var session = Session(layout)
  for turn in turns {
    turn.play(edit session, 2.0)
    before = session.harbor.saved_boats()
    session.still()
    expect session.harbor.saved_boats() == before.map(boat => SavedBoat {
      ..boat,
      haul_to_go: 0,
      is_stopped: true,
      steps_to_settle: 3000,
    })

    stilled = copy session.harbor.basin
    session.advance(1.0, 0.0)
    expect session.harbor.basin == stilled and session.harbor.currents.are_still()
    expect flotilla.are_possible(session.harbor.saved_boats())
  }
}
