// What stilling does to a harbor's water and boats.
import ./flotilla
import ./harbor { Harbor }
import ./layouts { Layout }
import ./play { blow, places }
import ./saved_boat { SavedBoat }
import ./session { Session }
import ./turns { DraggingTurn }
import ./units { column_at, steps_per_second }

test "a harbor that's at rest isn't changed" {
  layout = each(Layout.all)
  var harbor = Harbor(layout)
  harbor.still()
  expect harbor.basin == layout.basin() and harbor.pools == Harbor(layout).pools
}

test "a pool that a gale topped up keeps its water and its tag" {
  var harbor = Harbor(:old_harbor)
  blow(edit harbor, 1.0, 6)
  blow(edit harbor, 0.0, 30)
  pools = copy harbor.pools
  harbor.still()
  expect harbor.pools == pools and pools.map(pool => pool.level_text()) == ["6.52 m"]
  expect (harbor.basin.surface(column_at(6.0)) - pools[0].level).abs() <= 1
  expect harbor.basin.surface(column_at(27.0)) < 5950
}

test "a hump that a gale has only bared is covered again, and the pool behind it loses its tag" {
  var harbor = Harbor(:saltings)
  blow(edit harbor, 1.0, 20)
  expect not harbor.pools.is_empty()
  harbor.still()
  expect harbor.basin == Layout.saltings.basin() and harbor.pools.is_empty()
}

test "a line that's left stretched draws its boat in, and doesn't fling her" {
  var harbor = Harbor(:deep_dock)
  blow(edit harbor, -1.0, 3)
  harbor.still()

  // The water has fallen by over a meter under Pip, whose line then reaches only to 6.21 m.
  expect places(harbor)[0] < 5800
  for _ in 0..10 * steps_per_second {
    harbor.step(0.0)
    expect places(harbor)[0] < 6250 and harbor.boats[0].angle().abs() < 0.1
  }

  expect places(harbor)[0] > 6200 and not harbor.boats.any(boat => boat.is_tugging())
}

test "a button's haul is dropped, and the boat answers to the next haul and the next wind" {
  var harbor = Harbor(:deep_dock)
  harbor.give_order(:trawler, :cast_off)
  for _ in 0..4 { harbor.give_order(:trawler, :haul_west) }
  blow(edit harbor, 0.0, 1)
  harbor.still()
  stopped = places(harbor)[2]
  blow(edit harbor, 0.0, 5)
  expect 24_800 < stopped < 25_000 and places(harbor)[2] == stopped
  harbor.give_order(:trawler, :haul_east)
  blow(edit harbor, 0.0, 2)
  expect places(harbor)[2] == stopped + 1000
  blow(edit harbor, 1.0, 3)
  expect places(harbor)[2] > stopped + 3000
}

test "whatever was dug and blown, stilled water stays at rest, and the boats are as they were" (
  layout: Layout,
  turns: [DraggingTurn; 3],
) {
  set_time_limit(4m)
  var session = Session(layout)
  for turn in turns {
    turn.play(edit session, 2.0)
    before = session.harbor.saved_boats()
    session.still()
    expect session.harbor.saved_boats() == before.map(boat => SavedBoat {
      ..boat,
      haul_to_go: 0,
      is_stopped: true,
      steps_to_settle: 3000,
    })

    stilled = copy session.harbor.basin
    session.advance(1.0, 0.0)
    expect session.harbor.basin == stilled and session.harbor.currents.are_still()
    expect flotilla.are_possible(session.harbor.saved_boats())
  }
}
