import random
import ./layouts { quay_columns }
import ./play { blow }
import ./session { Session }
import ./spade
import ./turns { DraggingTurn }
import ./units { Point, column_at, steps_per_second }

test "every harbor starts still, with dry quays" {
  layout = each(Layout.all)
  var harbor = Harbor(layout)
  blow(edit harbor, 0.0, 1)
  expect harbor.basin == layout.basin()
  expect harbor.basin.depths[..quay_columns].sum() == 0 and harbor.basin.depths[220..].sum() == 0
}

test "the wind gets up, and dies right away" {
  var harbor = Harbor(:old_harbor)
  blow(edit harbor, -1.0, 1)
  expect harbor.wind == -1.0
  blow(edit harbor, 0.0, 2)
  expect harbor.wind == 0.0
}

test "a gale bares the old harbor's shore, and the slosh back tops up its pool" {
  var harbor = Harbor(:old_harbor)
  blow(edit harbor, 1.0, 6)
  expect harbor.basin.depths[column_at(13.0)] == 0
  expect harbor.pools.map(pool => pool.level) == [6000]

  blow(edit harbor, 0.0, 30)
  [pool] = harbor.pools else panic("there should be one pool")
  brim = harbor.basin.beds[column_at(8.0)..column_at(12.0)].max() else 0
  expect brim - 100 < pool.level <= brim
}

test "the old harbor is still rocking after a minute, and comes to rest in the end" {
  var harbor = Harbor(:old_harbor)
  blow(edit harbor, 1.0, 6)
  blow(edit harbor, 0.0, 60)
  expect range_over_a_swing(edit harbor) > 250
  blow(edit harbor, 0.0, 300)
  expect range_over_a_swing(edit harbor) < 20
}

fn range_over_a_swing(edit harbor: Harbor) -> Int {
  var levels = List<Int>()
  for _ in 0..12 {
    blow(edit harbor, 0.0, 1)
    levels.push(harbor.basin.surface(column_at(38.0)))
  }

  levels.sort()
  levels[11] - levels[0]
}

test "the mud gets from the deepest hole to the highest heap, or back, within two seconds" {
  var harbor = Harbor(:deep_dock), plan = Layout.deep_dock.basin().beds
  for (height, reached) in [(-5.0, 500), (30.0, 7500), (-5.0, 500)] {
    plan = spade.shaped(plan, Point(24.1, height))
    for _ in 0..2 * steps_per_second { harbor.shift_mud(plan) }
    expect harbor.basin.beds == plan and plan[120] == reached
  }
}

test "no digging or blowing makes the water run wild, or lifts a boat onto a quay" (
  layout: Layout,
  turns: [DraggingTurn; 6],
) {
  var session = Session(layout)
  for turn in turns {
    turn.play(edit session, 1.0)
    harbor = session.harbor

    // The picture is never less than 17 m high.
    for column in 0..240 { expect harbor.basin.surface(column) < 17_000 }
    for boat in harbor.boats {
      expect boat.footing.hull.all(point => 4100 <= boat.footing.x + point.x <= 43_900)
    }
  }
}

// Waits for the water to come to rest, and then watches the boats for half a minute.
fn expect_boats_to_settle(edit harbor: Harbor) {
  blow(edit harbor, 0.0, 400)
  settled = copy harbor.boats
  for _ in 0..30 * steps_per_second {
    harbor.step(0.0)
    for i, boat in harbor.boats {
      expect boat.footing.is_aground or not boat.is_tugging()
      expect boat.footing.is_aground == settled[i].footing.is_aground
    }
  }
}

test "no boat tugs at her line once a gale's rocking has died away" {
  set_time_limit(2m)
  var harbor = Harbor(:old_harbor)
  blow(edit harbor, 1.0, 6)
  expect_boats_to_settle(edit harbor)
}

test "the boats come to rest with the water, whatever was dug and blown" {
  set_time_limit(5m)
  seed = each(0..8)
  var dice = random.new(seed), harbor = Harbor(Layout.all[seed % 4])
  for _ in 0..3 {
    plan = spade.shaped(harbor.basin.beds, Point(4.0 + 40.0 * dice.float(), 8.0 * dice.float()))
    for _ in 0..2 * steps_per_second {
      harbor.shift_mud(plan)
      harbor.step(0.0)
    }

    blow(edit harbor, 2.0 * dice.float() - 1.0, 4)
  }

  expect_boats_to_settle(edit harbor)
}
