import ./play { visit_another }
import ./turns { Dig, Turn }

test "the harbor takes the same steps at any frame rate" {
  frames = each(4, 5, 30, 60, 144, 1000)
  var session = Session(:old_harbor), harbor = Harbor(:old_harbor)
  session.begin_stroke(Point(24.0, 7.0))

  // Half a step's head start keeps rounding from deciding the last one.
  session.advance(0.004, 0.7)
  for _ in 0..frames { session.advance(1.0 / F64(frames), 0.7) }
  for _ in 0..120 {
    harbor.shift_mud(session.plan)
    harbor.step(0.7)
  }

  expect session.harbor.steps == 120 and session.harbor.basin == harbor.basin
}

test "the time that passes in a pause isn't made up afterward" {
  var session = Session(:old_harbor)
  session.set_paused(true)
  session.advance(0.25, 1.0)
  session.set_paused(false)
  session.advance(0.02, 1.0)
  expect session.harbor.steps == 2
}

type Move = dig(Dig) | undo | reset | still | choose(Layout) | frame

test "Undo and Reset agree with a plain stack of bottoms for each harbor, and the mud gets there" (
  moves: [Move; 12],
) {
  var session = Session(:old_harbor), layout = Layout.old_harbor
  var bottoms = Layout.all.map(harbor => harbor.basin().beds)
  var stacks = List.filled(4, List<List<Int>>())
  for move in moves {
    if move is :choose(chosen) { layout = chosen }
    edit bottom = bottoms[Int(layout)]
    edit earlier = stacks[Int(layout)]
    before = copy bottom
    match move {
      :dig(dig) => {
        dig.play(edit session)
        (start, end) = dig.ends()
        pressed = spade.shaped(before, start)
        bottom = spade.stroked(pressed, start, end)
        if pressed != before or bottom != before { earlier.push(before) }
      }
      :undo => {
        session.undo()
        bottom = earlier.pop() else before
      }
      :reset => {
        session.reset()
        bottom = layout.basin().beds
        if bottom != before { earlier.push(before) }
      }
      :still => session.still()
      :choose(chosen) => session.choose(chosen)
      :frame => session.advance(0.25, 1.0)
    }

    expect session.snapshot(layout).fits(layout)
    expect session.plan == bottom and session.history.can_undo() == not earlier.is_empty()
  }

  session.advance(2.0, 0.0)
  expect session.harbor.basin.beds == bottoms[Int(layout)]
}

test "a drag that moves the mud is a step for Undo, even if it ends by putting all of it back" {
  var session = Session(:old_harbor)
  dig = Dig.drag(20, 66, 1, 0)
  dig.play(edit session)
  once = copy session.plan
  dig.play(edit session)
  expect session.plan == once
  session.undo()
  expect session.plan == once and session.history.can_undo()
}

test "each lift that moves the mud is a step for Undo, which goes back 200 of them" {
  var session = Session(:deep_dock), plans = List<List<Int>>()
  for press in 0..201 {
    plans.push(copy session.plan)
    session.lift_mud(120, if press < 3 or press % 2 == 0 { 500 } else { -500 })
  }

  for plan in reverse plans[1..] {
    session.undo()
    expect session.plan == plan
  }

  expect not session.history.can_undo()
}

test "water that was left piled up rocks from where it lay, under boats on the same lines" {
  var session = Session(each(Layout.all))
  session.advance(4.0, 1.0)
  before = copy session.harbor
  visit_another(edit session, gale_seconds: 2.0)
  expect session.harbor.basin == before.basin
  for i, boat in session.harbor.boats {
    expect boat.lines().map(line => line.length) == before.boats[i].lines().map(line => line.length)
  }

  session.advance(5.0, 0.0)
  expect session.harbor.basin.surface(200) < before.basin.surface(200) - 300
}

test "no play leaves boats that would be refused, and a visit elsewhere changes none of them" (
  layout: Layout,
  turns: [Turn; 4],
) {
  set_time_limit(4m)
  var session = Session(layout), untended = Session(layout)
  for turn in turns {
    without_boats = turn.leaving_boats_alone()
    turn.begin(edit session)
    without_boats.begin(edit untended)
    for _ in 0..30 {
      turn.advance(edit session, 0.1)
      without_boats.advance(edit untended, 0.1)
      expect flotilla.are_possible(session.harbor.saved_boats())
      expect session.harbor.basin == untended.harbor.basin
    }
  }

  before = copy session.harbor.boats
  visit_another(edit session)
  for i, boat in session.harbor.boats {
    expect boat.footing == before[i].footing
    expect boat.lines().map(line => (line.ring, line.length))
      == before[i].lines().map(line => (line.ring, line.length))
  }
}

test "a lift in the middle of a drag begins a step for Undo, which the rest of the drag shares" {
  // A press at 1.5 m moves no mud, and after one at 7.5 m, nor does the lift.
  (height, steps) = each((1.5, 1), (3.0, 2), (7.5, 2))
  var session = Session(:deep_dock)
  session.begin_stroke(Point(24.1, height))
  session.lift_mud(120, 500)
  session.continue_stroke(Point(24.1, height), Point(30.0, 4.0))
  for _ in 0..steps {
    expect session.plan != Layout.deep_dock.basin().beds
    session.undo()
  }

  expect session.plan == Layout.deep_dock.basin().beds and not session.history.can_undo()
}
