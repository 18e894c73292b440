test "the harbor takes the same steps at any frame rate" {
  frames = each(4, 5, 30, 60, 144, 1000)
  var session = Session(:old_harbor), harbor = Harbor(:old_harbor)
  session.begin_stroke(Point(24.0, 7.0))

  // Half a step's head start keeps rounding from deciding the last one.
  session.advance(0.004, 0.7)
  for _ in 0..frames { session.advance(1.0 / F64(frames), 0.7) }
  for _ in 0..120 {
    harbor.shift_mud(session.plan)
    harbor.step(0.7)
  }

  expect session.harbor.steps == 120 and session.harbor.basin == harbor.basin
}

test "the time that passes in a pause isn't made up afterward" {
  var session = Session(:old_harbor)
  session.set_paused(true)
  session.advance(0.25, 1.0)
  session.set_paused(false)
  session.advance(0.02, 1.0)
  expect session.harbor.steps == 2
}

type Move = drag(from: u8, to: u8, height: u8) | undo | reset | choose(Layout) | frame

test "Undo and Reset agree with a plain stack of bottoms for each harbor, and the mud gets there" (
  moves: [Move; 12],
) {
  var session = Session(:old_harbor), layout = Layout.old_harbor
  var bottoms = Layout.all.map(harbor => harbor.basin().beds)
  var stacks = List.filled(4, List<List<Int>>())
  for move in moves {
    if move is :choose(chosen) { layout = chosen }
    edit bottom = bottoms[Int(layout)]
    edit earlier = stacks[Int(layout)]
    before = copy bottom
    match move {
      :drag(from, to, height) => {
        start = Point(F64(from) / 5.0, F64(height) / 30.0)
        end = Point(F64(to) / 5.0, start.y)
        session.begin_stroke(start)
        session.continue_stroke(start, end)
        bottom = spade.shaped(bottom, start)
        spade.stroke(edit bottom, start, end)
        if bottom != before { earlier.push(before) }
      }
      :undo => {
        session.undo_stroke()
        bottom = earlier.pop() else before
      }
      :reset => {
        session.reset()
        bottom = layout.basin().beds
        if bottom != before { earlier.push(before) }
      }
      :choose(chosen) => session.choose(chosen)
      :frame => session.advance(0.25, 1.0)
    }

    expect session.snapshot(layout).fits(layout)
    expect session.plan == bottom and session.history.can_undo() == not earlier.is_empty()
  }

  session.advance(2.0, 0.0)
  expect session.harbor.basin.beds == bottoms[Int(layout)]
}

test "water that was left piled up rocks from where it lay, under boats on the same lines" {
  layout = each(Layout.all)
  var session = Session(layout)
  session.advance(4.0, 1.0)
  before = copy session.harbor
  session.choose(Layout.all[(Int(layout) + 1) % 4])
  session.advance(2.0, -1.0)
  session.choose(layout)
  expect session.harbor.basin == before.basin
  for i, boat in session.harbor.boats {
    expect boat.lines().map(line => line.length) == before.boats[i].lines().map(line => line.length)
  }

  session.advance(5.0, 0.0)
  expect session.harbor.basin.surface(200) < before.basin.surface(200) - 300
}
