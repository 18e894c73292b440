test "the harbor takes the same steps at any frame rate" {
  frames = each(4, 5, 30, 60, 144, 1000)
  var session = Session(:old_harbor), harbor = Harbor(:old_harbor)
  session.begin_stroke(Point(24.0, 7.0))

  // Half a step's head start keeps rounding from deciding the last one.
  session.advance(0.004, 0.7)
  for _ in 0..frames { session.advance(1.0 / F64(frames), 0.7) }
  for _ in 0..120 {
    harbor.shift_mud(session.plan)
    harbor.step(0.7)
  }

  expect session.harbor.steps == 120 and session.harbor.basin == harbor.basin
}

test "the time that passes in a pause isn't made up afterward" {
  var session = Session(:old_harbor)
  session.is_paused = true
  session.advance(0.25, 1.0)
  session.is_paused = false
  session.advance(0.02, 1.0)
  expect session.harbor.steps == 2
}

type Move = drag(from: u8, to: u8, height: u8) | undo | reset | choose(Layout) | frame

test "Undo and Reset agree with a plain stack of bottoms, and the mud gets there" (
  moves: [Move; 12],
) {
  var session = Session(:old_harbor), layout = Layout.old_harbor
  var bottom = layout.basin().beds, earlier = List<List<Int>>()
  for move in moves {
    before = copy bottom
    match move {
      :drag(from, to, height) => {
        start = Point(F64(from) / 5.0, F64(height) / 30.0)
        end = Point(F64(to) / 5.0, start.y)
        session.begin_stroke(start)
        session.continue_stroke(start, end)
        bottom = spade.shaped(bottom, start)
        spade.stroke(edit bottom, start, end)
        if bottom != before { earlier.push(before) }
      }
      :undo => {
        session.undo_stroke()
        bottom = earlier.pop() else before
      }
      :reset | :choose(_) => {
        chosen = if move is :choose(other) { other } else { layout }
        session.start_over(chosen)
        bottom = chosen.basin().beds
        if chosen != layout { earlier.clear() } else if bottom != before { earlier.push(before) }
        layout = chosen
      }
      :frame => session.advance(0.25, 1.0)
    }

    expect session.plan == bottom and session.history.can_undo() == not earlier.is_empty()
  }

  session.advance(2.0, 0.0)
  expect session.harbor.basin.beds == bottom
}
