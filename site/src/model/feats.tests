// Each feat can be done by following its hint.
import ./flotilla { Hold }
import ./layouts { Layout }
import ./play { Play }

test "no harbor gives a feat away" {
  var play = Play(each(Layout.all))
  play.blow(0.0, 2)
  expect play.done.is_empty()
}

test "one good gale grounds a boat, perches the pool and sets the harbor rocking" {
  var play = Play(:old_harbor)
  play.blow(each(-1.0, 1.0), 6)
  play.blow(0.0, 40)
  expect play.done == Set.of([Feat.ground, Feat.time, Feat.perch])
}

test "blowing in time with the water floods a quay" {
  var play = Play(each(Layout.old_harbor, Layout.deep_dock))
  for wind in [1.0, -1.0, 1.0, -1.0] { play.blow(wind, 6) }
  expect play.done.has(:flood)
}

test "each new bank traps a pool" {
  var play = Play(:old_harbor)
  play.dig(21.0, 21.0, 7.5)
  play.blow(0.0, 5)
  expect not play.done.has(:trap)
  play.dig(33.0, 33.0, 7.5)
  play.blow(0.0, 40)

  // The two dams have lifted the water over the bank of Pip's pool, so that has to go up too.
  expect not play.done.has(:trap)
  play.dig(10.0, 10.0, 7.5)
  play.blow(0.0, 20)
  expect play.done.has(:trap)
}

test "heaps of mud strand the boats" {
  var play = Play(:old_harbor)
  for berth in [15.4, 26.9] { play.dig(berth, berth, 6.5) }
  expect not play.done.has(:strand)
  play.dig(38.6, 38.6, 7.0)
  expect play.done.has(:strand)
}

test "a dam hurries the rhythm, and a shoal slows it" {
  (from, to, height, feat) = each((24.0, 24.0, 7.5, Feat.quicken), (22.0, 30.0, 6.0, Feat.slow))
  var play = Play(:old_harbor)
  play.dig(from, to, height)
  play.blow(0.5, 4)
  play.blow(0.0, 50)
  expect [Feat.quicken, Feat.slow].filter(other => play.done.has(other)) == [feat]
}

test "the tide isn't timed while the wind blows" {
  var play = Play(:deep_dock)
  play.blow(0.2, 30)
  expect not play.done.has(:time)
}

test "a surge takes Pip out of her pool, which counts only in Old Harbor and once she's afloat" {
  layout = each(Layout.old_harbor, Layout.deep_dock)
  var play = Play(layout)
  for vessel in [Vessel.dinghy, :sloop] { play.session.give_order(vessel, :cast_off) }
  play.session.advance(15.0, -1.0, hold: Hold { vessel: :dinghy, x: 14_000 })
  play.session.advance(15.0, 0.0, hold: Hold { vessel: :dinghy, x: 18_000 })
  play.blow(0.0, 1)
  expect play.session.harbor.boats[0].footing.x > 11_000
  expect play.done.has(:free_pip) == (layout == :old_harbor)

  x = play.session.harbor.boats[0].place().x
  play.dig(x - 2.0, x + 2.0, 7.5)
  play.blow(0.0, 5)
  expect play.session.harbor.boats[0].footing.x > 11_000
  expect not is_met(:free_pip, layout, play.session.harbor, none)
}

test "a raft has no more than a meter between any two boats" {
  (gap, is_raft) = each((1000, true), (1001, false))
  var play = Play(:deep_dock)
  for vessel in Vessel.all { play.session.give_order(vessel, :cast_off) }
  play.session.advance(12.0, 0.0, hold: Hold { vessel: :dinghy, x: 23_000 })

  // Pip's bow is 1.35 m from her middle.
  x = play.session.harbor.boats[1].span.west - gap - 1350
  play.session.advance(1.0, 0.0, hold: Hold { vessel: :dinghy, x })
  for vessel in Vessel.all { play.session.give_order(vessel, :make_fast) }
  play.blow(0.0, 1)
  expect play.done.has(:raft) == is_raft
}
