import ./session { Session }

// A snapshot's saved form, with none of its rules.
data Columns { beds: List<Int>, depths: List<Int>, plan: List<Int> }

// Deep Dock with a hole and a heap, each at the very end of the spade's reach.
fn dug_dock() -> Columns {
  basin = Layout.deep_dock.basin()
  var beds = basin.beds
  (beds[20], beds[219]) = (500, 7500)
  Columns { plan: beds, beds, depths: basin.depths }
}

fn opened(columns: Columns) -> Session {
  Columns { beds, depths, plan } = columns
  text = json.fill(`{"basin": {"beds": ?, "depths": ?}, "plan": ?}`, beds, depths, plan)
  var session = Session(:deep_dock)
  if json.try_decode<Snapshot>(text) is some(saved) { session.restore(saved) }
  session
}

test "a sound harbor opens as it was saved" {
  session = opened(dug_dock())
  basin = session.harbor.basin
  expect Columns { beds: basin.beds, depths: basin.depths, plan: session.plan } == dug_dock()
}

type Damage =
  | more_water
  | less_water
  | negative_depth
  | huge_depths
  | quay
  | low_mud
  | high_mud
  | planned_quay
  | low_plan
  | high_plan
  | short_beds
  | long_depths
  | short_plan

test "a damaged harbor starts afresh" {
  var saved = dug_dock()
  match each(Damage.all) {
    :more_water => saved.depths[100] += 1
    :less_water => saved.depths[100] -= 1
    :negative_depth => (saved.depths[0], saved.depths[1]) = (-1, 1)
    :huge_depths => saved.depths.fill(Int.max_value())
    :quay => saved.beds[19] += 1
    :low_mud => saved.beds[20] = 499
    :high_mud => saved.beds[219] = 7501
    :planned_quay => saved.plan[220] = 7000
    :low_plan => saved.plan[20] = 499
    :high_plan => saved.plan[219] = 7501
    :short_beds => saved.beds.truncate(239)
    :long_depths => saved.depths.push(0)
    :short_plan => saved.plan.truncate(239)
  }

  expect opened(saved).snapshot(:deep_dock) == Snapshot.original(:deep_dock)
}

test "a harbor that was saved with all its water in one column still plays" {
  var saved = dug_dock()
  saved.depths.fill(0)
  saved.depths[each(0, 20, 77, 134, 239)] = 900_000
  var session = opened(saved)
  expect session.harbor.basin.depths == saved.depths
  session.advance(20.0, 0.0)
  expect session.snapshot(:deep_dock).fits(:deep_dock)
}
