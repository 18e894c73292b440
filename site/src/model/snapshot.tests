import ./fleet { Vessel }
import ./mooring { Berth }
import ./session { Session }

// A snapshot's saved form, with none of its rules.
data Columns { beds: List<Int>, depths: List<Int>, plan: List<Int> }

// Deep Dock with a hole and a heap, each at the very end of the spade's reach.
fn dug_dock() -> Columns {
  basin = Layout.deep_dock.basin()
  var beds = basin.beds
  (beds[20], beds[219]) = (500, 7500)
  Columns { plan: beds, beds, depths: basin.depths }
}

fn opened(columns: Columns) -> Session {
  Columns { beds, depths, plan } = columns
  text = json.fill(`{"basin": {"beds": ?, "depths": ?}, "plan": ?}`, beds, depths, plan)
  var session = Session(:deep_dock)
  if Snapshot.read(text) is some(saved) { session.restore(saved) }
  session
}

test "a sound harbor opens as it was saved" {
  session = opened(dug_dock())
  basin = session.harbor.basin
  expect Columns { beds: basin.beds, depths: basin.depths, plan: session.plan } == dug_dock()
}

type Damage =
  | more_water
  | less_water
  | negative_depth
  | huge_depths
  | quay
  | low_mud
  | high_mud
  | planned_quay
  | low_plan
  | high_plan
  | short_beds
  | long_depths
  | short_plan

test "a damaged harbor starts afresh" {
  var saved = dug_dock()
  match each(Damage.all) {
    :more_water => saved.depths[100] += 1
    :less_water => saved.depths[100] -= 1
    :negative_depth => (saved.depths[0], saved.depths[1]) = (-1, 1)
    :huge_depths => saved.depths.fill(Int.max_value())
    :quay => saved.beds[19] += 1
    :low_mud => saved.beds[20] = 499
    :high_mud => saved.beds[219] = 7501
    :planned_quay => saved.plan[220] = 7000
    :low_plan => saved.plan[20] = 499
    :high_plan => saved.plan[219] = 7501
    :short_beds => saved.beds.truncate(239)
    :long_depths => saved.depths.push(0)
    :short_plan => saved.plan.truncate(239)
  }

  expect opened(saved).snapshot(:deep_dock) == Snapshot.original(:deep_dock)
}

test "a harbor that was saved with all its water in one column still plays" {
  var saved = dug_dock()
  saved.depths.fill(0)
  saved.depths[each(0, 20, 77, 134, 239)] = 900_000
  var session = opened(saved)
  expect session.harbor.basin.depths == saved.depths
  session.advance(20.0, 0.0)
  expect session.snapshot(:deep_dock).fits(:deep_dock)
}

// Dug, with Pip loose, and Marigold hauled three meters west and made fast again.
fn handled_dock() -> Snapshot {
  var session = opened(dug_dock())
  for vessel in [Vessel.dinghy, :trawler] { session.give_order(vessel, :cast_off) }
  for _ in 0..3 { session.give_order(:trawler, :haul_west) }
  session.advance(2.0, 0.0)
  session.give_order(:trawler, :make_fast)
  session.snapshot(:deep_dock)
}

fn reopened(text: Str) -> Snapshot {
  var session = Session(:deep_dock)
  session.restore(Snapshot.read(text) else panic("it can't be read"))
  session.snapshot(:deep_dock)
}

test "handled boats open as they were saved" {
  saved = handled_dock()
  expect reopened(json.encode(saved)) == saved and saved.boats != original_boats(:deep_dock)
}

test "boats that were saved before it was kept whether they're stopped aren't flung" {
  var session = Session(:deep_dock)
  session.advance(3.0, -1.0)
  session.still()
  stilled = session.snapshot(:deep_dock)
  older = json.encode(stilled).replace(`,"is_stopped":true,"steps_to_settle":3000`, "")
  expect not older.contains("is_stopped") and reopened(older) == stilled
}

type Misplacing =
  | none_saved
  | three
  | five
  | on_dunlin
  | on_curlew
  | touching
  | tilted_into_quay
  | on_quay
  | huge_place
  | beyond_her_line
  | fast_on_quay
  | fast_in_the_sky
  | fast_under_the_floor

test "boats that play couldn't have left so go back to their berths, and the mud and water stay" {
  var saved = handled_dock()
  berth = saved.boats[2].berth else panic("Marigold should be fast")
  match each(Misplacing.all) {
    :none_saved => saved.boats.clear()
    :three => saved.boats.truncate(3)
    :five => saved.boats.push(copy saved.boats[3])
    :on_dunlin => saved.boats[0].x = 38_600
    :on_curlew => saved.boats[0].x = 13_000
    :touching => saved.boats[0].x = saved.boats[1].x - 2700 - 1350 - 20
    :tilted_into_quay => (saved.boats[0].x, saved.boats[0].tilt) = (5420, 300_000)
    :on_quay => saved.boats[0].x = 2000
    :huge_place => saved.boats[0].x = Int.max_value()
    :beyond_her_line => saved.boats[2].x = 27_000
    :fast_on_quay => saved.boats[2].berth = Berth { ..berth, x: Int.min_value() }
    :fast_in_the_sky => saved.boats[2].berth = Berth { ..berth, y: Int.max_value() }
    :fast_under_the_floor => saved.boats[2].berth = Berth { ..berth, y: 0 }
  }

  expect reopened(json.encode(saved)) == Snapshot { ..saved, boats: original_boats(:deep_dock) }
}

test "boats that can't be read go back to their berths, and the mud and water stay" {
  saved = handled_dock()
  (sound, damaged) = each(
    (`"boats":[`, `"boats":"gone","was":[`),
    (`"boats":[`, `"boats":[null,`),
    (`"x":`, `"x":0.5,"was":`),
    (`"tilt":`, `"tilt":600001,"was":`),
    (`"haul_to_go":0`, `"haul_to_go":1e99`),
  )
  expect reopened(json.encode(saved).replace(sound, damaged))
    == Snapshot { ..saved, boats: original_boats(:deep_dock) }
}
