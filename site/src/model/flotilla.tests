// Boats that lie, drift and bump together.
import ./harbor { Harbor }
import ./layouts { Layout }
import ./play { blow, places }
import ./units { steps_per_second }

pub fn all_loose(layout: Layout) -> Harbor {
  var harbor = Harbor(layout)
  for vessel in Vessel.all { harbor.give_order(vessel, :cast_off) }
  harbor
}

// The five gaps from the west quay to the east one. This goes by the corners, and not by the spans.
pub fn gaps(harbor: Harbor) -> List<Int> {
  var found = List<Int>(), last = 4000
  for boat in harbor.boats {
    corners = boat.footing.hull.map(corner => boat.footing.x + corner.x).sorted()
    found.push(corners[0] - last)
    last = corners[corners.size - 1]
  }

  found + [44_000 - last]
}

fn rings(boat: Boat) -> List<F64> { boat.lines().map(line => line.ring.x) }

test "the boats start fast to the quays and the posts beside their berths" {
  expect Harbor(each(Layout.all)).boats.map(rings)
    == [[4.0, 9.8], [10.2, 20.6], [21.0, 32.8], [33.2, 44.0]]
}

test "loose boats stay put in still water" {
  var harbor = all_loose(:deep_dock)
  blow(edit harbor, 0.0, 60)
  expect places(harbor) == [6900, 15_400, 26_900, 38_600]
}

test "a gale packs loose boats against the lee quay, and they can be made fast there" {
  wind = each(1.0, -1.0)
  var harbor = all_loose(:deep_dock)
  blow(edit harbor, wind, 60)
  packed = if wind > 0.0 { gaps(harbor)[1..] } else { gaps(harbor)[..4] }
  expect packed.all(gap => 0 < gap <= 600)

  before = places(harbor)
  for vessel in Vessel.all { harbor.give_order(vessel, :make_fast) }
  blow(edit harbor, wind, 1)
  for i, boat in harbor.boats { expect (boat.footing.x - before[i]).abs() < 50 }
  expect harbor.boats.map(rings)
    == if wind > 0.0 {
      [[21.0, 32.8], [21.0, 32.8], [21.0, 44.0], [33.2, 44.0]]
    } else {
      [[4.0, 9.8], [4.0, 20.6], [10.2, 20.6], [10.2, 32.8]]
    }
}

test "gales that flood a quay put no hull on it or on another, and move the same water" {
  var loose = all_loose(:deep_dock), fast = Harbor(:deep_dock), has_flooded = false
  for wind in [1.0, -1.0, 1.0, -1.0] {
    for _ in 0..6 * steps_per_second {
      loose.step(wind)
      fast.step(wind)
      expect gaps(loose).all(gap => gap > 0) and loose.basin == fast.basin
      if max(loose.basin.depths[10], loose.basin.depths[229]) > 80 { has_flooded = true }
    }
  }

  expect has_flooded
}

test "a boat that's made fast holds back three loose ones, at the end of her line" {
  var harbor = all_loose(:deep_dock)
  harbor.give_order(:launch, :make_fast)
  for _ in 0..60 * steps_per_second {
    harbor.step(1.0)
    expect harbor.boats[3].footing.x < 39_800
  }

  expect harbor.boats[3].is_tugging() and gaps(harbor)[1..4].all(gap => gap <= 600)
}
