// Everything that moves, and the one step that moves it.
import ./basin { Basin, column_count, crossed, keeps_pools, only_overflows, only_spills }
import ./boat { Boat, Order }
import ./currents { Currents }
import ./fleet { Vessel }
import ./flotilla { Hold, are_apart, are_all_four_in_line_with_room }
import ./layouts { Layout }
import ./pool_rules
import ./pools { Pool }
import ./saved_boat { SavedBoat }
import ./units { step_seconds }

// The mud rises or falls by at most this many millimeters in a step.
const mud_step = 30

// The wind runs from -1, a gale toward the west, to 1, a gale toward the east.
pub type Harbor {
  pub readonly basin: Basin,
  pub readonly currents: Currents = Currents(),
  pub readonly wind: F64 = 0.0,
  // The wind added up over time, by which the clouds have drifted.
  pub readonly wind_run: F64 = 0.0,
  pub readonly steps: Int = 0,
  pub readonly boats: List<Boat>,
  // The pools that have tags, from west to east.
  pub readonly pools: List<Pool>,
}
  // All four boats stay, each of them once.
  claim @boats.map(boat => boat.vessel) == [Vessel.dinghy, :sloop, :trawler, :launch]
  // A boat rests on the mud whenever the water is too shallow for its hull, and otherwise floats.
  claim every boat in @boats { boat.floats_or_rests_on_mud(@basin) }
  // No two hulls overlap or pass each other, and none goes past the face of a quay.
  claim are_all_four_in_line_with_room(@boats) and are_apart(@boats)
  claim every pool in @pools { pool_rules.would_rest_at_its_level(@basin, pool) }
  // Every pool has a tag, and no water has two.
  claim pool_rules.are_all_tagged(@basin, @pools)
  claim pool_rules.are_distinct_pools_west_to_east(@pools)
  // Nothing that's done to a harbor loses water or makes any.
  claim every method { @basin.depths.sum() == old @basin.depths.sum() }
  // No water gets past a bank, and even while a surge is over one, none that's below its top climbs
  // out. These count any dry ground as a bank, so stilling, which covers a bared shore at once, has
  // a rule of its own.
  claim every method except [still] {
    keeps_pools(old @basin, @basin) and only_spills(old @basin, @basin)
  }
  // A tagged pool is cut off, or it was when it got its tag and nothing has come or gone since.
  claim every method {
    every pool in @pools {
      pool_rules.deserves_tag(@basin, @pools, pool)
        or ((old @pools).has(pool) and is_undisturbed(pool, old @basin, @basin))
    }
  }
  // A pool keeps its tag until it's disturbed, whatever happens in it or elsewhere.
  claim every method {
    every pool in old @pools {
      if is_undisturbed(pool, old @basin, @basin) { @pools.has(pool) }
    }
  }

// The pool's own bed and banks haven't moved, and not a unit has crossed either bank.
spec fn is_undisturbed(pool: Pool, before: Basin, after: Basin) -> Bool {
  (every column in 0..column_count {
    if pool.west - 1 <= column <= pool.east { after.beds[column] == before.beds[column] }
  })
    and crossed(before, after, pool.west) == 0
    and crossed(before, after, pool.east) == 0
}

pub fn Harbor.new(layout: Layout) -> Harbor {
  claim result.saved_boats() == original_boats(layout)
  claim every pool in result.pools { pool_rules.deserves_tag(result.basin, result.pools, pool) }

  basin = layout.basin()
  Harbor {
    basin,
    boats: flotilla.restored(original_boats(layout), basin),
    pools: pools.find(basin),
  }
}

// A harbor with the mud, the water and the boats that were left in it, and no wind or current.
pub fn Harbor.resumed(layout: Layout, basin: Basin, saved: [SavedBoat]) -> Harbor {
  claim result.basin == basin and result.wind == 0.0 and result.currents.are_still()
  claim result.saved_boats() == possible_boats(saved, layout)
  claim every pool in result.pools { pool_rules.deserves_tag(result.basin, result.pools, pool) }

  boats = flotilla.restored(possible_boats(saved, layout), basin)
  Harbor { basin, boats, pools: pools.find(basin) }
}

// Boats that play couldn't have left so are all put back in their original berths.
pub fn possible_boats(saved: [SavedBoat], layout: Layout) -> List<SavedBoat> {
  claim if flotilla.are_possible(saved) {
    result == saved
  } else {
    result == original_boats(layout)
  }

  if flotilla.are_possible(saved) { saved } else { original_boats(layout) }
}

// They're moored in the original harbor, since that sets the lengths of their lines.
pub fn original_boats(layout: Layout) -> List<SavedBoat> {
  claim result.map(boat => boat.x) == [6900, 15_400, 26_900, 38_600]
  claim every boat in result { boat.berth?.x == boat.x and boat.haul_to_go == 0 }

  basin = layout.basin()
  Vessel.all.map(vessel => SavedBoat.original(vessel, basin))
}

pub fn Harbor.saved_boats(self) -> List<SavedBoat> { @boats.map(boat => boat.saved()) }

pub fn Harbor.seconds(self) -> F64 { F64(@steps) * step_seconds }

pub fn Harbor.step(edit self, wanted_wind: F64, hold: Hold? = none) {
  claim @basin.beds == old @basin.beds and @steps == old @steps + 1

  // The water does just what it would if there were no boats.
  claim identical((@basin, @currents), blown(old @basin, old @currents, @wind))
  claim identical(@wind, next_wind(old @wind, wanted_wind))
  claim if old @is_at_rest() and wanted_wind == 0.0 { @is_at_rest() and @basin == old @basin }

  // Stopped boats that are left alone on such water run out of time to settle, and then lie still.
  claim if old (@is_at_rest() and flotilla.are_left_alone(@boats, @currents, wanted_wind, hold)) {
    flotilla.have_settled_a_step(old @boats, @boats)
  }

  @wind = next_wind(@wind, wanted_wind)
  @wind_run += @wind * step_seconds
  @currents.step(edit @basin, @wind)
  flotilla.step(edit @boats, @basin, @currents, @wind, hold)
  proof flotilla.order_keeps_them_apart(@boats)
  @pools = pools.find(@basin, tagged: @pools)
  @steps += 1
}

spec fn blown(basin: Basin, currents: Currents, wind: F64) -> (Basin, Currents) {
  var water = basin, flow = currents
  flow.step(edit water, wind)
  (water, flow)
}

pub fn Harbor.give_order(edit self, vessel: Vessel, order: Order) {
  claim identical(self, Harbor { ..old self, boats: @boats })
  claim every i, boat in @boats { boat.footing == (old @boats)[i].footing }
  claim every boat in @boats {
    if boat.vessel == vessel and order is :cast_off | :make_fast {
      boat.is_fast() == (order == :make_fast)
    }
  }

  @boats[Int(vessel)].obey(order)
}

pub fn Harbor.is_at_rest(self) -> Bool {
  claim result == (@wind == 0.0 and @currents.are_still() and @basin.is_level())

  @currents.are_at_rest(@basin, @wind)
}

pub fn Harbor.still(edit self) {
  claim @is_at_rest() and @basin.beds == old @basin.beds and @steps == old @steps
  claim only_overflows(old @basin, @basin)
  claim every i, boat in @boats { boat.is_stopped_from((old @boats)[i]) }

  @basin.level_out()
  prove every pool in @pools {
    pool_rules.has_its_water(@basin, pool) == is_undisturbed(pool, old @basin, @basin)
  }

  prove every pool in @pools {
    if pool_rules.has_its_water(@basin, pool) { pool_rules.would_rest_at_its_level(@basin, pool) }
  }

  @currents = Currents()
  @wind = 0.0
  for edit boat in @boats { boat.stop(@basin) }
  proof flotilla.order_keeps_them_apart(@boats)
  @pools = pools.find(@basin, tagged: @pools)
}

// Moves the mud a step toward `plan`. Moving it all at once would throw the water into the air.
pub fn Harbor.shift_mud(edit self, plan: [Int]) {
  require plan.size == column_count
  claim @basin.depths == old @basin.depths and @steps == old @steps
  claim follows_plan(old @basin.beds, @basin.beds, plan, 1)
  claim if old @basin.beds == plan { identical(self, old self) }

  beds = @basin.beds
  if beds == plan { return }
  shifted = List.filled_by(beds.size, i => plan[i].clamp(beds[i] - mud_step, beds[i] + mud_step))
  untouched = @pools.filter(pool => pool.has_same_ground(beds, shifted))
  @basin.reshape(shifted)
  for edit boat in @boats { boat.follow_mud(@basin) }
  proof flotilla.order_keeps_them_apart(@boats)
  @pools = pools.find(@basin, tagged: untouched)
}

// In so many steps, each column has gone 3 cm a step toward the plan, and stopped if it got there.
pub spec fn follows_plan(before: [Int], after: [Int], plan: [Int], steps: Int) -> Bool {
  before.size == plan.size and after.size == plan.size and every column, planned in plan {
    if planned > before[column] {
      after[column] == min(before[column] + 30 * steps, planned)
    } else {
      after[column] == max(before[column] - 30 * steps, planned)
    }
  }
}

// The wind gets up faster than it dies, so that a quick swipe still makes a good gust.
fn next_wind(wind: F64, wanted: F64) -> F64 {
  most = step_seconds * (if wanted == 0.0 { 0.9 } else { 4.0 })
  wanted.clamp(wind - most, wind + most)
}
