// What's kept of a boat, and the check that play could have left her so.
import ./basin { Basin }
import ./boat { Haul }
import ./fleet { Vessel }
import ./footing { footing_at }
import ./hull { Tilt, span_at, tilted }
import ./mooring { Berth, Mooring }
import ./room { between_quays }
import ./settling { SettlingSteps, settling_steps }
import ./spade { lowest_bed }
import ./units { millimeters }

// No surge lifts a boat this many millimeters above the basin's floor.
const highest_berth = 25_000

// The fields' names are those in the saved text. A loose boat has no berth. An older save doesn't
// say whether she was stopped, and taking it that she was can't fling her.
pub data SavedBoat {
  x: Int,
  tilt: Tilt,
  berth: Berth?,
  haul_to_go: Haul = 0,
  is_stopped: Bool = true,
  steps_to_settle: SettlingSteps = settling_steps,
}

// Made fast in her original berth.
pub fn SavedBoat.original(vessel: Vessel, basin: Basin) -> SavedBoat {
  x = millimeters(vessel.berth)
  berth = Berth { x, y: footing_at(basin, x, tilted(vessel.hull(), 0.0)).y, tilt: 0 }
  SavedBoat { x, tilt: 0, berth, is_stopped: false }
}

// Whether play could have left a boat so, if there were no others.
pub fn SavedBoat.is_possible(self, vessel: Vessel) -> Bool {
  if not is_between_quays(vessel, @x, @tilt) { return false }
  berth = @berth else return true
  if not is_between_quays(vessel, berth.x, berth.tilt) { return false }
  if not (lowest_bed <= berth.y <= highest_berth) { return false }
  hull = vessel.hull()
  Mooring(hull, berth).could_reach(hull, @x)
}

fn is_between_quays(vessel: Vessel, x: Int, tilt: Tilt) -> Bool {
  // A huge place is refused before it can overflow.
  between_quays.west < x < between_quays.east and span_at(vessel, x, tilt).fits_in(between_quays)
}
