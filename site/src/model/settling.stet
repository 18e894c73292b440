// Decides whether a boat drifts, creeps or lies still.
//
// Stilling can leave a line stretched, which would fling a drifting boat across her berth. So it
// stops her, and a stopped boat only creeps, until there's a wind or a current again. Whole
// millimeters can still keep her trembling between two pushes, so she has only so long to settle.
import ./boat { Boat }
import ./currents { Currents }
import ./flotilla { Hold }
import ./units { steps_per_second }

pub const settling_steps = 25 * steps_per_second
pub type SettlingSteps = Int where 0 <= it <= settling_steps

pub data Settling { is_stopped: Bool, steps_left: SettlingSteps }

pub type Event = stilled | drifted | handled | mud_moved | left_alone

// A step in which she's left alone counts down, and anything else starts the count again.
pub fn Settling.note(edit self, event: Event) {
  @is_stopped = match event {
    :stilled => true
    :drifted => false
    :handled | :mud_moved | :left_alone => @is_stopped
  }

  @steps_left = if event == :left_alone { max(@steps_left - 1, 0) } else { settling_steps }
}

// The boats come to rest together, since one that's still settling may have to push another.
pub fn is_time_up(boats: [Boat], currents: Currents, wind: F64, hold: Hold?) -> Bool {
  wind == 0.0
    and currents.are_still()
    and hold is none
    and boats.all(boat => boat.settling.steps_left == 0 and boat.haul_to_go == 0)
}

pub type Motion = drifting | creeping | lying_still

// A boat is stirred if there's a wind, or a current where she lies.
table motion_of(is_stirred: Bool, is_out_of_time: Bool, is_stopped: Bool) -> Motion {
  true  | _     | _     => :drifting
  false | true  | _     => :lying_still
  false | false | true  => :creeping
  false | false | false => :drifting
}

// Counts a step, and returns what she does in it.
pub fn Settling.step(edit self, is_stirred: Bool, is_held: Bool, is_out_of_time: Bool) -> Motion {
  motion = motion_of(is_stirred, is_out_of_time, @is_stopped)
  @note(if motion == :drifting { :drifted } else if is_held { :handled } else { :left_alone })
  motion
}
