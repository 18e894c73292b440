// The harbor that's on the page, and its clock.
import ./model/harbor { Harbor }
import ./model/units { step_seconds }

pub var harbor = Harbor(:old_harbor)

// The time that has passed and is too short for another step.
var spare_seconds = 0.0

pub fn advance(seconds: F64, wind: F64) {
  @spare_seconds += seconds
  while @spare_seconds >= step_seconds {
    @spare_seconds -= step_seconds
    @harbor.step(wind)
  }
}
