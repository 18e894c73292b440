// The tide gauge records the water's level at two staffs, and times the rhythm.
import ./basin { Basin }
import ./harbor { Harbor }
import ./rhythm { Rhythm }
import ./seiche
import ./units { column_at, column_middle, steps_per_second }

pub const readings_per_second = 10
pub const steps_per_reading = steps_per_second / readings_per_second
pub const most_readings = 60 * readings_per_second

// The staffs stay at these places, wherever the boats go.
pub const west_staff = 15.4
pub const east_staff = 38.6

// The levels are in millimeters, and are none where the staff is dry.
pub data Reading { west: Int?, east: Int? }

pub type Gauge {
  pub readonly readings: List<Reading>,
  pub readonly rhythm: Rhythm,
  timed_beds: List<Int>,
}

// A new harbor has been still for as long as the chart goes back.
pub fn Gauge.new(basin: Basin) -> Gauge {
  Gauge {
    readings: List.filled(most_readings, reading_of(basin)),
    rhythm: Rhythm(center_of_mass(basin)),
    timed_beds: basin.beds,
  }
}

pub fn Gauge.record(edit self, harbor: Harbor) {
  _ = @readings.remove(0)
  @readings.push(reading_of(harbor.basin))

  // A figure stays while the water is at rest, even if stilling it sent some over a bank.
  if not harbor.is_at_rest() and seiche.period(harbor.basin) is some(seconds) {
    @rhythm.look_for(seconds)
  }

  @rhythm.observe(center_of_mass(harbor.basin), harbor.seconds())
  if harbor.wind != 0.0 { @rhythm.interrupt(harbor.seconds()) }
  if harbor.basin.beds != @timed_beds {
    @timed_beds = harbor.basin.beds
    @rhythm.forget(harbor.seconds())
  }
}

// The stilled water shows at once. It takes the newest reading's place, since no time has passed.
pub fn Gauge.cut_short(edit self, harbor: Harbor) {
  @readings[most_readings - 1] = reading_of(harbor.basin)
  @rhythm.interrupt(harbor.seconds())
}

fn reading_of(basin: Basin) -> Reading {
  Reading { west: level_at(basin, west_staff), east: level_at(basin, east_staff) }
}

fn level_at(basin: Basin, staff: F64) -> Int? {
  column = column_at(staff)
  if basin.depths[column] < 20 { none } else { basin.surface(column) }
}

fn center_of_mass(basin: Basin) -> F64 {
  var moment = 0.0
  for column, depth in basin.depths { moment += F64(depth) * column_middle(column) }
  moment / F64(basin.depths.sum())
}
