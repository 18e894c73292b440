// The harbor, its gauge and its logbook without the page, for tests that play for minutes.
import ./feats { Feat, is_met }
import ./gauge { Gauge, readings_per_second, steps_per_reading }
import ./harbor { Harbor }
import ./layouts { Layout }
import ./spade
import ./units { Point }

pub data Play { harbor: Harbor, gauge: Gauge, plan: List<Int>, done: Set<Feat> = Set() }

pub fn Play.new(layout: Layout) -> Play {
  Play { harbor: Harbor(layout), gauge: Gauge(layout.basin()), plan: layout.basin().beds }
}

pub fn Play.blow(edit self, wind: F64, seconds: Int) {
  @watch(wind, seconds, _ => {})
}

// Blows, and takes a look after every step.
pub fn Play.watch(edit self, wind: F64, seconds: Int, look: fn(Play)) {
  for _ in 0..seconds * readings_per_second {
    for _ in 0..steps_per_reading {
      @harbor.shift_mud(@plan)
      @harbor.step(wind)
      look(self)
    }

    @gauge.record(@harbor)
    for feat in Feat.all {
      if is_met(feat, @harbor, @gauge.rhythm.period) { @done.add(feat) }
    }
  }
}

pub fn Play.dig(edit self, from: F64, to: F64, height: F64) {
  @drag(Point(from, height), Point(to, height))
}

// The mud takes up to two seconds to follow the spade.
pub fn Play.drag(edit self, from: Point, to: Point) {
  spade.stroke(edit @plan, from, to)
  @blow(0.0, 2)
}
