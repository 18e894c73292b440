// A session and its logbook without the page, for tests that play for minutes.
import ./feats { Feat, is_met }
import ./gauge { readings_per_second, steps_per_reading }
import ./layouts { Layout }
import ./session { Session }
import ./units { Point, step_seconds }

pub data Play { session: Session, done: Set<Feat> = Set() }

pub fn Play.new(layout: Layout) -> Play { Play { session: Session(layout) } }

pub fn Play.blow(edit self, wind: F64, seconds: Int) {
  @watch(wind, seconds, _ => {})
}

// Blows, and takes a look after every step.
pub fn Play.watch(edit self, wind: F64, seconds: Int, look: fn(Play)) {
  for _ in 0..seconds * readings_per_second {
    for _ in 0..steps_per_reading {
      @session.advance(step_seconds, wind)
      look(self)
    }

    for feat in Feat.all {
      if is_met(feat, @session.layout, @session.harbor, @session.gauge.rhythm.period) {
        @done.add(feat)
      }
    }
  }
}

pub fn Play.dig(edit self, from: F64, to: F64, height: F64) {
  @drag(Point(from, height), Point(to, height))
}

// The mud takes up to two seconds to follow the spade.
pub fn Play.drag(edit self, from: Point, to: Point) {
  @session.continue_stroke(from, to)
  @blow(0.0, 2)
}
