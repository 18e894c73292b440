// Ways for the model's tests to play without the page.
import ./feats { Feat, is_met }
import ./gauge { readings_per_second, steps_per_reading }
import ./harbor { Harbor }
import ./layouts { Layout }
import ./session { Session }
import ./units { Point, step_seconds, steps_per_second }

// This steps a bare harbor. `Play.blow` also moves the mud, reads the gauge and logs the feats.
pub fn blow(edit harbor: Harbor, wind: F64, seconds: Int) {
  for _ in 0..seconds * steps_per_second { harbor.step(wind) }
}

// Where each boat's middle is, in millimeters.
pub fn places(harbor: Harbor) -> List<Int> { harbor.boats.map(boat => boat.footing.x) }

// Leaves for the next harbor, and comes back after so many seconds of a gale there.
pub fn visit_another(edit session: Session, gale_seconds: F64 = 0.0) {
  layout = copy session.layout
  session.choose(Layout.all[(Int(layout) + 1) % 4])
  session.advance(gale_seconds, -1.0)
  session.choose(layout)
}

// A session and its logbook, for tests that play for minutes.
pub data Play { session: Session, done: Set<Feat> = Set() }

pub fn Play.new(layout: Layout) -> Play { Play { session: Session(layout) } }

pub fn Play.blow(edit self, wind: F64, seconds: Int) {
  @watch(wind, seconds, _ => {})
}

// Blows, and takes a look after every step.
pub fn Play.watch(edit self, wind: F64, seconds: Int, look: fn(Play)) {
  for _ in 0..seconds * readings_per_second {
    for _ in 0..steps_per_reading {
      @session.advance(step_seconds, wind)
      look(self)
    }

    for feat in Feat.all {
      if is_met(feat, @session.layout, @session.harbor, @session.gauge.rhythm.period) {
        @done.add(feat)
      }
    }
  }
}

pub fn Play.dig(edit self, from: F64, to: F64, height: F64) {
  @drag(Point(from, height), Point(to, height))
}

// The mud takes up to two seconds to follow the spade.
pub fn Play.drag(edit self, from: Point, to: Point) {
  @session.continue_stroke(from, to)
  @blow(0.0, 2)
}
