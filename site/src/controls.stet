// What the person's hands are doing: the drag, the held keys and the steady wind.
import ./model/basin { column_count }
import ./model/boat { Boat }
import ./model/flotilla { Hold }
import ./model/gust { Gust }
import ./model/harbor { Harbor }
import ./model/layouts { Layout, is_quay, quay_columns }
import ./model/units { Point, column_at, column_middle, harbor_width, meters, millimeters }
import ./world

pub table Heading | wind: F64 | arrow_key: Str {
  west            | -1.0      | "ArrowLeft"
  east            | 1.0       | "ArrowRight"
}

// With Shift, an arrow blows 12 kn of a gale's 40.
const breeze = 0.3

// A hull was taken hold of `grip` millimeters east of its middle.
pub type Gesture = idle | blowing(Gust) | digging(Point) | hauling(hold: Hold, grip: Int)

pub var gesture = Gesture.idle
pub var steady_wind: Heading? = none

// Where the spade is shown, if it is.
pub var spade: Point? = none

pub var is_over_hull = false

// Only the pointer that began a gesture can move it or end it.
var dragging_pointer: Int? = none
var held_keys = Set<Text>()
var holds_shift = false

// An arrow that's held through a stilling or a change of harbor mustn't go on blowing.
var ignores_repeats = false

// A drag overrules the keys, and the keys overrule the steady wind.
pub fn wanted_wind() -> F64 {
  if @gesture is :blowing(gust) { return gust.wind() }
  held = Heading.all.filter(heading => @held_keys.has(heading.arrow_key))
  if held.is_empty() { return @steady_wind?.wind else 0.0 }
  held.sum(heading => heading.wind) * (if @holds_shift { breeze } else { 1.0 })
}

pub fn hold() -> Hold? {
  if @gesture is :hauling(hand, _) { hand } else { none }
}

pub fn toggle_steady_wind(heading: Heading) {
  take_the_wind(if @steady_wind == heading { none } else { heading })
}

// A drag or a key turns the steady wind off, so that letting go always brings a calm.
fn take_the_wind(steady: Heading?) {
  @steady_wind = steady
  world.set_paused(false)
}

pub fn press(event: PointerEvent) {
  // On a Mac, a click with Ctrl opens a menu, and its release is never reported.
  if event.button != 0 or event.ctrl or @dragging_pointer is not none { return }
  @dragging_pointer = event.id

  place = place_of(event)
  if boat_at(place) is some(boat) {
    x = boat.footing.x
    @gesture = :hauling(Hold { vessel: boat.vessel, x }, millimeters(place.x) - x)
    @spade = none
    world.set_paused(false)
  } else if can_dig(place) {
    @gesture = :digging(place)
    @spade = place
    world.begin_stroke(place)
  } else {
    take_the_wind(none)
    @gesture = :blowing(Gust(place))
  }
}

pub fn move(event: PointerEvent) {
  if @dragging_pointer is some(id) and id != event.id { return }
  place = place_of(event)
  match edit @gesture {
    :idle => {
      @is_over_hull = boat_at(place) is not none
      @spade = if can_dig(place) and not @is_over_hull and not event.touch { place } else { none }
    }
    :hauling(hand, grip) => {
      hand.x = millimeters(place.x) - grip
      world.touch()
    }
    :blowing(gust) => gust.pull_to(place)
    :digging(last) => {
      world.continue_stroke(last, place)
      last = place
      @spade = place
    }
  }
}

fn boat_at(place: Point) -> Boat? {
  world.current.harbor.boats.first_where(boat => boat.covers(place))
}

// Everything else between the quays and under the air belongs to the spade.
fn can_dig(place: Point) -> Bool {
  column = column_at(place.x)
  not is_quay(column) and place.y <= meters(world.current.harbor.basin.surface(column)) + 0.2
}

pub fn put_spade_away() { @spade = none }

// The keys keep the spade on the surface of the mud.
pub fn walk_spade(distance: F64) {
  x = (@spade?.x else harbor_width / 2.0 + 0.1) + distance
  column = column_at(x).clamp(quay_columns, column_count - 1 - quay_columns)
  @spade = Point(column_middle(column), meters(world.current.plan[column]))
}

// Only the column is passed on, since the mud's height may change when this tab catches up.
pub fn lift_mud(rise: Int) {
  walk_spade(0.0)
  if @spade is some(tip) { world.lift_mud(column_at(tip.x), rise) }
  walk_spade(0.0)
}

// These end any drag, which would otherwise go on digging with no step for Undo to take back.
pub fn undo() {
  // Undo doesn't pour the water afresh, as Reset does.
  claim never uses Harbor.new except [world.current]
  claim never uses Harbor.resumed except [world.current, world.catch_up]

  end_gesture()
  world.undo_stroke()
}

pub fn choose(layout: Layout) {
  if layout != world.current.layout {
    stand_back()
    @held_keys = Set<Text>()
    @ignores_repeats = true
  }

  world.choose(layout)
}

pub fn reset() {
  stand_back()
  world.reset()
}

pub fn still() {
  let_go()
  @steady_wind = none
  @ignores_repeats = true
  world.still()
}

fn stand_back() {
  end_gesture()
  @steady_wind = none
  @spade = none
}

pub fn release(event: PointerEvent) {
  if @dragging_pointer == event.id { end_gesture() }
}

fn end_gesture() {
  // This saves where the haul has left the boats.
  if @gesture is :hauling(_, _) { world.touch() }
  @gesture = :idle
  @dragging_pointer = none
}

fn place_of(event: PointerEvent) -> Point {
  scale = harbor_width / event.width
  Point(event.x * scale, (event.height - event.y) * scale)
}

pub fn press_key(event: KeyEvent) {
  @holds_shift = event.shift
  if event.ctrl or event.meta or event.alt or event.in_text_field { return }
  if Heading.all.any(heading => heading.arrow_key == event.code) {
    event.prevent_default()
    if event.repeat and @ignores_repeats { return }
    @ignores_repeats = false
    if not event.repeat { take_the_wind(none) }
    @held_keys.add(event.code)
  }
}

pub fn release_key(event: KeyEvent) {
  @holds_shift = event.shift
  @held_keys.swap_remove(event.code)
}

// A key or a button that's let go in another window is never reported.
task let_go_on_blur {
  loop {
    await Window.wait_for(["blur"])
    let_go()
  }
}

pub fn let_go() {
  @held_keys = Set<Text>()
  end_gesture()
}
