// What the person's hands are doing: the drag, the held keys and the steady wind.
import ./model/basin { Column, column_count }
import ./model/boat { Boat }
import ./model/flotilla { Hold }
import ./model/gust { Gust }
import ./model/harbor { Harbor }
import ./model/layouts { Layout, is_quay, quay_columns }
import ./model/units { Point, column_at, column_middle, harbor_width, meters, millimeters }
import ./world

pub table Heading | wind: F64 | arrow_key: Str {
  west            | -1.0      | "ArrowLeft"
  east            | 1.0       | "ArrowRight"
}

// With Shift, an arrow blows 12 kn of a gale's 40.
const breeze = 0.3

// The keys find a spade that was put away here. The harbor's very middle is the edge between two
// columns, where rounding could pick either.
const spade_start = column_middle(column_count / 2)

// A hull was taken hold of `grip` millimeters east of its middle.
pub type Gesture = idle | blowing(Gust) | digging(Point) | hauling(hold: Hold, grip: Int)

pub var gesture = Gesture.idle
pub var steady_wind: Heading? = none

// Where the spade is shown, if it is.
pub var spade: Point? = none

pub var is_over_hull = false

// Only the pointer that began a gesture can move it or end it.
var dragging_pointer: Int? = none
var held_keys = Set<Text>()
var holds_shift = false

// Whether an arrow that's still held has to be pressed again before it blows.
var ignores_repeats = false

// A drag overrules the keys, and the keys overrule the steady wind.
pub fn wanted_wind() -> F64 {
  if @gesture is :blowing(gust) { return gust.wind() }
  held = Heading.all.filter(heading => @held_keys.has(heading.arrow_key))
  if held.is_empty() { return @steady_wind?.wind else 0.0 }
  held.sum(heading => heading.wind) * (if @holds_shift { breeze } else { 1.0 })
}

pub fn hold() -> Hold? {
  if @gesture is :hauling(hand, _) { hand } else { none }
}

pub fn toggle_steady_wind(heading: Heading) {
  @steady_wind = if @steady_wind == heading { none } else { heading }
  world.set_paused(false)
}

// A drag or a key turns the steady wind off, so that there's a calm when it ends.
fn begin_blowing_by_hand() {
  @steady_wind = none
  world.set_paused(false)
}

pub fn press(event: PointerEvent) {
  // On a Mac, a click with Ctrl opens a menu, and its release is never reported.
  if event.button != 0 or event.ctrl or @dragging_pointer is not none { return }
  @dragging_pointer = event.id

  place = place_of(event)
  if boat_at(place) is some(boat) {
    x = boat.footing.x
    @gesture = :hauling(Hold { vessel: boat.vessel, x }, millimeters(place.x) - x)
    @spade = none
    world.set_paused(false)
  } else if can_dig(place) {
    @gesture = :digging(place)
    @spade = place
    world.begin_stroke(place)
  } else {
    begin_blowing_by_hand()
    @gesture = :blowing(Gust(place))
  }
}

pub fn move(event: PointerEvent) {
  if @dragging_pointer is some(id) and id != event.id { return }
  place = place_of(event)
  match edit @gesture {
    :idle => {
      @is_over_hull = boat_at(place) is not none
      @spade = if can_dig(place) and not @is_over_hull and not event.touch { place } else { none }
    }
    :hauling(hand, grip) => {
      hand.x = millimeters(place.x) - grip
      world.touch()
    }
    :blowing(gust) => gust.pull_to(place)
    :digging(last) => {
      world.continue_stroke(last, place)
      last = place
      @spade = place
    }
  }
}

pub fn release(event: PointerEvent) {
  if @dragging_pointer == event.id { end_drag() }
}

fn end_drag() {
  // This saves where the haul has left the boats.
  if @gesture is :hauling(_, _) { world.touch() }
  @gesture = :idle
  @dragging_pointer = none
}

fn place_of(event: PointerEvent) -> Point {
  scale = harbor_width / event.width
  Point(event.x * scale, (event.height - event.y) * scale)
}

fn boat_at(place: Point) -> Boat? {
  world.current.harbor.boats.first_where(boat => boat.covers(place))
}

// Everything else between the quays and under the air belongs to the spade.
fn can_dig(place: Point) -> Bool {
  column = column_at(place.x)
  not is_quay(column) and place.y <= meters(world.current.harbor.basin.surface(column)) + 0.2
}

pub fn put_spade_away() { @spade = none }

pub fn walk_spade(distance: F64) { stand_spade_on(column_beside_spade(distance)) }

// Only the column is passed on, since the mud's height may change when this tab catches up.
pub fn lift_mud(rise: Int) {
  column = column_beside_spade(0.0)
  world.lift_mud(column, rise)
  stand_spade_on(column)
}

// The column of mud that's nearest to `distance` meters east of the spade.
fn column_beside_spade(distance: F64) -> Column {
  x = (@spade?.x else spade_start) + distance
  column_at(x).clamp(quay_columns, column_count - 1 - quay_columns)
}

// The keys keep the spade on the surface of the mud.
fn stand_spade_on(column: Column) {
  @spade = Point(column_middle(column), meters(world.current.plan[column]))
}

pub fn press_key(event: KeyEvent) {
  @holds_shift = event.shift
  if event.ctrl or event.meta or event.alt or event.in_text_field { return }
  if Heading.all.any(heading => heading.arrow_key == event.code) {
    event.prevent_default()
    if event.repeat and @ignores_repeats { return }
    @ignores_repeats = false
    if not event.repeat { begin_blowing_by_hand() }
    @held_keys.add(event.code)
  }
}

pub fn release_key(event: KeyEvent) {
  @holds_shift = event.shift
  @held_keys.swap_remove(event.code)
}

// A held arrow that's `released` blows again when its key repeats. One that's `ignored` has to be
// pressed again.
pub type ArrowFate = kept | released | ignored

// What each of these lets go of. All of them end the drag, which after an Undo or a Reset would go
// on digging with no step for Undo to take back. The Blow buttons keep up the steady wind.
pub table Interruption | arrows: ArrowFate | ends_steady_wind: Bool | puts_spade_away: Bool {
  undo                 | :kept             | false                  | false
  reset                | :kept             | true                   | true
  help                 | :released         | false                  | false
  leaving_window       | :released         | false                  | false
  stilling             | :ignored          | true                   | false
  changing_harbor      | :ignored          | true                   | true
}

pub fn let_go(cause: Interruption) {
  end_drag()
  if cause.arrows != :kept { @held_keys = Set<Text>() }
  if cause.arrows == :ignored { @ignores_repeats = true }
  if cause.ends_steady_wind { @steady_wind = none }
  if cause.puts_spade_away { put_spade_away() }
}

pub fn undo() {
  // Undo doesn't pour the water afresh, as Reset does.
  claim never uses Harbor.new except [world.current]
  claim never uses Harbor.resumed except [world.current, world.catch_up]

  let_go(:undo)
  world.undo()
}

pub fn reset() {
  let_go(:reset)
  world.reset()
}

pub fn still() {
  let_go(:stilling)
  world.still()
}

pub fn choose(layout: Layout) {
  if layout != world.current.layout { let_go(:changing_harbor) }
  world.choose(layout)
}

// A key or a button that's let go in another window is never reported.
task let_go_on_blur {
  loop {
    await Window.wait_for(["blur"])
    let_go(:leaving_window)
  }
}
