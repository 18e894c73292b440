// The canvas, and the loop that moves and paints the harbor.
import browser
import ./controls
import ./logbook
import ./model/harbor { Harbor }
import ./paint/marks
import ./paint/pen { Pen }
import ./paint/scene { Scenery }
import ./sound
import ./world

// A hidden tab gets no frames, so a longer gap than this many seconds isn't made up.
const longest_frame = 0.25

fn animate(canvas: HTMLCanvasElement) {
  // No frame swaps the harbor for a new one. The exception is the one that the page opens with.
  claim never uses Harbor.new except [world.current]
  claim never uses Harbor.resumed except [world.current]

  var last_frame = await Window.next_frame()
  var scenery = Scenery(canvas.width)
  loop {
    fit(canvas)
    if scenery.width != canvas.width { scenery = Scenery(canvas.width) }
    if Pen.on(canvas) is some(pen) { paint_frame(pen, scenery) }
    now = await Window.next_frame()
    seconds = min((now - last_frame) / 1000.0, longest_frame)
    steps_before = world.current.harbor.steps
    world.advance(seconds, controls.wanted_wind(), controls.hold())
    sound.play(world.current.harbor.steps - steps_before)
    logbook.tick_off_feats()
    last_frame = now
  }
}

fn paint_frame(pen: Pen, scenery: Scenery) {
  scene.paint(pen, scenery, world.current.harbor)
  marks.paint_pool_tags(pen, world.current.harbor.basin, world.current.harbor.pools)
  if controls.spade is some(tip) { marks.paint_spade(pen, world.current.plan, tip) }
  if controls.gesture is :blowing(gust) { marks.paint_gust(pen, gust) }
}

// Gives the canvas a pixel for each of the screen's, up to twice as many as its CSS size.
fn fit(canvas: HTMLCanvasElement) {
  sharpness = min(window.device_pixel_ratio, 2.0)
  width = (F64(canvas.client_width) * sharpness).round().to_int_clamped(1)
  height = (F64(canvas.client_height) * sharpness).round().to_int_clamped(1)
  if canvas.width != width { canvas.width = width }
  if canvas.height != height { canvas.height = height }
}

pub view Stage() {
  live pool_levels =
    world.current.harbor.pools.map(pool => " A pool stands at {pool.level_text()}.")

  <canvas
    role="img"
    aria-label="The harbor, from the side.{@pool_levels.join("")}"
    class.digging={controls.spade is not none}
    class.grabbable={controls.is_over_hull}
    class.hauling={controls.gesture is :hauling(_, _)}
    on.mount={await animate(element)}
    on.pointerdown={controls.press(event)}
    on.pointermove={controls.move(event)}
    on.pointerup={controls.release(event)}
    on.pointercancel={controls.release(event)}
    on.pointerleave={controls.put_spade_away()}
  ></canvas>
}

// The styles show this in a narrow or a low window, where the picture's tags are too small to read.
pub view PoolLevels() {
  live pools = world.current.harbor.pools

  <p class="pool-levels">
    match @pools.size {
      0 => "No pools"
      1 => "Pool"
      else => "Pools, west to east"
    }
    for i, pool in @pools key i { <span>{pool.level_text()}</span> }
  </p>
}
