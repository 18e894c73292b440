// Draws simple shapes in the harbor's own meters, with y running up.
import browser
import math { tau }
import ../model/units { Point, harbor_width }

// A corner of a shape, as (x, y).
pub type Corner = (F64, F64)

// `top` is how high the canvas reaches, in meters.
pub data Pen { context: CanvasRenderingContext2D, top: F64 }

// The harbor fills the canvas's width and stands on its bottom edge. The sky takes what's left.
pub fn Pen.on(canvas: HTMLCanvasElement) -> Pen? {
  context = try canvas.get_context("2d")
  scale = F64(canvas.width) / harbor_width
  context.set_transform(scale, 0.0, 0.0, -scale, 0.0, F64(canvas.height))
  context.line_cap = :round
  context.line_join = :round
  Pen { context, top: F64(canvas.height) / scale }
}

pub fn Pen.box(self, color: Str, x: F64, y: F64, width: F64, height: F64) {
  @context.fill_style = color
  @context.fill_rect(x, y, width, height)
}

pub fn Pen.disc(self, color: Str, x: F64, y: F64, radius: F64) {
  @oval(color, x, y, radius, radius)
}

pub fn Pen.oval(self, color: Str, x: F64, y: F64, across: F64, up: F64) {
  @context.fill_style = color
  @context.begin_path()
  @context.ellipse(x, y, across, up, 0, 0, tau)
  @context.fill()
}

pub fn Pen.shape(self, color: Str, corners: [Corner]) {
  @context.fill_style = color
  @trace(corners)
  @context.fill()
}

// Fills a shape with colors that blend evenly from the height `from` to the height `to`.
pub fn Pen.shade(self, colors: [Str], from: F64, to: F64, corners: [Corner]) {
  gradient = @context.create_linear_gradient(0, from, 0, to)
  for i, color in colors {
    gradient.add_color_stop(F64(i) / F64(colors.size - 1), color)
  }

  @context.fill_style = gradient
  @trace(corners)
  @context.fill()
}

pub fn Pen.line(self, color: Str, width: F64, corners: [Corner]) {
  @context.stroke_style = color
  @context.line_width = width
  @trace(corners)
  @context.stroke()
}

// Browsers round very small fonts, so this writes in a larger one and scales it down.
pub fn Pen.write(self, color: Str, text: Str, middle: Point, height: F64) {
  @context.save()
  @context.translate(middle.x, middle.y)
  @context.scale(height / 20.0, -height / 20.0)
  @context.font = "600 20px system-ui, sans-serif"
  @context.text_align = :center
  @context.text_baseline = :middle
  @context.fill_style = color
  @context.fill_text(text, 0, 0)
  @context.restore()
}

// Whatever `draw` paints shows only inside the outline.
pub fn Pen.inside(self, outline: [Corner], draw: fn()) {
  @context.save()
  @trace(outline)
  @context.clip()
  draw()
  @context.restore()
}

// Whatever `draw` paints is mirrored if `facing` is -1, turned counterclockwise and moved to
// `origin`.
pub fn Pen.placed(self, origin: Point, turn: F64, facing: F64, draw: fn()) {
  @context.save()
  @context.translate(origin.x, origin.y)
  @context.rotate(turn)
  @context.scale(facing, 1)
  draw()
  @context.restore()
}

fn Pen.trace(self, corners: [Corner]) {
  @context.begin_path()
  for corner in corners { @context.line_to(corner.0, corner.1) }
}

pub fn rectangle(west: F64, bottom: F64, east: F64, top: F64) -> List<Corner> {
  [(west, bottom), (east, bottom), (east, top), (west, top)]
}

// A number from 0 to 1 that looks random, and is the same in every frame. Each `aspect` of a thing,
// such as its size or its place, gets a different one.
pub fn scatter(thing: Int, aspect: Int) -> F64 {
  ((F64(thing) * 12.9898 + F64(aspect) * 78.233).sin() * 43758.5453).floor_mod(1.0)
}
