// A part of the picture that never changes, which is painted once and copied into each frame.
import browser
import ../model/units { harbor_width }
import ./pen { Pen }

pub type Layer { canvas: HTMLCanvasElement }

// The layer is `width` pixels wide, and reaches up to `top` meters.
pub fn Layer.new(width: Int, top: F64, paint: fn(Pen)) -> Layer {
  canvas = document.create_element("canvas")
  canvas.width = width
  canvas.height = (F64(width) * top / harbor_width).ceil().to_int_clamped()
  if Pen.on(canvas) is some(pen) { paint(pen) }
  Layer { canvas }
}

pub fn Layer.stamp(self, pen: Pen) {
  pen.context.save()
  pen.context.reset_transform()
  pen.context.draw_image(@canvas, 0, pen.context.canvas.height - @canvas.height)
  pen.context.restore()
}
