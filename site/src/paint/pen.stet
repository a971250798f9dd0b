// Short names for what the painters do again and again.
import browser
import math { tau }
import ../geometry { Point }

pub type Pen = CanvasRenderingContext2D

pub fn disc(pen: Pen, x: F64, y: F64, radius: F64) { oval(pen, x, y, radius, radius) }

pub fn oval(pen: Pen, x: F64, y: F64, half_width: F64, half_height: F64) {
  pen.begin_path()
  pen.ellipse(x, y, half_width, half_height, 0, 0, tau)
  pen.fill()
}

pub fn polygon(pen: Pen, corners: [(F64, F64)]) {
  pen.begin_path()
  for (x, y) in corners { pen.line_to(x, y) }
  pen.fill()
}

pub fn line(pen: Pen, points: [Point]) {
  pen.begin_path()
  for point in points { pen.line_to(point.x, point.y) }
  pen.stroke()
}

// Paints with the origin moved to a point, and everything scaled.
pub fn placed(pen: Pen, at: Point, scale: F64, paint: fn()) {
  pen.save()
  pen.translate(at.x, at.y)
  pen.scale(scale, scale)
  paint()
  pen.restore()
}

// Takes a color such as "#ffc48a".
pub fn see_through(color: Str, opacity: F64) -> Text {
  color + (opacity * 255.0).to_int_clamped(0, 255).hex(2)
}
