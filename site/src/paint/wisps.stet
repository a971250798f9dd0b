// Paints the smoke, in the sky's meters. Each wisp is a soft dab, stamped from a small picture.
import browser
import math { tau }
import ../geometry { Point, toward }
import ../board
import ../colors { Tint }
import ../noise
import ../smoke { Wisp }
import ./pen { Pen, see_through }

// A color's picture is a strip of several dabs, so that the trail doesn't repeat itself.
const dab_size = 96.0
const dabs_in_strip = 6

// There are only a dozen or so colors, so each one's strip is kept once it has been made.
var strips = Map<Text, OffscreenCanvas>()

// All the shade goes down first, a little lower, so that the light sits on top of the whole trail.
pub fn paint(pen: Pen, wisps: [Wisp], tints: [Tint]) {
  stamp(pen, wisps, tints.map(tint => strip(tint.shade)), size: 1.15, drop: 0.2, opacity: 0.8)
  stamp(pen, wisps, tints.map(tint => strip(tint.light)), size: 1.0, drop: -0.15, opacity: 1.0)
  pen.global_alpha = 1
}

fn stamp(pen: Pen, wisps: [Wisp], stamps: [OffscreenCanvas], size: F64, drop: F64, opacity: F64) {
  for wisp in wisps {
    radius = wisp.radius * size
    pen.global_alpha = wisp.opacity * opacity
    (left, top) = (wisp.at.x - radius, wisp.at.y - radius + wisp.radius * drop)
    picture = stamps[band_of(wisp, stamps.size)]
    dab_left = F64(wisp.tick % dabs_in_strip) * dab_size
    pen.draw_image(picture, dab_left, 0, dab_size, dab_size, left, top, radius * 2.0, radius * 2.0)
  }
}

// The bands' edges are shuffled, so that one color blends into the next.
fn band_of(wisp: Wisp, count: Int) -> Int {
  shuffle = 0.4 * noise.signed(wisp.tick, 0)
  (wisp.home.x / F64(board.width) * F64(count) + shuffle).floor().to_int_clamped(0, count - 1)
}

fn strip(color: Str) -> OffscreenCanvas {
  if @strips.get(color) is some(made) { return made }
  canvas = OffscreenCanvas(dab_size * F64(dabs_in_strip), dab_size)
  pen = canvas.get_context("2d") else panic("a new canvas has a 2D context")
  for dab in 0..dabs_in_strip {
    middle = Point { x: F64(dab) + 0.5, y: 0.5 } * dab_size
    blot(pen, middle, dab_size * 0.42, color, 0.55)
    for seed in dab * 30..dab * 30 + 30 {
      out = noise.unit(seed, 1).sqrt() * dab_size * 0.36
      at = middle + toward(noise.unit(seed, 2) * tau) * out
      blot(pen, at, dab_size * (0.06 + 0.08 * noise.unit(seed, 3)), color, 0.42)
    }
  }

  @strips[color] = canvas
  canvas
}

fn blot(pen: OffscreenCanvasRenderingContext2D, at: Point, radius: F64, color: Str, opacity: F64) {
  fade = pen.create_radial_gradient(at.x, at.y, radius * 0.35, at.x, at.y, radius)
  fade.add_color_stop(0, see_through(color, opacity))
  fade.add_color_stop(1, see_through(color, 0.0))
  pen.fill_style = fade
  pen.fill_rect(at.x - radius, at.y - radius, radius * 2.0, radius * 2.0)
}
