// The hills under the sky, with the house that the friend is walking home to. Things on them are
// drawn in hundredths of the land's height, standing on the origin.
import browser
import ../camera { Screen }
import ../colors { Sky }
import ../geometry { Point }
import ../noise
import ./pen { Pen, disc, line, oval, placed, polygon }

const lamplight = "#ffd98a"

// A line of hills. Its height and its swell are shares of the land's height.
data Ridge { height: F64, swell: F64, waves: F64, phase: F64 }

const far = Ridge { height: 0.8, swell: 0.13, waves: 9.0, phase: 0.4 }
const near = Ridge { height: 0.56, swell: 0.09, waves: 6.0, phase: 2.6 }
const front = Ridge { height: 0.27, swell: 0.07, waves: 3.2, phase: -0.9 }

// The top of the ridge, some share of the way across the screen.
fn Ridge.top(self, screen: Screen, across: F64) -> Point {
  angle = across * @waves + @phase
  height = @height + @swell * (angle.sin() + 0.35 * (angle * 2.3 + 1.0).sin())
  Point { x: across * screen.width, y: screen.height - height * screen.ground_height() }
}

// `wind` goes from -1 to 1. `walked` goes from 0 to 1 as the friend comes up to the house.
pub fn paint(pen: Pen, screen: Screen, sky: Sky, wind: F64, walked: F64, seconds_flown: F64) {
  size = screen.ground_height() / 100.0
  hills(pen, screen, far, sky.far_hills)
  hills(pen, screen, near, sky.near_hills)
  village(pen, screen, sky.near_hills, size)
  hills(pen, screen, front, sky.ground)
  home = 0.8
  beside_home = home - 52.0 * size / screen.width
  friend_at = 0.22 + (beside_home - 0.22 - 15.0 * size / screen.width) * walked
  placed(pen, front.top(screen, home), size, () => house(pen, sky.ground))
  placed(pen, front.top(screen, home + 46.0 * size / screen.width), size * 1.25, () => tree(pen))
  placed(pen, front.top(screen, 0.08), size, () => windsock(pen, sky.ground, wind, seconds_flown))
  placed(pen, front.top(screen, beside_home), size, () => host(pen, sky.ground, seconds_flown))
  stride = if 0.0 < walked < 1.0 { (seconds_flown * 7.0).sin() } else { 0.4 }
  placed(pen, front.top(screen, friend_at), size, () => friend(pen, sky.ground, stride))
}

fn hills(pen: Pen, screen: Screen, ridge: Ridge, color: Str) {
  pen.fill_style = color
  pen.begin_path()
  pen.move_to(0, screen.height)
  for step in 0..=80 {
    top = ridge.top(screen, F64(step) / 80.0)
    pen.line_to(top.x, top.y)
  }

  pen.line_to(screen.width, screen.height)
  pen.fill()
}

fn village(pen: Pen, screen: Screen, color: Str, size: F64) {
  for plot in 0..13 {
    at = near.top(screen, 0.13 + 0.042 * (F64(plot) + 0.5 * noise.unit(plot, 4)))
    placed(pen, at, size * (0.2 + 0.18 * noise.unit(plot, 5)), () => {
      if plot % 4 == 1 { house(pen, color) } else { tree(pen) }
    })
  }
}

fn tree(pen: Pen) {
  pen.fill_rect(-1.5, -16, 3, 22)
  disc(pen, 0.0, -33.0, 11.0)
  disc(pen, -8.0, -22.0, 9.0)
  disc(pen, 8.0, -23.0, 10.0)
}

fn house(pen: Pen, color: Str) {
  pen.fill_style = color
  pen.fill_rect(-24, -28, 48, 38)
  pen.fill_rect(11, -49, 6, 16)
  polygon(pen, [(-30.0, -26.0), (0.0, -50.0), (30.0, -26.0)])
  pen.fill_style = lamplight
  pen.fill_rect(-16, -19, 10, 19)
  for (x, y) in [(4, -19), (10, -19), (4, -13), (10, -13)] { pen.fill_rect(x, y, 5, 5) }
  disc(pen, 0.0, -34.0, 3.0)
}

// It hangs limp in a calm, and lifts to point the way that the wind blows.
fn windsock(pen: Pen, color: Str, wind: F64, seconds_flown: F64) {
  pen.fill_style = color
  pen.fill_rect(-0.8, -46, 1.6, 50)
  pen.translate(0, -43)
  pen.scale(if wind < 0.0 { -1 } else { 1 }, 1)
  pen.rotate(1.35 - 1.25 * wind.abs().sqrt() + 0.07 * wind * (seconds_flown * 5.0).sin())
  for band in 0..5 {
    (from, to) = (F64(band) * 4.6 + 1.0, F64(band) * 4.6 + 5.7)
    (wide, narrow) = (3.8 - from * 0.09, 3.8 - to * 0.09)
    pen.fill_style = if band % 2 == 0 { "#e8553f" } else { "#fff3e0" }
    polygon(pen, [(from, -wide), (to, -narrow), (to, narrow), (from, wide)])
  }
}

fn host(pen: Pen, color: Str, seconds_flown: F64) {
  person(pen, color, 0.4)
  hand = Point { x: -6.0 + 1.6 * (seconds_flown * 6.0).sin(), y: -22.0 }
  limb(pen, Point { x: -1.0, y: -15.0 }, hand)
}

fn friend(pen: Pen, color: Str, stride: F64) {
  person(pen, color, stride)
  limb(pen, Point { x: -1.0, y: -15.0 }, Point { x: -5.0, y: -8.0 })
  pen.fill_style = "#e8553f"
  pen.fill_rect(-9.5, -7.5, 8, 5.5)
}

fn person(pen: Pen, color: Str, stride: F64) {
  pen.fill_style = color
  pen.stroke_style = color
  disc(pen, 0.0, -20.5, 2.7)
  oval(pen, 0.0, -12.0, 2.9, 5.8)
  for side in [-1.0, 1.0] {
    limb(pen, Point { y: -8.0 }, Point { x: side * stride * 3.5, y: 1.0 })
  }
}

fn limb(pen: Pen, from: Point, to: Point) {
  pen.line_width = 2
  pen.line_cap = :round
  line(pen, [from, to])
}
