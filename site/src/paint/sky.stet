// The sky behind the smoke: its colors, the sun or the moon, and the stars.
import browser
import ../camera { Screen }
import ../colors { Sky }
import ../geometry { Point }
import ../noise
import ./pen { Pen, disc, see_through }

pub fn paint(pen: Pen, screen: Screen, sky: Sky, seconds_flown: F64) {
  horizon = screen.height - screen.ground_height() * 0.7
  wash(pen, screen, sky, horizon)

  size = screen.ground_height()
  match sky {
    :day => glow(pen, Point { x: size * 0.45, y: size * 0.4 }, size * 0.16, sky)
    :sunset => glow(pen, Point { x: screen.width * 0.2, y: horizon - size * 0.2 }, size * 0.24, sky)
    :night => {
      stars(pen, screen, seconds_flown)
      glow(pen, Point { x: screen.width * 0.14, y: horizon - size * 0.55 }, size * 0.13, sky)
    }
  }
}

// The horizon's color comes in along a curve, since the eye sees a band at any sudden change.
fn wash(pen: Pen, screen: Screen, sky: Sky, horizon: F64) {
  upper = pen.create_linear_gradient(0, 0, 0, horizon * 0.85)
  upper.add_color_stop(0, sky.zenith)
  upper.add_color_stop(1, sky.middle)
  pen.fill_style = upper
  pen.fill_rect(0, 0, screen.width, screen.height)

  haze = pen.create_linear_gradient(0, horizon * 0.45, 0, horizon)
  for step in 0..=8 {
    share = F64(step) / 8.0
    haze.add_color_stop(share, see_through(sky.horizon, share.pow(2.4)))
  }

  pen.fill_style = haze
  pen.fill_rect(0, horizon * 0.45, screen.width, screen.height)
}

fn glow(pen: Pen, at: Point, radius: F64, sky: Sky) {
  halo = pen.create_radial_gradient(at.x, at.y, 0, at.x, at.y, radius * 12.0)
  halo.add_color_stop(0, see_through(sky.sun, 0.6))
  halo.add_color_stop(0.15, see_through(sky.sun, 0.27))
  halo.add_color_stop(0.45, see_through(sky.sun, 0.08))
  halo.add_color_stop(1, see_through(sky.sun, 0.0))
  pen.fill_style = halo
  disc(pen, at.x, at.y, radius * 12.0)
  pen.fill_style = sky.sun
  disc(pen, at.x, at.y, radius)
}

fn stars(pen: Pen, screen: Screen, seconds_flown: F64) {
  pen.fill_style = "white"
  for star in 0..140 {
    depth = noise.unit(star, 1)
    twinkle = 0.75 + 0.25 * (seconds_flown * 1.5 + F64(star)).sin()
    pen.global_alpha = (1.0 - depth) * twinkle * 0.8
    size = 0.5 + noise.unit(star, 2).powi(4)
    disc(pen, noise.unit(star, 3) * screen.width, depth * screen.height * 0.8, size)
  }

  pen.global_alpha = 1
}
