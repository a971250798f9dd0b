// Paints the plane, in the sky's meters, seen from below with its nose to the right.
import browser
import ../flight { Flight }
import ../motion
import ./pen { Pen, oval, placed, polygon }

const red = "#e8402f"
const dark_red = "#a82420"
const cream = "#fff3dc"

pub fn paint(pen: Pen, flight: Flight, seconds_flown: F64, size: F64) {
  seen = motion.sighting(flight, seconds_flown) else return
  placed(pen, seen.at, size, () => {
    pen.global_alpha = seen.opacity
    pen.rotate(seen.heading)
    airframe(pen, seen.bank, seconds_flown)
  })
}

// The smoke comes out at the origin, just behind the wings. Banking makes them look shorter.
fn airframe(pen: Pen, bank: F64, seconds_flown: F64) {
  span = bank.cos()
  wing(pen, 5.5, -bank * 2.5, 19.0 * span, 7.0, dark_red)
  wing(pen, -15.0, 0.0, 8.5 * span, 5.0, cream)
  pen.fill_style = red
  polygon(pen, [(12.0, -3.6), (-19.0, -0.9), (-19.0, 0.9), (12.0, 3.6)])
  oval(pen, 12.0, 0.0, 6.0, 3.7)
  wing(pen, 7.5, bank * 2.5, 23.0 * span, 8.0, cream)
  pen.fill_style = red
  for side in [-1.0, 1.0] {
    pen.fill_rect(3.5, side * 16.0 * span + bank * 2.5 - 1.6, 8, 3.2)
  }

  oval(pen, 7.0, bank * 1.2, 7.0, 2.4)
  pen.fill_style = "#ffffffaa"
  oval(pen, 19.0, 0.0, 0.9, 5.0 + 3.5 * (seconds_flown * 70.0).sin().abs())
}

fn wing(pen: Pen, x: F64, y: F64, half_span: F64, chord: F64, color: Str) {
  pen.fill_style = color
  pen.begin_path()
  pen.round_rect(x - chord / 2.0, y - half_span, chord, half_span * 2.0, chord / 2.0)
  pen.fill()
}
