// Paints the plane's route, in the sky's meters. `pixel` is how many meters a pixel is, which keeps
// lines the same width on any screen.
import browser
import ../board
import ../flight { Burn, Flight }
import ../geometry { Point }
import ../timeline
import ./pen { Pen, disc, line, placed, polygon }

// Passes take these colors in turn, so that it's plain where a stroke has been split.
const pass_colors = ["#ffffff", "#ffd27a", "#9ff0e0", "#ffb0c4"]

// The edge of the board, which is where someone can draw.
pub fn frame(pen: Pen, pixel: F64) {
  pen.fill_style = "#0a103022"
  pen.stroke_style = "#ffffff55"
  pen.line_width = pixel
  pen.begin_path()
  pen.round_rect(0, 0, board.width, board.height, 14)
  pen.fill()
  pen.stroke()
}

// The stroke that's being drawn, which hasn't been planned yet.
pub fn wet_stroke(pen: Pen, points: [Point], pixel: F64) {
  start = points.first() else return
  pen.fill_style = "white"
  pen.stroke_style = "white"
  pen.line_width = pass_width(pixel)
  pen.line_cap = :round
  disc(pen, start.x, start.y, pass_width(pixel) / 2.0)
  line(pen, points)
}

fn pass_width(pixel: F64) -> F64 { max(6.0, 2.5 * pixel) }

// Each of a scene's passes where it belongs, and the smokeless turns between them.
pub fn plan(pen: Pen, flight: Flight, scene: Int, pixel: F64) {
  dotted(pen, flight, scene, timeline.begins(flight, scene), pixel)
  width = pass_width(pixel)
  for i, burn in flight.scenes[scene].burns {
    pen.stroke_style = pass_colors[i % pass_colors.size]
    pen.fill_style = pass_colors[i % pass_colors.size]
    pen.line_width = width
    line(pen, stretch(flight, scene, burn.first - 1, burn.last))
    arrow(pen, flight, scene, burn, width)
  }
}

// Outlines a scene where it will end up, which shows how far upwind the smoke still is. The
// route that's left to fly is dotted, and moves with the air as the smoke does.
pub fn guide(pen: Pen, flight: Flight, scene: Int, now: Int, pixel: F64) {
  if now >= flight.lineup_tick(scene) { return }
  pen.line_cap = :round
  pen.stroke_style = "#ffd27a99"
  pen.line_width = 1.5 * pixel
  for burn in flight.scenes[scene].burns {
    line(pen, stretch(flight, scene, burn.first - 1, burn.last))
  }

  drift = flight.position(now).point() - flight.on_board(scene, now).point()
  placed(pen, drift, 1.0, () => dotted(pen, flight, scene, now, pixel))
}

// This is drawn backward from the end of the last pass, so that its dots hold still as it shortens.
fn dotted(pen: Pen, flight: Flight, scene: Int, from: Int, pixel: F64) {
  pen.line_cap = :round
  pen.line_join = :round
  pen.stroke_style = "#ffffff88"
  pen.line_width = 1.4 * pixel
  pen.set_line_dash([0.5 * pixel, 4.5 * pixel])
  line(pen, stretch(flight, scene, from, flight.lineup_tick(scene)).reversed())
  pen.set_line_dash(List<F64>())
}

// This shows which way a pass is flown, if it's long enough to have room.
fn arrow(pen: Pen, flight: Flight, scene: Int, burn: Burn, size: F64) {
  if burn.last - burn.first < 10 { return }
  middle = (burn.first + burn.last) / 2
  (from, to) = (flight.on_board(scene, middle).point(), flight.on_board(scene, middle + 1).point())
  placed(pen, from, size, () => {
    pen.rotate((to - from).angle())
    polygon(pen, [(1.9, 0.0), (-1.2, -1.5), (-0.6, 0.0), (-1.2, 1.5)])
  })
}

fn stretch(flight: Flight, scene: Int, from: Int, to: Int) -> List<Point> {
  List.filled_by(to + 1 - from, i => flight.on_board(scene, from + i).point())
}
