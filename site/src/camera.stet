// Fits part of the sky onto the canvas, above the hills, with the board in the middle.
import ./board
import ./geometry { Point }

pub const center = Point { x: F64(board.width) / 2.0, y: F64(board.height) / 2.0 }

// This much sky is kept round a flight, so that the plane's wings stay in view.
pub const margin = 40.0

// The size of the canvas, in CSS pixels.
pub data Screen { width: F64, height: F64 }

pub fn Screen.ground_height(self) -> F64 { min(@height * 0.2, @width * 0.3) }

// `scale` is in pixels a meter, and `origin` is where the board's top left corner is on the screen.
pub data Camera { scale: F64, origin: Point }

// Shows all the sky that's within `reach` of the board's center, across and down.
pub fn Camera.new(screen: Screen, reach: Point) -> Camera {
  half_sky = Point { x: screen.width, y: screen.height - screen.ground_height() } / 2.0
  scale = min(half_sky.x / reach.x, half_sky.y / reach.y)
  Camera { scale, origin: half_sky - center * scale }
}

pub fn Camera.to_screen(self, in_sky: Point) -> Point { @origin + in_sky * @scale }
pub fn Camera.to_sky(self, on_screen: Point) -> Point { (on_screen - @origin) / @scale }

// The whole board, and a little room round it.
pub const board_reach = center + Point { x: margin, y: margin }
