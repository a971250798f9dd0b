// The canvas. It's painted again whenever anything that it shows has changed.
import browser
import widgets/toasts
import ../camera { Camera, Screen }
import ../device { Device }
import ../draft
import ../geometry { Point }
import ../paint/picture
import ../player
import ../showing
import ../sketch
import ../timeline

// Sharper than this costs more than it shows, since smoke is soft.
const most_pixel_ratio = 2.0

pub view Stage(is_writing: Bool) {
  var screen: Screen? = none

  fn watch_size(canvas: HTMLCanvasElement) {
    ResizeObserver(_ => {
      (width, height) = (F64(canvas.client_width), F64(canvas.client_height))
      @screen = if width > 0.0 and height > 0.0 { Screen { width, height } } else { none }
    }).observe(canvas)
  }

  task repaint {
    restart on @screen,
      is_writing,
      sketch.wet_stroke,
      showing.shown,
      showing.look,
      showing.chosen_in_flight,
      player.seconds_waited,
      player.shows_route

    size = @screen else return
    pen = pen_for(size) else return
    if not is_writing and showing.flight is some(flight) and showing.framing is some(framing) {
      reach = framing.reach_at(player.seconds_waited)
      picture.show(
        pen,
        size,
        Camera(size, reach),
        showing.look,
        flight,
        player.seconds_flown,
        player.shows_route,
      )
    } else {
      wet = sketch.wet_stroke?.points() else []
      view_of_board = Camera(size, camera.board_reach)
      picture.plan(
        pen, size, view_of_board, showing.look, showing.flight, showing.chosen_in_flight, wet,
      )
    }
  }

  <canvas
    id="sky"
    class.writing={is_writing}
    role="img"
    aria-label={describe(is_writing)}
    on.mount={watch_size(element)}
    on.pointerdown={
      if is_writing and event.button == 0 { draft.begin_stroke(event.id, on_board(event)) }
    }
    on.pointermove={sketch.move(event.id, on_board(event))}
    on.pointerup={draft.finish_stroke(event.id)}
    on.pointercancel={sketch.cancel(event.id)}
  ></canvas>
}

// Someone who can't see the canvas learns the words when everyone else does, and no sooner.
fn describe(is_writing: Bool) -> Text {
  flight = showing.flight else return "An empty sky"
  if is_writing {
    chosen = showing.chosen_in_flight else return "An empty sky"
    return "The flight plan for {showing.contents(chosen)}"
  }

  scene = timeline.current(flight, player.seconds_flown)
  if timeline.lineups_by(flight, player.seconds_flown) <= scene {
    return "A small plane is writing in the sky"
  }

  "Written in the sky: {showing.contents(scene)}"
}

// Saves the sky as it looks now.
pub action save_picture() {
  skip if running

  if await Device.save_sky("skywriting.png") is not :done {
    toasts.show("This browser couldn't make the picture.", kind: :error)
  }
}

fn on_board(event: PointerEvent) -> Point {
  screen = Screen { width: event.width, height: event.height }
  Camera(screen, camera.board_reach).to_sky(Point { x: event.x, y: event.y })
}

// Gives the canvas a pixel for each of the screen's, and returns a pen that works in CSS pixels.
fn pen_for(screen: Screen) -> CanvasRenderingContext2D? {
  canvas = document.element("canvas#sky")
  ratio = min(window.device_pixel_ratio, most_pixel_ratio)
  width = (screen.width * ratio).to_int_clamped(1, 8192)
  height = (screen.height * ratio).to_int_clamped(1, 8192)
  if canvas.width != width { canvas.width = width }
  if canvas.height != height { canvas.height = height }
  pen = try canvas.get_context("2d")
  pen.set_transform(F64(width) / screen.width, 0, 0, F64(height) / screen.height, 0, 0)
  pen
}
