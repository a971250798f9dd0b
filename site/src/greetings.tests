// Greetings that several tests share, and the flights that they should have.
import ./drawing { Stroke }
import ./flight { Flight }
import ./geometry { Point }
import ./greeting { Greeting, Message, Scene }
import ./lettering
import ./plane { Limit, Wind }
import ./planner { Plan }
import ./tank { tank_size }

// The stroke that a pointer leaves if it follows this path.
pub fn drawn(path: [Point], smoke_left: Int = tank_size) -> Stroke {
  var stroke = Stroke.starting_at(path[0]) else panic("it starts off the board")
  for point in path { stroke.pull_to(point, smoke_left) }
  stroke
}

// A stroke that goes round and round a tiny square has the most passes of any that's been found.
pub fn busiest() -> Greeting {
  nudges = List.filled_by(1580, i => u8([0x12, 0x2f, 0xfe, 0xe1][i % 4]))
  Greeting {
    scenes: [Scene { message: "8888888 ".repeat(6), drawing: [Stroke { x: 600, y: 20, nudges }] }],
    limit: 60,
    breeze: 5,
  }
}

// The longest scene comes last, so that the plane has to fly furthest upwind for it.
pub fn busiest_show() -> Greeting {
  last = busiest().scenes[0]
  Greeting { ..busiest(), scenes: List.filled(3, Scene { message: last.message }) + [last] }
}

pub fn saying(message: Message) -> Greeting { Greeting { scenes: [Scene { message }] } }

pub fn telling(messages: [Str]) -> Greeting {
  Greeting { scenes: messages.map(message => Scene { message }) }
}

pub const long_message = "Welcome back to the best little town on earth"

// It has all 48 characters that a message may.
pub const fullest_message = long_message + " ♥★"

pub const three_scenes = Greeting {
  scenes: [
    Scene { message: "Welcome home" },
    Scene { message: "Siobhán!", smoke: :gold },
    Scene { message: "We missed you", smoke: :rose },
  ],
  sender: "Al",
}

pub type Strokes = List<List<Point>>

pub fn strokes_of(scene: Scene) -> Strokes {
  lettering.set(scene.message).strokes + scene.drawing.map(stroke => stroke.points())
}

pub fn plan(scenes: [Strokes], limit: Limit, wind: Wind) -> Plan? {
  planner.join(scenes.map(strokes => planner.lay_out(strokes, limit)), limit, wind)
}

pub fn flight_along(strokes: Strokes, limit: Limit, wind: Wind) -> Flight {
  (plan([strokes], limit, wind) else panic("there's something to write")).flight
}

// This is worked out apart from the page's own state, so that tests can compare the two.
pub fn flight_of(greeting: Greeting) -> Flight {
  (plan(greeting.scenes.map(strokes_of), greeting.limit, greeting.breeze * 25)
    else panic("there's something to write")).flight
}
