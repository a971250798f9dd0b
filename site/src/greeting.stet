// Everything that someone chooses about a greeting. The flight is worked out from this alone.
import json { Json }
import ./colors { Sky, Smoke }
import ./drawing { Stroke }
import ./pace { Pace }
import ./plane { Limit, Wind }
import ./tank { Tank, fits_in_tank, tank_size }

pub const longest_message = 48
pub type Message = Text where it.char_count() <= longest_message

pub const longest_name = 30
pub type Name = Text where it.char_count() <= longest_name

pub type Drawing = List<Stroke> where fits_in_tank(it)

// The wind's strength. It's positive if it blows to the right.
pub type Breeze = Int where -5 <= it <= 5

// One sky's worth of a greeting.
pub data Scene { message: Message = "", drawing: Drawing = [], smoke: Smoke = :white }

pub Scene is Json

pub const most_scenes = 4

// They share one tank of smoke.
pub type Scenes = List<Scene> where 1 <= it.size <= most_scenes and share_one_tank(it)

fn share_one_tank(scenes: [Scene]) -> Bool {
  claim result == (scenes.sum(scene => scene.drawing.sum(stroke => stroke.cost())) <= tank_size)
  claim never panics

  tank_after(scenes) is not none
}

// What's left once every scene has been drawn, or none if they need more than there is.
fn tank_after(scenes: [Scene]) -> Tank? {
  var rest = tank.full
  for i, scene in scenes {
    invariant rest.left
      == tank_size - scenes[..i].sum(it => it.drawing.sum(stroke => stroke.cost()))

    rest = try rest.after(scene.drawing)
  }

  rest
}

pub data Greeting {
  scenes: Scenes = [Scene {}],
  sender: Name = "",
  sky: Sky = :sunset,
  breeze: Breeze = -3,
  limit: Limit = 24,
  pace: Pace = :leisurely,
}

pub Greeting is Json {
  is_saved = true
  version = 2

  fn upgrade(take old: GreetingV1) -> Greeting {
    Greeting {
      scenes: [Scene { message: old.message, drawing: old.drawing, smoke: old.smoke }],
      sender: old.sender,
      sky: old.sky,
      breeze: old.breeze,
      limit: old.limit,
    }
  }
}

// This is what links and drafts held before there were scenes.
data GreetingV1 {
  message: Message = "",
  sender: Name = "",
  drawing: Drawing = [],
  sky: Sky = :sunset,
  smoke: Smoke = :white,
  breeze: Breeze = -3,
  limit: Limit = 24,
}

pub GreetingV1 is Json

pub const sample = Greeting { scenes: [Scene { message: "Welcome home ♥" }] }

pub fn Greeting.wind(self) -> Wind { @breeze * 25 }

pub fn Greeting.tank(self) -> Tank { tank_after(@scenes) else panic("its scenes share one tank") }

// As much of what was typed as there's room for.
pub fn shortened(typed: Str, most_chars: Size) -> Text {
  var kept = ""
  for char in typed.chars {
    if kept.char_count() < most_chars { kept.push_char(char) }
  }

  kept
}
