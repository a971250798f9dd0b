// Everything that someone chooses about a greeting. The flight is worked out from this alone.
import json { Json }
import ./colors { Sky, Smoke }
import ./drawing { Drawing }
import ./plane { Limit, Wind }

pub const longest_message = 48
pub type Message = Text where it.char_count() <= longest_message

pub const longest_name = 30
pub type Name = Text where it.char_count() <= longest_name

// The wind's strength. It's positive if it blows to the right.
pub type Breeze = Int where -5 <= it <= 5

pub data Greeting {
  message: Message = "",
  sender: Name = "",
  drawing: Drawing = [],
  sky: Sky = :sunset,
  smoke: Smoke = :white,
  breeze: Breeze = -3,
  limit: Limit = 24,
}

pub Greeting is Json

pub const sample = Greeting { message: "Welcome home ♥" }

pub fn Greeting.wind(self) -> Wind { @breeze * 25 }

// As much of what was typed as there's room for.
pub fn shortened(typed: Str, most_chars: Size) -> Text {
  var kept = ""
  for char in typed.chars {
    if kept.char_count() < most_chars { kept.push_char(char) }
  }

  kept
}
