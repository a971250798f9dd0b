// Everything that someone chooses about a greeting. The flight is worked out from this alone.
import ./colors { Sky, Smoke }
import ./drawing { Drawing }
import ./plane { Limit, Wind }

pub const longest_message = 48
pub type Message = Text where it.char_count() <= longest_message

// The wind's strength. It's positive if it blows to the right.
pub type Breeze = Int where -5 <= it <= 5

pub data Greeting {
  message: Message = "",
  drawing: Drawing = [],
  sky: Sky = :sunset,
  smoke: Smoke = :white,
  breeze: Breeze = -3,
  limit: Limit = 24,
}

pub const sample = Greeting { message: "Welcome home ♥" }

pub fn Greeting.wind(self) -> Wind { @breeze * 25 }

// As much of what was typed as a message can hold.
pub fn shortened(typed: Str) -> Message {
  var message = ""
  for char in typed.chars {
    if message.char_count() < longest_message { message.push_char(char) }
  }

  message
}
