// A whole greeting travels in its link, after the "#", so no server ever sees it. It's encoded, so
// that the address doesn't give the surprise away.
import codec
import json
import ./greeting { Greeting }

pub fn encode(greeting: Greeting) -> Text { codec.base64_url(json.encode(greeting)) }

// Returns none if the code was cut short, or breaks any of a greeting's limits.
pub fn decode(code: Str) -> Greeting? {
  bytes = try codec.from_base64_exact(code, codec.base64_url_safe)
  json.try_decode<Greeting>(try bytes.utf8())
}
