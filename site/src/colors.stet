// The times of day that a greeting can be flown at.
pub table Sky | label: Str | zenith: Literal | middle: Literal | horizon: Literal | sun: Literal
    | far_hills: Literal | near_hills: Literal | ground: Literal | smoke_shade: Literal {
  day    | "Day"    | "#1b5fc1" | "#4f9be6" | "#cfeaf7" | "#fffbe6" | "#8fb9cf" | "#5c9a82" | "#2f6b4f" | "#a9c4e6"
  sunset | "Sunset" | "#24418f" | "#8672b4" | "#ffc48a" | "#fff0c4" | "#b07f98" | "#65507c" | "#2c2749" | "#e9a3a0"
  night  | "Night"  | "#070d2b" | "#182a5e" | "#4d5c96" | "#dfe8ff" | "#2e3b70" | "#1b2550" | "#0d1330" | "#6878b8"
}

pub table Smoke | label: Str {
  white         | "White"
  rose          | "Rose"
  gold          | "Gold"
  rainbow       | "Rainbow"
}

// A color of smoke, where the light catches it and on its underside.
pub data Tint { light: Text, shade: Text }

const rainbow = [
  Tint { light: "#ffb3b8", shade: "#f0617a" },
  Tint { light: "#ffd3a1", shade: "#f5914d" },
  Tint { light: "#fff3ad", shade: "#eac04c" },
  Tint { light: "#c4f7c5", shade: "#5cc491" },
  Tint { light: "#b8ecff", shade: "#58aef0" },
  Tint { light: "#e3ccff", shade: "#a47cf0" },
]

// The tints are spread across the board, from left to right.
pub fn tints(smoke: Smoke, sky: Sky) -> List<Tint> {
  match smoke {
    :white => [Tint { light: "#fffdf8", shade: sky.smoke_shade }]
    :rose => [Tint { light: "#ffd6e4", shade: "#f073a3" }]
    :gold => [Tint { light: "#fff0b8", shade: "#f0a541" }]
    :rainbow => rainbow.map(tint => tint)
  }
}
