// The times of day that a greeting can be flown at.
pub table Sky | label: Str | zenith: Literal | middle: Literal | horizon: Literal | sun: Literal
    | far_hills: Literal | near_hills: Literal | ground: Literal | smoke_shade: Literal {
  day    | "Day"    | "#1b5fc1" | "#4f9be6" | "#cfeaf7" | "#fffbe6" | "#8fb9cf" | "#5c9a82" | "#2f6b4f" | "#a9c4e6"
  sunset | "Sunset" | "#24418f" | "#8672b4" | "#ffc48a" | "#fff0c4" | "#b07f98" | "#65507c" | "#2c2749" | "#e9a3a0"
  night  | "Night"  | "#070d2b" | "#182a5e" | "#4d5c96" | "#dfe8ff" | "#2e3b70" | "#1b2550" | "#0d1330" | "#6878b8"
}
