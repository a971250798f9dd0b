// Where an accent goes on its letter, and all the room that's made for accents.
import unicode
import ./board
import ./font { Accent }
import ./geometry { Point }

// These are in the font's units. Letters move apart to keep the first gap, and lines the second.
pub const gap_beside = 1.9
const gap_to_another_line = 4.0

const second_shift = 4.2
const second_overhang = 1.0  // This is how far its middle may be past the end of its letter.

// In meters. This much of the board is left above the first line, and below the last.
pub const headroom = 70.0

// How much sky a word needs between it and any other line, in the font's units.
pub fn clearance_of(word: Str) -> F64 {
  if unicode.nfd(word).char_list().any(font.is_accent) { gap_to_another_line } else { 0.0 }
}

// An accent can hang well beyond the end of its line, which then reaches this many units from its
// middle. Returns how many meters a unit can be, if that's to stay a meter inside the board.
pub fn most_scale_for(reach: F64) -> F64 { (F64(board.width) / 2.0 - 1.0) / reach }

// The strokes of one letter's accents, measured from the letter's left edge.
pub fn placed_on(letter_width: F64, accents: [Accent]) -> List<List<Point>> {
  middle = letter_width / 2.0
  var strokes = List<List<Point>>(), has_hat = false
  for accent in accents {
    center = match accent.kind {
      // Vietnamese puts a second accent beside a hat.
      :hat | :above if has_hat => min(middle + second_shift, letter_width + second_overhang)
      :hat | :above => middle

      // A tail or a horn starts to the right of the middle, where a narrow letter has already
      // ended.
      :below | :horn => min(middle, letter_width - accent.start().x)
    }

    strokes.append(font.moved(accent.strokes, center))
    if accent.kind == :hat { has_hat = true }
  }

  strokes
}
