// Makes random texts to fit into boxes, and typefaces to fit them in.

import random { Rng }
import repaint { Glyph }
import ./model { Typeface }
import ./picking { pick }
import ./scenes { random_glyph }

// Has the characters that fitting treats specially, and others that it might be mistaken to.
pub fn random_prose(edit rng: Rng) -> Text {
  pieces: List<Text> = [
    "a",
    "a",
    "b",
    "é",
    "東",
    "0",
    "9",
    "12",
    "/",
    ":",
    "٣",
    " ",
    " ",
    "  ",
    "-",
    "-",
    "\n",
    "\r\n",
    "\r",
    "\t",
    "\u{a0}",
    "\u{feff}",
    ".",
    "…",
  ]

  List.filled_by(rng.below(20), _ => pick(edit rng, pieces)).join("")
}

// Any of these may be missing, or have no width.
pub fn random_prose_typeface(edit rng: Rng) -> Typeface {
  var glyphs = Map<Char, Glyph>()
  for char in "a東0 -\n\r\t.…".chars {
    if rng.below(3) > 0 { glyphs[char] = random_glyph(edit rng, 1) }
  }

  Typeface { line_height: rng.below(7), glyphs, fallback: random_glyph(edit rng, 1) }
}
