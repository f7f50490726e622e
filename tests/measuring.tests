import repaint { Color, Font, Frame, Glyph, Screen }

// Besides any other character, a text has those that line splitters tend to treat specially.
type Piece = line_feed | carriage_return | byte_order_mark | line_separator | space | other(Char)

fn Piece.char(self) -> Char {
  match self {
    :line_feed => '\n'
    :carriage_return => '\r'
    :byte_order_mark => '\u{feff}'
    :line_separator => '\u{2028}'
    :space => ' '
    :other(char) => char
  }
}

fn bar(width: u8) -> Glyph {
  Glyph { width, height: 1, coverage: List.filled(width, 255), advance: width }
}

test "a text is as wide as what's drawn for it" (pieces: List<Piece>) {
  var text = ""
  for piece in pieces { text.push_char(piece.char()) }

  // Each glyph inks all of its advance, and each line is drawn over the one before.
  font = Font(0, Map.of_pairs([(' ', bar(1)), ('\r', bar(2))]), bar(3))
  var frame = Frame(), screen = Screen(3 * pieces.size + 1, 1)
  frame.text(text, 0, 0, font, Color(0xffffff))
  _ = screen.show(frame)
  expect font.width_of(text) == screen.pixels().count(pixel => pixel == 0xffff_ffff)
}
