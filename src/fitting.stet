// Breaks a text into lines that fit a box, and cuts it short if they don't all fit.

part of font

pub data FittedText { lines: List<Text>, is_cut_short: Bool }

const blanks = ascii_set(" \n")
const digits = ascii_set("0123456789")

// Returns the lines that a box of this size shows. If some text is left over, it's cut short, and
// the last line ends with an ellipsis.
pub fn Font.fit(self, text: Str, width: Int, height: Int) -> FittedText {
  paragraphs = text.replace("\r\n", "\n")
  var rest = paragraphs.trim_end_chars(blanks), lines = List<Text>()
  if width <= 0 or height <= 0 {
    return FittedText { lines, is_cut_short: not rest.is_empty() }
  }

  while not rest.is_empty() {
    start = rest.trim_start_chars(" ")
    size = @line_size(start, width)
    rest = start[size..].trim_start_chars(" ").trim_prefix("\n")

    is_last_held = @line_height > 0 and lines.size + 1 >= height / @line_height
    if is_last_held and not rest.is_empty() {
      lines.push(@shortened_line(start, width))
      return FittedText { lines, is_cut_short: true }
    }

    lines.push(start[..size].trim_end_chars(" "))
  }

  FittedText { lines, is_cut_short: false }
}

// Returns how many bytes of `text` go on its first line. Whatever fits and is left for the next
// line has no place to break, so that line takes all of it, and nothing is measured a third time.
fn Font.line_size(self, text: Str, width: Int) -> Size {
  fitting = @fitting_size(text, width)
  if fitting == text.size or text[fitting] == '\n' { return fitting }

  for end in reverse 1..=fitting {
    if text[end] == ' ' or text[end - 1] == '-' { return end }
  }

  if fitting > 0 { fitting } else { text.first_chars(1).size }
}

// Returns as much of `text`'s first paragraph as fits with an ellipsis, and then that ellipsis.
fn Font.shortened_line(self, text: Str, width: Int) -> Text {
  ellipsis = if @has_glyph('…') { "…" } else { "..." }
  var kept = text[..@fitting_size(text, width - @width_of(ellipsis))]

  // Part of a number would be read as another number.
  if text.get(kept.size) is some(next) and digits.has(next) { kept = kept.trim_end_chars(digits) }

  kept.trim_end_chars(" ") + ellipsis
}

// Returns how many bytes of `text`'s first paragraph fit, in whole characters. It reads no further
// than that, since a long paragraph is passed again for each of its lines.
fn Font.fitting_size(self, text: Str, width: Int) -> Size {
  var size = 0, room = width
  for char in text.chars {
    advance = @advance_of(char)
    if char == '\n' or advance > room { break }
    size += char.utf8_size()
    room -= advance
  }

  size
}
