// Breaks a text into lines that fit a box, and cuts it short if they don't all fit.

part of font

pub data FittedText {
  lines: List<Text>,
  is_cut_short: Bool,
  // Whether the lines together are taller than the box, or any of them is wider.
  overflows: Bool,
}

const blanks = ascii_set(" \t\r\n")
const tab_or_cr = ascii_set("\t\r")
const digits = ascii_set("0123456789")

const ellipsis_char = "…"
const ellipsis_dots = "..."

// Only one character or an ellipsis can be wider than its box, and those have at most this many
// bytes of UTF-8.
const max_char_size = 4
const max_wide_line_size = max(max_char_size, max(ellipsis_char.size, ellipsis_dots.size))

// The bytes of all the characters but spaces, tabs, CRs and LFs.
pub spec fn nonblanks(text: [u8]) -> [u8] {
  text.filter(byte => byte is not ' ' | '\t' | '\r' | '\n')
}

pub spec fn nonblanks_in(lines: [Text]) -> [u8] { lines.flat_map(line => nonblanks(line.bytes)) }

// Whether a line has no line feed, and is narrow enough, or one character, or just the ellipsis.
pub spec fn Font.is_line_within(self, line: [u8], width: Int) -> Bool {
  not line.has('\n')
    and (@total_advance(line) <= width or line.char_count() == 1 or line == @ellipsis().bytes)
}

// Returns the lines that a box of this size shows. If some text is left over, it's cut short, and
// the last line ends with an ellipsis.
pub fn Font.fit(self, text: Str, width: Int, height: Int) -> FittedText {
  spec all = nonblanks(text.bytes)

  // The lines hold all of the text, or else just its first characters and then an ellipsis.
  claim if not result.is_cut_short { nonblanks_in(result.lines) == all }
  claim if result.is_cut_short and result.lines.last() is some(last) {
    shown = nonblanks_in(result.lines).size - @ellipsis().size
    last.ends_with(@ellipsis())
      and 0 <= shown < all.size
      and nonblanks_in(result.lines) == all[..shown] + @ellipsis().bytes
  }

  claim result.lines.is_empty() == (width <= 0 or height <= 0 or all.size == 0)
  claim if result.lines.is_empty() { result.is_cut_short == (all.size > 0) }

  // Each line fits, and is drawn as one line.
  claim every line in result.lines { @is_line_within(line.bytes, width) }

  // No glyph is ever drawn for a tab or a CR.
  claim every line in result.lines { not line.has('\t') and not line.has('\r') }

  // The lines fit, and a text is only cut short by a box that has no room for another.
  claim result.lines.size <= 1 or result.lines.size * @line_height <= height
  claim if result.is_cut_short and width > 0 and height > 0 {
    (result.lines.size + 1) * @line_height > height
  }

  // It overflows exactly when it has lines that are taller or wider than the box.
  claim result.overflows
    == (not result.lines.is_empty()
      and (result.lines.size * @line_height > height
        or any line in result.lines { @total_advance(line.bytes) > width }))

  // No line wraps inside a number, unless that's wider than the box.
  claim every count in 1..result.lines.size {
    @may_wrap_after(paragraphs_of(text).bytes, nonblanks_in(result.lines[..count]).size, width)
  }

  paragraphs = paragraphs_of(text)
  if paragraphs.is_empty() or width <= 0 or height <= 0 {
    return FittedText { lines: [], is_cut_short: not paragraphs.is_empty(), overflows: false }
  }

  var lines = List<Text>()
  left_over = @wrap(paragraphs, width, @lines_held_in(height), edit lines)
  is_cut_short = not left_over.is_empty()
  if is_cut_short {
    last = @shortened_line(left_over, width)
    proof last_line_is_cut(paragraphs.bytes, lines, left_over.bytes, last, @ellipsis().bytes)
    lines.push(last)
  }

  overflows = lines.size * @line_height > height or @has_wider_line(lines, width)
  FittedText { lines, is_cut_short, overflows }
}

// Spaces, tabs, CRs and LFs at either end of a text never change how it fits.
pub proof fn blank_ends_are_ignored(
  font: Font,
  text: Str,
  start: Size,
  end: Size,
  width: Int,
  height: Int,
) {
  require start <= end <= text.size, text.is_boundary(start), text.is_boundary(end)
  require every at, byte in text.bytes { start <= at < end or byte is ' ' | '\t' | '\r' | '\n' }
  claim if font.fit(text, width, height) returns padded
      and font.fit(text[start..end], width, height) returns bare {
    padded == bare
  }

  prove text.trim_chars(blanks) == text[start..end].trim_chars(blanks)
}

// Returns a text as a box reads it: with no blanks at its ends, an LF for each CR LF, and a space
// for each tab or other CR.
fn paragraphs_of(text: Str) -> Text {
  claim nonblanks(result.bytes) == nonblanks(text.bytes)
  claim not result.has('\t'), not result.has('\r')
  claim is_trimmed(result.bytes)

  trimmed = text.trim_chars(blanks)
  proof nonblanks_of_trimmed(text.bytes)

  // Most texts have neither, and needn't be copied three times.
  if trimmed.bytes.find_in(tab_or_cr) is none { return trimmed }
  proof {
    stays_trimmed(trimmed.bytes, "\r\n", "\n")
    stays_trimmed(trimmed.bytes.replace("\r\n", "\n"), "\r", " ")
    stays_trimmed(trimmed.bytes.replace("\r\n", "\n").replace("\r", " "), "\t", " ")
  }

  trimmed.replace("\r\n", "\n").replace("\r", " ").replace("\t", " ")
}

// A box holds as many whole lines as fit, and at least one.
fn Font.lines_held_in(self, height: Int) -> Int {
  if @line_height == 0 { Int.max_value() } else { max(height / @line_height, 1) }
}

// A line with more than `max_wide_line_size` bytes is known to fit, so it isn't measured again.
fn Font.has_wider_line(self, lines: [Text], width: Int) -> Bool {
  claim if every line in lines { @is_line_within(line.bytes, width) } {
    result == any line in lines { @total_advance(line.bytes) > width }
  }

  lines.any(line => line.size <= max_wide_line_size and @line_width(line) > width)
}

// Breaks paragraphs into `lines`. If they need more than `max_lines`, it leaves room for one more
// line, and returns the text that's left over.
fn Font.wrap(self, paragraphs: Str, width: Int, max_lines: Int, edit lines: List<Text>) -> Str {
  proved require width > 0, max_lines > 0, lines.is_empty()
  proved require is_trimmed(paragraphs.bytes), not paragraphs.has('\t'), not paragraphs.has('\r')
  claim @is_wrapped(paragraphs.bytes, lines, result.bytes, width)
  claim every line in lines { @is_line_within(line.bytes, width) }
  claim if result.is_empty() { lines.size <= max_lines } else { lines.size == max_lines - 1 }

  // What's left over is too much for one line.
  claim result.is_empty() or result.has('\n') or @total_advance(result.bytes) > width

  var rest = paragraphs
  while not rest.is_empty() {
    // The lines so far and the rest always make up the whole text.
    invariant @is_wrapped(paragraphs.bytes, lines, rest.bytes, width)
    invariant lines.size <= if rest.is_empty() { max_lines } else { max_lines - 1 }

    (line, after) = @split_line(rest, width)
    if lines.size == max_lines - 1 and not after.is_empty() { break }
    proof one_more_line(self, paragraphs.bytes, lines, rest.bytes, line, after.bytes, width)
    lines.push(line)
    rest = after
  }

  rest
}

// Returns a text's first line, and what's left for the next ones, with no spaces at the break.
fn Font.split_line(self, text: Str, width: Int) -> (Str, Str) {
  proved require width > 0, not text.starts_with(" ")
  spec line = result.0
  spec rest = result.1

  claim nonblanks(line.bytes) + nonblanks(rest.bytes) == nonblanks(text.bytes)
  claim @is_line_within(line.bytes, width)
  claim line.size <= text.size and line.bytes == text.bytes[..line.size]
  claim if line.is_empty() { text.is_empty() or text[0] == '\n' }
  claim @may_wrap_at(text.bytes, line.size, width)
  claim rest.size <= text.size and rest.bytes == text.bytes[text.size - rest.size..]
  claim not rest.starts_with(" ")
  claim if not text.has('\n') and @total_advance(text.bytes) <= width { rest.is_empty() }

  size = @bytes_on_line(text, width)
  first = text[..size].trim_end_chars(" ")
  after = text[size..].trim_start_chars(" ").trim_prefix("\n").trim_start_chars(" ")
  proof {
    nonblanks_of_parts(text.bytes, size)
    blank_end(text.bytes[..size], first.size)
    blank_start(text.bytes[size..], text.size - size - after.size)
    width_of_start(self, text.bytes, first.size, size)
  }

  (first, after)
}

// Returns how many bytes of `text` go on its first line. Whatever fits and is left for the next
// line has no place to break, so that line takes all of it but a last run of digits, and the line
// after takes those. So nothing that fits is measured a fourth time.
fn Font.bytes_on_line(self, text: Str, width: Int) -> Size {
  proved require width > 0, not text.starts_with(" ")
  claim result <= text.size, text.is_boundary(result)
  claim not text.bytes[..result].has('\n')
  claim @total_advance(text.bytes[..result]) <= width or text.bytes[..result].char_count() == 1
  claim if not text.has('\n') and @total_advance(text.bytes) <= width { result == text.size }
  claim if result == 0 { text.is_empty() or text[0] == '\n' }
  claim @may_wrap_at(text.bytes, result, width)

  fitting = @bytes_that_fit(text, width)
  if fitting == text.size or text[fitting] == '\n' { return fitting }

  for end in reverse 1..=fitting {
    if text[end] == ' ' or is_hyphen(text, end - 1) {
      proof width_of_start(self, text.bytes, end, fitting)
      return end
    }
  }

  // If a number starts the line and is too wide for it, there's no way to keep it whole.
  before = without_parted_digits(text, fitting)
  if before is not "" | "-" { return before.size }

  size = if fitting > 0 { fitting } else { text.first_chars(1).size }
  proof wide_number(self, text.bytes, fitting, size, width)
  size
}

// A "-" that starts its line or follows a space may be a minus sign, so it doesn't count.
fn is_hyphen(line: Str, at: Size) -> Bool { line[at] == '-' and at > 0 and line[at - 1] != ' ' }

// Returns as much of `text`'s first paragraph as fits with an ellipsis, and then that ellipsis.
fn Font.shortened_line(self, text: Str, width: Int) -> Text {
  proved require width > 0
  spec size = result.size - @ellipsis().size

  claim 0 <= size <= text.size and result.bytes == text.bytes[..size] + @ellipsis().bytes
  claim @is_line_within(result.bytes, width)
  claim size == 0
    or (not text.bytes[..size].has('\n') and @total_advance(text.bytes[..size]) <= width)

  // The cut is never between two of the line's digits.
  claim not (0 < size < text.size and text[size - 1].is_digit() and text[size].is_digit())

  ellipsis = @ellipsis()
  fitting = @bytes_that_fit(text, width - @width_of(ellipsis))
  kept = without_parted_digits(text, fitting).trim_end_chars(" ")
  proof width_of_start(self, text.bytes, kept.size, fitting)
  kept + ellipsis
}

// Returns the first `size` bytes of a text, without any run of digits that goes on past them. Part
// of a number would be read as another number.
fn without_parted_digits(text: Str, size: Size) -> Str {
  start = text[..size]
  if text.get(size) is some(next) and digits.has(next) {
    start.trim_end_chars(digits)
  } else {
    start
  }
}

fn Font.ellipsis(self) -> Str {
  if @has_glyph('…') { ellipsis_char } else { ellipsis_dots }
}

// Returns how many bytes of `text`'s first paragraph fit, in whole characters. It reads no further
// than that, since a long paragraph is passed again for each of its lines.
fn Font.bytes_that_fit(self, text: Str, width: Int) -> Size {
  claim result <= text.size, text.is_boundary(result)
  claim not text.bytes[..result].has('\n')
  claim result == 0 or @total_advance(text.bytes[..result]) <= width
  claim if not text.has('\n') and @total_advance(text.bytes) <= width { result == text.size }
  claim if result < text.size and text[result] != '\n' {
    @total_advance(text.bytes[..result + utf8_width(text[result])]) > width
  }

  var size = 0, room = width
  for char in text.chars {
    invariant 0 <= size <= text.size, text.is_boundary(size), _rest.bytes == text.bytes[size..]
    invariant not text.bytes[..size].has('\n')
    invariant room == width - @total_advance(text.bytes[..size]), size == 0 or room >= 0

    proof width_of_next(self, text.bytes, size)
    advance = @advance_of(char)
    if char == '\n' or advance > room { break }
    size += char.utf8_size()
    room -= advance
  }

  size
}
