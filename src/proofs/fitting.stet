// Lemmas about the widths and the nonblanks of a text's parts, and about the steps of wrapping it.

part of font

proof fn width_of_parts(font: Font, text: [u8], at: Int) {
  require is_utf8(text), text.is_boundary(at)
  claim font.total_advance(text) == font.total_advance(text[..at]) + font.total_advance(text[at..])

  utf8_chars_cut(text, at)
}

proof fn width_of_start(font: Font, text: [u8], shorter: Int, longer: Int) {
  require is_utf8(text), text.is_boundary(shorter), text.is_boundary(longer), shorter <= longer
  claim font.total_advance(text[..shorter]) <= font.total_advance(text[..longer])

  width_of_parts(font, text[..longer], shorter)
}

proof fn width_of_middle(font: Font, text: [u8], start: Int, from: Int, to: Int, end: Int) {
  require is_utf8(text), start <= from <= to <= end
  require text.is_boundary(start),
    text.is_boundary(from),
    text.is_boundary(to),
    text.is_boundary(end)
  claim font.total_advance(text[from..to]) <= font.total_advance(text[start..end])

  width_of_parts(font, text[start..end], from - start)
  width_of_parts(font, text[from..end], to - from)
}

proof fn width_of_next(font: Font, text: [u8], at: Int) {
  require is_utf8(text), text.is_boundary(at), at < text.size

  spec end = at + utf8_width(text[at])

  claim utf8_whole(text[at..], 0), text.is_boundary(end)
  claim font.total_advance(text[..end])
    == font.total_advance(text[..at]) + font.glyph(utf8_point(text[at..], 0)).advance
  claim font.total_advance(text[..end]) <= font.total_advance(text)

  utf8_chars_cut(text, at)
  utf8_rest(text[at..])
  width_of_parts(font, text, end)
}

proof fn nonblanks_of_parts(text: [u8], at: Int) {
  require 0 <= at <= text.size
  claim nonblanks(text) == nonblanks(text[..at]) + nonblanks(text[at..])
}

proof fn blank_end(text: [u8], end: Int) {
  require 0 <= end <= text.size, every at in end..text.size { blanks.has(text[at]) }
  claim nonblanks(text[..end]) == nonblanks(text)
}

proof fn blank_start(text: [u8], start: Int) {
  require 0 <= start <= text.size, every at in 0..start { blanks.has(text[at]) }
  claim nonblanks(text[start..]) == nonblanks(text)
}

proof fn nonblanks_of_trimmed(text: [u8]) {
  claim nonblanks(text.trim_chars(blanks)) == nonblanks(text)

  spec front = text.trim_end_chars(blanks)
  blank_end(text, front.size)
  blank_start(front, front.skip(0, blanks))
}

// Replacing blanks with blanks keeps the nonblanks, and one that ends the text still does.
proof fn nonblanks_of_replaced(text: [u8], part: [u8], by: [u8]) {
  require nonblanks(part) == [], nonblanks(by) == []
  decreases text.size
  claim nonblanks(text.replace(part, by)) == nonblanks(text)
  claim if text.last() is some(last) and not blanks.has(last) {
    text.replace(part, by).last() == last
  }

  if text.find_bytes(part) is some(at) and part.size > 0 {
    nonblanks_of_replaced(text[at + part.size..], part, by)
    prove text == text[..at] + part + text[at + part.size..]
  }
}

proof fn stays_trimmed(text: [u8], part: [u8], by: [u8]) {
  require is_trimmed(text), part.size > 0, blanks.has(part[0])
  require nonblanks(part) == [], nonblanks(by) == []
  claim is_trimmed(text.replace(part, by)), nonblanks(text.replace(part, by)) == nonblanks(text)

  nonblanks_of_replaced(text, part, by)
}

spec fn is_trimmed(text: [u8]) -> Bool {
  claim if result { text.is_empty() == nonblanks(text).is_empty() }

  text.is_empty() or not (blanks.has(text[0]) or blanks.has(text[text.size - 1]))
}

// Whether `lines` are the first lines of `paragraphs`, and the next one starts at `rest`.
spec fn Font.is_wrapped(self, paragraphs: [u8], lines: [Text], rest: [u8], width: Int) -> Bool {
  rest.size <= paragraphs.size
    and rest == paragraphs[paragraphs.size - rest.size..]
    and rest.first() != ' '
    and nonblanks_in(lines) + nonblanks(rest) == nonblanks(paragraphs)
    and (every line in lines { not line.has('\t') and not line.has('\r') })
    and every count in 1..=lines.size {
      @may_wrap_after(paragraphs, nonblanks_in(lines[..count]).size, width)
    }
}

proof fn one_more_line(
  font: Font,
  paragraphs: [u8],
  lines: [Text],
  rest: [u8],
  line: Text,
  after: [u8],
  width: Int,
) {
  require is_utf8(paragraphs), not paragraphs.has('\t'), not paragraphs.has('\r')
  require font.is_wrapped(paragraphs, lines, rest, width)
  require line.size <= rest.size and line.bytes == rest[..line.size]
  require after.size <= rest.size and after == rest[rest.size - after.size..], after.first() != ' '
  require nonblanks(line.bytes) + nonblanks(after) == nonblanks(rest)
  require line.size > 0 or rest.first() == '\n', font.may_wrap_at(rest, line.size, width)
  claim font.is_wrapped(paragraphs, lines + [line], after, width)

  spec start = paragraphs.size - rest.size
  wrap_in_whole_text(font, paragraphs, start, line.size, width)
}

// With a last line that's cut short, the lines hold just the text's start and then the ellipsis.
proof fn last_line_is_cut(paragraphs: [u8], lines: [Text], rest: [u8], last: Text, ellipsis: [u8]) {
  spec kept = last.size - ellipsis.size
  spec shown = nonblanks_in(lines + [last]).size - ellipsis.size

  require ellipsis == ellipsis_char.bytes or ellipsis == ellipsis_dots.bytes
  require nonblanks_in(lines) + nonblanks(rest) == nonblanks(paragraphs)
  require 0 <= kept < rest.size and last.bytes == rest[..kept] + ellipsis
  require not blanks.has(rest[rest.size - 1])

  claim 0 <= shown < nonblanks(paragraphs).size
  claim nonblanks_in(lines + [last]) == nonblanks(paragraphs)[..shown] + ellipsis

  prove nonblanks(ellipsis) == ellipsis
}
