// Lemmas about the widths and the letters of a text's parts.

part of font

proof fn span_of_parts(font: Font, text: [u8], at: Int) {
  require is_utf8(text), text.is_boundary(at)
  claim font.span(text) == font.span(text[..at]) + font.span(text[at..])

  utf8_chars_cut(text, at)
}

proof fn span_of_start(font: Font, text: [u8], shorter: Int, longer: Int) {
  require is_utf8(text), text.is_boundary(shorter), text.is_boundary(longer), shorter <= longer
  claim font.span(text[..shorter]) <= font.span(text[..longer])

  span_of_parts(font, text[..longer], shorter)
}

proof fn span_of_middle(font: Font, text: [u8], start: Int, from: Int, to: Int, end: Int) {
  require is_utf8(text), start <= from <= to <= end
  require text.is_boundary(start),
    text.is_boundary(from),
    text.is_boundary(to),
    text.is_boundary(end)
  claim font.span(text[from..to]) <= font.span(text[start..end])

  span_of_parts(font, text[start..end], from - start)
  span_of_parts(font, text[from..end], to - from)
}

proof fn span_of_next(font: Font, text: [u8], at: Int) {
  require is_utf8(text), text.is_boundary(at), at < text.size

  spec end = at + utf8_width(text[at])

  claim utf8_whole(text[at..], 0), text.is_boundary(end)
  claim font.span(text[..end])
    == font.span(text[..at]) + font.glyph(utf8_point(text[at..], 0)).advance
  claim font.span(text[..end]) <= font.span(text)

  utf8_chars_cut(text, at)
  utf8_rest(text[at..])
  span_of_parts(font, text, end)
}

proof fn letters_of_parts(text: [u8], at: Int) {
  require 0 <= at <= text.size
  claim letters(text) == letters(text[..at]) + letters(text[at..])
}

proof fn blank_end(text: [u8], end: Int) {
  require 0 <= end <= text.size, every at in end..text.size { blanks.has(text[at]) }
  claim letters(text[..end]) == letters(text)
}

proof fn blank_start(text: [u8], start: Int) {
  require 0 <= start <= text.size, every at in 0..start { blanks.has(text[at]) }
  claim letters(text[start..]) == letters(text)
}

proof fn letters_of_trimmed(text: [u8]) {
  claim letters(text.trim_chars(blanks)) == letters(text)

  spec front = text.trim_end_chars(blanks)
  blank_end(text, front.size)
  blank_start(front, front.skip(0, blanks))
}

proof fn letters_of_one_more(lines: [Text], line: Text) {
  claim letters_in(lines + [line]) == letters_in(lines) + letters(line.bytes)
}

// Whatever ends before a text's last letter has only its first letters.
proof fn first_letters(text: [u8], size: Int) {
  require 0 <= size < text.size, not blanks.has(text[text.size - 1])
  claim letters(text[..size]).size < letters(text).size
  claim letters(text) == letters(text[..size]) + letters(text[size..])
}

// Replacing blanks with blanks keeps the letters, and one that ends the text still does.
proof fn letters_of_replaced(text: [u8], part: [u8], by: [u8]) {
  require letters(part) == [], letters(by) == []
  decreases text.size
  claim letters(text.replace(part, by)) == letters(text)
  claim if text.last() is some(last) and not blanks.has(last) {
    text.replace(part, by).last() == last
  }

  if text.find_bytes(part) is some(at) and part.size > 0 {
    letters_of_replaced(text[at + part.size..], part, by)
    prove text == text[..at] + part + text[at + part.size..]
  }
}
