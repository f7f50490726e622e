// Lemmas about the wraps that keep numbers whole.

part of font

// A number that starts its line, and goes on past what fits, is wider than the box.
proof fn wide_number(font: Font, text: [u8], fitting: Int, at: Int, width: Int) {
  require is_utf8(text), 0 <= fitting < text.size, at <= text.size
  require at == fitting or (fitting == 0 and at > 0 and text[..at].char_count() == 1)
  claim if is_inside_number(text, at)
      and font.total_advance(text[..fitting + 1]) > width
      and number_start(text, fitting) == 0 {
    font.may_wrap_at(text, at, width)
  }

  if is_inside_number(text, at) {
    prove at == fitting or at == 1 by {
      if at > 1 { has_a_char(text[..at - 1]) }
    }

    width_of_start(font, text, fitting + 1, text.skip(at, digits))
  }
}

// A wrap that's allowed in the text from a line's start is allowed in the whole text too.
proof fn wrap_in_whole_text(font: Font, text: [u8], start: Int, size: Int, width: Int) {
  require is_utf8(text), 0 <= start <= start + size <= text.size
  require size > 0 or start == text.size or text[start] == '\n'
  require font.may_wrap_at(text[start..], size, width)
  claim font.may_wrap_after(
    text,
    nonblanks(text[..start]).size + nonblanks(text[start..][..size]).size,
    width,
  )

  spec end = start + size
  nonblanks_of_parts(text[..end], start)
  if is_inside_number(text, end) {
    spec rest = text[start..]
    width_of_middle(
      font,
      text,
      number_start(text, end),
      start + number_start(rest, size),
      start + rest.skip(size, digits),
      text.skip(end, digits),
    )
  }

  prove font.may_wrap_at(text, end, width)
  prove every at in 0..text.size {
    if is_inside_number(text, at) and nonblanks(text[..at]).size == nonblanks(text[..end]).size {
      at == end
    }
  } by {
    nonblanks_of_parts(text[..max(at, end)], min(at, end))
  }
}

proof fn has_a_char(text: [u8]) {
  require text.size > 0, text.is_boundary(0)
  claim text.char_count() > 0
}
