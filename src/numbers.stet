// Says what it means for a wrap to keep numbers whole. This is only for claims, and is never built.

part of font

// Whether a place is between two digits, or between a "-" that starts a word and a digit.
pub spec fn is_inside_number(text: [u8], at: Int) -> Bool {
  if not (0 < at < text.size and text[at].is_digit()) { return false }
  text[at - 1].is_digit() or (text[at - 1] == '-' and (at == 1 or text[at - 2] is ' ' | '\n'))
}

// Where the run of digits around a place starts, with any "-" just before it.
pub spec fn number_start(text: [u8], at: Int) -> Int {
  require 0 <= at <= text.size

  start = text[..at].skip_back(digits)
  if start > 0 and text[start - 1] == '-' { start - 1 } else { start }
}

// Whether a wrap here would part no number, or only one that's wider than the box.
pub spec fn Font.may_wrap_at(self, text: [u8], at: Int, width: Int) -> Bool {
  not is_inside_number(text, at)
    or @total_advance(text[number_start(text, at)..text.skip(at, digits)]) > width
}

// The same, for a wrap that comes after `count` bytes of the text's nonblanks.
pub spec fn Font.may_wrap_after(self, text: [u8], count: Int, width: Int) -> Bool {
  opaque

  every at in 0..text.size {
    nonblanks(text[..at]).size != count or @may_wrap_at(text, at, width)
  }
}
