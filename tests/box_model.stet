// A slow, plain version of fitting text into a box, which calls none of the package's code.

import repaint { FittedText }
import ./model { Typeface }

// A line, and the rest of its paragraph from where it starts.
data Line { chars: List<Char>, rest: List<Char> }

pub fn fit(typeface: Typeface, text: Str, width: Int, height: Int) -> FittedText {
  var paragraphs = text.replace("\r\n", "\n").split('\n').map(part => trimmed(part.char_list()))
  while paragraphs.last() is some(last) and last.is_empty() { _ = paragraphs.pop() }

  lines = paragraphs.flat_map(paragraph => wrapped(typeface, paragraph, width))
  if width <= 0 or height <= 0 {
    return FittedText { lines: [], is_cut_short: lines.size > 0 }
  }

  var held = List<Text>()
  for at, line in lines {
    if at > 0 and (at + 1) * typeface.line_height > height {
      held[at - 1] = with_ellipsis(typeface, lines[at - 1].rest, width)
      return FittedText { lines: held, is_cut_short: true }
    }

    held.push(text_of(line.chars))
  }

  FittedText { lines: held, is_cut_short: false }
}

fn wrapped(typeface: Typeface, paragraph: [Char], width: Int) -> List<Line> {
  var lines = List<Line>(), rest = copy paragraph
  loop {
    if rest.is_empty() or width_of(typeface, rest) <= width {
      return lines + [Line { chars: rest, rest }]
    }

    counts = List.filled_by(rest.size - 1, at => at + 1)
    fitting = counts.filter(count => width_of(typeface, trimmed(rest[..count])) <= width)
    breaks = fitting.filter(count => rest[count] == ' ' or rest[count - 1] == '-')
    taken = breaks.max() else fitting.max() else 1
    lines.push(Line { chars: trimmed(rest[..taken]), rest })
    rest = trimmed(rest[taken..])
    if rest.is_empty() { return lines }
  }
}

fn with_ellipsis(typeface: Typeface, rest: [Char], width: Int) -> Text {
  ellipsis = if typeface.glyphs.has('…') { "…".char_list() } else { "...".char_list() }
  var count = rest.size
  while count > 0 and width_of(typeface, rest[..count] + ellipsis) > width { count -= 1 }
  while 0 < count < rest.size and rest[count - 1] is '0'..='9' and rest[count] is '0'..='9' {
    count -= 1
  }

  text_of(trimmed(rest[..count]) + ellipsis)
}

fn trimmed(chars: [Char]) -> List<Char> {
  first = chars.find_where(char => char != ' ') else return []
  last = chars.find_last_where(char => char != ' ') else return []
  copy chars[first..=last]
}

fn width_of(typeface: Typeface, chars: [Char]) -> Int {
  chars.sum(char => (typeface.glyphs.get(char) else typeface.fallback).advance)
}

fn text_of(chars: [Char]) -> Text { chars.map(char => "{char}").join("") }
