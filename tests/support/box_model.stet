// A slow, plain version of fitting text into a box, which calls none of the package's code.

import repaint { FittedText, Horizontal, Rect, Vertical }
import ./model { Item, Label, Typeface }

pub data TextBox {
  text: Text,
  rect: Rect,
  typeface: Typeface,
  argb: u32,
  horizontal: Horizontal,
  vertical: Vertical,
}

// A line, and the rest of its paragraph from where it starts.
data Line { chars: List<Char>, rest: List<Char> }

// Returns a box's lines as ordinary texts, each at its place, in a clip of the box.
pub fn items_of(box: TextBox, clips: [Rect]) -> List<Item> {
  TextBox { text, rect, typeface, argb, horizontal, vertical } = box
  lines = fit(typeface, text, rect.width, rect.height).lines
  var items = List<Item>()
  for row, line in lines {
    spare_width = max(0, i128(rect.width) - width_of(typeface, line.char_list()))
    spare_height = max(0, i128(rect.height) - lines.size * typeface.line_height)
    across = match horizontal {
      :left => 0
      :center => spare_width / 2
      :right => spare_width
    }

    down = match vertical {
      :top => 0
      :middle => spare_height / 2
      :bottom => spare_height
    }

    // A line whose position doesn't even fit an Int is nowhere near the screen.
    x = Int.of(across + rect.x) else continue
    y = Int.of(down + rect.y + row * typeface.line_height) else continue
    label = Label { text: line, x, y, typeface, argb }
    items.push(Item { shape: :text(label), clips: clips + [rect] })
  }

  items
}

pub fn fit(typeface: Typeface, text: Str, width: Int, height: Int) -> FittedText {
  var paragraphs = text.replace("\r\n", "\n").split('\n').map(part => trimmed(spaced(part)))
  while paragraphs.last() is some(last) and last.is_empty() { _ = paragraphs.pop() }
  while paragraphs.first() is some(first) and first.is_empty() { _ = paragraphs.remove(0) }

  lines = paragraphs.flat_map(paragraph => wrapped(typeface, paragraph, width))
  if width <= 0 or height <= 0 {
    return FittedText { lines: [], is_cut_short: lines.size > 0, overflows: false }
  }

  var held = List<Text>()
  for at, line in lines {
    if at > 0 and (at + 1) * typeface.line_height > height {
      held[at - 1] = with_ellipsis(typeface, lines[at - 1].rest, width)
      break
    }

    held.push(text_of(line.chars))
  }

  overflows = held.size * typeface.line_height > height
    or held.any(line => width_of(typeface, line.char_list()) > width)
  FittedText { lines: held, is_cut_short: held.size < lines.size, overflows }
}

fn wrapped(typeface: Typeface, paragraph: [Char], width: Int) -> List<Line> {
  var lines = List<Line>(), rest = copy paragraph
  loop {
    if rest.is_empty() or width_of(typeface, rest) <= width {
      return lines + [Line { chars: rest, rest }]
    }

    counts = List.filled_by(rest.size - 1, at => at + 1)
    fitting = counts.filter(count => width_of(typeface, trimmed(rest[..count])) <= width)
    breaks = fitting.filter(count => rest[count] == ' ' or is_hyphen(rest, count - 1))
    taken = breaks.max() else forced_break(rest, fitting.max() else 1)
    lines.push(Line { chars: trimmed(rest[..taken]), rest })
    rest = trimmed(rest[taken..])
    if rest.is_empty() { return lines }
  }
}

// A "-" that starts its line or follows a space may be a minus sign.
fn is_hyphen(line: [Char], at: Int) -> Bool { line[at] == '-' and at > 0 and line[at - 1] != ' ' }

fn forced_break(rest: [Char], fitting: Int) -> Int {
  earlier = out_of_digits(rest, fitting)
  if text_of(rest[..earlier]) is "" | "-" { fitting } else { earlier }
}

fn with_ellipsis(typeface: Typeface, rest: [Char], width: Int) -> Text {
  ellipsis = if typeface.glyphs.has('…') { "…".char_list() } else { "...".char_list() }
  var count = rest.size
  while count > 0 and width_of(typeface, rest[..count]) + width_of(typeface, ellipsis) > width {
    count -= 1
  }

  text_of(trimmed(rest[..out_of_digits(rest, count)]) + ellipsis)
}

// Moves a place that's between two digits back to the start of their run.
fn out_of_digits(chars: [Char], place: Int) -> Int {
  var at = place
  while 0 < at < chars.size and chars[at - 1] is '0'..='9' and chars[at] is '0'..='9' { at -= 1 }
  at
}

fn spaced(paragraph: Str) -> List<Char> {
  paragraph.char_list().map(char => if char is '\t' | '\r' { ' ' } else { char })
}

fn trimmed(chars: [Char]) -> List<Char> {
  first = chars.find_where(char => char != ' ') else return []
  last = chars.find_last_where(char => char != ' ') else return []
  copy chars[first..=last]
}

fn width_of(typeface: Typeface, chars: [Char]) -> Int {
  chars.sum(char => (typeface.glyphs.get(char) else typeface.fallback).advance)
}

fn text_of(chars: [Char]) -> Text { chars.map(char => "{char}").join("") }
