import random { Rng }
import repaint { FittedText, Font, Glyph, Side }
import ./support/box_model
import ./support/picking { pick }
import ./support/prose { random_prose, random_prose_typeface }
import ./support/recording { make_font }
import ./support/scenes

fn fit(text: Str, width: Int, height: Int) -> FittedText {
  repaint.builtin_font().fit(text, width, height)
}

fn whole(take lines: List<Text>) -> FittedText {
  FittedText { lines, is_cut_short: false, overflows: false }
}

fn cut(take lines: List<Text>) -> FittedText {
  FittedText { lines, is_cut_short: true, overflows: false }
}

fn overflowing(take fitted: FittedText) -> FittedText { FittedText { ..fitted, overflows: true } }

fn blank(advance: Side) -> Glyph { Glyph { width: 0, height: 0, coverage: [], advance } }

fn random_font(edit rng: Rng) -> Font { make_font(random_prose_typeface(edit rng)) }

test "a box holds as many whole lines as fit" {
  notice = "Flight KL 1008 is cancelled. Go to desk T4."
  expect fit(notice, 90, 30) == whole(["Flight KL 1008", "is cancelled.", "Go to desk T4."])
  expect fit(notice, 90, 29) == cut(["Flight KL 1008", "is cancelled..."])
}

test "a line ends before a space or after a hyphen, or else where it's full" {
  city = "Minneapolis-Saint Paul"
  expect fit(city, 132, 100) == whole([city])
  expect fit(city, 131, 100) == whole(["Minneapolis-Saint", "Paul"])
  expect fit(city, 96, 100) == whole(["Minneapolis-", "Saint Paul"])
  expect fit(city, 48, 100) == whole(["Minneapo", "lis-", "Saint", "Paul"])
}

test "spaces at a line's ends are dropped, and so are empty paragraphs at the text's end" {
  text = "  A  B \r\n\nC\n \n"
  expect fit(text, 60, 30) == whole(["A  B", "", "C"])
  expect fit(text, 60, 20) == cut(["A  B", "..."])
  expect fit(text, 60, 10) == cut(["A  B..."])
  expect fit(text, 0, 30) == cut([])

  (width, height) = each((60, 30), (60, 20), (60, 10), (0, 30))
  expect fit(" \n ", width, height) == whole([])
}

test "empty paragraphs at the start of a text give no lines, and those in the middle stay" {
  expect fit("\nFlight cancelled", 200, 10) == whole(["Flight cancelled"])
  expect fit(" \r\n\t\nA\n\nB", 60, 30) == whole(["A", "", "B"])
}

test "a line that's cut short keeps as much as fits with its ellipsis" {
  city = "Santiago de Compostela"
  expect fit(city, 120, 10) == cut(["Santiago de Compo..."])
  expect fit(city, 90, 10) == cut(["Santiago de..."])
  expect fit(city, 17, 10) == overflowing(cut(["..."]))

  with_ellipsis = Font(10, Map.of_pairs([('…', blank(6))]), blank(6))
  expect with_ellipsis.fit(city, 120, 10) == cut(["Santiago de Compost…"])
}

test "a number is never cut in two by an ellipsis" {
  expect fit("Gate B12 closes", 66, 10) == cut(["Gate B12..."])
  expect fit("Gate B12 closes", 60, 10) == cut(["Gate B..."])
  expect fit("KL 1008 delayed", 54, 10) == cut(["KL..."])
  expect fit("1234567890", 24, 20) == cut(["1234", "..."])
}

test "a tab, or a carriage return of its own, is read as a space" {
  expect fit(each("Cancelled\r", "Cancelled\t"), 54, 10) == whole(["Cancelled"])
  expect fit("A\t\rB\r\r\nC", 24, 20) == whole(["A  B", "C"])
  expect fit("Gate\tB12", 42, 20) == whole(["Gate", "B12"])
  expect fit("\ta\u{a0}b\t", 18, 100) == whole(["a\u{a0}b"])
  expect fit("a\r\r\nb\r \n\r", 60, 100) == whole(["a", "b"])
  expect fit("\r\n\t\r", each(60, 0), 30) == whole([])
}

test "a font's glyph for a tab or a carriage return is only used outside a box" {
  font = Font(10, Map.of_pairs([('\t', blank(50)), ('\r', blank(50))]), blank(6))
  text = each("A\tB", "A\rB")
  expect font.fit(text, 18, 10) == whole(["A B"])
  expect font.width_of(text) == 62
}

test "a no-break space, a vertical tab and a form feed are ordinary characters" {
  char = each("\u{a0}", "\u{b}", "\u{c}")
  expect fit("{char}a{char}b{char}", 18, 100) == whole(["{char}a{char}", "b{char}"])
}

test "a box holds at least one line, of at least one character" {
  expect fit("A", 1, 1) == overflowing(whole(["A"]))
  expect fit("é東 \nA", 1, 100) == overflowing(whole(["é", "東", "A"]))
  expect fit("AB", 1, 1) == overflowing(cut(["..."]))
}

test "with a line height of zero, a box holds every line, unless it has no height" {
  font = Font(0, Map(), blank(6))
  expect font.fit("a b c", 6, 1) == whole(["a", "b", "c"])
  expect font.fit("a b c", 6, 0) == cut([])
}

test "a box may be of any size" {
  (least, most) = (Int.min_value(), Int.max_value())
  expect fit("a b\nc", most, most) == whole(["a b", "c"])
  expect fit("a b\nc", most, 1) == overflowing(cut(["a b..."]))
  expect fit("a b\nc", least, most) == cut([])
  expect fit("a b\nc", most, least) == cut([])
}

test "a box that's too low for its line says so" {
  expect fit("Gate E", 48, each(6, 9)) == overflowing(whole(["Gate E"]))
  expect fit("Gate E", 48, 10) == whole(["Gate E"])
}

test "a box that's too narrow for a character or an ellipsis says so" {
  char = each("E", "é", "東", "🛫")
  expect fit(char, 5, 10) == overflowing(whole([char]))
  expect fit(char, 6, 10) == whole([char])
  expect fit("Gate E", 17, 10) == overflowing(cut(["..."]))
  expect fit("Gate E", 18, 10) == cut(["..."])

  font = Font(10, Map.of_pairs([('W', blank(13))]), blank(6))
  expect font.fit("abWcd", 12, 30) == overflowing(whole(["ab", "W", "cd"]))
}

test "a box with no lines doesn't overflow" {
  expect fit("Gate E", 48, each(0, -1)) == cut([])
  expect fit("", 48, 6) == whole([])
}

test "a minus sign stays with its number" {
  expect fit("Oslo -5 C", 40, 20) == whole(["Oslo", "-5 C"])
  expect fit("-12345", 24, 20) == whole(["-123", "45"])
  expect fit("-5", 6, 20) == whole(["-", "5"])
}

test "a line can still end at a dash, or after a hyphen between numbers" {
  expect fit("Oslo - Bergen", 40, 20) == whole(["Oslo -", "Bergen"])
  expect fit("09:00-10:00", 48, 20) == whole(["09:00-", "10:00"])
}

test "in any text, a word that starts with a minus sign is kept whole if it fits" (seed: u64) {
  var rng = random.new(seed)
  font = random_font(edit rng)
  for _ in 0..50 {
    word = pick(edit rng, ["-5", "-345", "-.5", "-€5"])
    text = "{random_prose(edit rng)}{pick(edit rng, [" ", "\n"])}{word} {random_prose(edit rng)}"
    expect_on_one_line(font, text, word, spare_width: rng.below(12))
  }
}

test "a line with no place to break ends before a run of digits, and not inside it" {
  expect fit("Gate\u{a0}B12", 42, 20) == whole(["Gate\u{a0}B", "12"])
  expect fit("KL1008/DL9345", 66, 20) == whole(["KL1008/DL", "9345"])
  expect fit("KL1008", 24, 20) == whole(["KL", "1008"])
  expect fit("KL1008", 18, 20) == cut(["KL", "..."])
}

test "a number that's wider than its box fills each line" {
  expect fit("1234567890", 24, 30) == whole(["1234", "5678", "90"])
}

test "a gate, a time or a number in parentheses can still be parted" {
  expect fit("Gate B12A closes", 66, 10) == cut(["Gate B12..."])
  expect fit("Departs 09:45 today", 84, 10) == cut(["Departs 09:..."])
  expect fit("Oslo (-5 C)", 42, 20) == whole(["Oslo (-", "5 C)"])
}

test "a letter can be parted from an accent that's written separately" {
  expect fit("Sa\u{303}o Paulo", 30, 10) == cut(["Sa..."])
  expect fit("Sa\u{303}o", 12, 30) == whole(["Sa", "\u{303}o"])
}

test "in any text, a run of digits is kept whole if it fits" (seed: u64) {
  var rng = random.new(seed)
  font = random_font(edit rng)
  for _ in 0..50 {
    number = pick(edit rng, ["34", "5006", "1234567890"])
    (before, after) = (pick(edit rng, ["B", "東", " ", "\n"]), pick(edit rng, ["A", "-", " "]))
    text = "{random_prose(edit rng)}{before}{number}{after}{random_prose(edit rng)}"
    expect_on_one_line(font, text, number, spare_width: rng.below(12))
  }
}

// Expects `part` to be whole in a box that has room for it. It mustn't occur twice in `text`.
fn expect_on_one_line(font: Font, text: Str, part: Str, spare_width: Int) {
  lines = font.fit(text, max(font.width_of(part) + spare_width, 1), Int.max_value()).lines
  expect lines.any(line => line.contains(part))
}

test "any text is fitted in the same way with tabs or CRs for its spaces" (seed: u64) {
  var rng = random.new(seed)
  font = random_font(edit rng)
  for _ in 0..50 {
    (text, box) = (random_prose(edit rng), scenes.random_rect(edit rng, 1))
    for changed in [text.replace(" ", "\t"), text.replace(" ", "\r")] {
      expect font.fit(changed, box.width, box.height) == font.fit(text, box.width, box.height)
    }
  }
}

test "any text is fitted as the model fits it" (seed: u64) {
  var rng = random.new(seed)
  typeface = random_prose_typeface(edit rng)
  font = make_font(typeface)
  for _ in 0..50 {
    (text, box) = (random_prose(edit rng), scenes.random_rect(edit rng, 1))
    expect font.fit(text, box.width, box.height)
      == box_model.fit(typeface, text, box.width, box.height)
  }
}
