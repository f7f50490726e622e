// Makes random scenes that change a little from each frame to the next, as a kiosk's do.

import random { Rng }
import repaint { Glyph, Rect }
import ./model { Item, Label, Picture, Shape, Typeface }
import ./picking { pick }

// `scale` multiplies the sizes and positions of new shapes.
pub fn change(edit items: List<Item>, edit rng: Rng, scale: Int = 1) {
  if items.size < 3 or rng.below(5) == 0 {
    at = rng.below(items.size + 1)
    items.insert(at, Item {
      shape: random_shape(edit rng, scale),
      clips: random_clips(edit rng, scale),
    })

    return
  }

  at = rng.below(items.size)
  match rng.below(5) {
    0 => items.remove(at)
    1 => items.swap(at, rng.below(items.size))
    2 => items[at].clips = random_clips(edit rng, scale)
    else => items[at].shape = nudged(items[at].shape, edit rng)
  }
}

// Makes rows of text on stripes, over a picture that covers the screen.
pub fn striped_list(edit rng: Rng, width: Int, height: Int) -> List<Item> {
  pixels = List.filled_by(width * height, _ => 0xff00_0000 | u32(rng.below(1 << 24)))
  var items: List<Item> = [
    Item { shape: :image(Picture { width, height, pixels }, 0, 0), clips: [] },
  ]

  clips: List<Rect> = [Rect(rng.below(20) - 5, rng.below(20), width - rng.below(20), height - 10)]
  (pitch, gap) = (8 + rng.below(40), rng.below(5) - 2)
  label = random_label(edit rng, 2)
  for y in 0..height by pitch {
    items.push(Item { shape: :fill(Rect(0, y, width, pitch - gap), random_color(edit rng)), clips })
    items.push(Item { shape: :text(Label { ..label, x: rng.below(width), y }), clips })
  }

  items
}

// Moves the items from some point on up or down together, inside their clips.
pub fn scroll(edit items: [Item], edit rng: Rng) {
  step = rng.below(13) - 6
  for edit item in items[min(rng.below(4), items.size)..] {
    item.shape = moved_shape(item.shape, 0, step)
  }
}

// Moves an item along with its clips.
pub fn moved(item: Item, across: Int, down: Int) -> Item {
  clips = item.clips.map(clip => moved_rect(clip, across, down))
  Item { shape: moved_shape(item.shape, across, down), clips }
}

fn moved_shape(take shape: Shape, across: Int, down: Int) -> Shape {
  match take shape {
    :fill(rect, argb) => :fill(moved_rect(rect, across, down), argb)
    :image(picture, x, y) => :image(picture, x +% across, y +% down)
    :text(label) => :text(Label { ..label, x: label.x +% across, y: label.y +% down })
  }
}

fn moved_rect(rect: Rect, across: Int, down: Int) -> Rect {
  Rect { ..rect, x: rect.x +% across, y: rect.y +% down }
}

// Changes just one thing about a shape, since that's the hardest change to notice.
fn nudged(shape: Shape, edit rng: Rng) -> Shape {
  step = pick(edit rng, [-1, 1])
  choices: List<Shape> = match shape {
    :fill(rect, argb) => [
      :fill(Rect { ..rect, x: rect.x +% step }, argb),
      :fill(Rect { ..rect, y: rect.y +% step }, argb),
      :fill(Rect { ..rect, width: rect.width +% step }, argb),
      :fill(Rect { ..rect, height: rect.height +% step }, argb),
      :fill(rect, random_color(edit rng)),
    ]
    :image(picture, x, y) => [
      :image(picture, x +% step, y),
      :image(picture, x, y +% step),
      :image(Picture { ..picture, width: picture.height, height: picture.width }, x, y),
      :image(retouched(picture, edit rng), x, y),
      :image(Picture { ..picture, opacity: u8.wrap(picture.opacity + step) }, x, y),
    ]
    :text(label) => [
      :text(Label { ..label, x: label.x +% step }),
      :text(Label { ..label, y: label.y +% step }),
      :text(Label { ..label, text: retyped(label.text, edit rng) }),
      :text(Label { ..label, argb: random_color(edit rng) }),
      :text(Label { ..label, typeface: in_negative(label.typeface) }),
    ]
  }

  pick(edit rng, choices)
}

fn retouched(take picture: Picture, edit rng: Rng) -> Picture {
  at = rng.below(picture.pixels.size)
  picture.pixels[at] = random_color(edit rng)
  picture
}

fn retyped(text: Str, edit rng: Rng) -> Text {
  var chars = text.char_list()
  at = rng.below(chars.size)
  chars[at] = random_char(edit rng)
  chars.map(char => "{char}").join("")
}

fn in_negative(take typeface: Typeface) -> Typeface {
  for _, edit glyph in typeface.glyphs {
    for edit coverage in glyph.coverage { coverage = 255 - coverage }
  }

  typeface
}

pub fn random_shape(edit rng: Rng, scale: Int) -> Shape {
  match rng.below(4) {
    0 => :image(
      random_picture(edit rng, scale),
      position(edit rng, scale),
      position(edit rng, scale),
    )
    1 => :text(random_label(edit rng, scale))
    else => :fill(random_rect(edit rng, scale), random_color(edit rng))
  }
}

fn random_picture(edit rng: Rng, scale: Int) -> Picture {
  (width, height) = (1 + rng.below(20 * scale), 1 + rng.below(20 * scale))
  least_alpha = pick(edit rng, [u32(0), 0xff00_0000])
  pixels = List.filled_by(width * height, _ => random_color(edit rng) | least_alpha)
  Picture { width, height, pixels, opacity: random_opacity(edit rng) }
}

// Most images aren't faded.
pub fn random_opacity(edit rng: Rng) -> u8 {
  if rng.below(3) > 0 { return 255 }
  pick(edit rng, [0, 1, 254, u8(rng.below(256)), u8(rng.below(256))])
}

fn random_label(edit rng: Rng, scale: Int) -> Label {
  var glyphs = Map<Char, Glyph>(), text = ""
  for char in "abé東".chars { glyphs[char] = random_glyph(edit rng, scale) }
  for _ in 0..=rng.below(8) { text.push_char(random_char(edit rng)) }

  typeface = Typeface {
    line_height: rng.below(9 * scale),
    glyphs,
    fallback: random_glyph(edit rng, scale),
  }

  Label {
    text,
    x: position(edit rng, scale),
    y: position(edit rng, scale),
    typeface,
    argb: random_color(edit rng),
  }
}

fn random_char(edit rng: Rng) -> Char { pick(edit rng, "aabbé東z✈\u{feff}\r\n\n".char_list()) }

// Glyphs may be empty, overlap each other, and reach outside their line.
pub fn random_glyph(edit rng: Rng, scale: Int) -> Glyph {
  widest = pick(edit rng, [6, 20])
  (width, height) = (rng.below(widest * scale), rng.below(8 * scale))
  coverage = List.filled_by(width * height, _ => pick(edit rng, [u8(0), 1, 100, 254, 255]))
  (left, top) = (i16(rng.below(7) - 3), i16(rng.below(7) - 3))
  Glyph { width, height, coverage, advance: rng.below(6 * scale), left, top }
}

pub fn random_clips(edit rng: Rng, scale: Int) -> List<Rect> {
  count = pick(edit rng, [0, 0, 0, 1, 1, 2])
  List.filled_by(count, _ => random_rect(edit rng, scale))
}

pub fn random_rect(edit rng: Rng, scale: Int) -> Rect {
  Rect(
    position(edit rng, scale),
    position(edit rng, scale),
    length(edit rng, scale),
    length(edit rng, scale),
  )
}

fn position(edit rng: Rng, scale: Int) -> Int { usually_between(edit rng, -6 * scale, 18 * scale) }

fn length(edit rng: Rng, scale: Int) -> Int { usually_between(edit rng, -1, 24 * scale) }

fn usually_between(edit rng: Rng, low: Int, high: Int) -> Int {
  if rng.below(30) > 0 { return low + rng.below(high - low) }
  pick(edit rng, [Int.min_value(), -(1 << 32), -65_536, 65_535, 65_536, 1 << 32, Int.max_value()])
}

pub fn random_color(edit rng: Rng) -> u32 {
  alpha = pick(edit rng, [0, 1, 128, 254, 255, 255, 255])
  u32((alpha << 24) | pick(edit rng, [0x000000, 0xffffff, 0x20c040, 0x20c041, 0xe01090]))
}
