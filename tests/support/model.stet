// A slow, plain version of the package, which works a pixel at a time and calls none of its code.

import repaint { Glyph, Rect }

pub type Shape = fill(Rect, u32) | image(Picture, Int, Int) | text(Label)

pub data Picture { width: Int, height: Int, pixels: List<u32>, opacity: u8 = 255 }
pub data Typeface { line_height: Int, glyphs: Map<Char, Glyph>, fallback: Glyph }
pub data Label { text: Text, x: Int, y: Int, typeface: Typeface, argb: u32 }

// A pixel, with its alpha multiplied by the opacity, divided by 255 and rounded to the nearest.
pub fn Picture.faded(self, argb: u32) -> u32 {
  alpha = (2 * (argb >> 24) * @opacity + 255) / (2 * 255)
  (alpha << 24) | (argb & 0xff_ffff)
}

pub data Item { shape: Shape, clips: List<Rect> }

type Look = solid(u32) | picture(Picture, Int, Int) | letter(Letter)

// `char` is none for the fallback glyph.
data Letter { x: Int, y: Int, argb: u32, char: Char?, glyph: Glyph, typeface: Frozen<Typeface> }

// One rectangle of drawing. It reaches the pixels that are inside all of its limits.
pub data Layer { look: Look, limits: List<Rect>, is_opaque: Bool }

fn Layer.new(take look: Look, take limits: List<Rect>) -> Layer {
  Layer { is_opaque: look.is_opaque(), look, limits }
}

pub fn is_inside(rect: Rect, x: Int, y: Int) -> Bool {
  rect.x <= x and rect.y <= y and x < i128(rect.x) + rect.width and y < i128(rect.y) + rect.height
}

fn Layer.reaches(self, x: Int, y: Int) -> Bool { @limits.all(limit => is_inside(limit, x, y)) }

// This only saves time, by ruling out the layers that are nowhere near a part of the screen.
fn Layer.may_reach(self, part: Rect) -> Bool {
  @limits.all(limit => {
    (x, y) = (max(part.x, limit.x), max(part.y, limit.y))
    is_inside(part, x, y) and is_inside(limit, x, y)
  })
}

fn Layer.color_at(self, x: Int, y: Int) -> u32 {
  match @look {
    :solid(argb) => argb
    :picture(picture, left, top) =>
      picture.faded(picture.pixels[(y - top) * picture.width + x - left])
    :letter(letter) => {
      coverage = letter.glyph.coverage[(y - letter.y) * letter.glyph.width + x - letter.x]
      alpha = ((letter.argb >> 24) * coverage + 127) / 255
      (alpha << 24) | (letter.argb & 0xff_ffff)
    }
  }
}

fn Look.is_opaque(self) -> Bool {
  match self {
    :solid(argb) => (argb >> 24) == 255
    :picture(picture, _, _) => picture.pixels.all(argb => (picture.faded(argb) >> 24) == 255)
    :letter(_) => false
  }
}

pub fn layers_of(items: [Item], screen: Rect) -> List<Layer> {
  var layers: List<Layer> = [Layer(:solid(0xff00_0000), [screen])]
  for item in items {
    match item.shape {
      :fill(rect, argb) => if (argb >> 24) != 0 {
        layers.push(Layer(:solid(argb), item.clips + [rect]))
      }
      :image(picture, x, y) => if picture.opacity != 0 {
        limits = item.clips + [Rect { x, y, width: picture.width, height: picture.height }]
        layers.push(Layer(:picture(picture, x, y), limits))
      }
      :text(label) => if (label.argb >> 24) != 0 { layers.append(letters_of(label, item.clips)) }
    }
  }

  layers
}

fn letters_of(label: Label, clips: [Rect]) -> List<Layer> {
  typeface = Frozen.of(label.typeface)
  var layers = List<Layer>()
  for number, line in label.text.replace("\r\n", "\n").split('\n').list() {
    var pen = i128(label.x)
    for char in line.chars {
      glyph = typeface.glyphs.get(char) else typeface.fallback
      left = pen + glyph.left
      pen += glyph.advance

      // A glyph whose position doesn't even fit an Int is nowhere near the screen.
      x = Int.of(left) else continue
      y = Int.of(i128(label.y) + number * typeface.line_height + glyph.top) else continue
      known: Char? = if typeface.glyphs.has(char) { char } else { none }
      layers.push(
        Layer(
          :letter(Letter { x, y, argb: label.argb, char: known, glyph, typeface }),
          clips + [Rect { x, y, width: glyph.width, height: glyph.height }],
        )
      )
    }
  }

  layers
}

pub fn full_redraw(layers: [Layer], screen: Rect) -> List<u32> {
  var pixels = List.filled(screen.width * screen.height, u32(0))
  for layer in layers {
    for y in 0..screen.height {
      if not layer.may_reach(Rect(0, y, screen.width, 1)) { continue }
      for x, edit pixel in pixels.chunk(y, screen.width) {
        if layer.reaches(x, y) { pixel = over(layer.color_at(x, y), pixel) }
      }
    }
  }

  pixels
}

fn over(above: u32, below: u32) -> u32 {
  (top, bottom) = (above.le_bytes(), below.le_bytes())
  alpha = Int(top[3])
  var mixed = [u8(255); 4]
  for channel in 0..3 {
    mixed[channel] = u8((alpha * top[channel] + (255 - alpha) * bottom[channel] + 127) / 255)
  }

  mixed.load_le32(0)
}

// What one layer draws in one cell. Equal looks have the same number, so that a large picture isn't
// compared again for each cell.
data Entry { look: Size, points: List<(Int, Int)> }

// Returns the list of commands for a cell.
fn cell_list(layers: [Layer], look_numbers: [Size], cell: Rect) -> List<Entry> {
  points = points_of(cell)
  var entries = List<Entry>()
  for at, layer in layers {
    if not layer.may_reach(cell) { continue }
    reached = points.filter(((x, y)) => layer.reaches(x, y))
    if reached == points and layer.is_opaque { entries.clear() }
    if not reached.is_empty() {
      entries.push(Entry { look: look_numbers[at], points: reached })
    }
  }

  entries
}

pub fn points_of(rect: Rect) -> List<(Int, Int)> {
  List.filled_by(rect.width * rect.height, i => (rect.x + i % rect.width, rect.y + i / rect.width))
}

// Returns every pixel of the cells whose lists differ.
pub fn changed_points(
  before: [Layer],
  after: [Layer],
  area: Rect,
  cell_size: Int,
) -> List<(Int, Int)> {
  looks = before.map(layer => layer.look) + after.map(layer => layer.look)
  numbers = looks.map(look => Size(looks.find(look) else panic("it's one of the looks")))
  (old_numbers, new_numbers) = (numbers[..before.size], numbers[before.size..])

  var changed = List<(Int, Int)>()
  for y in 0..area.height by cell_size {
    for x in 0..area.width by cell_size {
      cell = Rect(x, y, min(cell_size, area.width - x), min(cell_size, area.height - y))
      if cell_list(before, old_numbers, cell) != cell_list(after, new_numbers, cell) {
        changed.append(points_of(cell))
      }
    }
  }

  changed
}
