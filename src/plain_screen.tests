// A plain Screen, which builds every cell's list in every frame, and paints a pixel at a time. It
// shares Frame and Font with the real one, unlike tests/support/model.stet, but is quick enough for
// the kiosk.
//
// This file has no tests, and tests/against_plain.tests uses it. It's in src/ because it reads the
// `internal` parts of frames and fonts, which only this folder can. It's a .tests file so that only
// tests can import it, and no build includes it.

import ./color { blend, opaque_alpha, scale_alpha }
import ./font { Font, GlyphId }
import ./frame { Frame }
import ./geometry { Bounds, Rect, Side }
import ./image { Image }

// Images and fonts are indexes into the screen's lists of all those that it has seen.
type Look = solid(u32) | picture(Size, Int, Int, u8) | letter(Letter)

data Letter { font: Size, glyph: GlyphId, x: Int, y: Int, argb: u32 }
data Entry { area: Bounds, look: Look }

pub type PlainScreen {
  area: Bounds,
  cell_size: Side,
  pub readonly pixels: List<u32>,
  lists: Map<Bounds, List<Entry>> = Map(),
  images: List<Image> = [],
  fonts: List<Font> = [],
}

pub fn PlainScreen.new(width: Side, height: Side, cell_size: Side) -> PlainScreen {
  pixels = List.filled(width * height, opaque_alpha)
  PlainScreen { area: Bounds.of_size(width, height), cell_size, pixels }
}

pub fn PlainScreen.show(edit self, frame: Frame) -> List<Rect> {
  last = replace(edit @lists, Map())
  @sort(frame)

  changed = @lists.keys().filter(cell => @lists.get(cell) != last.get(cell))
  for cell in changed {
    entries = copy (@lists.get(cell) else panic("it's one of the keys"))
    for entry in entries { @paint(entry) }
  }

  merged(changed.map(cell => cell.rect()))
}

fn PlainScreen.sort(edit self, frame: Frame) {
  @add(@area, :solid(opaque_alpha), is_opaque: true)
  for command in frame.commands {
    area = command.area.intersection(@area)
    match command.content {
      :fill(color) => @add(area, :solid(color.argb), color.is_opaque())
      :image(placed) => {
        image = frame.images[placed.image]
        index = index_of(edit @images, image)
        is_opaque = image.is_opaque and placed.opacity == 255
        @add(area, :picture(index, placed.x, placed.y, placed.opacity), is_opaque)
      }
      :line(line) => {
        font = frame.fonts[line.font]
        index = index_of(edit @fonts, font)
        var pen = line.x
        for char in frame.text_of(line).chars {
          id = font.glyph_id(char)
          glyph = font.metrics(id)
          (x, y) = (pen.saturating_add(glyph.left), Int(line.y) + glyph.top)
          letter = Letter { font: index, glyph: id, x, y, argb: line.color.argb }
          @add(area.crop(Rect(x, y, glyph.width, glyph.height)), :letter(letter), is_opaque: false)
          pen = pen.saturating_add(glyph.advance)
        }
      }
    }
  }
}

fn index_of<T: Equal + Copy + Owned>(edit values: List<T>, value: T) -> Size {
  if values.find(value) is some(index) { return index }
  values.push(value)
  values.size - 1
}

fn PlainScreen.add(edit self, area: Bounds, look: Look, is_opaque: Bool) {
  if area.is_empty() { return }
  for y in Int(area.top).round_down(@cell_size)..Int(area.bottom) by @cell_size {
    for x in Int(area.left).round_down(@cell_size)..Int(area.right) by @cell_size {
      cell = @area.crop(Rect(x, y, @cell_size, @cell_size))
      entry = Entry { area: area.intersection(cell), look }
      edit list = @lists.get_or_insert(cell, [])
      if is_opaque and entry.area == cell { list.clear() }
      list.push(entry)
    }
  }
}

fn PlainScreen.paint(edit self, entry: Entry) {
  for y in Int(entry.area.top)..Int(entry.area.bottom) {
    for x in Int(entry.area.left)..Int(entry.area.right) {
      argb = @color_at(entry.look, x, y)
      at = y * @area.right + x
      @pixels[at] = blend(@pixels[at], argb, u8(argb >> 24))
    }
  }
}

fn PlainScreen.color_at(self, look: Look, x: Int, y: Int) -> u32 {
  match look {
    :solid(argb) => argb
    :picture(index, left, top, opacity) => {
      image = @images[index]
      argb = image.pixels()[(y - top) * image.width + x - left]
      (u32(scale_alpha(u8(argb >> 24), opacity)) << 24) | (argb & 0xff_ffff)
    }
    :letter(letter) => {
      font = @fonts[letter.font]
      glyph = font.metrics(letter.glyph)
      coverage = font.coverage()[glyph.start + (y - letter.y) * glyph.width + x - letter.x]
      (u32(scale_alpha(u8(letter.argb >> 24), coverage)) << 24) | (letter.argb & 0xff_ffff)
    }
  }
}

// Joins cells across, and then joins those runs down.
fn merged(cells: [Rect]) -> List<Rect> {
  var runs = List<Rect>(), stacks = List<Rect>()
  for cell in cells {
    if edit runs.last() is some(run) and (run.x + run.width, run.y) == (cell.x, cell.y) {
      run.width += cell.width
    } else {
      runs.push(cell)
    }
  }

  for run in runs {
    above = stacks.find_where(stack => {
      (stack.x, stack.width, stack.y + stack.height) == (run.x, run.width, run.y)
    })

    if above is some(at) { stacks[at].height += run.height } else { stacks.push(run) }
  }

  stacks
}
