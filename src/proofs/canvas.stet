part of canvas

spec fn Canvas.is_in(self, slices: [Slices], at: Int) -> Bool {
  slices.get(@grid.index_of(@buffer.x_of(at))) is some(set)
    and @grid.has_line(set, @buffer.y_of(at))
}

// The color that a pixel has, or will have once the backdrop is painted.
spec fn Canvas.shown(self, pixels: [u32], at: Int) -> u32 {
  require 0 <= at < pixels.size

  if not @is_in(@bare, at) { return pixels[at] }
  @backdrop.paint.over(opaque_alpha, @assets, @buffer.x_of(at), @buffer.y_of(at))
}

spec fn Canvas.can_draw(self, mark: Mark) -> Bool {
  mark.area.is_part_of(@backdrop.area) and mark.paint.is_truthful(@assets)
}

// Whether these are opaque pixels of the canvas's row.
spec fn Canvas.can_draw_on(self, pixels: [u32]) -> Bool {
  every at in 0..pixels.size {
    pixels[at] >= opaque_alpha and @buffer.y_of(at) < @backdrop.area.bottom
  }
}

// Whether the first `count` marks have been painted, on pixels that started as `original`.
spec fn Canvas.is_up_to(self, count: Int, marks: [Mark], original: [u32], pixels: [u32]) -> Bool {
  opaque

  0 <= count <= marks.size and original.size == pixels.size and every at in 0..pixels.size {
    (x, y) = (@buffer.x_of(at), @buffer.y_of(at))
    if @is_in(@stale, at) {
      @bases[@grid.index_of(x)] >= count
        or @shown(pixels, at) == color_of(marks[..count], @assets, x, y)
    } else {
      pixels[at] == original[at]
    }
  }
}

// What painting the mark at `index` should make of a pixel.
spec fn Canvas.with_mark(self, mark: Mark, index: Int, below: u32, at: Int) -> u32 {
  (x, y) = (@buffer.x_of(at), @buffer.y_of(at))
  is_selected = mark.area.has(x, y) and @is_in(@stale, at) and @bases[@grid.index_of(x)] <= index
  if is_selected { mark.paint.over(below, @assets, x, y) } else { below }
}

proof fn area_is_in_its_slices(canvas: Canvas, area: Bounds) {
  spec grid = canvas.grid

  require area.is_part_of(canvas.backdrop.area)

  claim every x in Int(area.left)..Int(area.right) {
    0 <= grid.index_of(x) < grid.columns and grid.has_column(area, grid.index_of(x))
  }

  claim every y in Int(area.top)..Int(area.bottom) { grid.has_line(grid.slices_touching(area), y) }
}

proof fn one_more_mark(
  before: Canvas,
  was: [u32],
  after: Canvas,
  now: [u32],
  marks: [Mark],
  index: Int,
  original: [u32],
) {
  require 0 < index < marks.size, are_bases(before.bases, before.stale, marks, before.grid)
  require marks[0] == before.backdrop, before.can_draw_on(was), was.size == now.size
  require before.is_up_to(index, marks, original, was)
  require after.buffer == before.buffer,
    after.bases == before.bases,
    identical(after.assets, before.assets)
  require every at in 0..now.size {
    after.shown(now, at) == before.with_mark(marks[index], index, before.shown(was, at), at)
  }

  claim after.is_up_to(index + 1, marks, original, now)

  prove marks[..index + 1][..index] == marks[..index]
  prove every at in 0..now.size {
    (x, y) = (before.buffer.x_of(at), before.buffer.y_of(at))
    if before.is_in(before.stale, at) and before.bases[before.grid.index_of(x)] <= index {
      after.shown(now, at) == color_of(marks[..index + 1], before.assets, x, y)
    }
  } by {
    (x, y) = (before.buffer.x_of(at), before.buffer.y_of(at))
    if before.bases[before.grid.index_of(x)] == index {
      prove hides(marks[index], before.grid.cell_in(marks[0].area, before.grid.index_of(x)))
      opaque_paint_hides(
        marks[index].paint,
        before.shown(was, at),
        color_of(marks[..index], before.assets, x, y),
        before.assets,
        x,
        y,
      )
    }
  }

  prove every at in 0..now.size { before.is_in(before.stale, at) or now[at] == was[at] }
}

proof fn opaque_paint_hides(look: Paint, one: u32, other: u32, assets: Assets, x: Int, y: Int) {
  require look.is_opaque()
  claim look.over(one, assets, x, y) == look.over(other, assets, x, y)
}
