// Paints a strip's marks into the slices of its cells that are stale.

import ./assets { Assets }
import ./block { block_size }
import ./brush { Bitmap }
import ./color { Color, blend }
import ./geometry { Bounds }
import ./grid { Grid, Slices, is_subset }
import ./layout { Layout }
import ./mark { GlyphPaint, ImagePaint, Mark, Paint }
import ./patch { Patch }

// Each list has an item for each column of the screen.
type Canvas {
  grid: Grid,
  assets: read Assets,
  buffer: Layout,
  stale: [Slices],
  bases: [u32],
  // The first mark is painted late, so that a translucent fill can be blended with it as it's
  // copied.
  backdrop: Mark,
  // The slices that are still waiting for the backdrop.
  bare: List<Slices>,
  // These two are scratch space, for the slices to paint of a mark and of the backdrop.
  of_mark: List<Slices>,
  of_backdrop: List<Slices>,
}
  claim @grid.is_strip(@backdrop.area)
  claim @buffer.grid == @grid, @buffer.top == @backdrop.area.top, @buffer.stale == @stale
  claim @stale.size == @grid.columns, @bases.size == @grid.columns, @bare.size == @grid.columns
  claim @of_mark.size == @grid.columns, @of_backdrop.size == @grid.columns
  claim every column, slices in @bare { is_subset(slices, @stale[column]) }

// `pixels` is the row's part of the buffer. The first mark has to hide the whole strip. `bases` has
// the index of the mark that each cell's list starts with.
pub simd fn paint(
  edit pixels: [u32],
  marks: [Mark],
  stale: [Slices],
  bases: [u32],
  grid: Grid,
  assets: Assets,
) {
  proved require marks.size > 0 and grid.is_strip(marks[0].area)
  proved require every mark in marks { mark.area.is_part_of(marks[0].area) }
  proved require stale.size == grid.columns, bases.size == grid.columns

  backdrop = marks[0]
  var canvas = Canvas {
    grid,
    assets,
    buffer: Layout(grid, backdrop.area.top, proof_only(stale)),
    stale,
    bases,
    backdrop,
    bare: List.filled_by(stale.size, column => if bases[column] == 0 { stale[column] } else { 0 }),
    of_mark: List.filled(stale.size, 0),
    of_backdrop: List.filled(stale.size, 0),
  }

  var index = 1
  while index < marks.size {
    mark = marks[index]
    var next = index
    if mark.paint is :glyph(style) and style.color.is_opaque() {
      next = canvas.paint_whole_glyphs(edit pixels, marks, index, style)
    }

    if next == index { canvas.paint_mark(edit pixels, mark, u32(index)) }
    index = max(next, index + 1)
  }

  canvas.paint_backdrop(edit pixels, backdrop.area)
}

// Paints the marks from `start` on, for as long as they're glyphs in the same style that show in
// full. Returns the index of the first that isn't.
simd fn Canvas.paint_whole_glyphs(
  self,
  edit pixels: [u32],
  marks: [Mark],
  start: Size,
  style: GlyphPaint,
) -> Size {
  proved require every mark in marks { mark.area.is_part_of(@backdrop.area) }

  coverage = @assets.fonts.get(style.font).coverage()
  above = block.channels_of([style.color.argb; block_size])
  for index in start..marks.size {
    Mark { area, paint: look } = marks[index]
    :glyph(glyph) = look else return index
    if glyph.font != style.font or glyph.color != style.color { return index }

    (first, end) = @grid.columns_touching(area)
    slices = @grid.slices_touching(area)
    for column in first..end {
      if @bases[column] > index or (@stale[column] & ~@bare[column] & slices) != slices {
        return index
      }
    }

    cells = @grid.strip_of(area, first, end)
    if cells.width() < block_size { return index }
    patch.blend_whole_glyph(
      edit pixels,
      @buffer,
      area,
      cells,
      Bitmap { values: coverage, placement: glyph.placement },
      proof_only(style.color),
      above,
    )
  }

  marks.size
}

simd fn Canvas.paint_mark(edit self, edit pixels: [u32], mark: Mark, index: u32) {
  proved require mark.area.is_part_of(@backdrop.area)

  (first, end) = @grid.columns_touching(mark.area)
  slices = @grid.slices_touching(mark.area)
  var shown: Slices = 0, bare: Slices = 0
  for column in first..end {
    selected = if @bases[column] <= index { @stale[column] & slices } else { 0 }
    @of_mark[column] = selected
    shown |= selected
    bare |= selected & @bare[column]
  }

  if shown == 0 { return }
  if bare != 0 {
    if mark.paint is :fill(color) { @paint_tinted_backdrop(edit pixels, mark.area, color) }

    // One small mark on the backdrop suggests more, so then it's quickest to paint all of it.
    is_small = end - first <= 2 or mark.paint is :glyph(_)
    @paint_backdrop(edit pixels, if is_small { @backdrop.area } else { mark.area })
  }

  @draw(edit pixels, @patch_of(mark.area, @of_mark), mark.paint)
}

// Paints the bare slices that a fill covers completely, and takes them out of `of_mark`.
simd fn Canvas.paint_tinted_backdrop(edit self, edit pixels: [u32], area: Bounds, color: Color) {
  proved require area.is_part_of(@backdrop.area)
  claim every column, slices in @of_mark { is_subset(slices, (old @of_mark)[column]) }

  inner = @grid.whole_slices_in(area)
  if inner.is_empty() { return }

  @take_bare(inner)
  (first, end) = @grid.columns_touching(inner)
  for column in first..end { @of_mark[column] &= ~@of_backdrop[column] }

  target = @patch_of(inner, @of_backdrop)
  match @backdrop.paint {
    :image(_) if color.is_opaque() => patch.fill(edit pixels, target, color.argb)
    :image(below) => patch.tint_image(edit pixels, target, @bitmap_of(below), color)
    :fill(below) => patch.fill(edit pixels, target, blend(below.argb, color.argb, color.alpha()))
    :glyph(_) => panic("a glyph can't hide a strip")
  }
}

// Paints the bare slices that `area` touches.
simd fn Canvas.paint_backdrop(edit self, edit pixels: [u32], area: Bounds) {
  proved require area.is_part_of(@backdrop.area)

  @take_bare(area)
  cells = @grid.widen(Bounds { ..@backdrop.area, left: area.left, right: area.right })
  @draw(edit pixels, @patch_of(cells, @of_backdrop), @backdrop.paint)
}

// Moves the slices that `area` touches from `bare` to `of_backdrop`.
inline fn Canvas.take_bare(edit self, area: Bounds) {
  proved require area.is_part_of(@backdrop.area)
  claim every column, was_bare in old @bare {
    if @grid.has_column(area, column) {
      @of_backdrop[column] == (was_bare & @grid.slices_touching(area))
        and @bare[column] == (was_bare & ~@grid.slices_touching(area))
    } else {
      @bare[column] == was_bare
    }
  }

  (first, end) = @grid.columns_touching(area)
  slices = @grid.slices_touching(area)
  for column in first..end {
    @of_backdrop[column] = @bare[column] & slices
    @bare[column] &= ~slices
  }
}

inline fn Canvas.patch_of(self, area: Bounds, selected: [Slices]) -> Patch {
  proved require patch.can_paint(@buffer, area, selected)

  Patch(@grid, @buffer, area, selected)
}

inline fn Canvas.bitmap_of(self, picture: ImagePaint) -> Bitmap<u32> {
  Bitmap { values: @assets.images.get(picture.image).pixels(), placement: picture.placement }
}

fn Canvas.draw(self, edit pixels: [u32], target: Patch, look: Paint) {
  match look {
    :fill(color) if color.is_opaque() => patch.fill(edit pixels, target, color.argb)
    :fill(color) => patch.tint(edit pixels, target, color)
    :image(picture) if picture.is_opaque =>
      patch.copy_image(edit pixels, target, @bitmap_of(picture))
    :image(picture) => patch.blend_image(edit pixels, target, @bitmap_of(picture))
    :glyph(glyph) => {
      coverage = @assets.fonts.get(glyph.font).coverage()
      patch.blend_glyph(
        edit pixels,
        target,
        Bitmap { values: coverage, placement: glyph.placement },
        glyph.color,
      )
    }
  }
}
