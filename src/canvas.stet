// Paints a strip's marks into the slices of its cells that are stale.

part proofs/canvas

import ./assets { Assets }
import ./block { block_size }
import ./brush { Bitmap }
import ./cell_list { color_of, hides }
import ./color { Color, blend, opaque_alpha }
import ./geometry { Bounds }
import ./grid { Grid, Slices, is_difference, is_intersection, is_subset, whole_slices_fit }
import ./layout { Layout }
import ./mark { GlyphPaint, ImagePaint, Mark, Paint }
import ./patch { Patch }

// Each list has an item for each column of the screen.
type Canvas {
  grid: Grid,
  assets: read Assets,
  buffer: Layout,
  stale: [Slices],
  bases: [u32],
  // The first mark is painted late, so that a translucent fill can be blended with it as it's
  // copied.
  backdrop: Mark,
  // The slices that are still waiting for the backdrop.
  bare: List<Slices>,
  // These two are scratch space, for the slices to paint of a mark and of the backdrop.
  of_mark: List<Slices>,
  of_backdrop: List<Slices>,
}
  claim @grid.is_strip(@backdrop.area)
  claim @backdrop.paint.is_opaque(), @backdrop.paint.is_truthful(@assets)
  claim @buffer.grid == @grid, @buffer.top == @backdrop.area.top, @buffer.stale == @stale
  claim @stale.size == @grid.columns, @bases.size == @grid.columns, @bare.size == @grid.columns
  claim @of_mark.size == @grid.columns, @of_backdrop.size == @grid.columns
  claim every column, slices in @bare { is_subset(slices, @stale[column]) }
  claim every column, slices in @bare { slices == 0 or @bases[column] == 0 }

// Whether each stale cell's base is the first mark, or one that hides all of the cell.
pub spec fn are_bases(bases: [u32], stale: [Slices], marks: [Mark], grid: Grid) -> Bool {
  every column, base in bases {
    base == 0
      or stale.get(column) == 0
      or (base < marks.size and hides(marks[base], grid.cell_in(marks[0].area, column)))
  }
}

// `pixels` is the row's part of the buffer. The first mark has to hide the whole strip. `bases` has
// the index of the mark that each cell's list starts with.
pub simd fn paint(
  edit pixels: [u32],
  marks: [Mark],
  stale: [Slices],
  bases: [u32],
  grid: Grid,
  assets: Assets,
) {
  proved require marks.size > 0 and grid.is_strip(marks[0].area) and marks[0].paint.is_opaque()
  proved require every mark in marks {
    mark.area.is_part_of(marks[0].area) and mark.paint.is_truthful(assets)
  }

  proved require stale.size == grid.columns, bases.size == grid.columns
  proved require are_bases(bases, stale, marks, grid)
  proved require every column, slices in stale {
    slices == 0 or grid.has_column(marks[0].area, column)
  }

  proved require every at in 0..pixels.size {
    pixels[at] >= opaque_alpha and marks[0].area.top + grid.y_of(at) < marks[0].area.bottom
  }

  claim every at in 0..pixels.size {
    (x, y) = (grid.x_of(at), marks[0].area.top + grid.y_of(at))
    pixels[at]
      == if grid.has_line(stale[grid.index_of(x)], y) {
        color_of(marks, assets, x, y)
      } else {
        (old pixels)[at]
      }
  }

  backdrop = marks[0]
  var canvas = Canvas {
    grid,
    assets,
    buffer: Layout(grid, backdrop.area.top, proof_only(stale)),
    stale,
    bases,
    backdrop,
    bare: List.filled_by(stale.size, column => if bases[column] == 0 { stale[column] } else { 0 }),
    of_mark: List.filled(stale.size, 0),
    of_backdrop: List.filled(stale.size, 0),
  }

  var index = 1
  while index < marks.size {
    invariant 1 <= index <= marks.size, canvas.can_draw_on(pixels)
    invariant canvas.is_up_to(index, marks, old pixels, pixels)

    mark = marks[index]
    if mark.paint is :glyph(style)
        and style.color.is_opaque()
        and canvas.is_whole(mark.area, index) {
      index += canvas.paint_whole_glyphs(edit pixels, marks, index, style, proof_only(old pixels))
    } else {
      spec (before, was) = (canvas, pixels)
      canvas.paint_mark(edit pixels, mark, u32(index))
      proof one_more_mark(before, was, canvas, pixels, marks, index, old pixels)
      index += 1
    }
  }

  canvas.paint_backdrop(edit pixels, backdrop.area)
}

// This is never 0, which shows the compiler that the loop in `paint` ends.
type GlyphCount = Size where it > 0

// The quick way to paint text. It paints the whole glyph at `start`, and the marks after it for as
// long as they're whole glyphs in the same style. Returns how many it painted.
simd fn Canvas.paint_whole_glyphs(
  self,
  edit pixels: [u32],
  marks: [Mark],
  start: Size,
  style: GlyphPaint,
  original: ProofOnly<List<u32>>,
) -> GlyphCount {
  proved require 0 < start < marks.size and marks[0] == @backdrop, style.color.is_opaque()
  proved require every mark in marks { @can_draw(mark) }
  proved require marks[start].paint == :glyph(style), @is_whole(marks[start].area, start)
  proved require are_bases(@bases, @stale, marks, @grid)
  proved require @can_draw_on(pixels), @is_up_to(start, marks, original, pixels)
  claim start + result <= marks.size,
    @can_draw_on(pixels),
    @is_up_to(start + result, marks, original, pixels)

  coverage = @assets.fonts.get(style.font).coverage()
  above = block.channels_of([style.color.argb; block_size])
  for index in start..marks.size {
    invariant @can_draw_on(pixels), @is_up_to(index, marks, original, pixels)

    Mark { area, paint: look } = marks[index]
    :glyph(glyph) = look else return index - start
    if glyph.font != style.font or glyph.color != style.color { return index - start }
    if not @is_whole(area, index) { return index - start }

    spec was = pixels
    patch.blend_whole_glyph(
      edit pixels,
      @buffer,
      area,
      @grid.widen(area),
      Bitmap { values: coverage, placement: glyph.placement },
      proof_only(style.color),
      above,
    )

    prove every at in 0..pixels.size {
      (x, y) = (@buffer.x_of(at), @buffer.y_of(at))
      pixels[at] == if area.has(x, y) { look.over(was[at], @assets, x, y) } else { was[at] }
    }

    proof one_more_mark(self, was, self, pixels, marks, index, original)
  }

  marks.size - start
}

// Whether a glyph shows in full, and its cells are wide enough to paint it in blocks.
inline fn Canvas.is_whole(self, area: Bounds, index: Size) -> Bool {
  proved require area.is_part_of(@backdrop.area)

  @shows_in_full(area, index) and @grid.widen(area).width() >= block_size
}

// Whether all of a mark is to be painted, and the backdrop is already beneath it.
inline fn Canvas.shows_in_full(self, area: Bounds, index: Size) -> Bool {
  proved require area.is_part_of(@backdrop.area)
  claim every column in 0..@grid.columns {
    if result and @grid.has_column(area, column) {
      @bases[column] <= index
        and @stale[column] != 0
        and every y in Int(area.top)..Int(area.bottom) {
          @grid.has_line(@stale[column], y) and not @grid.has_line(@bare[column], y)
        }
    }
  }

  (first, end) = @grid.columns_touching(area)
  slices = @grid.slices_touching(area)
  prove @grid.has_line(slices, area.top)
  for column in first..end {
    if @bases[column] > index or (@stale[column] & ~@bare[column] & slices) != slices {
      return false
    }
  }

  true
}

simd fn Canvas.paint_mark(edit self, edit pixels: [u32], mark: Mark, index: u32) {
  proved require @can_draw(mark), @can_draw_on(pixels)
  claim @can_draw_on(pixels)
  claim every at in 0..pixels.size {
    @shown(pixels, at) == (old self).with_mark(mark, index, (old self).shown(old pixels, at), at)
  }

  (first, end) = @grid.columns_touching(mark.area)
  (shown, bare) = @select(mark.area, index)
  proof area_is_in_its_slices(self, mark.area)
  prove every at in 0..pixels.size {
    if mark.area.has(@buffer.x_of(at), @buffer.y_of(at)) {
      @is_in(@of_mark, at)
          == (@is_in(@stale, at) and @bases[@grid.index_of(@buffer.x_of(at))] <= index)
        and (shown != 0 or not @is_in(@of_mark, at))
        and (bare != 0 or not (@is_in(@of_mark, at) and @is_in(@bare, at)))
    }
  }

  if shown == 0 { return }
  if bare != 0 {
    if mark.paint is :fill(color) { @paint_tinted_backdrop(edit pixels, mark.area, color) }

    // One small mark on the backdrop suggests more, so then it's quickest to paint all of it.
    is_small = end - first <= 2 or mark.paint is :glyph(_)
    @paint_backdrop(edit pixels, if is_small { @backdrop.area } else { mark.area })
  }

  @draw(edit pixels, @patch_of(mark.area, @of_mark), mark.paint)
}

// Puts the slices to paint of a mark in `of_mark`. Returns those that any column has, and those of
// them that are bare.
inline fn Canvas.select(edit self, area: Bounds, index: u32) -> (Slices, Slices) {
  proved require area.is_part_of(@backdrop.area)
  claim every column, selected in @of_mark {
    if @grid.has_column(area, column) {
      is_intersection(
        selected,
        if @bases[column] <= index { @stale[column] } else { 0 },
        @grid.slices_touching(area),
      )
        and (result.0 != 0 or selected == 0)
        and (result.1 != 0 or is_intersection(0, selected, @bare[column]))
    }
  }

  (first, end) = @grid.columns_touching(area)
  slices = @grid.slices_touching(area)
  var shown: Slices = 0, bare: Slices = 0
  for column in first..end {
    invariant every done in first..column {
      @of_mark[done] == (if @bases[done] <= index { @stale[done] & slices } else { 0 })
        and (shown != 0 or @of_mark[done] == 0)
        and (bare != 0 or (@of_mark[done] & @bare[done]) == 0)
    }

    selected = if @bases[column] <= index { @stale[column] & slices } else { 0 }
    @of_mark[column] = selected
    shown |= selected
    bare |= selected & @bare[column]
  }

  (shown, bare)
}

// Paints the bare slices that a fill covers completely, and takes them out of `of_mark`.
simd fn Canvas.paint_tinted_backdrop(edit self, edit pixels: [u32], area: Bounds, color: Color) {
  proved require area.is_part_of(@backdrop.area), @can_draw_on(pixels)
  claim @can_draw_on(pixels)
  claim every column, slices in @of_mark { is_subset(slices, (old @of_mark)[column]) }
  claim every at in 0..pixels.size {
    (x, y, below) = (@buffer.x_of(at), @buffer.y_of(at), (old self).shown(old pixels, at))
    if @is_in(old @bare, at) and not @is_in(@bare, at) {
      area.has(x, y)
        and not @is_in(@of_mark, at)
        and @shown(pixels, at) == Paint.fill(color).over(below, @assets, x, y)
    } else {
      @is_in(@of_mark, at) == @is_in(old @of_mark, at) and @shown(pixels, at) == below
    }
  }

  inner = @grid.whole_slices_in(area)
  if inner.is_empty() { return }

  proof whole_slices_fit(@grid, area, @backdrop.area)
  @take_bare(inner)
  (first, end) = @grid.columns_touching(inner)
  for column in first..end { @of_mark[column] &= ~@of_backdrop[column] }
  prove every column, was in old @of_mark {
    if first <= column < end {
      is_difference(@of_mark[column], was, @of_backdrop[column])
    } else {
      @of_mark[column] == was
    }
  }

  prove every at in 0..pixels.size {
    is_taken = inner.has(@buffer.x_of(at), @buffer.y_of(at)) and @is_in(old @bare, at)
    @is_in(@bare, at) == (@is_in(old @bare, at) and not is_taken)
      and @is_in(@of_mark, at) == (@is_in(old @of_mark, at) and not is_taken)
      and is_taken == (inner.has(@buffer.x_of(at), @buffer.y_of(at)) and @is_in(@of_backdrop, at))
  }

  @draw_tinted_backdrop(edit pixels, @patch_of(inner, @of_backdrop), color)
}

inline fn Canvas.draw_tinted_backdrop(self, edit pixels: [u32], target: Patch, color: Color) {
  proved require @can_draw_on(pixels), target.buffer == @buffer
  claim every at in 0..pixels.size {
    (x, y) = (@buffer.x_of(at), @buffer.y_of(at))
    backdrop = @backdrop.paint.over(opaque_alpha, @assets, x, y)
    pixels[at]
      == if target.has(x, y) {
        Paint.fill(color).over(backdrop, @assets, x, y)
      } else {
        (old pixels)[at]
      }
  }

  match @backdrop.paint {
    :image(_) if color.is_opaque() => patch.fill(edit pixels, target, color.argb)
    :image(below) => patch.tint_image(edit pixels, target, @bitmap_of(below), color)
    :fill(below) => patch.fill(edit pixels, target, blend(below.argb, color.argb, color.alpha()))
    :glyph(_) => panic("a glyph can't hide a strip")
  }
}

// Paints the bare slices that `area` touches.
simd fn Canvas.paint_backdrop(edit self, edit pixels: [u32], area: Bounds) {
  proved require area.is_part_of(@backdrop.area), @can_draw_on(pixels)
  claim @can_draw_on(pixels)
  claim every at in 0..pixels.size { @shown(pixels, at) == (old self).shown(old pixels, at) }
  claim every at in 0..pixels.size {
    not (area.has(@buffer.x_of(at), @buffer.y_of(at)) and @is_in(@bare, at))
  }

  @take_bare(area)
  proof area_is_in_its_slices(self, area)
  cells = @grid.widen(Bounds { ..@backdrop.area, left: area.left, right: area.right })
  @draw(edit pixels, @patch_of(cells, @of_backdrop), @backdrop.paint)
}

// Moves the slices that `area` touches from `bare` to `of_backdrop`.
inline fn Canvas.take_bare(edit self, area: Bounds) {
  proved require area.is_part_of(@backdrop.area)
  claim every column, was_bare in old @bare {
    if @grid.has_column(area, column) {
      is_intersection(@of_backdrop[column], was_bare, @grid.slices_touching(area))
        and is_difference(@bare[column], was_bare, @grid.slices_touching(area))
    } else {
      @bare[column] == was_bare
    }
  }

  (first, end) = @grid.columns_touching(area)
  slices = @grid.slices_touching(area)
  for column in first..end {
    @of_backdrop[column] = @bare[column] & slices
    @bare[column] &= ~slices
  }
}

inline fn Canvas.patch_of(self, area: Bounds, selected: [Slices]) -> Patch {
  proved require patch.can_paint(@buffer, area, selected)

  Patch(@grid, @buffer, area, selected)
}

inline fn Canvas.bitmap_of(self, picture: ImagePaint) -> Bitmap<u32> {
  Bitmap { values: @assets.images.get(picture.image).pixels(), placement: picture.placement }
}

fn Canvas.draw(self, edit pixels: [u32], target: Patch, look: Paint) {
  proved require look.is_truthful(@assets), @can_draw_on(pixels), target.buffer == @buffer
  claim @can_draw_on(pixels)
  claim every at in 0..pixels.size {
    (x, y, below) = (@buffer.x_of(at), @buffer.y_of(at), (old pixels)[at])
    pixels[at] == if target.has(x, y) { look.over(below, @assets, x, y) } else { below }
  }

  match look {
    :fill(color) if color.is_opaque() => patch.fill(edit pixels, target, color.argb)
    :fill(color) => patch.tint(edit pixels, target, color)
    :image(picture) if picture.is_opaque =>
      patch.copy_image(edit pixels, target, @bitmap_of(picture))
    :image(picture) if picture.opacity == 255 =>
      patch.blend_image(edit pixels, target, @bitmap_of(picture))
    :image(picture) => patch.fade_image(edit pixels, target, @bitmap_of(picture), picture.opacity)
    :glyph(glyph) => {
      coverage = @assets.fonts.get(glyph.font).coverage()
      patch.blend_glyph(
        edit pixels,
        target,
        Bitmap { values: coverage, placement: glyph.placement },
        glyph.color,
      )
    }
  }
}
