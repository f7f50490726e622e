// The loops that write to the pixel buffer.

import ./block { Block, Channels, block_size }
import ./color { Color, blend, scale_alpha }
import ./geometry { Bounds }
import ./grid { Grid, Slices }
import ./layout { Layout, lend }
import ./mark { Placement }

// How many pixels ahead memory is asked for. The next cell usually needs the same lines.
const prefetch_distance = 32

// The pixels to paint, which are those of `area` that are in the slices selected for their column.
pub type Patch {
  grid: Grid,
  pub readonly buffer: Layout,
  pub readonly area: Bounds,
  pub readonly selected: [Slices],
}
  claim @buffer.grid == @grid, can_paint(@buffer, @area, @selected)

// Whether an area is in the buffer's row, and only stale cells of it are selected.
pub spec fn can_paint(buffer: Layout, area: Bounds, selected: [Slices]) -> Bool {
  grid = buffer.grid
  area.is_part_of(grid.whole_row(grid.index_of(buffer.top)))
    and selected.size == grid.columns
    and every column, slices in selected {
      if grid.has_column(area, column) and slices != 0 { buffer.stale[column] != 0 }
    }
}

pub inline fn Patch.new(grid: Grid, buffer: Layout, area: Bounds, selected: [Slices]) -> Patch {
  proved require buffer.grid == grid, can_paint(buffer, area, selected)

  Patch { grid, buffer, area, selected }
}

// An image's pixels or a font's coverage, and where that is on the screen.
pub data Bitmap<T: Plain> { values: [T], placement: Placement }

inline fn Bitmap.value_at(self, x: Int, y: u16) -> T { @values[@placement.at(0, y) + x] }

// A block that overhangs the bitmap's sides may also go past its ends.
inline fn Bitmap.has_block_at(self, x: Int, y: u16) -> Bool {
  0 <= @placement.at(0, y) + x <= @values.size - block_size
}

inline fn Bitmap.block_at(self, x: Int, y: u16) -> [T] {
  at = @placement.at(0, y) + x
  @values.prefetch(at + prefetch_distance)
  @values[at..at + block_size]
}

pub simd fn fill(edit pixels: [u32], patch: Patch, argb: u32) {
  patch.update(edit pixels, (_, _) => true, (_, _, _) => [argb; block_size], (_, _, _) => argb)
}

// Blends a translucent color over the patch.
pub simd fn tint(edit pixels: [u32], patch: Patch, color: Color) {
  wash = block.Tint(color)
  patch.update(
    edit pixels,
    (_, _) => true,
    (below, _, _) => wash.over(below),
    (below, _, _) => blend(below, color.argb, color.alpha()),
  )
}

pub simd fn copy_image(edit pixels: [u32], patch: Patch, image: Bitmap<u32>) {
  patch.update(
    edit pixels,
    (x, y) => image.has_block_at(x, y),
    (_, x, y) => block.load(image.block_at(x, y)),
    (_, x, y) => image.value_at(x, y),
  )
}

// Does `copy_image` and then `tint`, in one pass.
pub simd fn tint_image(edit pixels: [u32], patch: Patch, image: Bitmap<u32>, color: Color) {
  wash = block.Tint(color)
  patch.update(
    edit pixels,
    (x, y) => image.has_block_at(x, y),
    (_, x, y) => wash.over(block.load(image.block_at(x, y))),
    (_, x, y) => blend(image.value_at(x, y), color.argb, color.alpha()),
  )
}

pub simd fn blend_image(edit pixels: [u32], patch: Patch, image: Bitmap<u32>) {
  patch.update(
    edit pixels,
    (x, y) => image.has_block_at(x, y),
    (below, x, y) => {
      colors = block.load(image.block_at(x, y))
      block.blend(below, block.channels_of(colors), block.alphas_of(colors))
    },
    (below, x, y) => {
      argb = image.value_at(x, y)
      blend(below, argb, u8(argb >> 24))
    },
  )
}

pub simd fn blend_glyph(edit pixels: [u32], patch: Patch, coverage: Bitmap<u8>, color: Color) {
  above = block.channels_of([color.argb; block_size])
  patch.update(
    edit pixels,
    (x, y) => coverage.has_block_at(x, y),
    (below, x, y) => {
      alphas = block.scaled(block.load_alphas(coverage.block_at(x, y)), color.alpha())
      block.blend(below, above, alphas)
    },
    (below, x, y) => blend(below, color.argb, scale_alpha(color.alpha(), coverage.value_at(x, y))),
  )
}

// Replaces each pixel, a block at a time where there's room, and otherwise singly. Each function is
// given a position, and `has_block` says whether `of_block` can start there.
inline fn Patch.update(
  self,
  edit pixels: [u32],
  has_block: fn(Int, u16) -> Bool,
  of_block: fn(Block, Int, u16) -> Block,
  of_pixel: fn(u32, Int, u16) -> u32,
) {
  (first, end) = @grid.columns_touching(@area)
  selected = @selected[..end]
  var column = first
  while column < end {
    invariant first <= column <= end

    start = column
    var slices = selected[column]
    column += 1
    while column < end and selected[column] == slices {
      invariant start < column <= end, every at in start..column { selected[at] == slices }

      column += 1
    }

    if slices == 0 { continue }

    cells = @grid.strip_of(@area, start, column)
    (left, right) = (max(cells.left, @area.left), min(cells.right, @area.right))
    while slices != 0 {
      (top, bottom) = @grid.take_lines(@area, edit slices)
      run = Run { buffer: @buffer, area: Bounds { left, top, right, bottom }, cells }
      run.update_body(edit pixels, of_block)
      run.update_tail(edit pixels, has_block, of_block, of_pixel)
    }
  }
}

// A rectangle of a patch, in neighboring cells that have the same slices selected. Each of its
// lines has a body of whole blocks, and then a tail.
type Run { buffer: Layout, area: Bounds, cells: Bounds }
  claim @cells.left <= @area.left <= @area.right <= @cells.right
  claim @buffer.may_write(@cells.left, @cells.right)

inline fn Run.body_width(self) -> Int { Int(@area.right - @area.left) / block_size * block_size }

inline fn Run.tail_start(self) -> Int { @area.left + @body_width() }

inline fn Run.update_body(self, edit pixels: [u32], of_block: fn(Block, Int, u16) -> Block) {
  if @body_width() == 0 { return }
  for y in @area.top..@area.bottom {
    edit line = lend(edit pixels, @buffer.span(@area.left, y, @body_width()))
    for x in 0..=line.size - block_size by block_size {
      line.prefetch(x + prefetch_distance)
      edit target = line[x..x + block_size]
      block.store(edit target, of_block(block.load(target), @area.left + x, y))
    }
  }
}

inline fn Run.update_tail(
  self,
  edit pixels: [u32],
  has_block: fn(Int, u16) -> Bool,
  of_block: fn(Block, Int, u16) -> Block,
  of_pixel: fn(u32, Int, u16) -> u32,
) {
  (start, end) = (@tail_start(), Int(@area.right))
  if start == end { return }
  for y in @area.top..@area.bottom {
    if @tail_block() is some(x) and has_block(x, y) {
      edit target = lend(edit pixels, @buffer.span(x, y, block_size))
      block.store_part(edit target, of_block(block.load(target), x, y), start - x, end - x)
    } else {
      for at, edit pixel in lend(edit pixels, @buffer.span(start, y, end - start)) {
        pixel = of_pixel(pixel, start + at, y)
      }
    }
  }
}

// Returns where to put a block that covers the tail. It writes its other pixels back as they were,
// but even so it has to stay in the run's cells.
inline fn Run.tail_block(self) -> Int? {
  x = min(@tail_start(), Int(@cells.right) - block_size)
  if x >= @cells.left { x } else { none }
}

// This is a quicker way to paint a glyph in an opaque color, when all of `area` is selected. Its
// cells have to be as wide as a block.
pub inline fn blend_whole_glyph(
  edit pixels: [u32],
  buffer: Layout,
  area: Bounds,
  cells: Bounds,
  coverage: Bitmap<u8>,
  above: Channels,
) {
  proved require area.is_part_of(cells),
    cells.width() >= block_size,
    buffer.may_write(cells.left, cells.right)

  for column in Int(area.left)..Int(area.right) by block_size {
    x = u16(min(column, Int(cells.right) - block_size))
    mask = block.mask_of(u32(column - x), area.right - x)
    var source_at = coverage.placement.at(x, area.top)
    for y in area.top..area.bottom {
      edit target = lend(edit pixels, buffer.span(x, y, block_size))
      alphas =
        block.masked(block.load_alphas(coverage.values[source_at..source_at + block_size]), mask)
      block.store(edit target, block.blend(block.load(target), above, alphas))
      source_at += coverage.placement.stride
    }
  }
}
