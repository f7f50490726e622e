// The loops that write to the pixel buffer.

import ./block { Block, Channels, block_size }
import ./brush { Bitmap, Brush, prefetch_distance }
import ./color { Color, blend, opaque_alpha, scale_alpha }
import ./geometry { Bounds }
import ./grid { Grid, Slices }
import ./layout { Layout, lend }

// The pixels to paint, which are those of `area` that are in the slices selected for their column.
pub type Patch {
  grid: Grid,
  pub readonly buffer: Layout,
  pub readonly area: Bounds,
  pub readonly selected: [Slices],
}
  claim @buffer.grid == @grid, can_paint(@buffer, @area, @selected)

// Whether an area is in the buffer's row, and only stale cells of it are selected.
pub spec fn can_paint(buffer: Layout, area: Bounds, selected: [Slices]) -> Bool {
  grid = buffer.grid
  area.is_part_of(grid.whole_row(grid.index_of(buffer.top)))
    and selected.size == grid.columns
    and every column, slices in selected {
      if grid.has_column(area, column) and slices != 0 { buffer.stale[column] != 0 }
    }
}

pub spec fn Patch.has(self, x: Int, y: Int) -> Bool {
  @area.has(x, y) and @selected.get(@grid.index_of(x)) is some(slices) and @grid.has_line(slices, y)
}

// Whether a brush has gone over each pixel of the patch once, and over no other.
pub spec fn Patch.is_painted(self, before: [u32], after: [u32], brush: Brush) -> Bool {
  is_brushed(before, after, @buffer, brush, (x, y) => @has(x, y))
}

pub spec fn is_brushed(
  before: [u32],
  after: [u32],
  buffer: Layout,
  brush: Brush,
  is_chosen: fn(Int, Int) -> Bool,
) -> Bool {
  before.size == after.size and every at in 0..after.size {
    (x, y) = (buffer.x_of(at), buffer.y_of(at))
    if is_chosen(x, y) { brush.turns(before[at], after[at], x, y) } else { after[at] == before[at] }
  }
}

pub inline fn Patch.new(grid: Grid, buffer: Layout, area: Bounds, selected: [Slices]) -> Patch {
  proved require buffer.grid == grid, can_paint(buffer, area, selected)

  Patch { grid, buffer, area, selected }
}

pub simd fn fill(edit pixels: [u32], patch: Patch, argb: u32) {
  claim patch.is_painted(old pixels, pixels, :fill(argb))

  patch.update(
    edit pixels,
    proof_only(Brush.fill(argb)),
    (_, _, _) => [argb; block_size],
    (_, _, _) => argb,
  )
}

// Blends a translucent color over the patch.
pub simd fn tint(edit pixels: [u32], patch: Patch, color: Color) {
  claim patch.is_painted(old pixels, pixels, :tint(color))

  wash = block.Tint(color)
  patch.update(
    edit pixels,
    proof_only(Brush.tint(color)),
    (below, _, _) => wash.over(below),
    (below, _, _) => blend(below, color.argb, color.alpha()),
  )
}

pub simd fn copy_image(edit pixels: [u32], patch: Patch, image: Bitmap<u32>) {
  claim patch.is_painted(old pixels, pixels, :opaque_image(image))

  patch.update(
    edit pixels,
    proof_only(Brush.opaque_image(image)),
    (_, x, y) => block.load(try image.block_at(x, y)),
    (_, x, y) => image.value_at(x, y),
  )
}

// Does `copy_image` and then `tint`, in one pass.
pub simd fn tint_image(edit pixels: [u32], patch: Patch, image: Bitmap<u32>, color: Color) {
  proved require every argb in image.values { argb >= opaque_alpha }
  claim patch.is_painted(old pixels, pixels, :tinted_image(image, color))

  wash = block.Tint(color)
  patch.update(
    edit pixels,
    proof_only(Brush.tinted_image(image, color)),
    (_, x, y) => wash.over(block.load(try image.block_at(x, y))),
    (_, x, y) => blend(try image.value_at(x, y), color.argb, color.alpha()),
  )
}

pub simd fn blend_image(edit pixels: [u32], patch: Patch, image: Bitmap<u32>) {
  claim patch.is_painted(old pixels, pixels, :image(image))

  patch.update(
    edit pixels,
    proof_only(Brush.image(image)),
    (below, x, y) => {
      colors = block.load(try image.block_at(x, y))
      block.blend(below, block.channels_of(colors), block.alphas_of(colors))
    },
    (below, x, y) => {
      argb = try image.value_at(x, y)
      blend(below, argb, u8(argb >> 24))
    },
  )
}

// Does `blend_image` with each alpha scaled. It's a loop of its own, so that an image that isn't
// faded doesn't pay for that.
pub simd fn fade_image(edit pixels: [u32], patch: Patch, image: Bitmap<u32>, opacity: u8) {
  claim patch.is_painted(old pixels, pixels, :faded_image(image, opacity))

  patch.update(
    edit pixels,
    proof_only(Brush.faded_image(image, opacity)),
    (below, x, y) => {
      colors = block.load(try image.block_at(x, y))
      block.blend(below, block.channels_of(colors), block.scaled(block.alphas_of(colors), opacity))
    },
    (below, x, y) => {
      argb = try image.value_at(x, y)
      blend(below, argb, scale_alpha(u8(argb >> 24), opacity))
    },
  )
}

pub simd fn blend_glyph(edit pixels: [u32], patch: Patch, coverage: Bitmap<u8>, color: Color) {
  claim patch.is_painted(old pixels, pixels, :glyph(coverage, color))

  above = block.channels_of([color.argb; block_size])
  patch.update(
    edit pixels,
    proof_only(Brush.glyph(coverage, color)),
    (below, x, y) => {
      alphas = block.scaled(block.load_alphas(try coverage.block_at(x, y)), color.alpha())
      block.blend(below, above, alphas)
    },
    (below, x, y) => blend(
      below,
      color.argb,
      scale_alpha(color.alpha(), try coverage.value_at(x, y)),
    ),
  )
}

// Replaces each pixel, a block at a time where there's room, and otherwise singly. Each function is
// given a position, and returns none if that's outside its bitmap.
inline fn Patch.update(
  self,
  edit pixels: [u32],
  brush: ProofOnly<Brush>,
  of_block: fn(Block, Size, u16) -> Block?,
  of_pixel: fn(u32, Size, u16) -> u32?,
) {
  proved require brush.is_done_by_block(of_block), brush.is_done_by_pixel(of_pixel)
  claim @is_painted(old pixels, pixels, brush)

  (first, end) = @grid.columns_touching(@area)
  selected = @selected[..end]
  var column = first
  while column < end {
    invariant first <= column <= end
    invariant is_brushed(
      old pixels,
      pixels,
      @buffer,
      brush,
      (x, y) => @has(x, y) and x < @grid.edge(column),
    )

    start = column
    var slices = selected[column]
    column += 1
    while column < end and selected[column] == slices {
      invariant start < column <= end, every at in start..column { selected[at] == slices }

      column += 1
    }

    if slices == 0 { continue }

    cells = @grid.strip_of(@area, start, column)
    (left, right) = (max(cells.left, @area.left), min(cells.right, @area.right))

    // allow(may-not-terminate): take_lines is proved to make `slices` smaller
    while slices != 0 {
      invariant every y in Int(@area.top)..Int(@area.bottom) {
        @grid.has_line(selected[start], y) or not @grid.has_line(slices, y)
      }

      invariant is_brushed(
        old pixels,
        pixels,
        @buffer,
        brush,
        (x, y) => @has(x, y) and (x < left or (x < right and not @grid.has_line(slices, y))),
      )

      (top, bottom) = @grid.take_lines(@area, edit slices)
      run = Run { buffer: @buffer, area: Bounds { left, top, right, bottom }, cells }
      run.update_body(edit pixels, brush, of_block)
      run.update_tail(edit pixels, brush, of_block, of_pixel)
    }
  }
}

// A rectangle of a patch, in neighboring cells that have the same slices selected. Each of its
// lines has a body of whole blocks, and then a tail.
type Run { buffer: Layout, area: Bounds, cells: Bounds }
  claim @cells.left <= @area.left <= @area.right <= @cells.right
  claim @buffer.may_write(@cells.left, @cells.right)

inline fn Run.body_width(self) -> Int { Int(@area.right - @area.left) / block_size * block_size }

inline fn Run.tail_start(self) -> Int { @area.left + @body_width() }

inline fn Run.update_body(
  self,
  edit pixels: [u32],
  brush: ProofOnly<Brush>,
  of_block: fn(Block, Size, u16) -> Block?,
) {
  proved require brush.is_done_by_block(of_block)
  claim is_brushed(
    old pixels,
    pixels,
    @buffer,
    brush,
    (x, y) => @area.has(x, y) and x < @tail_start(),
  )

  if @body_width() == 0 { return }
  for y in @area.top..@area.bottom {
    invariant is_brushed(
      old pixels,
      pixels,
      @buffer,
      brush,
      (px, py) => @area.has(px, py) and px < @tail_start() and py < y,
    )

    edit line = lend(edit pixels, @buffer.span(@area.left, y, @body_width()))
    update_blocks(edit line, @area.left, y, brush, of_block)
  }
}

inline fn update_blocks(
  edit line: [u32],
  left: Int,
  y: u16,
  brush: ProofOnly<Brush>,
  of_block: fn(Block, Size, u16) -> Block?,
) {
  proved require brush.is_done_by_block(of_block), line.size % block_size == 0
  claim every at in 0..line.size { brush.turns((old line)[at], line[at], left + at, y) }

  for x in 0..line.size by block_size {
    invariant every at in 0..line.size {
      if at < x {
        brush.turns((old line)[at], line[at], left + at, y)
      } else {
        line[at] == (old line)[at]
      }
    }

    line.prefetch(x + prefetch_distance)
    update_block(edit line[x..x + block_size], left + x, y, brush, of_block)
  }
}

inline fn update_block(
  edit target: [u32],
  x: Size,
  y: u16,
  brush: ProofOnly<Brush>,
  of_block: fn(Block, Size, u16) -> Block?,
) {
  proved require brush.is_done_by_block(of_block)
  claim every k in 0..target.size { brush.turns((old target)[k], target[k], x + k, y) }

  below = block.load(target)
  block.store(edit target, of_block(below, x, y) else is_outside_bitmap())
}

fn is_outside_bitmap() -> never { panic("a mark is never larger than its bitmap") }

inline fn Run.update_tail(
  self,
  edit pixels: [u32],
  brush: ProofOnly<Brush>,
  of_block: fn(Block, Size, u16) -> Block?,
  of_pixel: fn(u32, Size, u16) -> u32?,
) {
  proved require brush.is_done_by_block(of_block), brush.is_done_by_pixel(of_pixel)
  claim is_brushed(
    old pixels,
    pixels,
    @buffer,
    brush,
    (x, y) => @area.has(x, y) and x >= @tail_start(),
  )

  (start, end) = (@tail_start(), Int(@area.right))
  if start == end { return }
  for y in @area.top..@area.bottom {
    invariant is_brushed(
      old pixels,
      pixels,
      @buffer,
      brush,
      (px, py) => @area.has(px, py) and px >= start and py < y,
    )

    if @tail_block() is some(x) {
      edit target = lend(edit pixels, @buffer.span(x, y, block_size))
      below = block.load(target)
      prove brush.is_done_at(of_block, below, x, y)
      if of_block(below, x, y) is some(above) {
        block.store_part(edit target, above, start - x, end - x)
        continue
      }
    }

    for at, edit pixel in lend(edit pixels, @buffer.span(start, y, end - start)) {
      pixel = of_pixel(pixel, start + at, y) else is_outside_bitmap()
    }
  }
}

// Returns where to put a block that covers the tail. It writes its other pixels back as they were,
// but even so it has to stay in the run's cells.
inline fn Run.tail_block(self) -> Int? {
  x = min(@tail_start(), Int(@cells.right) - block_size)
  if x >= @cells.left { x } else { none }
}

// This is a quicker way to paint a glyph in an opaque color, when all of `area` is selected. Its
// cells have to be as wide as a block.
pub inline fn blend_whole_glyph(
  edit pixels: [u32],
  buffer: Layout,
  area: Bounds,
  cells: Bounds,
  coverage: Bitmap<u8>,
  color: ProofOnly<Color>,
  above: Channels,
) {
  proved require area.is_part_of(cells),
    cells.width() >= block_size,
    buffer.may_write(cells.left, cells.right)
  proved require color.is_opaque(), every k in 0..block_size { above.has(k, color.argb) }
  proved require every pixel in pixels { pixel >= opaque_alpha }
  spec brush = Brush.glyph(coverage, color)

  claim is_brushed(old pixels, pixels, buffer, brush, (x, y) => area.has(x, y))

  for column in Int(area.left)..Int(area.right) by block_size {
    invariant is_brushed(
      old pixels,
      pixels,
      buffer,
      brush,
      (px, py) => area.has(px, py) and px < column,
    )

    part = Bounds {
      ..area,
      left: u16(column),
      right: u16(min(column + block_size, Int(area.right))),
    }

    x = u16(min(column, Int(cells.right) - block_size))
    blend_glyph_part(edit pixels, buffer, part, x, coverage, color, above)
  }
}

// Paints a part of a glyph that fits in the blocks that start at `x`.
inline fn blend_glyph_part(
  edit pixels: [u32],
  buffer: Layout,
  part: Bounds,
  x: u16,
  coverage: Bitmap<u8>,
  color: ProofOnly<Color>,
  above: Channels,
) {
  spec brush = Brush.glyph(coverage, color)

  proved require x <= part.left <= part.right <= x + block_size, buffer.may_write(x, x + block_size)
  proved require color.is_opaque(), every k in 0..block_size { above.has(k, color.argb) }
  proved require every pixel in pixels { pixel >= opaque_alpha }
  claim every pixel in pixels { pixel >= opaque_alpha }
  claim is_brushed(old pixels, pixels, buffer, brush, (px, py) => part.has(px, py))

  mask = block.mask_of(part.left - x, part.right - x)
  var source_at = coverage.placement.at(x, part.top)
  for y in part.top..part.bottom {
    invariant source_at == coverage.placement.index_of(x, y),
      every pixel in pixels { pixel >= opaque_alpha }
    invariant is_brushed(old pixels, pixels, buffer, brush, (px, py) => part.has(px, py) and py < y)

    edit target = lend(edit pixels, buffer.span(x, y, block_size))
    inks = coverage.values[source_at..source_at + block_size]
    alphas = block.masked(block.load_alphas(inks), mask)
    painted = block.blend(block.load(target), above, alphas)
    prove every k in 0..block_size {
      painted[k] >= opaque_alpha
        and painted[k]
          == if part.left <= x + k < part.right {
            brush.over(target[k], x + k, y)
          } else {
            target[k]
          }
    } by {
      prove block.has_alpha(alphas, k, if part.left <= x + k < part.right { inks[k] } else { 0 })
      prove above.has(k, color.argb), target[k] >= opaque_alpha, coverage.get(x + k, y) == inks[k]
    }

    block.store(edit target, painted)
    source_at += coverage.placement.stride
  }
}
