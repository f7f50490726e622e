// The loops that write to the pixel buffer.

import ./block { Block, Channels, block_size }
import ./color { Color, blend, scale_alpha }
import ./geometry { Bounds }
import ./grid { Grid, Slices }
import ./mark { Placement }

// How many pixels ahead memory is asked for. The next cell usually needs the same lines.
const prefetch_distance = 32

// The pixels to paint, which are those of `area` that are in the slices selected for their column.
pub data Patch { grid: Grid, buffer: Placement, area: Bounds, selected: [Slices] }

pub simd fn fill(edit pixels: [u32], patch: Patch, argb: u32) {
  patch.update(edit pixels, _ => [argb; block_size], _ => argb)
}

// Blends a translucent color over the patch.
pub simd fn tint(edit pixels: [u32], patch: Patch, color: Color) {
  wash = block.Tint(color)
  patch.update(
    edit pixels,
    below => wash.over(below),
    below => blend(below, color.argb, color.alpha()),
  )
}

pub simd fn copy_image(edit pixels: [u32], patch: Patch, image: [u32], from: Placement) {
  patch.combine(edit pixels, image, from, (_, source) => block.load(source), (_, argb) => argb)
}

// Does `copy_image` and then `tint`, in one pass.
pub simd fn tint_image(
  edit pixels: [u32],
  patch: Patch,
  image: [u32],
  from: Placement,
  color: Color,
) {
  wash = block.Tint(color)
  patch.combine(
    edit pixels,
    image,
    from,
    (_, source) => wash.over(block.load(source)),
    (_, argb) => blend(argb, color.argb, color.alpha()),
  )
}

pub simd fn blend_image(edit pixels: [u32], patch: Patch, image: [u32], from: Placement) {
  patch.combine(
    edit pixels,
    image,
    from,
    (below, source) => {
      colors = block.load(source)
      block.blend(below, block.channels_of(colors), block.alphas_of(colors))
    },
    (below, argb) => blend(below, argb, u8(argb >> 24)),
  )
}

pub simd fn blend_glyph(
  edit pixels: [u32],
  patch: Patch,
  coverage: [u8],
  from: Placement,
  color: Color,
) {
  above = block.channels_of([color.argb; block_size])
  patch.combine(
    edit pixels,
    coverage,
    from,
    (below, source) => block.blend(
      below,
      above,
      block.scaled(block.load_alphas(source), color.alpha()),
    ),
    (below, ink) => blend(below, color.argb, scale_alpha(color.alpha(), ink)),
  )
}

// Replaces each pixel, a block at a time where there's room, and otherwise singly.
inline fn Patch.update(
  self,
  edit pixels: [u32],
  of_block: fn(Block) -> Block,
  of_pixel: fn(u32) -> u32,
) {
  @each_run(run => {
    run.each_body_line(y => {
      edit line = pixels[@buffer.at(run.left, y)..][..run.body_width()]
      for x in 0..=line.size - block_size by block_size {
        line.prefetch(x + prefetch_distance)
        edit target = line[x..x + block_size]
        block.store(edit target, of_block(block.load(target)))
      }
    })

    run.each_tail_line(y => {
      at = @buffer.at(0, y)
      if run.tail_block() is some(x) {
        edit target = pixels[at + x..][..block_size]
        block.store_part(
          edit target,
          of_block(block.load(target)),
          run.tail_start() - x,
          run.right - x,
        )
      } else {
        for edit pixel in pixels[at + run.tail_start()..at + run.right] { pixel = of_pixel(pixel) }
      }
    })
  })
}

// This is like `update`, but also passes what a bitmap has in the same place.
inline fn Patch.combine<T: Plain>(
  self,
  edit pixels: [u32],
  bitmap: [T],
  from: Placement,
  of_block: fn(Block, [T]) -> Block,
  of_pixel: fn(u32, T) -> u32,
) {
  @each_run(run => {
    run.each_body_line(y => {
      (at, source_at) = (@buffer.at(run.left, y), from.at(run.left, y))
      for x in 0..run.body_width() by block_size {
        pixels.prefetch(at + x + prefetch_distance)
        bitmap.prefetch(source_at + x + prefetch_distance)
        edit target = pixels[at + x..at + x + block_size]
        block.store(
          edit target,
          of_block(block.load(target), bitmap[source_at + x..source_at + x + block_size]),
        )
      }
    })

    run.each_tail_line(y => {
      (at, source_at) = (@buffer.at(0, y), from.at(0, y))
      if run.tail_block() is some(x)
          and bitmap.slice(source_at + x, source_at + x + block_size) is some(source) {
        edit target = pixels[at + x..][..block_size]
        block.store_part(
          edit target,
          of_block(block.load(target), source),
          run.tail_start() - x,
          run.right - x,
        )
      } else {
        for x in run.tail_start()..run.right {
          pixels[at + x] = of_pixel(pixels[at + x], bitmap[source_at + x])
        }
      }
    })
  })
}

// The part of a patch in neighboring cells that have the same slices selected. Each of its lines
// has a body of whole blocks, and then a tail.
type Run { left: u16, right: u16, cells: Bounds, slices: Slices, grid: Grid }

inline fn Patch.each_run(self, visit: fn(Run)) {
  (first, end) = @grid.columns_touching(@area)
  selected = @selected[..end]
  var column = first
  while column < end {
    (start, slices) = (column, selected[column])
    column += 1
    while column < end and selected[column] == slices { column += 1 }
    if slices == 0 { continue }

    cells = @grid.strip_of(@area, start, column)
    visit(Run {
      left: max(cells.left, @area.left),
      right: min(cells.right, @area.right),
      cells,
      slices,
      grid: @grid,
    })
  }
}

inline fn Run.body_width(self) -> Int { Int(@right - @left) / block_size * block_size }

inline fn Run.tail_start(self) -> Int { @left + @body_width() }

// Returns where to put a block that covers the tail. It writes its other pixels back as they were,
// but even so it has to stay in the run's cells.
inline fn Run.tail_block(self) -> Int? {
  x = min(@tail_start(), Int(@cells.right) - block_size)
  if x >= @cells.left { x } else { none }
}

inline fn Run.each_body_line(self, visit: fn(u16)) {
  if @body_width() > 0 { @grid.each_line(@cells, @slices, visit) }
}

inline fn Run.each_tail_line(self, visit: fn(u16)) {
  if @tail_start() < @right { @grid.each_line(@cells, @slices, visit) }
}

// This is a quicker way to paint a glyph in an opaque color, when all of `area` is selected. Its
// cells have to be as wide as a block.
pub inline fn blend_whole_glyph(
  edit pixels: [u32],
  buffer: Placement,
  area: Bounds,
  cells_right: u16,
  coverage: [u8],
  from: Placement,
  above: Channels,
) {
  for column in Int(area.left)..Int(area.right) by block_size {
    x = u16(min(column, Int(cells_right) - block_size))
    mask = block.mask_of(u32(column - x), area.right - x)
    var at = buffer.at(x, area.top), source_at = from.at(x, area.top)
    for _ in area.top..area.bottom {
      edit target = pixels[at..at + block_size]
      alphas = block.masked(block.load_alphas(coverage[source_at..source_at + block_size]), mask)
      block.store(edit target, block.blend(block.load(target), above, alphas))
      at += buffer.stride
      source_at += from.stride
    }
  }
}
