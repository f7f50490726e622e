// Finds pixels in one row's part of the buffer, and keeps painting inside the row's stale cells.

import ./grid { Grid, Slices }
import ./mark { Placement }

pub type Layout {
  placement: Placement,
  pub readonly grid: ProofOnly<Grid>,
  pub readonly top: ProofOnly<u16>,
  pub readonly stale: ProofOnly<List<Slices>>,
}
  claim @placement == Placement(0, @top, @grid.screen.right), @stale.size == @grid.columns

// `top` is the row's first line, and `stale` has the slices to repaint in each column.
pub inline fn Layout.new(grid: Grid, top: u16, stale: ProofOnly<List<Slices>>) -> Layout {
  proved require stale.size == grid.columns

  Layout {
    placement: Placement(0, top, grid.screen.right),
    grid: proof_only(grid),
    top: proof_only(top),
    stale,
  }
}

// The position on the screen of the row's pixel `at`.
pub spec fn Layout.x_of(self, at: Int) -> Int { @grid.x_of(at) }

pub spec fn Layout.y_of(self, at: Int) -> Int { @top + @grid.y_of(at) }

// Whether all of `left..right` is in stale cells.
pub spec fn Layout.may_write(self, left: Int, right: Int) -> Bool {
  0 <= left <= right <= @grid.screen.right and every column, slices in @stale {
    slices != 0 or right <= @grid.edge(column) or @grid.edge(column + 1) <= left
  }
}

// Some pixels of one line, which may be written.
pub type Span { pub readonly start: Int, pub readonly width: Int }

// A claim about pixels can't see a write of the same value, but this rules that out too.
pub inline fn Layout.span(self, x: Int, y: u16, width: Int) -> Span {
  proved require @may_write(x, x + width)
  claim result.width == width
  claim every at: Size {
    if result.start <= at < result.start + width {
      @y_of(at) == y and @x_of(at) == x + at - result.start
    } else {
      @y_of(at) != y or not (x <= @x_of(at) < x + width)
    }
  }

  Span { start: @placement.at(0, y) + x, width }
}

// Every write to the buffer has to go through this.
pub inline fn lend(pixels: [u32], span: Span) -> edit [u32] {
  pixels[span.start..span.start + span.width]
}
