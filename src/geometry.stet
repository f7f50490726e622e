// Rectangles, as callers give them and as the package stores them.

// Positions on a screen are stored in 16 bits, which keeps the cells' lists small.
pub const max_side = 65_535

// The width or the height of a screen, an image or a glyph, in pixels.
pub type Side = Int where 0 <= it <= max_side

// A rectangle that may lie anywhere. It's empty unless its width and height are both positive.
pub data Rect { x: Int, y: Int, width: Int, height: Int }

pub fn Rect.new(x: Int, y: Int, width: Int, height: Int) -> Rect { Rect { x, y, width, height } }

pub spec fn Rect.has(self, x: Int, y: Int) -> Bool {
  @x <= x < @x + @width and @y <= y < @y + @height
}

// A rectangle on the largest screen. It includes its left and top edges, and not the other two.
pub data Bounds { left: u16, top: u16, right: u16, bottom: u16 }

pub spec fn Bounds.has(self, x: Int, y: Int) -> Bool { @left <= x < @right and @top <= y < @bottom }

// Whether this has some pixels, all of which are in `outer`.
pub spec fn Bounds.is_part_of(self, outer: Bounds) -> Bool {
  outer.left <= @left < @right <= outer.right and outer.top <= @top < @bottom <= outer.bottom
}

pub spec fn Bounds.overlaps(self, other: Bounds) -> Bool { not @intersection(other).is_empty() }

pub spec fn Bounds.of_pixel(x: Int, y: Int) -> Bounds {
  require 0 <= x < max_side, 0 <= y < max_side

  Bounds { left: u16(x), top: u16(y), right: u16(x + 1), bottom: u16(y + 1) }
}

pub fn Bounds.of_size(width: Side, height: Side) -> Bounds {
  Bounds { left: 0, top: 0, right: u16(width), bottom: u16(height) }
}

pub fn Bounds.width(self) -> Int { Int(@right) - @left }

pub fn Bounds.is_empty(self) -> Bool { @left >= @right or @top >= @bottom }

pub fn Bounds.rect(self) -> Rect {
  claim every x: Int {
    every y: Int { result.has(x, y) == @has(x, y) }
  }

  Rect(@left, @top, @width(), Int(@bottom) - @top)
}

pub fn Bounds.intersection(self, other: Bounds) -> Bounds {
  claim every x: Int {
    every y: Int { result.has(x, y) == (@has(x, y) and other.has(x, y)) }
  }

  Bounds {
    left: max(@left, other.left),
    top: max(@top, other.top),
    right: min(@right, other.right),
    bottom: min(@bottom, other.bottom),
  }
}

// Returns the part of a rectangle that's inside these bounds, which may be empty.
pub fn Bounds.crop(self, rect: Rect) -> Bounds {
  claim never panics
  claim every x: Int {
    every y: Int { result.has(x, y) == (@has(x, y) and rect.has(x, y)) }
  }

  // A sum only saturates far outside every screen, where it's cropped just as the exact one would
  // be.
  @intersection(Bounds {
    left: nearest_edge(rect.x),
    top: nearest_edge(rect.y),
    right: nearest_edge(rect.x.saturating_add(rect.width)),
    bottom: nearest_edge(rect.y.saturating_add(rect.height)),
  })
}

// Returns false if a rectangle with this top and height has no row in the bounds.
pub inline fn Bounds.may_reach(self, y: Int, height: Int) -> Bool {
  claim result == (height > 0 and y < @bottom and y + height > @top)

  y < @bottom and height > 0 and y > @top - height
}

fn nearest_edge(position: Int) -> u16 { u16(position.clamp(0, max_side)) }
