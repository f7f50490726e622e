// Says what a frame's commands draw. This is only for claims, and is never built.

part of frame

// The color that a full redraw of this frame gives a pixel.
pub spec fn Frame.color_at(self, x: Int, y: Int) -> u32 { redraw(@drawings(), x, y) }

// Whether the next command may draw on a pixel.
pub spec fn Frame.is_unclipped(self, x: Int, y: Int) -> Bool { @clip.has(x, y) }

// Whether this is `earlier` with something drawn over it, inside its clip and nowhere else. `over`
// is given a pixel's color and position, and returns its new color.
pub spec fn Frame.is_drawn_over(self, earlier: Frame, over: fn(u32, Int, Int) -> u32) -> Bool {
  every x: Int {
    every y: Int {
      below = earlier.color_at(x, y)
      @color_at(x, y) == if earlier.is_unclipped(x, y) { over(below, x, y) } else { below }
    }
  }
}

internal spec fn Frame.drawings(self) -> [Drawing] {
  opaque

  claim result.size == @commands.size
  claim every at in 0..result.size { result[at] == @drawing(@commands[at]) }

  @commands.map(command => @drawing(command))
}

internal spec fn Frame.drawing(self, command: Command) -> Drawing {
  shape: Shape = match command.content {
    :fill(color) => :fill(color)
    :image(PlacedImage { image, x, y, opacity }) if image < @images.size =>
      :image(Picture { image: @images[image], x, y, opacity })
    :line(line) if @has_line(line) => :line(@label(line))
    // Only another frame's command has an index that's out of range.
    else => :fill(Color { argb: 0 })
  }

  Drawing { area: command.area, shape }
}

internal spec fn Frame.has_line(self, line: Line) -> Bool {
  line.font < @fonts.size and line.start <= line.end <= @all_text.size
}

internal spec fn Frame.label(self, line: Line) -> Label {
  require @has_line(line)

  Line { font, x, y, color, start, end } = line
  Label { text: @all_text.bytes[start..end], x, y, font: @fonts[font], color }
}

// Whether this is `earlier` with one more drawing.
spec fn Frame.adds_to(self, earlier: Frame, top: Drawing) -> Bool {
  claim if result {
    every x: Int {
      every y: Int { @color_at(x, y) == top.over(earlier.color_at(x, y), x, y) }
    }
  }

  @drawings() == earlier.drawings() + [top]
}
