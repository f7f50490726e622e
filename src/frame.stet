// Records what a caller wants on the screen. Nothing is painted until a Screen shows the frame.

import ./color { Color }
import ./geometry { Bounds, Rect, max_side }
import ./image { Image }

pub type Content = fill(Color) | image(PlacedImage)

// `image` is an index into the frame's images.
pub data PlacedImage { image: Size, x: Int, y: Int }

// `area` is the part of the content that's inside its clips, so clips need no commands of their
// own.
pub data Command { area: Bounds, content: Content }

// A description of the whole screen. Each command is drawn over the ones before it, starting from
// black.
pub type Frame {
  internal commands: List<Command> = [],
  internal images: List<Image> = [],
  clip: Bounds = Bounds.of_size(max_side, max_side),
}

pub fn Frame.new() -> Frame { Frame {} }

pub fn Frame.fill(edit self, rect: Rect, color: Color) {
  area = @clip.crop(rect)
  if area.is_empty() or color.alpha() == 0 { return }
  @commands.push(Command { area, content: :fill(color) })
}

// Draws an image with its top left corner at (x, y). To draw a part of one, clip it.
pub fn Frame.image(edit self, image: Image, x: Int, y: Int) {
  area = @clip.crop(Rect(x, y, image.width, image.height))
  if area.is_empty() { return }
  @commands.push(Command { area, content: :image(PlacedImage { image: @images.size, x, y }) })
  @images.push(image)
}

// Calls `draw`, whose commands only show inside `rect` and any clips around it.
pub fn Frame.clipped<E>(edit self, rect: Rect, draw: fn(edit Frame) fails E) fails E {
  claim @clip == old @clip

  outer = @clip
  @clip = outer.crop(rect)
  draw(edit self) catch e {
    @clip = outer
    fail e
  }

  @clip = outer
}
