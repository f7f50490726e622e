// Draws the models' items and boxes through the package's public calls.

import repaint { Color, Font, Frame, Image, Rect }
import ./box_model { TextBox }
import ./model { Item, Label, Shape, Typeface }

pub fn record(items: [Item]) -> Frame {
  var frame = Frame()
  for item in items {
    in_clips(edit frame, item.clips, (edit inside) => draw(edit inside, item.shape))
  }

  frame
}

// Calls `draw_inside` in nested clips, the first of which is the outermost.
pub fn in_clips<E>(edit frame: Frame, clips: [Rect], draw_inside: fn(edit Frame) fails E) fails E {
  clip = clips.first() else return draw_inside(edit frame)

  // allow(may-not-terminate): each call has one clip fewer
  frame.clipped(clip, (edit inside) => in_clips(edit inside, clips[1..], draw_inside))
}

pub fn draw(edit frame: Frame, shape: Shape) {
  match shape {
    :fill(rect, argb) => frame.fill(rect, Color { argb })
    :image(picture, x, y) => {
      image = Image(picture.width, picture.height, copy picture.pixels)
      frame.image(image, x, y, picture.opacity)
    }
    :text(Label { text, x, y, typeface, argb }) =>
      frame.text(text, x, y, make_font(typeface), Color { argb })
  }
}

pub fn draw_box(edit frame: Frame, box: TextBox) {
  TextBox { text, rect, typeface, argb, horizontal, vertical } = box
  frame.text_box(text, rect, make_font(typeface), Color { argb }, horizontal, vertical)
}

pub fn make_font(typeface: Typeface) -> Font {
  Font(typeface.line_height, typeface.glyphs, typeface.fallback)
}
