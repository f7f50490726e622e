// Draws the model's items through the package's public calls.

import repaint { Color, Font, Frame, Image, Rect }
import ./model { Item, Shape }

pub fn record(items: [Item]) -> Frame {
  var frame = Frame()
  for item in items { draw(edit frame, item.shape, item.clips) }
  frame
}

pub fn draw(edit frame: Frame, shape: Shape, clips: [Rect]) {
  if clips.first() is some(clip) {
    // allow(may-not-terminate): each call has one clip fewer
    frame.clipped(clip, (edit inside) => draw(edit inside, shape, clips[1..]))
    return
  }

  match shape {
    :fill(rect, argb) => frame.fill(rect, Color { argb })
    :image(picture, x, y) => {
      image = Image(picture.width, picture.height, copy picture.pixels)
      frame.image(image, x, y, picture.opacity)
    }
    :text(label) => {
      font = Font(label.typeface.line_height, label.typeface.glyphs, label.typeface.fallback)
      frame.text(label.text, label.x, label.y, font, Color { argb: label.argb })
    }
  }
}
