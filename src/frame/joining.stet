// Joins the frame that a clip's closure drew on to the frame around it.

part of frame

// Draws another frame's commands over this one's, wherever they're inside `clip`.
fn Frame.add_frame(edit self, top: Frame, clip: Bounds) {
  claim @clip == old @clip
  claim @drawings() == (old self).drawings() + limited_to(top.drawings(), clip)
  claim every x: Int {
    every y: Int {
      clip.has(x, y) or @color_at(x, y) == (old self).color_at(x, y)
    }
  } by {
    outside_is_unchanged((old self).drawings(), top.drawings(), clip, x, y)
  }

  var font_indexes = List<Size>()
  for done, font in top.fonts {
    invariant @drawings() == (old self).drawings(), font_indexes.size == done
    invariant every at, index in font_indexes { @fonts.get(index) == top.fonts[at] }

    font_indexes.push(@index_of_font(font))
  }

  for done, command in top.commands {
    invariant @drawings() == (old self).drawings() + limited_to(top.drawings()[..done], clip)

    area = command.area.intersection(clip)
    if area.is_empty() { continue }
    content: Content = match command.content {
      :fill(color) => :fill(color)
      :image(placed) => {
        @images.push(top.images[placed.image])
        :image(PlacedImage { ..placed, image: @images.size - 1 })
      }
      :line(line) => {
        start = @all_text.size
        @all_text.add(top.text_of(line))
        :line(Line { ..line, font: font_indexes[line.font], start, end: @all_text.size })
      }
    }

    @commands.push(Command { area, content })
  }
}
