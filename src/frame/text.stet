// Lays texts and boxes out as lines, and records each line as a command.

part of frame

fn Frame.add_text(edit self, text: Str, x: Int, y: Int, font: Font, color: Color) {
  if color.alpha() == 0 { return }
  if text.has('\n') {
    @add_lines(text, x, y, font, color)
  } else {
    @add_line(text, x, y, font, color)
  }
}

fn Frame.add_lines(edit self, text: Str, x: Int, y: Int, font: Font, color: Color) {
  var rest = text, top = y
  while rest.cut('\n') is (line, some(after)) {
    invariant every px: Int {
      every py: Int {
        if @is_unclipped(px, py) {
          Label { text: rest.bytes, x, y: top, font, color }.over(@color_at(px, py), px, py)
            == Label { text: text.bytes, x, y, font, color }.over(
              (old self).color_at(px, py),
              px,
              py,
            )
        } else {
          @color_at(px, py) == (old self).color_at(px, py)
        }
      }
    }

    @add_line(line.trim_suffix("\r"), x, top, font, color)
    rest = after
    top = top.saturating_add(font.line_height)  // This only saturates far below every screen.
  }

  @add_line(rest, x, top, font, color)
}

// The line isn't measured, so its area goes on to the clip's right edge.
inline fn Frame.add_line(edit self, text: Str, x: Int, y: Int, font: Font, color: Color) {
  spec label = Label { text: text.bytes, x, y, font, color }

  claim never panics
  claim @clip == old @clip
  claim @is_drawn_over(
    old self,
    (below, px, py) => label.glyphs_over(below, label.length(), px, py),
  )

  if y >= Int(@clip.bottom) - font.ink_top or y <= Int(@clip.top) - font.ink_bottom { return }
  top = u16(max(y + font.ink_top, Int(@clip.top)))
  bottom = u16(min(y + font.ink_bottom, Int(@clip.bottom)))

  // This is where the ink may start, `x + font.ink_left`, kept between the clip's left edge and the
  // right edge of the largest screen. It's clamped before the sum, which could otherwise overflow.
  left = x.clamp(Int(@clip.left) - font.ink_left, max_side - font.ink_left) + font.ink_left
  area = Bounds { left: u16(left), top, right: @clip.right, bottom }
  if area.is_empty() { return }

  start = @all_text.size
  @all_text.add(text)
  line = Line { font: @index_of_font(font), x, y, color, start, end: @all_text.size }
  @commands.push(Command { area, content: :line(line) })
  prove @adds_to(old self, Drawing { area, shape: :line(label) })
}

fn Frame.add_box(
  edit self,
  text: Str,
  box: Rect,
  font: Font,
  color: Color,
  horizontal: Horizontal,
  vertical: Vertical,
) {
  clip = @clip.crop(box)
  if clip.is_empty() { return }
  lines = font.fit(text, box.width, box.height).lines

  // No closure runs here, so this needn't pay for a frame of its own, as `clipped` does.
  outer = replace(edit @clip, clip)

  // The box starts on or before the largest screen, so a sum only saturates far past its end.
  top = box.y.saturating_add(vertical.offset(box.height, lines.size * font.line_height))
  spec caption = Caption { lines, box, font, color, horizontal, vertical }
  for row, line in lines {
    invariant @is_drawn_over(old self, (below, px, py) => {
      if box.has(px, py) { caption.over(below, row, px, py) } else { below }
    })

    x = box.x.saturating_add(horizontal.offset(box.width, font.width_of(line)))
    @text(line, x, top.saturating_add(row * font.line_height), font, color)
  }

  @clip = outer
}
