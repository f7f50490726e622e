// What a scene reads from a frame, besides its lists of commands, images and fonts.

part of frame

internal fn Frame.text_of(self, line: Line) -> Str { @all_text[line.start..line.end] }

// This is quicker than `text_of`, which checks that it doesn't cut a character in two.
internal fn Frame.bytes_of(self, line: Line) -> [u8] { @all_text.bytes[line.start..line.end] }

// Returns a command's area, without the part that a line is too short to reach.
internal fn Frame.reach_of(self, command: Command) -> Bounds {
  claim if @drawing(command).shape is :line(label) {
    right = label.x + (label.text.size - 1) * label.font.max_advance + label.font.ink_right
    result == Bounds { ..command.area, right: u16(max(0, min(right, command.area.right))) }
  }

  :line(line) = command.content else return command.area
  font = @fonts[line.font]
  right = i128(line.x) + i128(line.end - line.start - 1) * font.max_advance + font.ink_right
  Bounds { ..command.area, right: u16(max(0, min(right, i128(command.area.right)))) }
}
