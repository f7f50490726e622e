# repaint
A Stet package that lets a kiosk describe its whole screen on every tick, and repaints only the cells whose drawing commands have changed. You get a pixel buffer and the rectangles to copy to your display, and never track a change yourself.

Add it to your program with `stet add PATH/TO/repaint kiosk/repaint`.

```stet
import kiosk/repaint { Color, Frame, Rect, Screen }

fn main() {
  font = repaint.builtin_font(scale: 4)
  var screen = Screen(640, 480)

  for gate in ["B12", "B12", "B14"] {
    var frame = Frame()
    frame.fill(Rect(0, 0, 640, 480), Color(0x0b1a33))
    frame.text("Gate {gate}", 24, 32, font, Color(0xffc533))

    rects = screen.show(frame)  // Copy these parts of screen.pixels() to the display.
    Console.print("{rects}")
  }
}
```
```text
[Rect { x: 0, y: 0, width: 640, height: 480 }]
[]
[Rect { x: 192, y: 32, width: 32, height: 32 }]
```

demo/ is a whole departures board to start from. This runs it, and saves a picture of it:

    stet build demo/main.stet -o tmp/demo && tmp/demo tmp/board.ppm

## Calls
| Call | What it does |
|-|-|
| `Screen(width, height, cell_size: 32)` | Makes a screen of up to 65,535 pixels a side. The cell size is a power of two. |
| `screen.show(frame)` | Updates the buffer, and returns the repainted rectangles. The first frame repaints everything. |
| `screen.pixels()` | The buffer, as rows of `0xFFRRGGBB` from the top, with no padding. |
| `Frame()` | Starts describing a screen, which is black. Each command draws over the ones before it. |
| `frame.fill(rect, color)` | Fills a rectangle. Positions may be off the screen. |
| `frame.text(text, x, y, font, color)` | Draws text from its top left corner. LF or CR LF starts a new line. |
| `frame.image(image, x, y)` | Draws an image at its own size. |
| `frame.clipped(rect, (edit inside) => …)` | Limits the closure's commands to a rectangle. Clips nest. |
| `Color(0xRRGGBB)`, `color.with_alpha(a)` | Makes an opaque color, or a translucent one. |
| `Image(width, height, pixels)` | Makes an image from `0xAARRGGBB` pixels, whose alpha isn't premultiplied. |
| `builtin_font(scale)` | Makes a fixed-width ASCII font. Other characters are drawn as boxes. |
| `Font(line_height, glyphs, fallback)` | Makes a font from a `Map<Char, Glyph>` of your own bitmaps, which may be antialiased. See `Glyph` in src/font.stet. |
| `font.width_of(text)`, `font.line_height` | Measure text, for aligning it. |

`Image` and `Font` fail with `WrongSize` if a bitmap has the wrong number of pixels. Both are compared by their contents, so to change a picture, just draw a new one. Making either takes time in proportion to its size, and so does comparing two that were made separately, so make each once and keep it between ticks.

## How it works
1. The commands are compared with the last frame's, to skip the rows of cells that no change reaches.
2. In the other rows, each fill, image and glyph is cropped into the list of each cell that it touches. An opaque fill or image that covers a whole cell empties that list first.
3. A cell is repainted if its list's fingerprint has changed. If it hasn't, the lists themselves decide.
4. The repainted cells are merged into rectangles, across and then down.

These are typical times for a whole tick on one core of a Xeon server, from bench/main.stet:

| Screen | Unchanged | A small change | Every cell changed |
|-|-:|-:|-:|
| The demo's board, 1920×1080 | 2 µs | 45 µs, to scroll its notice | 0.8 ms |
| 30,000 characters, 3840×2160 | 0.1 ms | 0.1 ms, for one number | 7 to 11 ms |

## What's proved, and what's tested
These parts are proved for every input:
- Two cells' lists are never judged the same unless they are, whatever their fingerprints.
- Adding to a cell's list drops the earlier commands just when the new one is marked opaque and has the cell's whole area. Deciding what is opaque, and finding that area, are only tested.
- Merging cells into rectangles adds no pixel, loses none and repeats none.
- Cropping a rectangle to a clip keeps exactly the pixels that are in both, and can't panic, wherever the rectangle is.
- Blending with an alpha of 255 gives the new color, and with 0 it keeps the old one.

The rules for a whole screen are only tested: that the buffer equals a full redraw, that an unchanged frame writes no pixels, that a hidden change repaints nothing, and that the rectangles are exactly the changed cells. Random runs of frames are compared with a plain version that works a pixel at a time (tests/model.tests), and another test uses a real fingerprint collision. The layout of text, the rounding of blends and the skipping of rows are only tested too.

The ranges of sizes and colors are checked at run time, where they come in, as are the indexes that the compiler can't prove safe. One that's out of range panics.
