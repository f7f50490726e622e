# repaint
A Stet package that lets a kiosk describe its whole screen on every tick, and repaints only the cells whose drawing commands have changed. You get a pixel buffer and the rectangles to copy to your display, and never track a change yourself.

Add it to your program with `stet add PATH/TO/repaint kiosk/repaint`.

```stet
import kiosk/repaint { Color, Frame, Rect, Screen }

fn main() {
  font = repaint.builtin_font(scale: 4)
  var screen = Screen(640, 480)

  for gate in ["B12", "B12", "B14"] {
    var frame = Frame()
    frame.fill(Rect(0, 0, 640, 480), Color(0x0b1a33))
    frame.text("Gate {gate}", 24, 32, font, Color(0xffc533))

    rects = screen.show(frame)  // Copy these parts of screen.pixels() to the display.
    Console.print("{rects}")
  }
}
```
```text
[Rect { x: 0, y: 0, width: 640, height: 480 }]
[]
[Rect { x: 192, y: 32, width: 32, height: 32 }]
```

demo/ is a whole departures board to start from. This runs it, and saves a picture of it:

    stet build demo/main.stet -o tmp/demo && tmp/demo tmp/board.ppm

## Calls
| Call | What it does |
|-|-|
| `Screen(width, height, cell_size: 32)` | Makes a screen of up to 65,535 pixels a side. The cell size is a power of two. |
| `screen.show(frame)` | Updates the buffer, and returns the repainted rectangles. The first frame repaints everything. |
| `screen.pixels()` | The buffer, as rows of `0xFFRRGGBB` from the top, with no padding. |
| `Frame()` | Starts describing a screen, which is black. Each command draws over the ones before it. |
| `frame.fill(rect, color)` | Fills a rectangle. Positions may be off the screen. |
| `frame.text(text, x, y, font, color)` | Draws text from its top left corner. LF or CR LF starts a new line. |
| `frame.image(image, x, y)` | Draws an image at its own size. |
| `frame.clipped(rect, (edit inside) => …)` | Limits the closure's commands to a rectangle. Clips nest. |
| `Color(0xRRGGBB)`, `color.with_alpha(a)` | Makes an opaque color, or a translucent one. |
| `Image(width, height, pixels)` | Makes an image from `0xAARRGGBB` pixels, whose alpha isn't premultiplied. |
| `builtin_font(scale)` | Makes a fixed-width ASCII font. Other characters are drawn as boxes. |
| `Font(line_height, glyphs, fallback)` | Makes a font from a `Map<Char, Glyph>` of your own bitmaps, which may be antialiased. See `Glyph` in src/font.stet. |
| `font.width_of(text)`, `font.line_height` | Measure text, for aligning it. |

`Image` and `Font` fail with `WrongSize` if a bitmap has the wrong number of pixels. Both are compared by their contents, so to change a picture, just draw a new one. Making either takes time in proportion to its size, and so does comparing two that were made separately, so make each once and keep it between ticks.

## How it works
1. The commands are compared with the last frame's, to skip the cells that no change reaches.
2. Each fill, image and glyph is cropped to the other cells that it touches, and added to the fingerprints of their lists. An opaque fill or image that covers a whole cell starts that list again.
3. A cell is repainted if its list's fingerprint has changed. If it hasn't, the lists themselves decide.
4. In a repainted cell, only the lines of pixels that can differ are written, 16 pixels at a time.
5. The repainted cells are merged into rectangles, across and then down.

When the changed rows have half a million pixels or more, they're shared among the computer's cores. Set `STET_CORES=1` to use just one. The results are the same either way.

## Speed
bench/kiosk/ is ten minutes of a 1920×1080 airport kiosk, with 200 flights over a photograph:

    stet build bench/kiosk/main.stet -o tmp/kiosk && tmp/kiosk

These are its times for a whole tick, including describing the frame. They're from a shared Xeon server with AVX-512, where they vary by a third from run to run. With only AVX2 they're about 20% longer.

| Tick | Four cores | One core |
|-|-:|-:|
| Nothing changes | 15 µs | 15 µs |
| The notices and a marker move | 55 µs | 55 µs |
| The list scrolls | 0.27 ms | 0.86 ms |
| A shade fades over the whole screen | 0.44 ms | 1.5 ms |
| All 36,000 ticks | 3.3 s | 7.7 s |

It peaks at 25 MB, of which 20 MB is the buffer, the images and the font. bench/main.stet times some other screens.

## What's proved, and what's tested
These parts are proved for every input:
- In the lists that confirm a matching fingerprint, adding a command drops the earlier ones just when the new one is marked opaque and has the cell's whole area. Deciding what is opaque, and finding that area, are only tested, as is the same rule in fingerprinting and painting.
- Joining cells across into runs, and runs down into rectangles, adds no pixel, loses none and repeats none. Collecting the rows' runs is only tested.
- Cropping a rectangle to a clip keeps exactly the pixels that are in both, and can't panic, wherever the rectangle is. Cropping text, and the quick test that skips commands above or below a clip, are only tested.
- Blending a single pixel with an alpha of 255 gives the new color, and with 0 it keeps the old one. Most pixels are blended 16 at a time, and it's only tested that this gives the same colors.

The rules for a whole screen are only tested: that the buffer equals a full redraw, that a matching fingerprint is always confirmed, that an unchanged frame writes no pixels, that a hidden change repaints nothing, and that the rectangles are exactly the changed cells. Random runs of frames are compared with a model that works a pixel at a time (tests/model.tests). Larger ones, and the kiosk's frames, are compared with a plain screen that builds every cell's list (src/plain_screen.tests). Another test uses a real fingerprint collision, and test/kiosk.sh checks every pixel that the built kiosk repaints, with its vectors and threads, against a checksum. The layout of text, the rounding of blends and the skipping of cells and lines are only tested too.

The ranges of sizes and colors are checked at run time, where they come in, as are the indexes that the compiler can't prove safe. One that's out of range panics.
