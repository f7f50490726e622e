# repaint
A Stet package that lets a kiosk describe its whole screen on every tick, and repaints only the cells whose drawing commands have changed. You get a pixel buffer and the rectangles to copy to your display, and never track a change yourself.

Add it to your program with `stet add PATH/TO/repaint kiosk/repaint`.

```stet
import kiosk/repaint { Color, Frame, Rect, Screen }

fn main() {
  font = repaint.builtin_font(scale: 4)
  var screen = Screen(640, 480)

  for gate in ["B12", "B12", "B14"] {
    var frame = Frame()
    frame.fill(Rect(0, 0, 640, 480), Color(0x0b1a33))
    frame.text("Gate {gate}", 24, 32, font, Color(0xffc533))

    rects = screen.show(frame)  // Copy these parts of screen.pixels() to the display.
    Console.print("{rects}")
  }
}
```
```text
[Rect { x: 0, y: 0, width: 640, height: 480 }]
[]
[Rect { x: 192, y: 32, width: 32, height: 32 }]
```

demo/ is a whole departures board to start from. This runs it, and saves a picture of it:

    stet build demo/main.stet -o tmp/demo && tmp/demo tmp/board.ppm

## Calls
| Call | What it does |
|-|-|
| `Screen(width, height, cell_size: 32)` | Makes a screen of up to 65,535 pixels a side. The cell size is a power of two. |
| `screen.show(frame)` | Updates the buffer, and returns the repainted rectangles. The first frame repaints everything. |
| `screen.pixels()` | The buffer, as rows of `0xFFRRGGBB` from the top, with no padding. |
| `Frame()` | Starts describing a screen, which is black. Each command draws over the ones before it. |
| `frame.fill(rect, color)` | Fills a rectangle. Positions may be off the screen. |
| `frame.text(text, x, y, font, color)` | Draws text from its top left corner. LF or CR LF starts a new line. |
| `frame.text_box(text, rect, font, color, horizontal: :left, vertical: :top)` | Wraps text to fit a rectangle, and clips it there. It can also go at the `:center` or `:right`, and the `:middle` or `:bottom`. |
| `frame.image(image, x, y, opacity: 255)` | Draws an image at its own size. A lower opacity fades it without copying it, and 0 leaves it out. |
| `frame.clipped(rect, (edit inside) => …)` | Limits the closure's commands to a rectangle. Clips nest. |
| `Color(0xRRGGBB)`, `color.with_alpha(a)` | Makes an opaque color, or a translucent one. |
| `Image(width, height, pixels)` | Makes an image from `0xAARRGGBB` pixels, whose alpha isn't premultiplied. |
| `builtin_font(scale)` | Makes a fixed-width ASCII font. Other characters are drawn as boxes. |
| `Font(line_height, glyphs, fallback)` | Makes a font from a `Map<Char, Glyph>` of your own bitmaps, which may be antialiased. See `Glyph` in src/font.stet. |
| `font.width_of(text)`, `font.line_height` | Measure text, for aligning it. |
| `font.fit(text, width, height)` | Returns the `lines` that a box of that size shows, whether the text `is_cut_short`, and whether it `overflows`, without drawing it. |

In a box, a tab or a stray CR is read as a space, and spaces and line breaks at either end of the text are ignored. Where it can, a line breaks before a space, or after a "-" that neither starts the line nor follows a space. Otherwise it breaks where it's full, or before a run of digits that this would part, unless that run, with any "-" just before it, is wider than the box. A text that has too many lines is cut short with an ellipsis, and a cut between two digits moves back to before them. So in the built-in font, "Gate B12 closes" in 60 by 10 pixels is "Gate B...". NOTES.md has the exact rules.

Those rules don't know every way to write a number. A wrap or a cut can still part "B12A", "1,250", "09:45", "(-5", and digits other than 0 to 9.

A text overflows if its lines together are taller than the box, or any of them is wider. It's then clipped, so in 48 by 6 pixels "Gate E" looks like "Gate F". `text_box` doesn't say whether a text overflowed or was cut short, since it doesn't even read one that's outside its clip, so ask `font.fit`. A box that shows is fitted again on every tick, in time and memory that are in proportion to its text's length. That's about 0.1 µs for a short field, and 3 ms for a million letters.

An opacity is a `u8`, like a color's alpha. Each pixel is blended with that many 255ths of its own alpha, to the nearest value. A faded image hides nothing, so what's beneath it is painted too. Fading a 1920×1080 photograph takes about 0.9 ms a tick on four cores and 3 ms on one, which is about what any translucent image of that size costs.

In a clip, `inside` starts empty. What's on it when the closure returns or fails is drawn over the earlier commands, limited to that clip and any around it. So `inside = copy panel` shows a ready-made frame in one part of the screen, with what's beneath showing wherever the panel drew nothing. That replaces only what the closure has drawn so far, which is also all that a copy of `inside` holds.

`Image` and `Font` fail with `WrongSize` if a bitmap has the wrong number of pixels. Both are compared by their contents, so to change a picture, just draw a new one. Making either takes time in proportion to its size, and so does comparing two equal ones that were made separately, which is about 0.2 ms for a font of 3,000 glyphs. A run of texts or boxes in one font, or in copies of it, costs at most a couple of those comparisons in a tick, however many lines and clips it has. But a frame that keeps switching between two equal fonts or images may pay for one at each switch. So make each once, share copies of it, and keep it between ticks.

## How it works
1. The commands are compared with the last frame's, to skip the cells that no change reaches.
2. Each fill, image and glyph is cropped to the other cells that it touches, and added to the fingerprints of their lists. An opaque fill or image that covers a whole cell starts that list again.
3. A cell is repainted if its list's fingerprint has changed. If it hasn't, the lists themselves decide.
4. In a repainted cell, only the lines of pixels that can differ are written, 16 pixels at a time.
5. The repainted cells are merged into rectangles, across and then down.

When the changed rows have half a million pixels or more, they're shared among the computer's cores. Set `STET_CORES=1` to use just one. The results are the same either way.

## Speed
bench/kiosk/ is ten minutes of a 1920×1080 airport kiosk, with 200 flights over a photograph:

    stet build bench/kiosk/main.stet -o tmp/kiosk && tmp/kiosk

These are its times for a whole tick, including describing the frame. They're from a shared Xeon server with AVX-512, where they vary by a third from run to run. With only AVX2 they're about 20% longer.

| Tick | Four cores | One core |
|-|-:|-:|
| Nothing changes | 21 µs | 21 µs |
| The notices and a marker move | 61 µs | 61 µs |
| The list scrolls | 0.27 ms | 0.86 ms |
| A shade fades over the whole screen | 0.44 ms | 1.5 ms |
| All 36,000 ticks | 3.5 s | 7.9 s |

It peaks at 25 MB, of which 20 MB is the buffer, the images and the font. bench/main.stet times some other screens.

## What's proved, and what's tested
These are proved of `screen.show`, for every screen, cell size and run of frames (src/screen.stet). A cell's list is the parts of the commands that fall in it, starting from the last opaque fill or image that covers all of it.
- The buffer equals a full redraw of the frame, even if two fingerprints match by chance. Each blend rounds to the nearest value.
- Each cell whose list has changed is in exactly one rectangle, and nothing else is in any.
- Every pixel that changes is in a rectangle, and the first frame's rectangles cover the screen.
- An unchanged frame gives no rectangles.
- A cell isn't repainted for a change that's beneath an opaque fill of all of it.

These are proved of describing a frame (src/frame.stet and src/color.stet):
- Each fill, image and text is drawn over what came before it, wherever it's inside its clip and nowhere else. Adding one to a frame can't panic, wherever it is.
- A faded image gives the same pixels as one that's made with those alphas. An opacity of 255 doesn't fade it, and 0 leaves it out.
- A box gives the pixels of the lines that `font.fit` returns, each drawn as ordinary text at its aligned place, and only inside the box and its clip. No position or size makes `text_box` panic.
- Whatever a clip's closure does, the earlier commands stay, and no pixel outside the clip changes. What it leaves on `inside` is drawn on top, within the clip, whether it returns or fails.
- `Color` and `color.with_alpha` give just the channels that you ask for.

These are proved of `font.fit` (src/fitting.stet):
- No text is lost silently. Apart from spaces, tabs, CRs and line breaks, the lines hold all of it once and in order, or else just its start, and it's reported as cut short. Then the last line, if there is one, ends with the ellipsis.
- A text is only cut short if the box has no room for another line.
- No line is wider than its box, unless it's one character or just the ellipsis. If there are several lines, they're no taller than the box. That's as `font.width_of` and `font.line_height` measure them, so ink that sticks out further, as an italic's may, can still be clipped.
- By those same measures, you're told that a text overflows exactly when it has lines that are taller or wider than its box.
- A line never wraps between two digits (0 to 9), or between a "-" that starts a word and a digit, unless the run of digits, with any "-" just before it, is wider than the box. That's proved of the text once its tabs and CRs have been replaced. That replacing them leaves its spaces and line breaks in the right places is only tested.
- Spaces, tabs, CRs and line breaks at either end of a text never change the answer, and so never change what a box shows. No line holds a tab or a CR.

These are only tested:
- **Panics and hangs.** That `show`, `clipped` and `font.fit` never panic or hang, even for a position far off the screen. Also that `text_box` never hangs, and that looking up or measuring its glyphs never panics. The proofs above are about the calls that finish.
- **Fonts.** That `Font` and `builtin_font` keep the right line height, and the right glyph for each character. Also `font.width_of` for a text of several lines.
- **Wrapping.** Where lines break, apart from the rule on numbers above, and that each takes as much as it can, so that a text which would fit isn't cut short. Also which spaces and empty lines are kept, that the ellipsis is "…" or "...", and that it never parts two digits.
- **Clips.** That the closure is called just once, on an empty frame with the narrower clip. That's proved only as far as `call_draw`, the one-line helper that calls it.
- **Images.** That an image isn't faded if you give no opacity, and that an opaque one then hides the changes beneath it.
- **Rectangles.** That a box gives the same ones as its lines would, and that neighboring cells are merged into few.
- **Needless writes.** That a pixel outside the rectangles isn't even written with the value that it already has. That's proved of the writes that go through `lend` in src/layout.stet, as all do today. Tests would only catch another in a row with no changed cell, or in a fill's loop.
- **The built program.** Its time and memory, including that it drops the images and fonts that are no longer drawn. The proofs cover the source code for several cores and for 16 pixels at a time, but not the threads and vectors that it's compiled to.

The proofs rely on definitions, which a reader has to check along with the helpers that they call. src/drawing.stet and `color.blended` say what a full redraw is, what a faded copy of an image is, what a clip leaves of a frame, and where a box's lines go. `Font.total_advance` says how wide a line is, and src/numbers.stet says which wraps part a number. `Grid.cell_at` says where a cell is, and `Scene.list_in` and src/cell_list.stet say what its list is. The lemmas in src/proofs/ needn't be read.

The tests are these:
- Random runs of frames are compared with a model that works a pixel at a time, and shares no code with the package (tests/support/model.stet). One of them makes every fingerprint match, and two other tests use real collisions.
- tests/closures.tests gives clips random closures, which nest, fail, keep copies and assign other frames.
- Random texts and boxes are compared with a plain model of fitting and placing (tests/support/box_model.stet). tests/fitting.tests also hides numbers in random texts to see that they stay whole, and swaps their spaces for tabs and CRs.
- tests/fading.tests tries every alpha at every opacity against an image that's made by hand.
- test/large_screens.sh compares the built package with the pixel model at seven cell sizes, on screens that are large enough for several cores, and at the far ends of the longest ones. test/extremes.sh does so with bitmaps that are empty or 65,535 pixels long, at every cell size, both with and without AVX-512.
- Some of the kiosk's frames, and more random ones, are compared with a plain screen that builds every cell's list (src/plain_screen.tests). test/kiosk.sh checks every pixel that the built kiosk repaints against a checksum.
- test/times.sh times runs of texts, boxes and images against the limit on comparisons. It also times the fitting of long texts, and boxes that are outside their clip, and a fade, to check that it doesn't copy its image.

A program that adds the package proves some of its claims again when it's released, so they mustn't depend on proofs/found/. test/importer.sh releases the example above. After changing a proof, run slow/steady_proofs.sh too, which fails if any proof only just passes.

The ranges of sizes and colors are checked at run time, where they come in, as are the indexes that the compiler can't prove safe. One that's out of range panics.
