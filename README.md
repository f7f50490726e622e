# repaint
This is a Stet package for kiosks whose computers are too slow to redraw the whole screen on every tick. Your program still describes its whole screen each time, as fills, text and images. The package divides the screen into square cells, and repaints only those whose drawing commands have changed. You get a pixel buffer and the rectangles to copy to your display, and you never track a change yourself.

## Getting started
Make a program, and add the package to it:

    stet new kiosk tool empty
    cd kiosk
    stet add PATH/TO/repaint kiosk/repaint

Put this in src/main.stet, and run it with `stet run src/main.stet`:

```stet
import kiosk/repaint { Color, Frame, Rect, Screen }

fn main() {
  font = repaint.builtin_font(scale: 4)
  var screen = Screen(640, 480)

  for gate in ["B12", "B12", "B14"] {
    var frame = Frame()
    frame.fill(Rect(0, 0, 640, 480), Color(0x0b1a33))
    frame.text("Gate {gate}", 24, 32, font, Color(0xffc533))

    rects = screen.show(frame)  // Copy these parts of screen.pixels() to the display.
    Console.print("{rects}")
  }
}
```

The first frame repaints the whole screen, the second repaints nothing, and the third repaints only the cell where the "2" became a "4":

```text
[Rect { x: 0, y: 0, width: 640, height: 480 }]
[]
[Rect { x: 192, y: 32, width: 32, height: 32 }]
```

demo/ is a whole departures board to start from. From this package's folder, this command runs it and saves a picture of it:

    stet build demo/main.stet -o tmp/demo && tmp/demo tmp/board.ppm

## Calls
| Call | What it does |
|-|-|
| `Screen(width, height, cell_size: 32)` | Makes a screen, which is divided into cells of that size. |
| `screen.show(frame)` | Updates the buffer, and returns the repainted rectangles. The first frame repaints everything. |
| `screen.pixels()` | Returns the buffer, as rows of `0xFFRRGGBB` from the top, with no padding. |
| `Frame()` | Starts describing a screen, which is black. Each command draws over the ones before it. |
| `frame.fill(rect, color)` | Fills a rectangle. Positions may be off the screen. |
| `frame.text(text, x, y, font, color)` | Draws text from its top left corner. LF or CR LF starts a new line. |
| `frame.text_box(text, rect, font, color, horizontal: :left, vertical: :top)` | Wraps text to fit a rectangle, and clips it there. It can also go at the `:center` or `:right`, and the `:middle` or `:bottom`. |
| `frame.image(image, x, y, opacity: 255)` | Draws an image at its own size. A lower opacity fades it without copying it, and 0 leaves it out. |
| `frame.clipped(rect, (edit inside) => …)` | Limits the closure's commands to a rectangle. Clips nest. |
| `Color(0xRRGGBB)`, `color.with_alpha(a)` | Makes an opaque color, or a translucent one. |
| `Image(width, height, pixels)` | Makes an image from `0xAARRGGBB` pixels, whose alpha isn't premultiplied. |
| `builtin_font(scale)` | Makes a fixed-width ASCII font, whose characters are 6 by 10 pixels at scale 1. |
| `Font(line_height, glyphs, fallback)` | Makes a font from a `Map<Char, Glyph>` of your own bitmaps, which may be antialiased. See `Glyph` in src/font.stet. |
| `font.width_of(text)`, `font.line_height` | These measure text, for aligning it. |
| `font.fit(text, width, height)` | Returns the `lines` that a box of that size shows, whether the text `is_cut_short`, and whether it `overflows`, without drawing it. |

`Image` and `Font` fail with `WrongSize` if a bitmap has the wrong number of pixels.

### Text in a box
A box wraps its text at spaces and hyphens where it can, and tries to keep each number whole. It reads a tab or a stray CR as a space, and ignores spaces and line breaks at either end of the text. NOTES.md has the exact rules.

A text that has too many lines is *cut short* with an ellipsis. In the built-in font, "Gate B12 closes" in 60 by 10 pixels becomes "Gate B...".

A text *overflows* if its lines are still too tall or too wide for the box, as when the box is lower than one line. It's then clipped, so in 48 by 6 pixels "Gate E" looks like "Gate F".

`text_box` doesn't tell you about either, since it doesn't even read a text that's outside its clip. To find out, ask `font.fit`.

### Fading an image
An opacity is a `u8`, like a color's alpha. Each pixel is blended with that many 255ths of its own alpha. The opacity belongs to that one command, so a frame can draw the same image at several.

### Clips
The frame that a clip's closure is given, `inside`, starts empty. What's on it when the closure returns or fails is drawn over the earlier commands, limited to that clip and any around it.

So `inside = copy panel` shows a ready-made frame in one part of the screen, and what's beneath shows wherever the panel drew nothing. The assignment replaces only what the closure has drawn so far, which is also all that a copy of `inside` holds.

### Sharing fonts and images
Make each font and image once, share copies of it, and keep it between ticks. They're compared by their contents, so to change a picture, just draw a new one.

Making one takes time in proportion to its size, and so does comparing two equal ones that were made separately. That's about 0.2 ms for a font of 3,000 glyphs. A run of texts or boxes in one font, or in copies of it, costs at most a couple of those comparisons in a tick, however many lines and clips it has. But a frame that keeps switching between two equal fonts or images may pay for one at each switch.

## Limits
- **Sizes.** A screen, an image or a glyph has at most 65,535 pixels a side. A cell's size is a power of two up to 32,768, and the built-in font's scale is from 1 to 256. A size or a color that's out of range panics. Positions and rectangles have no limit.
- **Bitmaps.** You supply bitmaps that are already decoded, since the package doesn't read TrueType or PNG files. The built-in font has only ASCII, and draws other characters as boxes.
- **Text.** Text isn't kerned, scripts such as Arabic aren't shaped, and lines only wrap in a box.
- **Repainting.** Commands are compared, and not pixels. So a cell is repainted if its commands change, even when they give the same colors. A new opacity, or one new pixel in an image, repaints every cell where that image shows, and any change to a font repaints all the text that's drawn in it.
- **Hidden changes.** A change is only ignored beneath a single opaque fill or image that covers its whole cell. Several that only cover the cell together don't hide it, and nor does an image that's faded or has any pixel that isn't opaque.
- **Numbers.** A box doesn't know every way to write a number. A wrap or a cut can still part "B12A", "1,250", "09:45", "(-5", and digits other than 0 to 9.
- **Accents.** A character is a code point, so a wrap or a cut can part a letter from an accent that's written separately. With its tilde written as U+0303, "São Paulo" can be cut short to "Sa...".
- **Ink that sticks out.** A box measures text by the font's advances and line height. Ink that reaches past those, as an italic's may, can be clipped even though the text doesn't overflow.
- **The ellipsis.** It's invisible in a font that has no "." or "…" and a blank fallback. `font.fit` still says that the text is cut short, but nothing on the screen does.
- **Copies of a clipped frame.** A copy of `inside` keeps its clip for good. If you assign it inside another clip, what you draw afterward is limited to both, so it may not show at all.

## How it works
1. The commands are compared with the last frame's, to skip the cells that no change reaches.
2. Each fill, image and glyph is cropped to the other cells that it touches, and added to the fingerprints of their lists. An opaque fill or image that covers a whole cell starts that list again.
3. A cell is repainted if its list's fingerprint has changed. If it hasn't, the lists themselves decide.
4. In a repainted cell, only the lines of pixels that can differ are written, 16 pixels at a time.
5. The repainted cells are merged into rectangles, across and then down.

When the changed rows have half a million pixels or more, they're shared among the computer's cores. Set `STET_CORES=1` to use just one. The results are the same either way.

## Speed
bench/kiosk/ is ten minutes of a 1920×1080 airport kiosk, with 200 flights over a photograph:

    stet build bench/kiosk/main.stet -o tmp/kiosk && tmp/kiosk

These are its times for a whole tick, including describing the frame. They're from a shared Xeon server with AVX-512, where they vary by a third from run to run. With only AVX2 they're about 20% longer.

| Tick | Four cores | One core |
|-|-:|-:|
| Nothing changes | 21 µs | 21 µs |
| The notices and a marker move | 61 µs | 61 µs |
| The list scrolls | 0.27 ms | 0.86 ms |
| A shade fades over the whole screen | 0.44 ms | 1.5 ms |
| All 36,000 ticks | 3.5 s | 7.9 s |

It peaks at 25 MB, of which 20 MB is the buffer, the images and the font. bench/main.stet times some other screens.

A box that shows is fitted again on every tick, in time and memory that are in proportion to its text's length. That's about 0.1 µs for a short field, and 3 ms for a million letters.

Fading a 1920×1080 photograph takes about 0.9 ms a tick on four cores and 3 ms on one. That's about what any translucent image of that size costs, since what's beneath it is painted too.

## What's proved
Stet's prover shows that these statements hold for every input. Except where they rule out a panic, they're about the calls that finish.

These are proved of `screen.show`, for every screen, cell size and run of frames (src/screen.stet). A cell's list is the parts of the commands that fall in it, starting from the last opaque fill or image that covers all of it.
- The buffer equals a full redraw of the frame, even if two fingerprints match by chance. Each blend rounds to the nearest value.
- Each cell whose list has changed is in exactly one rectangle, and nothing else is in any.
- Every pixel that changes is in a rectangle, and the first frame's rectangles cover the screen.
- An unchanged frame gives no rectangles.
- A cell isn't repainted for a change that's beneath an opaque fill of all of it.

These are proved of describing a frame (src/frame.stet and src/color.stet):
- Each fill, image and text is drawn over what came before it, wherever it's inside its clip and nowhere else. Adding one to a frame can't panic, wherever it is.
- A faded image gives the same pixels as one that's made with those alphas. An opacity of 255 doesn't fade it, and 0 leaves it out.
- A box gives the pixels of the lines that `font.fit` returns, each drawn as ordinary text at its aligned place, and only inside the box and its clip. No position or size makes `text_box` panic.
- Whatever a clip's closure does, the earlier commands stay, and no pixel outside the clip changes. What it leaves on `inside` is drawn on top, within the clip, whether it returns or fails.
- `Color` and `color.with_alpha` give just the channels that you ask for.

These are proved of `font.fit` (src/fitting.stet):
- No text is lost silently. Apart from spaces, tabs, CRs and line breaks, the lines hold all of it once and in order, or else just its start, and it's reported as cut short. Then the last line, if there is one, ends with the ellipsis.
- A text is only cut short if the box has no room for another line.
- No line is wider than its box, unless it's one character or just the ellipsis. If there are several lines, they're no taller than the box. That's as `font.width_of` and `font.line_height` measure them.
- By those same measures, you're told that a text overflows exactly when it has lines that are taller or wider than its box.
- A line never wraps between two digits (0 to 9), or between a "-" that starts a word and a digit, unless the run of digits, with any "-" just before it, is wider than the box. That's proved of the text once its tabs and CRs have been replaced. It's only tested that this leaves its spaces and line breaks in the right places.
- Spaces, tabs, CRs and line breaks at either end of a text never change the answer, and so never change what a box shows. No line holds a tab or a CR.

The proofs rely on these definitions, which a reader has to check along with the helpers that they call. The lemmas in src/proofs/ needn't be read.
- src/drawing.stet and `color.blended` say what a full redraw is, what a faded copy of an image is, what a clip leaves of a frame, and where a box's lines go.
- src/frame/meaning.stet says what a frame's commands draw, and what it means to draw over a frame.
- `Font.total_advance` says how wide a line is, the top of src/fitting.stet says which characters a box has to keep and which lines fit, and src/numbers.stet says which wraps part a number.
- `Grid.cell_at` says where a cell is, and `Scene.list_in` and src/cell_list.stet say what its list is.

## What's only tested
- **Panics and hangs.** Tests check that `show`, `clipped` and `font.fit` never panic or hang, even for a position far off the screen. They also check that `text_box` never hangs, and that looking up or measuring its glyphs never panics. An index that the compiler can't prove safe is checked at run time.
- **Fonts.** Tests check that `Font` and `builtin_font` keep the right line height, and the right glyph for each character. They also check `font.width_of` for a text of several lines.
- **Wrapping.** Tests check where lines break, apart from the rule on numbers above, and that each takes as much as it can, so that a text which would fit isn't cut short. They also check which spaces and empty lines are kept, that the ellipsis is "…" or "...", and that it never parts two digits.
- **Clips.** Tests check that the closure is called just once, on an empty frame with the narrower clip. That's proved only as far as `call_draw`, the one-line helper that calls it.
- **Images.** Tests check that an image isn't faded if you give no opacity, and that an opaque one then hides the changes beneath it.
- **Rectangles.** Tests check that a box gives the same ones as its lines would, and that neighboring cells are merged into few.
- **Needless writes.** A pixel outside the rectangles shouldn't even be written with the value that it already has. That's proved of the writes that go through `lend` in src/layout.stet, as all do today. Tests would only catch another in a row with no changed cell, or in a fill's loop.
- **The built program.** Tests check its time and memory, including that it drops the images and fonts that are no longer drawn. The proofs cover the source code for several cores and for 16 pixels at a time, but not the threads and vectors that it's compiled to.

## Running the proofs and the tests
From this package's folder, these run them all in a few minutes:

    stet prove --thorough
    stet test --thorough --scripts

Besides trying examples, the tests compare the package with slow, plain models. Random runs of frames have to give the pixels and rectangles of a model that works a pixel at a time, and shares no code with the package. Those runs include clips whose closures nest, fail and assign other frames, and cells whose fingerprints all match. Random texts are compared with a model of fitting, and the kiosk's frames with a screen that builds every cell's list.

Scripts then check the package as it's really built. They compare it with the pixel model on large screens and at its limits, on several cores, and with and without AVX-512. They also check the kiosk's pixels against a checksum, time long texts, fades and fonts that were made twice, and run the example above.

A program that adds the package proves some of its claims again when it's released, so they mustn't depend on the searches that are saved in proofs/found/. After changing a proof, run slow/steady_proofs.sh too, which fails if any proof only just passes. AGENTS.md says where each kind of test goes.
