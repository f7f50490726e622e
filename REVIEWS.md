# Reviews

The owner has since changed the rules for cases 1, 2, 7, 8 and 10 below, and kept them for 3 and 11, which README.md gives as limits. Cases 4, 5, 6 and 9 are still open.

## 2027-01-08, at 970b66a
No bug was found.

### For the owner to decide
Each of these follows a rule in NOTES.md, but could mislead a traveler or a developer. The first four are in the built-in font at scale 1, and sizes are width by height.

1. **A minus sign can be parted from its number.** "Oslo -5 C" in 40 by 20 gives "Oslo -" and "5 C", and isn't cut short. Should a line break after a "-" that follows a space?
2. **A line can wrap in the middle of a number.** With a no-break space after "Gate", "Gate B12" in 42 by 20 gives "Gate B1" and "2", and isn't cut short. Should the rule on digits cover wrapping too?
3. **A cut can leave part of a gate, a price or a time.** "Gate B12A closes" in 66 by 10 gives "Gate B12...", which names another gate. "Fare 1,250 EUR" in 60 by 10 gives "Fare 1,...", and "Departs 09:45 today" in 84 by 10 gives "Departs 09:...". Should the cut move back to before the whole word, if it has a digit?
4. **A cut can drop a letter's accent.** "São Paulo", with its tilde written as U+0303, gives "Sa..." in 30 by 10. Should a letter and its accents stay together?
5. **A box can clip a letter that `font.fit` says fits.** Take a glyph of 4 by 5, with an advance of 3 and a top of -1, in a font whose lines are 4 high. Right-aligned in 8 by 4, it loses its top row and its right column, and `is_cut_short` is false. Italics and accented capitals often overhang like that. Should a box leave room for them?
6. **A copy of `inside` can hide later drawing.** Save one in a clip of `Rect(0, 0, 4, 1)`, assign it in a clip of `Rect(6, 0, 4, 1)`, and then fill the screen. Nothing is drawn. Should an assigned copy lose its old clip?

### What was tried
The callers were programs that added the package by `stet add`, and the models were written for this review.
- **Pixels and rectangles.** 46,000 random runs of 12 frames on small screens, and 300 on screens large enough for several cores, all matched a model. They mixed fills, faded images, texts, boxes, nested clips and assigned panels, at every cell size and at positions up to the ends of Int. Fonts and images that were loaded twice gave the same rectangles, and repeated or hidden frames gave none. The runs were shared among a release, a development build, and builds with and without AVX-512. Some ran on one core, and some in four tasks at once.
- **Fitting.** 200,000 random texts, fonts and boxes matched a model of NOTES.md's rules, and so did their widths. They had stray CRs, tabs, accents, byte order marks, and advances and line heights of zero. Ten awkward texts of 1 MB and 4 MB were fitted in time that grew with their length.
- **Limits.** A screen of 65,535 by 20,000, the built-in font at scale 256, a font with every character, 5,000 fonts or 100,000 new images in a frame, and a ticker of a million letters all ran without a panic or a stall. The slowest tick at 1920 by 1080 took 2 s, for 100 changing translucent layers beneath two half-screen fills, with a cell size of 1. With the default cells it took 2 ms.
- **Memory.** Three million ticks, each with a new image and a new font, peaked at 14 MB, as 20,000 did.
- **Importing.** The demo, and a program with boxes, fades, and recursive and failing closures, were each released and ran.
- **The proofs.** Four slips that were planted in a copy passed `stet prove`: calling a clip's closure twice, an empty ellipsis, a font that halves its line height, and a default opacity of 254. The tests caught each of them.

## 2027-01-08, at 24b583c
No bug was found. This review looked where the one above didn't.

### For the owner to decide
Each of these follows a rule in NOTES.md, but could mislead a traveler. They're in the built-in font at scale 1, except for 9, and sizes are width by height.

7. **A box that's too low can show one letter as another.** "Gate E" and "Gate F" give the same pixels in 48 by 6, and so do "Gate 2" and "Gate 3" in 48 by 3. There's no ellipsis, and `is_cut_short` is false. Should `font.fit` tell the caller when its one line is taller than the box?
8. **A line break at the start can hide a whole message.** `"\nFlight cancelled"` in 200 by 10 gives just "...", though the words need only 96 pixels. A feed's fields often start that way. Should empty paragraphs be dropped at the start of a text, as they are at its end?
9. **The ellipsis can be invisible.** Take a font of capitals and digits with no "." or "…", whose fallback is blank, and whose advances are all 6. In 54 by 10, "LONDON CITY" gives the same pixels as "LONDON". `font.fit` says that it's cut short, but nothing on the screen does. Should `Font` refuse such a font, or README.md warn of it?
10. **A stray CR or tab can cut a text that would fit.** "Cancelled" fits 54 by 10, but `"Cancelled\r"` and `"Cancelled\t"` both give "Cancel...". Splitting a feed's CR LF lines at LF leaves such a CR. Should these be dropped at the end of a line, as spaces are?
11. **A cut can part digits that aren't ASCII.** In 60 by 10, "Gate １２３ closes" gives "Gate １２...", and "Gate ١٢٣ closes" gives "Gate ١٢...". The built-in font draws them as boxes, but a Chinese or Japanese font would show the first as another gate. Should the rule on digits cover these?

### What was tried
- **Processors without AVX,** which many fanless computers have. With AVX hidden from the program, 10,000 new runs of tests/extremes.stet and five cell sizes of tests/large_screens.stet matched the model. The kiosk gave the same checksum, and took about twice as long as with AVX-512.
- **Other targets.** 104 tests pass as Wasm and as JavaScript. ARM, Windows and macOS builds weren't tried, since their runtimes weren't installed.
- **Needless writes.** Every store of a built program was traced, for 360 ticks at six cell sizes, on one core with AVX2. None touched a pixel outside the tick's rectangles, and 105 of those ticks had no rectangles.
- **Copies and tasks.** These all matched a new screen: screens that were copied and later put back, fades from a screen's own pixels, and kept frames that grew or were drawn inside themselves. So did screens in a parallel loop, in a canceled task, and copied out of an isolated one. Stopping a task as it repainted its copy of a screen left the original intact.
- **Times, at two sizes each.** These grew about in step with their size: 20,000 clipped sprites from one atlas, 400,000 equal fills, 80,000 reordered ones, 20,000 nearly equal images, 4,000 hidden slides, a log of 200,000 lines, and frames built on another core. The slowest tick took 88 ms. Nested clips grow with the square of their depth, but 2,000 deep took only 15 ms. The kiosk is as fast as it was before fading was added, peaks at 25 MB, and doesn't stall when four copies run at once.
- **Misuse.** The compiler refuses a caller that writes to a screen's or an image's pixels, changes a private field, or uses the outer frame in a clip's closure. `stet prove deps` passes in a program that adds the package.
- **The demo.** Its picture looks right, and it reports a file that it can't save.
