# Reviews

## 2027-01-08, at 970b66a
No bug was found.

### For the owner to decide
Each of these follows a rule in NOTES.md, but could mislead a traveler or a developer. The first four are in the built-in font at scale 1, and sizes are width by height.

1. **A minus sign can be parted from its number.** "Oslo -5 C" in 40 by 20 gives "Oslo -" and "5 C", and isn't cut short. Should a line break after a "-" that follows a space?
2. **A line can wrap in the middle of a number.** With a no-break space after "Gate", "Gate B12" in 42 by 20 gives "Gate B1" and "2", and isn't cut short. Should the rule on digits cover wrapping too?
3. **A cut can leave part of a gate, a price or a time.** "Gate B12A closes" in 66 by 10 gives "Gate B12...", which names another gate. "Fare 1,250 EUR" in 60 by 10 gives "Fare 1,...", and "Departs 09:45 today" in 84 by 10 gives "Departs 09:...". Should the cut move back to before the whole word, if it has a digit?
4. **A cut can drop a letter's accent.** "São Paulo", with its tilde written as U+0303, gives "Sa..." in 30 by 10. Should a letter and its accents stay together?
5. **A box can clip a letter that `font.fit` says fits.** Take a glyph of 4 by 5, with an advance of 3 and a top of -1, in a font whose lines are 4 high. Right-aligned in 8 by 4, it loses its top row and its right column, and `is_cut_short` is false. Italics and accented capitals often overhang like that. Should a box leave room for them?
6. **A copy of `inside` can hide later drawing.** Save one in a clip of `Rect(0, 0, 4, 1)`, assign it in a clip of `Rect(6, 0, 4, 1)`, and then fill the screen. Nothing is drawn. Should an assigned copy lose its old clip?

### What was tried
The callers were programs that added the package by `stet add`, and the models were written for this review.
- **Pixels and rectangles.** 46,000 random runs of 12 frames on small screens, and 300 on screens large enough for several cores, all matched a model. They mixed fills, faded images, texts, boxes, nested clips and assigned panels, at every cell size and at positions up to the ends of Int. Fonts and images that were loaded twice gave the same rectangles, and repeated or hidden frames gave none. The runs were shared among a release, a development build, and builds with and without AVX-512. Some ran on one core, and some in four tasks at once.
- **Fitting.** 200,000 random texts, fonts and boxes matched a model of NOTES.md's rules, and so did their widths. They had stray CRs, tabs, accents, byte order marks, and advances and line heights of zero. Ten awkward texts of 1 MB and 4 MB were fitted in time that grew with their length.
- **Limits.** A screen of 65,535 by 20,000, the built-in font at scale 256, a font with every character, 5,000 fonts or 100,000 new images in a frame, and a ticker of a million letters all ran without a panic or a stall. The slowest tick at 1920 by 1080 took 2 s, for 100 changing translucent layers beneath two half-screen fills, with a cell size of 1. With the default cells it took 2 ms.
- **Memory.** Three million ticks, each with a new image and a new font, peaked at 14 MB, as 20,000 did.
- **Importing.** The demo, and a program with boxes, fades, and recursive and failing closures, were each released and ran.
- **The proofs.** Four slips that were planted in a copy passed `stet prove`: calling a clip's closure twice, an empty ellipsis, a font that halves its line height, and a default opacity of 254. The tests caught each of them.
