# Notes

## Open questions about the spec
There are none.

## Rules that must always hold
1. My buffer is always what a full redraw of my frame would give, even if two fingerprints match by chance.
2. If I describe the same frame again, no pixel is written and I get no rectangles.
3. A change that's hidden beneath an opaque fill of a whole cell doesn't repaint that cell.
4. If I copy just the rectangles that I get to my display, it shows the whole buffer.
5. Only the cells whose commands changed are repainted, and each is in just one rectangle. A rectangle never includes a cell that didn't change.
6. Nothing is drawn outside its clip, and no position, however far off the screen, crashes my kiosk.
7. Whatever my closure does with the frame that it's given, no pixel outside its clip is affected, and nothing that I drew before the clip is lost.
8. Whether I share one font or load it twice, I get the same pixels and the same rectangles.

## Other rules
- Callers supply bitmaps that are already decoded. The package doesn't read TrueType or PNG files, or shape scripts such as Arabic.
- A cell at the right or bottom edge counts as covered when the part of it that's on the screen is.
- Several fills that only cover a cell together don't hide what's beneath them.
- A command whose color is fully transparent, or whose area is empty, is left out of the cells' lists.
- An image hides what's beneath it only if every one of its pixels is opaque.
- Lists are compared, and not pixels. So a cell is repainted if its commands change, even when they'd give the same colors, and one new pixel in an image repaints every cell where that image shows. Likewise, any change to a font repaints all the text that's drawn in it.
- A copy of a frame that's made inside a clip keeps that clip for good. So if it's assigned inside another clip, what's drawn afterward is limited to both.
- After `inside = Frame()`, a copy of `inside` has no clip, though all that's left on `inside` is still clipped when the closure ends.
- Colors are blended on their stored values, with no gamma correction, and each blend rounds to the nearest value.
- Text isn't wrapped or kerned. A tab, a byte order mark or another control character is drawn and measured like any character that the font lacks.
