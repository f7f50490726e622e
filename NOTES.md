# Notes

## Open questions about the spec
There are none.

## Rules that must always hold
1. My buffer is always what a full redraw of my frame would give, even if two fingerprints match by chance.
2. If I describe the same frame again, no pixel is written and I get no rectangles.
3. A change that's hidden beneath an opaque fill of a whole cell doesn't repaint that cell.
4. If I copy just the rectangles that I get to my display, it shows the whole buffer.
5. Only the cells whose commands changed are repainted, and each is in just one rectangle. A rectangle never includes a cell that didn't change.
6. Nothing is drawn outside its clip, and nothing that I drew before a clip is lost, whatever my closure does with the frame that it's given. No position, however far off the screen, crashes my kiosk.
7. Whether I share one font or load it twice, I get the same pixels and the same rectangles.
8. A faded image gives the same pixels as one that I'd made myself, with the same red, green and blue, and with each alpha multiplied by the opacity, divided by 255 and rounded to the nearest value. An opacity of 255 gives the same pixels and rectangles as giving none.
9. A box gives the same pixels and rectangles as drawing the lines that I'm told of as ordinary text, each at its place, in a clip of the box.
10. A box never loses text silently. Apart from blanks, which are spaces, tabs, CRs and line breaks, its lines hold all of my characters once and in order, or else just the first of them, and I'm told that it was cut short. Then its last line, if it has any, ends with an ellipsis. Blanks at either end of my text never change what a box shows, or what I'm told of it.
11. No line is wider than its box, unless it's one character or just the ellipsis. I'm told that a text overflows exactly when it has lines, and they're together taller than its box or one of them is wider, by the font's line height and advances.
12. A line never wraps between two digits, unless their run, with any "-" just before it, is wider than the box.

## Other rules
README.md's limits are rules too, and aren't repeated here.

### Drawing
- A cell at the right or bottom edge counts as covered when the part of it that's on the screen is.
- A command whose color is fully transparent, or whose area is empty, is left out of the cells' lists.
- Colors are blended on their stored values, with no gamma correction.
- A tab, a byte order mark or another control character is drawn and measured like any character that the font lacks, except for a tab or a CR in a box.
- After `inside = Frame()`, a copy of `inside` has no clip, though all that's left on `inside` is still clipped when the closure ends.

### Boxes
- LF or CR LF ends a paragraph. Each tab and each other CR is read as one U+0020 for every rule, even if the font has a glyph for it, and a line that keeps one holds U+0020. No other character is a space.
- Spaces at either end of a line are dropped, and the others are kept. Between two other paragraphs, one that's empty or has only spaces gives an empty line.
- A line takes the rest of its paragraph if that fits. Otherwise it takes the longest piece that fits and ends before a space, or after a "-" that neither starts the line nor follows a space. If there's none, it takes as many characters as fit, and at least one. But if that would end it between two digits (0 to 9), it ends before their run, unless that would leave it empty or just a "-".
- A box holds as many whole line heights as fit, and at least one line. With a line height of zero, it holds them all. One whose width or height isn't positive has no lines, and its text counts as cut short if it would have had any.
- If lines are left over, the last one that's held is made again, from as many characters of the rest of its paragraph as fit together with an ellipsis. A cut between two digits (0 to 9) moves back to before that run of digits, or to the line's start. Then spaces before the ellipsis are dropped.
- The ellipsis is "…" if the font has a glyph of its own for that, and otherwise "...". If even that doesn't fit, it's alone on its line.
- Each line is aligned by itself, and the lines go at the top, middle or bottom together. Centering puts an odd spare pixel on the right, or below. What's too wide or too tall starts at the left or top edge.
- A box that's outside its clip costs about as little as ordinary text there.
