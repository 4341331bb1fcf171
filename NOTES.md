# Notes

## Open questions about the spec
None.

## Rules that must always hold
1. **My borders never break.** Matching arms meet at identical pixels across every cell boundary, at every cell size, whatever else is in the two cells.
2. **A junction has no holes.** Its arms are joined inside the cell, and the channel of a double line stays open around corners.
3. **Two blocks that complement each other fill a cell exactly once,** with no pixel left out, painted twice or half painted.
4. **Double lines never turn to mush.** If the cell can't keep the two strokes apart, every double line, in both directions, is drawn as a light one.
5. **A shaded area has no seams.** Its pattern runs on from one cell to the next, even when the cell's size is odd.
6. **A painted grid shows each character's own bitmap, in its own cell.** The only other ink is the joint between two diagonals that meet end to end.
7. **No cell size crashes my terminal,** down to a single pixel.
8. **A mosaic or a triangle and its complement fill a cell exactly once.** Their coverages add up to 255 at every pixel.
9. **Mosaics line up with blocks.** A pattern with the same shape as a block character has the same pixels.
10. **A solid arrow or cap meets its segment with no seam,** at every cell size. Its whole column on that side is solid.
11. **When I change one cell, sending the rectangle is enough.** No pixel outside it changes.
12. **Changing one cell is no more work in a large grid than in a small one,** if the picture is the right size.
13. **Each pixel of ╳ shows the area that its two lines cover, counted once,** to the nearest gray, at every cell size and stroke.

## Other rules

### Borders, blocks and shades
- By default, a light line is a tenth of the cell's shorter side, rounded, and at least a pixel. So line spacing doesn't change it, while cells are taller than they're wide.
- A heavy line is twice as thick as a light one, plus a pixel if that's needed to share its center. No line is thicker than the shorter side less two pixels, so in a tiny cell heavy can look like light.
- A double line is two light strokes with a light stroke's gap. It needs a blank pixel on each side too. The single style that it falls back to is light.
- A stroke that's too thick for double lines makes them all light, even in a cell that has room for them with the default stroke.
- In a cell that's 1 or 2 pixels wide or high, an arm still reaches its edge at the same pixels. A crossing line lies along an edge there, so an edge can have other ink too.
- A line that can't be centered is half a pixel above or left of the center.
- A single arm stops at the outside of a double line that it runs into (╢), unless another single arm carries it on (╫). It stops outside a double corner too. It closes the end of a lone double arm (╡).
- A dashed arm meets its neighbor, so a dash lies across each cell boundary, with half in each cell.
- A cell has as many of a dashed line's gaps as fit with ink on both sides, and none on its edge. So ┈ looks like ┄ at 8 pixels wide, and both are solid under 3. A junction is never cut by a gap.
- The four arcs share the largest radius that leaves each of them a straight pixel at its edges. Under 3 pixels an arc is a square corner.
- A double arc keeps a channel of whole pixels blank, so one-pixel strokes are a little more jagged than a light arc. It falls back to light in just the cells where the other double lines do.
- The middle pixel of an odd cell goes to the lower or right half. A block of an eighth keeps at least a pixel, unless the cell has only one.
- Shades repeat every two pixels, at any zoom. They're complementary block characters, so ░ and ▓ fill a cell exactly once.

### Mosaics and braille
- A mosaic has two columns, cut where ▌ is. Its parts are numbered from 1, left to right and then down, and a pattern has bit n−1 set for part n.
- Sextants have three rows, cut at the nearest pixel to each third of the height. Octants have four, cut where 🮂, ▀ and ▂ are. In a tiny cell some parts have no pixels, and don't show.
- Braille's bit n−1 is dot n. Dots 1, 2, 3 and 7 run down the left, and 4, 5, 6 and 8 down the right.
- A dot is a solid square, centered in its octant part, or else half a pixel above or left of center. A part with no pixels has no dot.
- Every dot's side is half the smallest width or height of any part that has pixels, rounded up. In cells of at least 4 by 8, no two dots touch, even across cells.

### Triangles and Powerline separators
- A corner triangle fills half the cell, corner to corner. A lower one's grays are rounded, and the opposite one has the rest. So a pixel that's cut exactly in half gives 128 to the lower one.
- An arrow runs from the two left corners to the middle of the right edge.
- A cap is two quarter circles from the left corners, joined by a straight side if they don't meet. Their radius is the smaller of the width and half the height. It isn't rounded, so in a cell of 9 by 17 it's 8.5.
- A thin arrow or cap is the part of the shape within a light line's thickness of its outline, leaving out the left edge. Its left column isn't made solid.
- The separators that point left are exact mirror images of those that point right, and all eight are the same upside down.
- Powerline's slanted lines are ╲ and ╱, joints included.

### Antialiasing and grids
- Diagonals, triangles and arrows are antialiased by area, and arcs and caps by a pixel's distance from the curve. Nothing else has grays.
- Diagonals are only joined within one grid. So a terminal that paints a row at a time has lines that narrow at each row's edge, unless it adds each `joint` itself.
- `Grid.of_text` gives wide characters two cells and accents none, and has a tab stop every 8 columns. A character that has a glyph always gets one cell to itself, whatever is beside it.
- In `Grid.of_text`, an emoji of several code points takes two cells, whatever their own widths add up to. A narrow symbol needs U+FE0F to count as an emoji, so U+26A0 alone takes one cell, and so does a keycap without it.
- `Grid.of_text` doesn't understand escape sequences. A color code takes up cells, and pushes what's after it to the right. A backspace or a lone carriage return does nothing.

### Changing one cell
- A picture that matched the grid ends up just as painting the changed grid would make it. So a diagonal's joints come and go with it, and the rectangle can reach into the eight cells around it.
- The rectangle is the smallest that holds every pixel whose coverage changed. If none did there's no rectangle, but the grid still takes the glyph.
- A picture of the wrong width or height is painted afresh, and the rectangle is all of it.
- A picture of the right size is taken to match the grid, cell size, stroke and position, just as they are before the change. If it doesn't, only the cell is put right, and the eight around it if the old or the new glyph is a diagonal. The rectangle still holds just the pixels that changed.
- The grid's position on the screen is optional, as in `paint`. Leaving out one that `paint` was given can put a seam in a shade.
- A grid keeps a table of every glyph that it has held. After thousands of different glyphs, a rare change pauses while that table grows.
- A position outside the grid panics, as in `Grid.set`, before anything has changed.
