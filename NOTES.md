# Notes

## Open questions about the spec
None.

## Rules that must always hold
1. **My borders never break.** Matching arms meet at identical pixels across every cell boundary, at every cell size, whatever else is in the two cells.
2. **A junction has no holes.** Its arms are joined inside the cell, and the channel of a double line stays open around corners.
3. **A block, a shade, a mosaic or a triangle and its complement fill a cell exactly once,** as ░ and ▓ do. Their coverages add up to 255 at every pixel, and only a triangle shares a pixel with its complement.
4. **Double lines never turn to mush.** One is two light strokes with a light stroke's gap, and a blank pixel on each side. If the cell's shorter side has no room for that, whether the cell is small or the stroke is thick, every double line and arc is drawn as a light one, in both directions.
5. **A shaded area has no seams.** Its pattern runs on from one cell to the next, even when the cell's size is odd.
6. **A painted grid shows each character's own bitmap, in its own cell.** The only other ink is the joint between two diagonals that meet end to end.
7. **No cell size crashes my terminal,** down to a single pixel.
8. **Mosaics line up with blocks.** A pattern with the same shape as a block character has the same pixels.
9. **A solid arrow or cap meets its segment with no seam,** at every cell size. Its whole column on that side is solid.
10. **When I change one cell, sending the rectangle is enough.** No pixel outside it changes.
11. **Changing one cell is no more work in a large grid than in a small one,** if the picture is the right size.
12. **Each pixel of ╳ shows the area that its two lines cover, counted once,** to the nearest gray, at every cell size and stroke.

## Other rules

### Borders, blocks and shades
- A heavy line is twice as thick as a light one, plus a pixel if that's needed to share its center. No line is thicker than the shorter side less two pixels, or thinner than one, so in a tiny cell heavy can look like light.
- A line that can't be centered is half a pixel above or left of the center.
- A single arm stops at the outside of a double line that it runs into (╢), unless another single arm carries it on (╫). It stops outside a double corner too. It closes the end of a lone double arm (╡).
- A dashed arm meets its neighbor, so a dash lies across each cell boundary, with half in each cell.
- A cell has as many of a dashed line's gaps as fit with ink on both sides, and none on its edge. So ┈ looks like ┄ at 8 pixels wide, and both are solid under 3.
- The four arcs share the largest radius that leaves each of them a straight pixel at its edges.
- A double arc keeps a channel of whole pixels blank, so one-pixel strokes are a little more jagged than a light arc.
- The middle pixel of an odd cell goes to the lower or right half.
- Shades repeat every two pixels, at any zoom.

### Mosaics and braille
- A mosaic has two columns, cut where ▌ is. Sextants have three rows, cut at the nearest pixel to each third of the height. Octants have four, cut where 🮂, ▀ and ▂ are. In a tiny cell some parts have no pixels, and don't show.
- Braille's dots 1, 2, 3 and 7 run down the left, and 4, 5, 6 and 8 down the right.
- A dot is a solid square, centered in its octant part, or else half a pixel above or left of center. Its side is half the smallest width or height of any part that has pixels, rounded up. A part with no pixels has no dot.

### Triangles, Powerline separators and grays
- A corner triangle fills half the cell, corner to corner. A lower one's grays are rounded, and the opposite one has the rest. So a pixel that's cut exactly in half gives 128 to the lower one.
- An arrow runs from the two left corners to the middle of the right edge.
- A cap is two quarter circles from the left corners, joined by a straight side if they don't meet. Their radius is the smaller of the width and half the height. It isn't rounded, so in a cell of 9 by 17 it's 8.5.
- A thin arrow or cap is the part of the shape within a light line's thickness of its outline, leaving out the left edge. Its left column isn't made solid.
- Diagonals, triangles and arrows are antialiased by area, and arcs and caps by a pixel's distance from the curve. Nothing else has grays.

### Text and changes
- `Grid.of_text` gives wide characters two cells and accents none, and has a tab stop every 8 columns. A backspace or a lone carriage return does nothing. A character that has a glyph always gets one cell to itself, whatever is beside it.
- A narrow symbol needs U+FE0F to count as an emoji, so U+26A0 alone takes one cell, and so does a keycap without it.
- When `change_cell` panics at a position outside the grid, nothing has changed yet.
