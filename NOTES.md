# Notes

## Open questions about the spec
- **Which single style do double lines fall back to?** Light, which is what Unicode's names call "single".
- **Does a dashed arm have to meet its neighbor?** We say yes, so a dash lies across each cell boundary, with half in each cell. A font would put a gap there.
- **What does "meet" mean in a cell that's 1 or 2 pixels wide or high?** An arm still reaches its edge at the same pixels. But a crossing line has nowhere to go except along an edge, so an edge can have other ink too.
- **Can a double arc keep one-pixel strokes apart?** We say yes, by leaving a channel of whole pixels blank around the curve, at some cost in smoothness. So it falls back to light in just the cells where the other double lines do.
- **Are shades complementary block characters?** We say yes: ░ and ▓ fill a cell exactly once.
- **Should `Grid.of_text` understand escape sequences?** We say no, since a terminal has its own parser. So a color code takes up cells, and pushes the borders after it to the right. A backspace or a lone carriage return does nothing. It could skip color codes instead.
- **Must ┈ and ┄ look different in a cell that's 8 pixels wide?** We say no, though that's a common width. A fourth gap would have to lie on the cell's edge, where the arm has to meet its neighbor.
- **Should diagonals join across two grids that are painted separately?** We say no, since `paint` sees only one. So a terminal that paints a row at a time has lines that narrow at each row's edge, unless it adds each `joint` itself.

## Rules that must always hold
1. **My borders never break.** Matching arms meet at identical pixels across every cell boundary, at every cell size, whatever else is in the two cells.
2. **A junction has no holes.** Its arms are joined inside the cell, and the channel of a double line stays open around corners.
3. **Two blocks that complement each other fill a cell exactly once,** with no pixel left out, painted twice or half painted.
4. **Double lines never turn to mush.** If the cell can't keep the two strokes apart, every double line, in both directions, is drawn as a light one.
5. **A shaded area has no seams.** Its pattern runs on from one cell to the next, even when the cell's size is odd.
6. **A painted grid shows each character's own bitmap, in its own cell.** The only other ink is the joint between two diagonals that meet end to end.
7. **No cell size crashes my terminal,** down to a single pixel.

## Other rules
- By default, a light line is a tenth of the cell's shorter side, rounded, and at least a pixel. So line spacing doesn't change it, while cells are taller than they're wide.
- A heavy line is twice as thick as a light one, plus a pixel if that's needed to share its center. No line is thicker than the shorter side less two pixels, so in a tiny cell heavy can look like light.
- A double line is two light strokes with a light stroke's gap. It needs a blank pixel on each side too.
- A line that can't be centered is half a pixel above or left of the center.
- A single arm stops at the outside of a double line that it runs into (╢), unless another single arm carries it on (╫). It stops outside a double corner too. It closes the end of a lone double arm (╡).
- A cell has as many of a dashed line's gaps as fit with ink on both sides, so ┈ looks like ┄ at 8 pixels wide, and both are solid under 3. A junction is never cut by a gap.
- The four arcs share the largest radius that leaves each of them a straight pixel at its edges. Under 3 pixels an arc is a square corner.
- Arcs and diagonals are antialiased, and nothing else is. A double arc still has a channel of blank pixels, so one-pixel strokes are a little more jagged than a light arc.
- The middle pixel of an odd cell goes to the lower or right half. A block of an eighth keeps at least a pixel, unless the cell has only one.
- Shades repeat every two pixels, at any zoom.
- `Grid.of_text` gives wide characters two cells and accents none, and has a tab stop every 8 columns. A character that has a glyph always gets one cell to itself, whatever is beside it.
