# Notes

## Open questions about the spec
- **Which single style do double lines fall back to?** Light, which is what Unicode's names call "single".
- **Does a dashed arm have to meet its neighbor?** We say yes, so a dash lies across each cell boundary, with half in each cell. A font would put a gap there.
- **What does "meet" mean in a cell that's 1 or 2 pixels wide or high?** An arm still reaches its edge at the same pixels. But a crossing line has nowhere to go except along an edge, so an edge can have other ink too.
- **Are shades complementary block characters?** We say yes: ░ and ▓ fill a cell exactly once.

## Rules that must always hold
1. **My borders never break.** Matching arms meet at identical pixels across every cell boundary, at every cell size, whatever else is in the two cells.
2. **A junction has no holes.** Its arms are joined inside the cell, and the channel of a double line stays open around corners.
3. **Two blocks that complement each other fill a cell exactly once,** with no pixel left out, painted twice or half painted.
4. **Double lines never turn to mush.** If the cell can't keep the two strokes apart, every double line, in both directions, is drawn as a light one.
5. **A shaded area has no seams.** Its pattern runs on from one cell to the next, even when the cell's size is odd.
6. **A painted grid shows each character's own bitmap, in its own cell.** The only other ink is the joint between two diagonals that meet end to end.
7. **No cell size crashes my terminal,** down to a single pixel.
