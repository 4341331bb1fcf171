// Where a dashed line has its gaps.
//
// A dash lies across each cell boundary, with half of it in each cell. So a dashed arm meets its
// neighbor just as a solid one does, and a run of cells keeps one rhythm.

import ./bitmap { Span }
import ./cell { Pixels }

pub const most_dashes = 4

// Dashes in a whole cell, counting the two halves at its ends as one. These are Unicode's three.
pub type DashCount = Int where 2 <= it <= most_dashes

// A short cell gets fewer gaps, so that each is a pixel at least, with ink on both sides.
pub fn gap_count(length: Pixels, dashes: DashCount) -> Size { min(dashes, (length - 1) / 2) }

// Gaps are all the same size, and take about a third of the line. Dashes share the rest as evenly
// as whole pixels allow.
pub fn gap(length: Pixels, dashes: DashCount, index: Size) -> Span {
  require index < gap_count(length, dashes)

  claim 0 < result.start < result.end < length

  count = gap_count(length, dashes)
  size = max(1, length / (3 * count))
  ink = length - count * size

  // This is index + 1/2 dashes, rounded to the nearest pixel.
  ink_before = ((2 * index + 1) * ink + count) / (2 * count)
  start = ink_before + index * size
  Span { start, end: start + size }
}
