// Sextants and octants: solid parts, in two columns of three or four rows.
//
// Parts are numbered from 1, left to right and then down. A pattern has bit n - 1 set for part n.

import ./bitmap { Bitmap, Rect, Span, fill, solid }
import ./blocks { cut }
import ./cell { Cell }

pub type Sextants = Int where 0 <= it <= 63
pub type Octants = Int where 0 <= it <= 255
pub type Mosaic = sextants(Sextants) | octants(Octants)

// The mosaic that fills the rest of the cell.
pub fn Mosaic.complement(self) -> Mosaic {
  match self {
    :sextants(pattern) => :sextants(63 - pattern)
    :octants(pattern) => :octants(255 - pattern)
  }
}

// Columns, and the rows of octants, are cut where blocks are, so that the two line up.
pub fn columns(cell: Cell) -> [Span; 2] {
  middle = cut(cell.width, 4)
  [Span { start: 0, end: middle }, Span { start: middle, end: cell.width }]
}

pub fn octant_rows(cell: Cell) -> [Span; 4] {
  (upper, middle, lower) = (cut(cell.height, 2), cut(cell.height, 4), cut(cell.height, 6))
  [
    Span { start: 0, end: upper },
    Span { start: upper, end: middle },
    Span { start: middle, end: lower },
    Span { start: lower, end: cell.height },
  ]
}

// These are cut at the nearest pixel to each third of the height.
fn sextant_rows(cell: Cell) -> [Span; 3] {
  (upper, lower) = ((cell.height + 1) / 3, (2 * cell.height + 1) / 3)
  [
    Span { start: 0, end: upper },
    Span { start: upper, end: lower },
    Span { start: lower, end: cell.height },
  ]
}

pub fn draw(cell: Cell, mosaic: Mosaic) -> Bitmap {
  match mosaic {
    :sextants(pattern) => draw_parts(cell, columns(cell), sextant_rows(cell), pattern)
    :octants(pattern) => draw_parts(cell, columns(cell), octant_rows(cell), pattern)
  }
}

// Fills the parts that a pattern has, where they lie in these columns and rows.
pub fn draw_parts(cell: Cell, across: [Span; 2], down: [Span], pattern: Octants) -> Bitmap {
  var bitmap = Bitmap.new(cell.width, cell.height)
  for row, y in down {
    if has_bit(pattern, 2 * row) { fill(edit bitmap, Rect { x: across[0], y }, solid) }
    if has_bit(pattern, 2 * row + 1) { fill(edit bitmap, Rect { x: across[1], y }, solid) }
  }

  bitmap
}

pub fn has_bit(pattern: Octants, bit: Size) -> Bool { ((pattern >> bit) & 1) == 1 }
