// Sextants and octants: solid parts, in two columns of three or four rows.
//
// Parts are numbered from 1, left to right and then down. A pattern has bit n - 1 set for part n.

import ./bitmap { Bitmap, Rect, Span, blank, fill, solid }
import ./blocks { cut }
import ./cell { Cell }

pub type Sextants = Int where 0 <= it <= 63
pub type Octants = Int where 0 <= it <= 255
pub type Mosaic = sextants(Sextants) | octants(Octants)

// The mosaic that fills the rest of the cell.
pub fn Mosaic.complement(self) -> Mosaic {
  match self {
    :sextants(pattern) => :sextants(63 - pattern)
    :octants(pattern) => :octants(255 - pattern)
  }
}

// Columns, and the rows of octants, are cut where blocks are, so that the two line up.
pub fn columns(cell: Cell) -> [Span; 2] {
  middle = cut(cell.width, 4)
  [Span { start: 0, end: middle }, Span { start: middle, end: cell.width }]
}

pub fn octant_rows(cell: Cell) -> [Span; 4] {
  (upper, middle, lower) = (cut(cell.height, 2), cut(cell.height, 4), cut(cell.height, 6))
  [
    Span { start: 0, end: upper },
    Span { start: upper, end: middle },
    Span { start: middle, end: lower },
    Span { start: lower, end: cell.height },
  ]
}

// These are cut at the nearest pixel to each third of the height.
fn sextant_rows(cell: Cell) -> [Span; 3] {
  (upper, lower) = ((cell.height + 1) / 3, (2 * cell.height + 1) / 3)
  [
    Span { start: 0, end: upper },
    Span { start: upper, end: lower },
    Span { start: lower, end: cell.height },
  ]
}

// Whether a mosaic has ink at a pixel.
spec fn inks(cell: Cell, mosaic: Mosaic, x: Int, y: Int) -> Bool {
  match mosaic {
    :sextants(pattern) => is_in_parts(columns(cell), sextant_rows(cell), pattern, x, y)
    :octants(pattern) => is_in_parts(columns(cell), octant_rows(cell), pattern, x, y)
  }
}

pub spec fn is_in_parts(across: [Span; 2], down: [Span], pattern: Octants, x: Int, y: Int) -> Bool {
  any row in 0..min(down.size, 4) {
    down[row].has(y)
      and ((across[0].has(x) and has_bit(pattern, 2 * row))
        or (across[1].has(x) and has_bit(pattern, 2 * row + 1)))
  }
}

pub fn draw(cell: Cell, mosaic: Mosaic) -> Bitmap {
  claim result.width == cell.width and result.height == cell.height
  claim every y in 0..cell.height {
    every x in 0..cell.width {
      result.at(x, y) == if inks(cell, mosaic, x, y) { solid } else { blank }
    }
  }

  match mosaic {
    :sextants(pattern) => draw_parts(cell, columns(cell), sextant_rows(cell), pattern)
    :octants(pattern) => draw_parts(cell, columns(cell), octant_rows(cell), pattern)
  }
}

// Fills the parts that a pattern has, where they lie in these columns and rows.
pub fn draw_parts(cell: Cell, across: [Span; 2], down: [Span], pattern: Octants) -> Bitmap {
  require across[0].end <= cell.width, across[1].end <= cell.width
  require down.size <= 4, every span in down { span.end <= cell.height }

  claim result.width == cell.width and result.height == cell.height
  claim every y in 0..cell.height {
    every x in 0..cell.width {
      result.at(x, y) == if is_in_parts(across, down, pattern, x, y) { solid } else { blank }
    }
  }

  var bitmap = Bitmap.new(cell.width, cell.height)
  for row, span in down {
    invariant bitmap.width == cell.width and bitmap.height == cell.height

    if has_bit(pattern, 2 * row) { fill(edit bitmap, Rect { x: across[0], y: span }, solid) }
    if has_bit(pattern, 2 * row + 1) { fill(edit bitmap, Rect { x: across[1], y: span }, solid) }
  }

  bitmap
}

pub fn has_bit(pattern: Octants, bit: Size) -> Bool { ((pattern >> bit) & 1) == 1 }
