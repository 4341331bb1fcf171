// Shades, as patterns of whole pixels.
//
// A pattern is fixed to the screen and not to the cell. It repeats every two pixels, so where a
// cell's width or height is odd, every other cell has it shifted by one.

import ./bitmap { Bitmap, blank, set, solid }
import ./cell { Cell }

// ░, ▒, the opposite of ▒, and ▓.
pub type Shade = light | medium | inverse_medium | dark

// The shade that fills the rest of the cell.
pub table Shade.complement(self) -> Shade {
  :light          => :dark
  :medium         => :inverse_medium
  :inverse_medium => :medium
  :dark           => :light
}

fn Shade.inks(self, is_odd_x: Bool, is_odd_y: Bool) -> Bool {
  match self {
    :light => not is_odd_x and not is_odd_y
    :medium => is_odd_x == is_odd_y
    :inverse_medium => is_odd_x != is_odd_y
    :dark => is_odd_x or is_odd_y
  }
}

// Whether a cell's pixel has an odd position on the screen. It avoids `index * length`, so that no
// index is too large.
fn is_odd_pixel(index: Int, length: Int, offset: Int) -> Bool {
  claim result == ((index * length + offset) % 2 != 0)

  (is_odd(index) and is_odd(length)) != is_odd(offset)
}

fn is_odd(n: Int) -> Bool { n % 2 != 0 }

// A shade's coverage at a pixel of the screen. It knows nothing of cells.
pub spec fn pattern(shade: Shade, x: Int, y: Int) -> u8 {
  is_inked = match shade {
    :light => x % 2 == 0 and y % 2 == 0
    :medium => (x + y) % 2 == 0
    :inverse_medium => (x + y) % 2 != 0
    :dark => x % 2 != 0 or y % 2 != 0
  }

  if is_inked { solid } else { blank }
}

pub fn draw(cell: Cell, shade: Shade, column: Int, row: Int) -> Bitmap {
  spec left = column * cell.width
  spec top = row * cell.height

  claim result.width == cell.width and result.height == cell.height
  claim every y in 0..cell.height {
    every x in 0..cell.width { result.at(x, y) == pattern(shade, left + x, top + y) }
  }

  var bitmap = Bitmap.new(cell.width, cell.height)
  for y in 0..cell.height {
    is_odd_y = is_odd_pixel(row, cell.height, y)
    for x in 0..cell.width {
      invariant every j in 0..y {
        every i in 0..cell.width { bitmap.at(i, j) == pattern(shade, left + i, top + j) }
      }

      invariant every i in 0..x { bitmap.at(i, y) == pattern(shade, left + i, top + y) }

      is_inked = shade.inks(is_odd_pixel(column, cell.width, x), is_odd_y)
      set(edit bitmap, x, y, if is_inked { solid } else { blank })
    }
  }

  bitmap
}
