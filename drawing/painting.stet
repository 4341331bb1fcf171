// Paints a whole grid into one bitmap.
//
// Each glyph is drawn once, as a tile. The picture is then written from top to bottom, a line of
// pixels at a time, by copying from the tiles.

import ./bitmap { Bitmap, blank, darken }
import ./cell { Cell, Pixels }
import ./diagonals { joint }
import ./glyph as glyphs
import ./grid { Grid }

// A shade looks different in odd and even columns, and in odd and even rows.
const phases = 4

// The most bytes that `copy_row` moves in a copy of a fixed size. Each tile has this many spare
// after it.
const longest_copy = 32

// The tiles that have been drawn so far, end to end. `starts` has each palette entry's, by phase.
type Tiles { pixels: List<u8>, starts: List<Size?> }

fn Tiles.start_of(edit self, cell: Cell, grid: Grid, number: u32, phase: Size) -> Size {
  @starts[Int(number) * phases + phase] else @add(cell, grid, number, phase)
}

fn Tiles.add(edit self, cell: Cell, grid: Grid, number: u32, phase: Size) -> Size {
  start = @pixels.size
  entry = grid.palette[number]
  if entry is some(glyph) {
    @pixels.extend(glyphs.draw(cell, glyph, phase % 2, phase / 2).pixels)
  }

  @pixels.grow_to(start + cell.width * cell.height + longest_copy, blank)

  first = Int(number) * phases
  if entry is some(:shade(_)) {
    @starts[first + phase] = start
  } else {
    @starts[first..first + phases].fill(start)
  }

  start
}

pub fn paint(edit picture: Bitmap, cell: Cell, grid: Grid, first_column: Int, first_row: Int) {
  (width, height) = (grid.columns * cell.width, grid.rows * cell.height)
  if picture.width != width or picture.height != height { picture = Bitmap.new(width, height) }
  if picture.pixels.is_empty() { return }

  var tiles = Tiles { pixels: [], starts: List.filled(grid.palette.size * phases, none) }
  var starts = List<Size>()
  for row in 0..grid.rows {
    starts.clear()
    row_phase = (first_row.floor_mod(2) + row) % 2 * 2
    for column, number in grid.cells.chunk(row, grid.columns) {
      phase = row_phase + (first_column.floor_mod(2) + column) % 2
      starts.push(tiles.start_of(cell, grid, number, phase))
    }

    copy_row(edit picture.pixels[row * cell.height * width..], tiles.pixels, starts, cell)
  }

  join_diagonals(edit picture, cell, grid)
}

// Writes one row of cells to the start of `out`, and may overwrite what follows it.
//
// A copy of a fixed size is an instruction or two, where any other is a call. So a narrow cell's
// copy takes too much, and the next copy covers the excess. The picture's last pixels have no room
// for that.
fn copy_row(edit out: [u8], tiles: [u8], starts: [Size], cell: Cell) {
  line_size = starts.size * cell.width
  for y in 0..cell.height {
    edit rest = out[y * line_size..]
    source = tiles[y * cell.width..]
    if cell.width > longest_copy or rest.size < line_size + longest_copy {
      copy_line(edit rest, source, starts, cell.width, cell.width)
    } else if cell.width > longest_copy / 2 {
      copy_line(edit rest, source, starts, cell.width, longest_copy)
    } else {
      copy_line(edit rest, source, starts, cell.width, longest_copy / 2)
    }
  }
}

inline fn copy_line(edit out: [u8], tiles: [u8], starts: [Size], width: Pixels, size: Pixels) {
  var at: Size = 0
  for start in starts {
    out[at..at + size].copy_from(tiles[start..start + size])
    at += width
  }
}

// Adds a joint at each corner where a diagonal runs on into the next cell.
fn join_diagonals(edit picture: Bitmap, cell: Cell, grid: Grid) {
  if not grid.palette.any(entry => entry is some(:diagonal(_))) { return }
  falls = grid.palette.map(entry => entry is some(:diagonal(diagonal)) and diagonal.falls)
  rises = grid.palette.map(entry => entry is some(:diagonal(diagonal)) and diagonal.rises)
  (falling, rising) = (joint(cell, :falling), joint(cell, :rising))
  for row in 1..grid.rows {
    above = grid.cells.chunk(row - 1, grid.columns)
    below = grid.cells.chunk(row, grid.columns)
    for column in 1..grid.columns {
      (x, y) = (column * cell.width, row * cell.height)
      if falls[above[column - 1]] and falls[below[column]] {
        add_joint(edit picture, falling, x, y)
      }

      if rises[below[column - 1]] and rises[above[column]] { add_joint(edit picture, rising, x, y) }
    }
  }
}

fn add_joint(edit picture: Bitmap, piece: Bitmap, corner_x: Int, corner_y: Int) {
  (left, top) = (corner_x - piece.width / 2, corner_y - piece.height / 2)
  for y in 0..piece.height {
    for x in 0..piece.width { darken(edit picture, left + x, top + y, piece.at(x, y)) }
  }
}
