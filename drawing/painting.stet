// Paints a whole grid into one bitmap.
//
// Each glyph is drawn once, as a tile. The picture is then written from top to bottom, a line of
// pixels at a time, by copying from the tiles.

part changing, changing_proofs, painting_proofs

import ./bitmap { Bitmap, Rect, Span, blank, darken }
import ./cell { Cell, Pixels }
import ./diagonals { Diagonal, joint }
import ./glyph as glyphs { Glyph }
import ./grid { Grid }
import ./pasting { bounds_changes, changes_add_up, enclose, is_pasted, paste }
import ./scene { Origin, Scene, draw_in_phase, is_diagonal, joints_between, phases, slants_of }

// The most bytes that `copy_row` moves in a copy of a fixed size. Each tile has this many spare
// after it.
const longest_copy = 32

// The tiles that have been drawn so far, end to end. `starts` has each palette entry's, by phase.
type Tiles { pixels: List<u8>, starts: List<Size?> }

fn Tiles.start_of(edit self, cell: Cell, grid: Grid, number: u32, phase: Size) -> Size {
  proved require @is_valid(cell, grid), number < grid.palette.size, phase < phases
  claim never panics
  claim @is_valid(cell, grid) and (old @pixels).is_prefix_of(@pixels)
  claim has_tile(@pixels, result, cell, grid.palette[number], phase)

  @starts[Int(number) * phases + phase] else @add(cell, grid, number, phase)
}

fn Tiles.add(edit self, cell: Cell, grid: Grid, number: u32, phase: Size) -> Size {
  proved require @is_valid(cell, grid), number < grid.palette.size, phase < phases
  claim never panics
  claim @is_valid(cell, grid) and (old @pixels).is_prefix_of(@pixels)
  claim has_tile(@pixels, result, cell, grid.palette[number], phase)

  start = @pixels.size
  entry = grid.palette[number]
  if entry is some(glyph) { @pixels.extend(draw_in_phase(cell, glyph, phase).pixels) }

  @pixels.grow_to(start + cell.width * cell.height + longest_copy, blank)

  first = Int(number) * phases
  if entry is some(:shade(_)) {
    @starts[first + phase] = start
  } else {
    @starts[first..first + phases].fill(start)
  }

  start
}

pub fn paint(edit picture: Bitmap, scene: Scene) {
  claim is_painted(picture, scene)

  if not scene.fits(picture) {
    (width, height) = scene.size()
    picture = Bitmap.new(width, height)
  }

  if picture.pixels.is_empty() { return }
  copy_tiles(edit picture, scene)
  join_diagonals(edit picture, scene)
}

fn copy_tiles(edit picture: Bitmap, scene: Scene) {
  proved require is_size_of(picture, scene.cell, scene.grid), scene.grid.columns > 0
  claim never panics
  claim is_size_of(picture, scene.cell, scene.grid)
  claim has_own_pixels(picture, scene, picture.height)

  Scene { cell, grid, .. } = scene
  var tiles = Tiles { pixels: [], starts: List.filled(grid.palette.size * phases, none) }
  var starts = List<Size>()
  for row in 0..grid.rows {
    invariant is_size_of(picture, cell, grid) and tiles.is_valid(cell, grid)

    // The rows above are finished. What a copy spills below them is written over later.
    invariant has_own_pixels(picture, scene, row * cell.height)

    starts.clear()
    for column, number in grid.cells.chunk(row, grid.columns) {
      invariant tiles.is_valid(cell, grid) and starts.size == column

      // Adding a tile leaves the earlier ones where they were.
      invariant every i, start in starts {
        has_tile(tiles.pixels, start, cell, grid.get(i, row), phase_in(scene, i, row))
      }

      starts.push(tiles.start_of(cell, grid, number, scene.phase(column, row)))
    }

    spec before = picture
    copy_row(edit picture.pixels[row * cell.height * picture.width..], tiles.pixels, starts, cell)
    proof row_is_copied(picture, before, scene, row, tiles.pixels, starts)
  }
}

// Writes one row of cells to the start of `out`, and may overwrite what follows it.
//
// A copy of a fixed size is an instruction or two, where any other is a call. So a narrow cell's
// copy takes too much, and the next copy covers the excess. The picture's last pixels have no room
// for that.
fn copy_row(edit out: [u8], tiles: [u8], starts: [Size], cell: Cell) {
  proved require starts.size > 0, cell.height * (starts.size * cell.width) <= out.size
  proved require every start in starts {
    start + cell.width * cell.height + longest_copy <= tiles.size
  }

  claim never panics
  claim has_lines(out, tiles, starts, cell, cell.height)

  line_size = starts.size * cell.width
  for y in 0..cell.height {
    edit rest = out[y * line_size..]
    source = tiles[y * cell.width..]

    // The first two cases are apart so that wide cells get a loop of their own, which is faster.
    if cell.width > longest_copy {
      copy_line(edit rest, source, starts, cell.width, cell.width)
    } else if rest.size < line_size + longest_copy {
      copy_line(edit rest, source, starts, cell.width, cell.width)
    } else if cell.width > longest_copy / 2 {
      copy_line(edit rest, source, starts, cell.width, longest_copy)
    } else {
      copy_line(edit rest, source, starts, cell.width, longest_copy / 2)
    }
  }
}

inline fn copy_line(edit out: [u8], tiles: [u8], starts: [Size], width: Pixels, size: Pixels) {
  proved require width <= size, starts.size * width + size - width <= out.size
  proved require every start in starts { start + size <= tiles.size }
  claim never panics
  claim every x in 0..starts.size * width { out[x] == tiles[starts[x / width] + x % width] }

  var at: Size = 0
  for column, start in starts {
    invariant at == column * width

    out[at..at + size].copy_from(tiles[start..start + size])
    at += width
  }
}

// Adds a joint at each corner where a diagonal runs on into the next cell.
fn join_diagonals(edit picture: Bitmap, scene: Scene) {
  proved require is_size_of(picture, scene.cell, scene.grid)
  claim never panics
  claim is_size_of(picture, scene.cell, scene.grid)
  claim has_joints(picture, old picture, scene.cell, scene.grid, 0, scene.grid.rows)

  Scene { cell, grid, .. } = scene
  if not grid.palette.any(is_diagonal) { return }

  // Each entry is only examined once, however many cells hold it.
  slants = grid.palette.map(slants_of)
  (falling, rising) = (joint(cell, :falling), joint(cell, :rising))
  for row in 1..grid.rows {
    invariant is_size_of(picture, cell, grid)
    invariant has_joints(picture, old picture, cell, grid, 0, row)

    above = grid.cells.chunk(row - 1, grid.columns)
    below = grid.cells.chunk(row, grid.columns)
    for column in 1..grid.columns {
      invariant is_size_of(picture, cell, grid)
      invariant has_joints(picture, old picture, cell, grid, column, row)

      spec before = picture
      (x, y) = (column * cell.width, row * cell.height)
      joints = joints_between(
        slants[above[column - 1]],
        slants[above[column]],
        slants[below[column - 1]],
        slants[below[column]],
      )
      if joints.falls { add_joint(edit picture, falling, x, y) }
      if joints.rises { add_joint(edit picture, rising, x, y) }
      prove every j in 0..picture.height {
        every i in 0..picture.width {
          picture.at(i, j) == max(before.at(i, j), joint_pixel(cell, grid, column, row, i, j))
        }
      }

      proof corner_is_joined(picture, before, old picture, cell, grid, column, row)
    }
  }
}

// Adds a joint that lies wholly in the picture. `add_clipped_joint` in changing.stet is the same
// but for its clipping, which would slow `paint`. A change to one belongs in both.
fn add_joint(edit picture: Bitmap, piece: Bitmap, corner_x: Int, corner_y: Int) {
  proved require piece.width % 2 == 0,
    piece.width / 2 <= corner_x <= picture.width - piece.width / 2
  proved require piece.height % 2 == 0,
    piece.height / 2 <= corner_y <= picture.height - piece.height / 2
  claim never panics
  claim picture.width == old picture.width and picture.height == old picture.height
  claim every y in 0..picture.height {
    every x in 0..picture.width {
      picture.at(x, y) == max((old picture).at(x, y), centered(piece, x - corner_x, y - corner_y))
    }
  }

  (left, top) = (corner_x - piece.width / 2, corner_y - piece.height / 2)
  for y in 0..piece.height {
    invariant has_piece(picture, old picture, piece, corner_x, corner_y, left, top + y)

    for x in 0..piece.width {
      invariant has_piece(picture, old picture, piece, corner_x, corner_y, left + x, top + y)

      darken(edit picture, left + x, top + y, piece.at(x, y))
    }
  }
}
