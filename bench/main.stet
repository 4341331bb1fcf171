// Times drawing the 160 box and block characters, painting a 4K screen that's full of them, and
// changing one cell.
import random
import seamless { Bitmap, Cell, Glyph, Grid, Pixels }
import extra/timing

fn glyphs_between(first: Int, last: Int) -> List<Glyph> {
  List
    .filled_by(last - first + 1, i => u32(first + i))
    .filter_map(code => seamless.glyph_of(try Char.of(code)))
}

fn full_screen(cell: Cell, glyphs: [Glyph]) -> Grid {
  var grid = Grid(3840 / cell.width, 2160 / cell.height), rng = random.new(1)
  for row in 0..grid.rows {
    for column in 0..grid.columns { grid.set(column, row, glyphs[rng.below(glyphs.size)]) }
  }

  grid
}

// Times a change to one cell of a grid that's full of a glyph, and the change back.
fn time_change(cell: Cell, columns: Size, rows: Size, character: Char) -> Text {
  var grid = Grid.of_text(("{character}".repeat(columns) + "\n").repeat(rows))
  var picture = seamless.paint(cell, grid)
  pairs = timing.inputs([(seamless.glyph_of('█'), seamless.glyph_of(character))])
  report = timing.run((edit bench) => {
    bench.time("2 changes in {columns} by {rows} of {character}", pairs, ((there, back)) => {
      (
        seamless.change_cell(edit picture, cell, edit grid, 2, 2, there),
        seamless.change_cell(edit picture, cell, edit grid, 2, 2, back),
      )
    })
  })

  report.text()
}

fn main() {
  boxes_and_blocks = glyphs_between(0x2500, 0x259f)
  diagonals = glyphs_between(0x2571, 0x2572)
  sizes: List<(Pixels, Pixels)> = [(6, 12), (10, 20), (20, 40), (40, 80)]
  for (width, height) in sizes {
    cell = Cell(width, height)
    cells = timing.inputs([cell])
    mixed = timing.inputs([full_screen(cell, boxes_and_blocks)])
    maze = timing.inputs([full_screen(cell, diagonals)])
    var picture = Bitmap(0, 0)
    report = timing.run((edit bench) => {
      bench.time(
        "draw 160 boxes and blocks",
        cells,
        each_cell => boxes_and_blocks.map(glyph => seamless.draw(each_cell, glyph)),
      )
      bench.time("paint", mixed, grid => seamless.paint(cell, grid))
      bench.time("repaint", mixed, grid => {
        seamless.repaint(edit picture, cell, grid)
        picture.pixels.last()
      })

      bench.time("paint diagonals", maze, grid => seamless.paint(cell, grid))
    })

    Console.print("Cells of {width} by {height}\n{report.text()}")
  }

  for character in ['─', '\u{2573}'] {
    Console.print(time_change(Cell(10, 20), 5, 5, character))
    Console.print(time_change(Cell(10, 20), 384, 108, character))
  }
}
