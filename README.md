# seamless

Draws a terminal's box borders, blocks, shades, arcs and diagonals for any cell size, so that neighboring characters connect without gaps. Ask it about each character before you ask the font.

Add it to a project with `stet add PATH/TO/THIS/FOLDER local/seamless`.

```
import local/seamless { Arms, Cell, Grid }

fn main() {
  cell = Cell(7, 5)  // The width and height in pixels. Make a new one when the zoom changes.

  // One character. It's none if the font should draw it.
  if seamless.glyph_of('╔') is some(glyph) { Console.print(seamless.draw(cell, glyph).sketch()) }

  // Any mix of arms, even one that Unicode has no character for.
  arms = Arms { left: :heavy, up: :double, right: :dashed(:light, 3) }
  bitmap = seamless.draw(cell, :lines(arms))
  Console.print("the left edge has coverage {bitmap.at(0, 2)}")

  // A whole screen.
  picture = seamless.paint(cell, Grid.of_text("╭──╮\n│░░│\n╰──╯"))
  Console.print("{picture.width} by {picture.height} pixels")
}
```
```
.......
..#####
..#....
..#.###
..#.#..
the left edge has coverage 255
28 by 15 pixels
```

| Call | What it does |
|-|-|
| `Cell(width, height, stroke)` | Describes a cell of 1 to 65,535 pixels each way. `stroke` is optional, and is a light line's thickness. One that doesn't fit is thinned, and `cell.light` says what's used. |
| `glyph_of(character)` | Returns the glyph for U+2500 to U+259F, and for their complements at U+1FB82 to U+1FB8B and U+1FB90. |
| `draw(cell, glyph, column, row)` | Returns a `Bitmap`, whose `pixels` has a byte of coverage from 0 to 255 for each pixel, row by row. |
| `Grid(columns, rows)`, `Grid.of_text(text)` | Makes a grid of glyphs, with `get(column, row)` and `set(column, row, glyph)`. |
| `paint(cell, grid, column, row)` | Returns one bitmap of the whole grid. `repaint` does the same in a bitmap that you keep. |
| `joint(cell, diagonal)` | Returns the piece that joins two diagonals end to end. |

A glyph is `:lines(arms)`, `:arc(corner, line)`, `:diagonal(diagonal)`, `:block(block)` or `:shade(shade)`. Blocks and shades have a `complement()`.

`paint` does all that's needed for neighbors to join. If you place bitmaps yourself, as from a texture atlas, two things are up to you:
- **Pass `draw` the cell's column and row on the screen,** or shades will have seams at odd cell sizes. Only whether they're odd matters, so a shade has four bitmaps at most.
- **Center a `joint` on each corner where two diagonals meet end to end,** keeping the larger coverage. Without it the line narrows there.

To paint part of a screen, pass `paint` the position of the grid's first cell. Shades then line up, but diagonals are only joined within one grid.

## Demo
This paints demo/sample.txt in cells of 9 by 18 pixels, as a PGM picture. Add `--text FILE` to paint your own text.

    stet build demo/main.stet -o tmp/demo
    tmp/demo 9 18 tmp/sample.pgm

bench/main.stet times the package. With cells of 10 by 20, we measured about 0.1 µs to draw a character and 0.6 ms to paint a 4K screen that's full of them, on one core.

## What's proved
These hold for the bitmaps that `draw` returns, at every cell size and stroke. Most are stated in proved.stet.
- Matching arms meet at identical pixels, side by side or one above the other, whether they're solid, dashed or part of an arc. That's for cells of at least 3 by 3. In a smaller one, each arm still has all of its pixels on its edge, but a crossing line may lie along that edge too.
- Every arm has at least one solid pixel on its edge.
- A block or a shade and its `complement()` fill a cell exactly once.
- If a cell is too small either way to separate double lines, a `:lines` glyph is drawn just as if each double arm were light. In any other cell, a double arm reaches its edge as two separate strokes. With the default stroke, that's every cell of at least 5 by 5.
- A shade's pixel depends only on its position on the screen, and no other glyph depends on where it is.
- `Cell`, `draw` and `joint` never panic, short of running out of memory.

## What's only tested
- What's inside a cell: that a junction's arms are joined, that double lines keep their channels open, the rhythm of dashes and the sizes of blocks.
- The curves of arcs, and their fallback from double to light. Diagonals and their joints. Coverage is compared with areas that are worked out another way.
- Which glyph each character has, against Unicode's names, and that the characters which should be complements are.
- Grids and painting, against a plain version that draws each cell by itself.

A position outside a grid or a bitmap is checked at run time, and panics. So does a grid or a picture whose size overflows.
