# seamless

Borders that a terminal draws from a font often break apart when the zoom or the line spacing changes. This Stet package draws those characters itself, for any cell size, so that neighbors connect without gaps. It covers box borders, arcs, diagonals, blocks, shades, mosaics, braille, corner triangles and Powerline separators, and leaves every other character to your font.

## Paint a screen and change a cell
Add the package to your project with `stet add PATH/TO/THIS/FOLDER local/seamless`. Then save this as src/main.stet, and run it with `stet run`.

```stet
import local/seamless { Cell, Grid }

fn main() {
  cell = Cell(7, 5)  // Each cell is 7 pixels wide and 5 high.
  var grid = Grid.of_text("┌─┐\n└─┘")
  var picture = seamless.paint(cell, grid)

  // Put ┬ in column 1 of row 0. The answer is none if no pixel changed.
  changed = seamless.change_cell(edit picture, cell, edit grid, 1, 0, seamless.glyph_of('┬'))
  if changed is some(area) {
    (width, height) = (area.x.end - area.x.start, area.y.end - area.y.start)
    Console.print("Send {width} by {height} pixels from ({area.x.start}, {area.y.start}).")
  }

  Console.print(picture.sketch())
}
```

It prints the part of the screen that has to be sent again, and a sketch of the picture:

```text
Send 1 by 2 pixels from (10, 3).
.....................
.....................
...###############...
...#......#......#...
...#......#......#...
...#.............#...
...#.............#...
...###############...
.....................
.....................
```

The picture is a `Bitmap`. Its `pixels` has a byte for each pixel, row by row, that says how much of it is covered with ink, from 0 to 255.

To see a whole sheet of samples, run the demo from this folder. It paints demo/sample.txt in cells of 9 by 18 pixels, and saves a PGM picture. Add `--text FILE` to paint your own text.

    stet build demo/main.stet -o tmp/demo
    tmp/demo 9 18 tmp/sample.pgm

## The calls
| Call | What it does |
|-|-|
| `Cell(width, height, stroke)` | It describes a cell in pixels. `stroke` is a light line's thickness. By default, that's a tenth of the shorter side, rounded, and at least a pixel. |
| `glyph_of(character)` | It returns the character's glyph, or none if your font should draw it. |
| `Grid(columns, rows)`, `Grid.of_text(text)` | These make a grid of glyphs, which has `get(column, row)` and `set(column, row, glyph)`. |
| `paint(cell, grid, column, row)` | It returns one bitmap of the whole grid. If the grid is only part of the screen, give the position of its first cell, so that shades line up. |
| `repaint(edit picture, cell, grid, column, row)` | It does the same in a bitmap that you keep. |
| `change_cell(edit picture, cell, edit grid, column, row, glyph, first_column, first_row)` | It sets one cell of the grid, or empties it if `glyph` is none, and updates the picture. `column` and `row` count from the grid's first cell. `first_column` and `first_row` are the position that `paint` was given. |
| `draw(cell, glyph, column, row)` | It returns the bitmap of one glyph, at that position on the screen. |
| `joint(cell, diagonal)` | It returns the piece that joins two diagonals end to end. |

A position on the screen can be left out, and is then column 0 and row 0.

`change_cell` returns the smallest `Rect` that holds every pixel that changed, or none if none did. Its `x` and `y` each run from `start` up to, but not including, `end`. A diagonal's joints come and go with it, so the rectangle can reach into the eight cells around it. A picture of the wrong size is painted afresh, and the rectangle is then all of it.

## The glyphs
| Glyph | Characters |
|-|-|
| `:lines(arms)`, `:arc(corner, line)`, `:diagonal(diagonal)` | U+2500 to U+257F. Powerline's U+E0B9, U+E0BB, U+E0BD and U+E0BF are diagonals too. |
| `:block(block)`, `:shade(shade)` | U+2580 to U+259F, and their complements at U+1FB82 to U+1FB8B and U+1FB90. |
| `:mosaic(:sextants(pattern))` | U+1FB00 to U+1FB3B. |
| `:mosaic(:octants(pattern))` | U+1CD00 to U+1CDE5, U+1CEA0, U+1CEA3, U+1CEA8, U+1CEAB, U+1FBE6 and U+1FBE7. |
| `:braille(dots)` | U+2800 to U+28FF. |
| `:triangle(triangle)` | ◢ ◣ ◤ ◥, and Powerline's U+E0B8, U+E0BA, U+E0BC and U+E0BE. |
| `:separator(Separator { shape, points, is_thin })` | U+E0B0 to U+E0B7. It's an `:arrow` or a `:cap`, and points `:left` or `:right`. |

You can also make glyphs that Unicode has no character for, such as `:lines(Arms { left: :heavy, up: :double, right: :dashed(:light, 3) })`. A mosaic's parts are numbered from 1, left to right and then down, and its pattern has bit n−1 set for part n. Braille's bit n−1 is dot n. Blocks, shades, mosaics and triangles have a `complement()`, as in `Mosaic.octants(0b1001).complement()`.

## Limits
### Sizes and positions
- A cell's width, height and stroke are each from 1 to 65,535 pixels, and 0 panics. A terminal may report 0 when it doesn't know its size in pixels, so check that with `Pixels.of`.
- A stroke that doesn't fit the cell is thinned, and `cell.light` says what's used.
- **A double line needs the cell's shorter side to be at least three strokes and two pixels.** Otherwise every double line is drawn light. With the default stroke, that only happens under 5 pixels. But a thick stroke can make them all light in a larger cell: a stroke of 3 needs 11 pixels, so `Cell(10, 20, 3)` has no double lines.
- In a cell that's 1 or 2 pixels wide or high, an arc is a square corner, and a crossing line can lie along an edge.
- A position outside a grid or a bitmap panics. So does a grid or a picture whose size overflows.

### A picture has to match its grid
A picture doesn't say what it was painted from. **`change_cell` takes one of the right size to match the grid, cell size, stroke and position, just as they are before the change.** If it doesn't, wrong pixels can stay in it.
- **Call `repaint` after every zoom,** with a new `Cell`. The picture's size may not change: 800 by 480 pixels holds 80 by 24 cells of 10 by 20, or 100 by 30 of 8 by 16. Repaint after a `grid.set`, or a change of stroke or position, too.
- **Give `change_cell` the position that `paint` had.** Leaving it out can put a seam in a shade.
- **Keep a separate grid for each picture.** Once a grid has changed, any other picture of it no longer matches.

To double buffer, make each change to both pairs, and swap each grid along with its picture:

```stet
cell = Cell(10, 20)
var front_grid = Grid.of_text("╭──╮\n╰──╯")
var back_grid = copy front_grid
var front = seamless.paint(cell, front_grid), back = seamless.paint(cell, back_grid)

glyph = seamless.glyph_of('┬')
_ = seamless.change_cell(edit back, cell, edit back_grid, 1, 0, glyph)
swap(edit front, edit back)
swap(edit front_grid, edit back_grid)

// Show `front`. Then bring the other pair up to date, before its next change.
_ = seamless.change_cell(edit back, cell, edit back_grid, 1, 0, glyph)
```

### Text
- `Grid.of_text` takes plain text, so remove escape sequences first. A color code would take up cells, and push what's after it to the right.
- It gives an emoji of several code points two cells, such as a flag, a family, or U+26A0 U+FE0F. Terminals differ here, so a table that was padded by adding up each code point's width can have a border out of line. **A terminal that measures text another way should `set` the grid's cells by its own columns.**

### Painting in pieces
`paint` only joins diagonals within one grid. If you paint a row at a time, they narrow at each row's edge, unless you add the joints. If you place each bitmap yourself, as from a texture atlas, two things are up to you:
- **Pass `draw` the cell's column and row on the screen,** or shades will have seams at odd cell sizes. Only whether they're odd matters, so a shade has four bitmaps at most.
- **Center a `joint` on each corner where two diagonals meet end to end,** and keep the larger coverage at each pixel.

### Speed
bench/main.stet times the package. With cells of 10 by 20, we measured about 0.1 µs to draw a border or a block, and 0.6 ms to repaint a 4K screen that's full of them, on one core. Changing a cell took about 0.5 µs in a small grid or a large one, and up to about 20 µs among crossed diagonals.

A grid keeps a table of every glyph that it has held. After thousands of different glyphs, a rare change pauses while that table grows.

## What's proved and what's only tested
A proved rule holds at every cell size and stroke, unless it says otherwise. A tested one has only been checked on chosen and generated inputs. `stet prove` checks the proofs, most of which are in proved/, and `stet test --scripts` runs the tests. NOTES.md has the finer rules of each shape.

### Painting and changing
These are proved:
- A new grid is empty, and `get` returns the last glyph that was `set` in a cell.
- Each painted cell is the bitmap that `draw` returns for its glyph and position, or is blank if it has none. The only other ink is a `joint` where two diagonals meet end to end, which also reaches into the two cells beside them.
- `change_cell` changes just that cell of the grid, even if no pixel changes. A picture that matched the grid, or had the wrong size, ends up just as `paint` would make it.
- In a picture of the right size, the rectangle is the smallest that holds every changed pixel, and at most nine cells are painted. In any other, it's the whole picture.

These are only tested:
- The rest of a change's work doesn't grow with the grid. The test counts steps, so the machine's speed doesn't affect it.
- A change paints only its own cell, or the nine around an old or a new diagonal.
- `Grid.of_text` lays text out as described, and borders line up around any character.

### Shapes
The proofs are about the bitmap that `draw` returns for a glyph. That each character gets the right glyph is only tested, against Unicode's names, or against lists of our own for octants and Powerline.

| Shape | Proved | Only tested |
|-|-|-|
| Borders | Light and heavy lines have the right thickness, and every arm has ink on its edge. In cells of at least 3 by 3, matching arms meet at identical pixels, whether they're solid, dashed or part of an arc. A junction has no holes and no stray ink. Its channels are open, except where a single arm closes one, as in ╡ and ╫. | A junction has the right number of connected pieces. |
| Double lines | They reach the edge as two separate strokes, or else are all drawn light, by the limit above. | |
| Dashes | They only take ink from their own arms, and never from a junction. A straight dashed line has no junction. | Their number, size and rhythm are right. |
| Arcs | In cells of at least 3 by 3, an arc has straight tails and the largest radius that fits. A pixel whose center is on a stroke is at least half inked, outside a double arc's channel, and that channel is open. A pixel that's a pixel or more from the curve is blank, or up to a quarter inked beside a double arc's one-pixel strokes. | Their grays are right, and their strokes are unbroken. |
| Diagonals | Nothing is proved of their shapes. | Each pixel has the area that its lines cover, and diagonals join without a gap. |
| Blocks | Each covers its share of the cell to the nearest pixel, though a thin bar and its complement each keep a pixel if there are two. A block and its complement fill a cell exactly once. | |
| Shades | Each pixel depends only on its position on the screen, so there are no seams. No other glyph depends on where it is. A shade and its complement fill a cell exactly once. | |
| Mosaics | Each is solid in just its own parts, and fills a cell exactly once with its complement. One with a block's shape has that block's pixels. | |
| Braille | It has just its own dots, each of the right size and in its place. In cells of at least 4 by 8, no two dots touch, even across cells. | |
| Triangles | Each is solid in the pixels that are wholly inside it, and blank in those wholly outside. With its complement, it adds up to 255 at every pixel. | The grays along the slanted side are right. |
| Separators | A solid one has a whole solid column beside its segment. Left and right are exact mirror images, and each is the same upside down. | The rest of their shapes are right. |

### Crashes
It's proved that `Cell`, `draw` and `joint` never panic for sizes and strokes of 1 to 65,535, short of running out of memory. Nor do `paint` and `repaint`, for a picture of up to 2^48 pixels in area and along each side. Nor does `change_cell`, for such a picture and a position in the grid, apart from one step that's only tested: adding a new glyph to the grid's table.

It's only tested that `glyph_of` never panics, by trying every character, and that a position outside a grid or a bitmap is refused. Nothing is proved about whether making and filling a grid can panic.
