# seamless

Draws a terminal's box borders, blocks, shades, arcs, diagonals, mosaics, braille, corner triangles and Powerline separators for any cell size, so that neighboring characters connect without gaps. Ask it about each character before you ask the font.

Add it to a project with `stet add PATH/TO/THIS/FOLDER local/seamless`.

```
import local/seamless { Arms, Cell, Grid }

fn main() {
  cell = Cell(7, 5)  // The width and height in pixels. After a zoom, make a new one and repaint.

  // One character. It's none if the font should draw it.
  if seamless.glyph_of('╔') is some(glyph) { Console.print(seamless.draw(cell, glyph).sketch()) }

  // Any mix of arms, even one that Unicode has no character for.
  arms = Arms { left: :heavy, up: :double, right: :dashed(:light, 3) }
  bitmap = seamless.draw(cell, :lines(arms))
  Console.print("the left edge has coverage {bitmap.at(0, 2)}")

  // A whole screen.
  var grid = Grid.of_text("╭──╮\n│░░│\n╰──╯")
  var picture = seamless.paint(cell, grid)
  Console.print("{picture.width} by {picture.height} pixels")

  // One change to it, at column 1 and row 1. It's none if there's nothing to send.
  changed = seamless.change_cell(edit picture, cell, edit grid, 1, 1, seamless.glyph_of('█'))
  if changed is some(area) {
    (width, height) = (area.x.end - area.x.start, area.y.end - area.y.start)
    Console.print("send {width} by {height} pixels from ({area.x.start}, {area.y.start})")
  }
}
```
```
.......
..#####
..#....
..#.###
..#.#..
the left edge has coverage 255
28 by 15 pixels
send 7 by 5 pixels from (7, 5)
```

| Call | What it does |
|-|-|
| `Cell(width, height, stroke)` | Describes a cell of 1 to 65,535 pixels each way. `stroke` is optional, and is a light line's thickness. One that doesn't fit is thinned, and `cell.light` says what's used. |
| `glyph_of(character)` | Returns the glyph for any of the characters below. |
| `draw(cell, glyph, column, row)` | Returns a `Bitmap`, whose `pixels` has a byte of coverage from 0 to 255 for each pixel, row by row. |
| `Grid(columns, rows)`, `Grid.of_text(text)` | Makes a grid of glyphs, with `get(column, row)` and `set(column, row, glyph)`. `of_text` takes plain text, so remove color codes and other escape sequences first. |
| `paint(cell, grid, column, row)` | Returns one bitmap of the whole grid. `repaint` does the same in a bitmap that you keep. |
| `change_cell(edit picture, cell, edit grid, column, row, glyph, first_column, first_row)` | Sets one cell of a painted grid, or empties it if `glyph` is none, and updates the picture. Returns the smallest `Rect` that holds every pixel that changed, or none if none did. Its `x` and `y` each run from `start` up to, but not including, `end`. |
| `joint(cell, diagonal)` | Returns the piece that joins two diagonals end to end. |

| Glyph | Characters |
|-|-|
| `:lines(arms)`, `:arc(corner, line)`, `:diagonal(diagonal)` | U+2500 to U+257F. Powerline's U+E0B9, U+E0BB, U+E0BD and U+E0BF are diagonals too. |
| `:block(block)`, `:shade(shade)` | U+2580 to U+259F, and their complements at U+1FB82 to U+1FB8B and U+1FB90. |
| `:mosaic(:sextants(pattern))` | U+1FB00 to U+1FB3B. |
| `:mosaic(:octants(pattern))` | U+1CD00 to U+1CDE5, U+1CEA0, U+1CEA3, U+1CEA8, U+1CEAB, U+1FBE6 and U+1FBE7. |
| `:braille(dots)` | U+2800 to U+28FF. |
| `:triangle(triangle)` | ◢ ◣ ◤ ◥, and Powerline's U+E0B8, U+E0BA, U+E0BC and U+E0BE. |
| `:separator(Separator { shape, points, is_thin })` | U+E0B0 to U+E0B7. It's an `:arrow` or a `:cap`, and points `:left` or `:right`. |

A mosaic's parts are numbered from 1, left to right and then down. Its pattern has bit n−1 set for part n, and needn't have a character. Braille's bit n−1 is dot n. Blocks, shades, mosaics and triangles have a `complement()`, as in `Mosaic.octants(0b1001).complement()`.

`paint` does all that's needed for neighbors to join. If you place bitmaps yourself, as from a texture atlas, two things are up to you:
- **Pass `draw` the cell's column and row on the screen,** or shades will have seams at odd cell sizes. Only whether they're odd matters, so a shade has four bitmaps at most.
- **Center a `joint` on each corner where two diagonals meet end to end,** keeping the larger coverage. Without it the line narrows there.

To paint part of a screen, pass `paint` the position of the grid's first cell. Shades then line up, but diagonals are only joined within one grid.

`Grid.of_text` gives an emoji of several code points two cells, such as a flag, a family, or U+26A0 U+FE0F. Terminals differ here, so a table that was padded by adding up each code point's width can have a border out of line. **A terminal that measures text another way should `set` the grid's cells by its own columns.**

## Changing one cell
Give `change_cell` the position that `paint` had, as `first_column` and `first_row`. Its `column` and `row` still count from the grid's first cell. A diagonal's joints come and go with it, so the rectangle can reach into the cells around it. A picture of the wrong size is painted afresh, and the rectangle is all of it.

A picture doesn't say what it was painted from. **One of the right size is taken to match this grid, cell size, stroke and position, just as they are before the change.** If it doesn't, wrong pixels can stay in it. So:
- **`repaint` after every zoom.** The picture's size may not change: 800 by 480 pixels holds 80 by 24 cells of 10 by 20, or 100 by 30 of 8 by 16. Repaint after a `grid.set`, or a change of stroke or position, too.
- **Keep a separate grid for each picture.** Once a grid has changed, any other picture of it no longer matches.

To double buffer, make each change to both pairs, and swap each grid along with its picture:

```
var front_grid = Grid.of_text("╭──╮\n╰──╯")
var back_grid = copy front_grid
var front = seamless.paint(cell, front_grid), back = seamless.paint(cell, back_grid)

glyph = seamless.glyph_of('┬')
_ = seamless.change_cell(edit back, cell, edit back_grid, 1, 0, glyph)
swap(edit front, edit back)
swap(edit front_grid, edit back_grid)

// Show `front`. Then bring the other pair up to date, before its next change.
_ = seamless.change_cell(edit back, cell, edit back_grid, 1, 0, glyph)
```

## Demo
This paints demo/sample.txt in cells of 9 by 18 pixels, as a PGM picture. Add `--text FILE` to paint your own text.

    stet build demo/main.stet -o tmp/demo
    tmp/demo 9 18 tmp/sample.pgm

bench/main.stet times the package. With cells of 10 by 20, we measured about 0.1 µs to draw a border or a block and 0.6 ms to paint a 4K screen that's full of them, on one core. Changing a cell took about 0.5 µs in a small grid or a large one, and about 20 µs at worst, among crossed diagonals.

## What's proved
These hold at every cell size and stroke. Most are stated in proved.stet and proved/.

The rules on shapes are about the bitmap that `draw` returns for a glyph. That each character gets the right glyph is only tested. In a painted grid, the joint between two diagonals also puts a little ink in the two cells beside it, whatever they hold.

**Borders**
- Matching arms meet at identical pixels, side by side or one above the other, whether they're solid, dashed or part of an arc. That's for cells of at least 3 by 3. In a smaller one, each arm still has all of its pixels on its edge, but a crossing line may lie along that edge too.
- Every arm has at least one solid pixel on its edge.
- A junction has no holes. Without dashes, each arm is solid from its edge to the far side of the junction, apart from the channels of double arms, and there's no other ink.
- Those channels are blank, and meet in the middle of the cell. A single arm only closes one at the end of a lone double arm (╡), or where a single line crosses a double one (╫).
- Dashes only take ink from their own arms, and never from a junction. A straight dashed line has no junction, so it may have a gap in the middle. Where the gaps fall is only tested.
- If a cell is too small either way to separate double lines, every border and arc is drawn just as if each double arm were light. In any other cell, a double arm reaches its edge as two separate strokes. With the default stroke, that's every cell of at least 5 by 5.
- By default, a light line is a tenth of the cell's shorter side, rounded. A heavy one is twice a light one, plus a pixel if the light one is odd. Both are thinned to fit.

**Arcs,** in cells of at least 3 by 3
- An arc has straight tails. The four arcs share the largest radius that leaves each a straight pixel at the cell's edges.
- A pixel whose center is on a curved stroke is at least half inked, unless it's in a double arc's channel. The exact grays are only tested.
- A pixel that's a pixel or more from the curve is blank. Beside a double arc's one-pixel strokes, it may be up to a quarter inked.
- A double arc's channel is open: each pixel that the circle down its middle touches is blank.

**Blocks and shades**
- A block covers its share of the cell, to the nearest pixel. But a thin bar and its complement each keep at least one pixel, if the cell has two to share.
- A block or a shade and its `complement()` fill a cell exactly once.
- Shades have no seams, since each pixel depends only on its position on the screen. No other glyph depends on where it is.

**Mosaics and braille**
- A mosaic is solid in the parts that its pattern has, and blank in the others. Its columns are cut where ▌ is. Sextants' rows are cut at the nearest pixel to each third, and octants' where 🮂, ▀ and ▂ are.
- A mosaic and its `complement()` fill a cell exactly once. A pattern with the same shape as a block character has the same pixels.
- Braille is blank apart from its dots. Each is a solid square at the middle of its octant part. Its side is half the smallest width or height of any part that has pixels, rounded up.
- In cells of at least 4 by 8, no two dots touch, even across cells.

**Triangles and separators**
- The coverages of a triangle and its `complement()` add up to 255 at every pixel.
- A triangle is solid in each pixel that's wholly inside it, and blank in each that's wholly outside. The grays along its slanted side are only tested.
- A solid arrow or cap has a whole solid column beside its segment.
- A separator that points left is the exact mirror image of the one that points right, and each is the same upside down. The rest of its shape is only tested.

**Grids and painting**
- A new grid is empty. `get` returns the last glyph that was `set` in that cell.
- Each cell of what `paint` or `repaint` makes is the bitmap that `draw` returns for its glyph and position, or blank if it has none. The only other ink is a `joint`, centered on each corner where two diagonals meet end to end. The shapes of diagonals and joints are only tested, so it isn't proved that diagonals join without a gap.

**Changing one cell**
- `change_cell` puts the glyph in that cell of the grid, and leaves the other cells alone.
- If the picture matches the grid just before the change, with the same `Cell` and position, it ends up just as `paint` makes the changed grid. So does a picture of the wrong size, and the rectangle is then all of it.
- In any picture of the right size, the rectangle is the smallest that holds every pixel that changed. If none did, there's no rectangle.
- In a picture of the right size, at most nine cells are painted, however large the grid is. That the rest of the work doesn't grow with the grid is only tested.

**Crashes**
- For sizes and strokes of 1 to 65,535, `Cell`, `draw` and `joint` never panic, short of running out of memory. Nor do `paint` and `repaint`, for a picture of up to 2^48 pixels in area and along each side.
- Nor does `change_cell`, for such a picture and a position in the grid. One step of it is only tested: adding a new glyph to the grid's table of those it has held.

## What's only tested
- That a junction's ink and channels make the right number of connected pieces, by a flood fill of all 256 mixes of solid arms. The same for arcs, in cells of up to about 300 pixels, which shows that their strokes are unbroken.
- The number, size and rhythm of dashes.
- The grays of arcs, and the shapes of diagonals and their joints. Coverage is compared with areas that are worked out another way. For ╳ that's the area that at least one of its lines covers, by itself and in a lattice.
- The grays of triangles, including who gets a pixel that's cut in half, and the shapes of arrows and caps. Triangles and arrows are compared with clipped polygons, and caps with arcs and sampled areas.
- That `glyph_of` never panics, by trying every character.
- Which glyph each character has, against Unicode's names (or for octants and Powerline, lists of their own), and that the characters which should be complements are.
- That `change_cell` refuses a position outside the grid, and paints only its own cell, or the nine around a diagonal.
- That a change is no more work in a large grid than in a small one. tests/work.tests counts the steps that each change takes, in grids from 5 by 5 to a 4K screen's, so the machine's speed and load don't affect it.
- How `Grid.of_text` lays out text, including that borders line up around any character, and that an emoji of several code points takes two cells. Nothing is proved of it, or of whether making and filling a grid can panic.

A position outside a grid or a bitmap is checked at run time, and panics. So does a grid or a picture whose size overflows, and a cell size or a stroke of 0. A terminal may report 0 when it doesn't know its size in pixels, so check that with `Pixels.of`.
