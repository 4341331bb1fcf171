// What a picture is painted from.

import ./cell { Cell }
import ./grid { Grid }

// Where a grid's first cell is on the screen. It only matters to shades.
pub data Origin { column: Int, row: Int }

// A grid, with the size of its cells and its place on the screen.
pub data Scene { cell: Cell, grid: read Grid, origin: Origin }
