// The package's rules, stated about the bitmaps that its users get. Each subject has a part in
// proved/, and this file only lists them and their imports. Users can't import it.

part proved/arcs
part proved/blocks
part proved/braille
part proved/changing
part proved/edges
part proved/junctions
part proved/lines
part proved/mosaics
part proved/painting
part proved/separators
part proved/shades
part proved/triangles

import ./seamless {
  Arm, Arms, Bitmap, Block, Cell, Corner, Dots, Glyph, Grid, Line, Mosaic, Rect, Separator, Shade,
  Triangle, change_cell, draw, paint, repaint,
}
import ./drawing/arcs { Rings, is_beyond, is_touched, is_within }
import ./drawing/braille
import ./drawing/lines { Side }
import ./drawing/mosaics { has_bit }
import ./drawing/painting { joint_pixel }
import ./drawing/scene { Origin, Scene }
import ./drawing/separators
import ./drawing/shades { pattern }
