# seamless

Draws a terminal's box borders, blocks, shades, arcs and diagonals for any cell size, so that neighboring characters connect without gaps.
