// The cells, glyphs and grids that tests are run on.

import seamless {
  Arm, Arms, Cell, Corner, Diagonal, Glyph, Grid, Line, Mosaic, Quadrants, Separator,
  SeparatorShape, Shade, Triangle,
}

// Generated sizes are kept small, since a test looks at every pixel. Strokes can be too thick to
// fit.
pub type Length = Int where 1 <= it <= 40
pub type Stroke = Int where 1 <= it <= 12
pub data Sizes { width: Length, height: Length, stroke: Stroke? }

pub fn Sizes.cell(self) -> Cell {
  if @stroke is some(stroke) { Cell(@width, @height, stroke) } else { Cell(@width, @height) }
}

// Cells that `Sizes` doesn't reach, with thick lines or far from square.
pub fn large_cells() -> List<Cell> {
  [
    Cell(150, 170),
    Cell(120, 120, 100),
    Cell(2000, 5),
    Cell(5, 2000),
    Cell(700, 12, 10),
    Cell(12, 700, 10),
  ]
}

// Every glyph that there is, most of which Unicode has no character for.
pub fn every_glyph() -> List<Glyph> {
  var arms: List<Arm> = [:absent, :light, :heavy, :double], glyphs = List<Glyph>()
  for line in Line.all {
    for count in 2..=4 { arms.push(:dashed(line, count)) }
    for corner in Corner.all { glyphs.push(:arc(corner, line)) }
  }

  for left in arms {
    for right in arms {
      for up in arms {
        for down in arms { glyphs.push(:lines(Arms { left, right, up, down })) }
      }
    }
  }

  for n in 0..=8 {
    glyphs.extend([:block(:upper(n)), :block(:lower(n)), :block(:left(n)), :block(:right(n))])
  }

  for bits in 0..16 {
    glyphs.push(:block(:quadrants(Quadrants {
      upper_left: (bits & 1) != 0,
      upper_right: (bits & 2) != 0,
      lower_left: (bits & 4) != 0,
      lower_right: (bits & 8) != 0,
    })))
  }

  for diagonal in Diagonal.all { glyphs.push(:diagonal(diagonal)) }
  for shade in Shade.all { glyphs.push(:shade(shade)) }
  for mosaic in every_mosaic() { glyphs.push(:mosaic(mosaic)) }
  for dots in 0..256 { glyphs.push(:braille(dots)) }
  for triangle in Triangle.all { glyphs.push(:triangle(triangle)) }
  for shape in SeparatorShape.all {
    for is_thin in [false, true] {
      glyphs.push(:separator(Separator { shape, points: :left, is_thin }))
      glyphs.push(:separator(Separator { shape, points: :right, is_thin }))
    }
  }

  glyphs
}

pub fn every_mosaic() -> List<Mosaic> {
  List.filled_by(64, pattern => Mosaic.sextants(pattern))
    + List.filled_by(256, pattern => Mosaic.octants(pattern))
}

// A grid that's filled row by row with these glyphs, over and over. With no glyphs, it's empty.
pub fn filled(columns: Size, rows: Size, glyphs: [Glyph?]) -> Grid {
  var grid = Grid(columns, rows)
  if glyphs.is_empty() { return grid }
  for i in 0..columns * rows { grid.set(i % columns, i / columns, glyphs[i % glyphs.size]) }
  grid
}
