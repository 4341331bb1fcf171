// A screen's worth of glyphs.

import unicode
import ./characters { glyph_of }
import ./glyph { Glyph }

const tab_stop = 8

// A cell holds the number of an entry in `palette`, so that painting needs no hashing. The first
// entry is none, for an empty cell. `numbers` finds the others.
pub type Grid {
  pub readonly columns: Size,
  pub readonly rows: Size,
  internal readonly cells: List<u32>,
  internal readonly palette: List<Glyph?>,
  numbers: Map<Glyph, u32>,
} where cells.size == columns * rows
  claim @palette.size >= 1 and @palette[0] is none
  claim every number in @cells { number < @palette.size }
  claim every glyph, number in @numbers {
    number < @palette.size and @palette[number] == some(glyph)
  }

// Returns a grid of empty cells.
pub fn Grid.new(columns: Size, rows: Size) -> Grid {
  claim result.columns == columns and result.rows == rows
  claim every row in 0..rows {
    every column in 0..columns { result.get(column, row) is none }
  }

  Grid {
    columns,
    rows,
    cells: List.filled(columns * rows, u32(0)),
    palette: [none],
    numbers: Map(),
  }
}

// Lays out lines of text as a terminal would, in a grid that's as wide as the longest. Characters
// that a font should draw leave their cells empty. It doesn't interpret escape sequences.
//
// An emoji of several code points takes two cells. A terminal that measures text another way should
// `set` the cells by its own columns.
pub fn Grid.of_text(text: Str) -> Grid {
  lines = text.lines()
  var columns: Size = 0
  for line in lines {
    columns = max(columns, lay_out(line, (_, _) => {}))
  }

  var grid = Grid.new(columns, lines.size)
  for row, line in lines {
    _ = lay_out(line, (column, glyph) => grid.set(column, row, glyph))
  }

  grid
}

// Calls place with each glyph and its column, and returns the line's width.
//
// A glyph has a cell to itself, even where Unicode would join it to a neighbor in one grapheme. So
// the line is cut at glyphs and tabs, and the text between them is measured by itself.
fn lay_out(line: Str, place: fn(Size, Glyph)) -> Size {
  var column: Size = 0, text_start: Size = 0
  for (at, character) in unicode.char_indices(line) {
    found = glyph_of(character)
    if found is none and character != '\t' { continue }
    column += unicode.display_width(line[text_start..at])
    text_start = at + character.utf8_size()
    if found is some(glyph) {
      place(column, glyph)
      column += 1
    } else {
      column += tab_stop - column % tab_stop
    }
  }

  column + unicode.display_width(line[text_start..])
}

pub fn Grid.get(self, column: Int, row: Int) -> Glyph? {
  require 0 <= column < @columns, 0 <= row < @rows

  claim never panics

  @palette[@cells[row * @columns + column]]
}

// Puts a glyph in a cell, or empties it.
pub fn Grid.set(edit self, column: Int, row: Int, glyph: Glyph?) {
  require 0 <= column < @columns, 0 <= row < @rows

  claim @columns == old @columns and @rows == old @rows
  claim every y in 0..@rows {
    every x in 0..@columns {
      @get(x, y) == if x == column and y == row { glyph } else { (old self).get(x, y) }
    }
  }

  number = if glyph is some(shown) { @number_of(shown) } else { 0 }
  @cells[row * @columns + column] = number
}

// The palette only grows, but there are fewer than 30,000 different glyphs.
fn Grid.number_of(edit self, glyph: Glyph) -> u32 {
  if @numbers.get(glyph) is some(number) { return number }
  added = u32(@palette.size)
  @palette.push(glyph)
  @numbers[glyph] = added
  added
}
