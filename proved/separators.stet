// How Powerline's separators meet their segments, and that they're symmetric.

part of proved

pub proof fn a_solid_separator_meets_its_segment(cell: Cell, separator: Separator, y: Int) {
  require not separator.is_thin, 0 <= y < cell.height

  spec beside_segment = if separator.points is :right { 0 } else { cell.width - 1 }
  claim draw(cell, :separator(separator)).at(beside_segment, y) == 255
}

pub proof fn separators_are_symmetric(cell: Cell, right: Separator, x: Int, y: Int) {
  require right.points is :right, 0 <= x < cell.width, 0 <= y < cell.height

  spec left = Separator { ..right, points: :left }
  claim draw(cell, :separator(left)).at(cell.width - 1 - x, y)
    == draw(cell, :separator(right)).at(x, y)
  claim draw(cell, :separator(right)).at(x, cell.height - 1 - y)
    == draw(cell, :separator(right)).at(x, y)

  prove separators.coverage(cell, right, x, cell.height - 1 - y)
    == separators.coverage(cell, right, x, y)
}
