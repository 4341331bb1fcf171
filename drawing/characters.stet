// The glyph for each character of Unicode's Box Drawing and Block Elements. The eleven characters
// from Symbols for Legacy Computing are the complements that Block Elements lacks.

import ./blocks { Block, Quadrants }
import ./glyph { Glyph }
import ./lines { Arm, Arms }

pub fn glyph_of(character: Char) -> Glyph? {
  if character < '─' { return none }
  if arms_of(character) is some(arms) { return :lines(arms) }
  if block_of(character) is some(block) { return :block(block) }
  other_glyph_of(character)
}

table arms_of(character: Char) -> Arms? {
  '─'  => Arms { left: :light, right: :light }
  '━'  => Arms { left: :heavy, right: :heavy }
  '│'  => Arms { up: :light, down: :light }
  '┃'  => Arms { up: :heavy, down: :heavy }
  '┌'  => Arms { right: :light, down: :light }
  '┍'  => Arms { right: :heavy, down: :light }
  '┎'  => Arms { right: :light, down: :heavy }
  '┏'  => Arms { right: :heavy, down: :heavy }
  '┐'  => Arms { left: :light, down: :light }
  '┑'  => Arms { left: :heavy, down: :light }
  '┒'  => Arms { left: :light, down: :heavy }
  '┓'  => Arms { left: :heavy, down: :heavy }
  '└'  => Arms { right: :light, up: :light }
  '┕'  => Arms { right: :heavy, up: :light }
  '┖'  => Arms { right: :light, up: :heavy }
  '┗'  => Arms { right: :heavy, up: :heavy }
  '┘'  => Arms { left: :light, up: :light }
  '┙'  => Arms { left: :heavy, up: :light }
  '┚'  => Arms { left: :light, up: :heavy }
  '┛'  => Arms { left: :heavy, up: :heavy }
  '├'  => Arms { right: :light, up: :light, down: :light }
  '┝'  => Arms { right: :heavy, up: :light, down: :light }
  '┞'  => Arms { right: :light, up: :heavy, down: :light }
  '┟'  => Arms { right: :light, up: :light, down: :heavy }
  '┠'  => Arms { right: :light, up: :heavy, down: :heavy }
  '┡'  => Arms { right: :heavy, up: :heavy, down: :light }
  '┢'  => Arms { right: :heavy, up: :light, down: :heavy }
  '┣'  => Arms { right: :heavy, up: :heavy, down: :heavy }
  '┤'  => Arms { left: :light, up: :light, down: :light }
  '┥'  => Arms { left: :heavy, up: :light, down: :light }
  '┦'  => Arms { left: :light, up: :heavy, down: :light }
  '┧'  => Arms { left: :light, up: :light, down: :heavy }
  '┨'  => Arms { left: :light, up: :heavy, down: :heavy }
  '┩'  => Arms { left: :heavy, up: :heavy, down: :light }
  '┪'  => Arms { left: :heavy, up: :light, down: :heavy }
  '┫'  => Arms { left: :heavy, up: :heavy, down: :heavy }
  '┬'  => Arms { left: :light, right: :light, down: :light }
  '┭'  => Arms { left: :heavy, right: :light, down: :light }
  '┮'  => Arms { left: :light, right: :heavy, down: :light }
  '┯'  => Arms { left: :heavy, right: :heavy, down: :light }
  '┰'  => Arms { left: :light, right: :light, down: :heavy }
  '┱'  => Arms { left: :heavy, right: :light, down: :heavy }
  '┲'  => Arms { left: :light, right: :heavy, down: :heavy }
  '┳'  => Arms { left: :heavy, right: :heavy, down: :heavy }
  '┴'  => Arms { left: :light, right: :light, up: :light }
  '┵'  => Arms { left: :heavy, right: :light, up: :light }
  '┶'  => Arms { left: :light, right: :heavy, up: :light }
  '┷'  => Arms { left: :heavy, right: :heavy, up: :light }
  '┸'  => Arms { left: :light, right: :light, up: :heavy }
  '┹'  => Arms { left: :heavy, right: :light, up: :heavy }
  '┺'  => Arms { left: :light, right: :heavy, up: :heavy }
  '┻'  => Arms { left: :heavy, right: :heavy, up: :heavy }
  '┼'  => Arms { left: :light, right: :light, up: :light, down: :light }
  '┽'  => Arms { left: :heavy, right: :light, up: :light, down: :light }
  '┾'  => Arms { left: :light, right: :heavy, up: :light, down: :light }
  '┿'  => Arms { left: :heavy, right: :heavy, up: :light, down: :light }
  '╀'  => Arms { left: :light, right: :light, up: :heavy, down: :light }
  '╁'  => Arms { left: :light, right: :light, up: :light, down: :heavy }
  '╂'  => Arms { left: :light, right: :light, up: :heavy, down: :heavy }
  '╃'  => Arms { left: :heavy, right: :light, up: :heavy, down: :light }
  '╄'  => Arms { left: :light, right: :heavy, up: :heavy, down: :light }
  '╅'  => Arms { left: :heavy, right: :light, up: :light, down: :heavy }
  '╆'  => Arms { left: :light, right: :heavy, up: :light, down: :heavy }
  '╇'  => Arms { left: :heavy, right: :heavy, up: :heavy, down: :light }
  '╈'  => Arms { left: :heavy, right: :heavy, up: :light, down: :heavy }
  '╉'  => Arms { left: :heavy, right: :light, up: :heavy, down: :heavy }
  '╊'  => Arms { left: :light, right: :heavy, up: :heavy, down: :heavy }
  '╋'  => Arms { left: :heavy, right: :heavy, up: :heavy, down: :heavy }
  '═'  => Arms { left: :double, right: :double }
  '║'  => Arms { up: :double, down: :double }
  '╒'  => Arms { right: :double, down: :light }
  '╓'  => Arms { right: :light, down: :double }
  '╔'  => Arms { right: :double, down: :double }
  '╕'  => Arms { left: :double, down: :light }
  '╖'  => Arms { left: :light, down: :double }
  '╗'  => Arms { left: :double, down: :double }
  '╘'  => Arms { right: :double, up: :light }
  '╙'  => Arms { right: :light, up: :double }
  '╚'  => Arms { right: :double, up: :double }
  '╛'  => Arms { left: :double, up: :light }
  '╜'  => Arms { left: :light, up: :double }
  '╝'  => Arms { left: :double, up: :double }
  '╞'  => Arms { right: :double, up: :light, down: :light }
  '╟'  => Arms { right: :light, up: :double, down: :double }
  '╠'  => Arms { right: :double, up: :double, down: :double }
  '╡'  => Arms { left: :double, up: :light, down: :light }
  '╢'  => Arms { left: :light, up: :double, down: :double }
  '╣'  => Arms { left: :double, up: :double, down: :double }
  '╤'  => Arms { left: :double, right: :double, down: :light }
  '╥'  => Arms { left: :light, right: :light, down: :double }
  '╦'  => Arms { left: :double, right: :double, down: :double }
  '╧'  => Arms { left: :double, right: :double, up: :light }
  '╨'  => Arms { left: :light, right: :light, up: :double }
  '╩'  => Arms { left: :double, right: :double, up: :double }
  '╪'  => Arms { left: :double, right: :double, up: :light, down: :light }
  '╫'  => Arms { left: :light, right: :light, up: :double, down: :double }
  '╬'  => Arms { left: :double, right: :double, up: :double, down: :double }
  '╴'  => Arms { left: :light }
  '╵'  => Arms { up: :light }
  '╶'  => Arms { right: :light }
  '╷'  => Arms { down: :light }
  '╸'  => Arms { left: :heavy }
  '╹'  => Arms { up: :heavy }
  '╺'  => Arms { right: :heavy }
  '╻'  => Arms { down: :heavy }
  '╼'  => Arms { left: :light, right: :heavy }
  '╽'  => Arms { up: :light, down: :heavy }
  '╾'  => Arms { left: :heavy, right: :light }
  '╿'  => Arms { up: :heavy, down: :light }
  '┄'  => horizontal(:dashed(:light, 3))
  '┅'  => horizontal(:dashed(:heavy, 3))
  '┆'  => vertical(:dashed(:light, 3))
  '┇'  => vertical(:dashed(:heavy, 3))
  '┈'  => horizontal(:dashed(:light, 4))
  '┉'  => horizontal(:dashed(:heavy, 4))
  '┊'  => vertical(:dashed(:light, 4))
  '┋'  => vertical(:dashed(:heavy, 4))
  '╌'  => horizontal(:dashed(:light, 2))
  '╍'  => horizontal(:dashed(:heavy, 2))
  '╎'  => vertical(:dashed(:light, 2))
  '╏'  => vertical(:dashed(:heavy, 2))
  else => none
}

fn horizontal(arm: Arm) -> Arms { Arms { left: arm, right: arm } }
fn vertical(arm: Arm) -> Arms { Arms { up: arm, down: arm } }

table block_of(character: Char) -> Block? {
  '▁'         => :lower(1)
  '▂'         => :lower(2)
  '▃'         => :lower(3)
  '▄'         => :lower(4)
  '▅'         => :lower(5)
  '▆'         => :lower(6)
  '▇'         => :lower(7)
  '█'         => :lower(8)
  '▏'         => :left(1)
  '▎'         => :left(2)
  '▍'         => :left(3)
  '▌'         => :left(4)
  '▋'         => :left(5)
  '▊'         => :left(6)
  '▉'         => :left(7)
  '▔'         => :upper(1)
  '\u{1fb82}' => :upper(2)
  '\u{1fb83}' => :upper(3)
  '▀'         => :upper(4)
  '\u{1fb84}' => :upper(5)
  '\u{1fb85}' => :upper(6)
  '\u{1fb86}' => :upper(7)
  '▕'         => :right(1)
  '\u{1fb87}' => :right(2)
  '\u{1fb88}' => :right(3)
  '▐'         => :right(4)
  '\u{1fb89}' => :right(5)
  '\u{1fb8a}' => :right(6)
  '\u{1fb8b}' => :right(7)
  '▖'         => :quadrants(Quadrants { lower_left: true })
  '▗'         => :quadrants(Quadrants { lower_right: true })
  '▘'         => :quadrants(Quadrants { upper_left: true })
  '▙'         => :quadrants(Quadrants { upper_left: true, lower_left: true, lower_right: true })
  '▚'         => :quadrants(Quadrants { upper_left: true, lower_right: true })
  '▛'         => :quadrants(Quadrants { upper_left: true, upper_right: true, lower_left: true })
  '▜'         => :quadrants(Quadrants { upper_left: true, upper_right: true, lower_right: true })
  '▝'         => :quadrants(Quadrants { upper_right: true })
  '▞'         => :quadrants(Quadrants { upper_right: true, lower_left: true })
  '▟'         => :quadrants(Quadrants { upper_right: true, lower_left: true, lower_right: true })
  else        => none
}

table other_glyph_of(character: Char) -> Glyph? {
  '╭'         => :arc(:top_left, :light)
  '╮'         => :arc(:top_right, :light)
  '╰'         => :arc(:bottom_left, :light)
  '╯'         => :arc(:bottom_right, :light)
  '\u{2571}'  => :diagonal(:rising)
  '\u{2572}'  => :diagonal(:falling)
  '╳'         => :diagonal(:cross)
  '░'         => :shade(:light)
  '▒'         => :shade(:medium)
  '\u{1fb90}' => :shade(:inverse_medium)
  '▓'         => :shade(:dark)
  else        => none
}
