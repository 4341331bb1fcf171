// The glyph for each character that the package draws. They come from these ranges:
// - Box Drawing and Block Elements, U+2500 to U+259F: all of them.
// - Geometric Shapes, U+25E2 to U+25E5: the four corner triangles.
// - Braille Patterns, U+2800 to U+28FF: all of them.
// - Private use, U+E0B0 to U+E0BF: Powerline's separators, triangles and slanted lines.
// - Symbols for Legacy Computing Supplement, from U+1CD00: all but two of the octants.
// - Symbols for Legacy Computing, from U+1FB00: the sextants, those two octants, and eleven blocks
//   and shades, which are the complements that Block Elements lacks.

import ./blocks { Block, Quadrants }
import ./glyph { Glyph }
import ./lines { Arm, Arms }
import ./mosaics { Mosaic, Octants, Sextants }
import ./separators { Separator }

// Most of a screen is text and borders, so those are settled first, and without a call.
pub inline fn glyph_of(character: Char) -> Glyph? {
  if character < '─' or '\u{28ff}' < character < '\u{e0b0}' { return none }
  if arms_of(character) is some(arms) { return :lines(arms) }
  if block_of(character) is some(block) { return :block(block) }
  pattern_or_shape_of(character)
}

// The patterns are braille, mosaics and shades. The shapes are whatever is curved or slanted.
table pattern_or_shape_of(character: Char) -> Glyph? {
  '\u{2800}'..='\u{28ff}'                => :braille(Int(character) - 0x2800)
  '░'                                    => :shade(:light)
  '▒'                                    => :shade(:medium)
  '\u{1fb90}'                            => :shade(:inverse_medium)
  '▓'                                    => :shade(:dark)
  '╭'                                    => :arc(:top_left, :light)
  '╮'                                    => :arc(:top_right, :light)
  '╰'                                    => :arc(:bottom_left, :light)
  '╯'                                    => :arc(:bottom_right, :light)
  '\u{2571}' or '\u{e0bb}' or '\u{e0bd}' => :diagonal(:rising)
  '\u{2572}' or '\u{e0b9}' or '\u{e0bf}' => :diagonal(:falling)
  '╳'                                    => :diagonal(:cross)
  '◢' or '\u{e0ba}'                      => :triangle(:lower_right)
  '◣' or '\u{e0b8}'                      => :triangle(:lower_left)
  '◤' or '\u{e0bc}'                      => :triangle(:upper_left)
  '◥' or '\u{e0be}'                      => :triangle(:upper_right)
  '\u{e0b0}'..='\u{e0b7}'                => :separator(try separator_of(character))
  else                                   => :mosaic(try mosaic_of(character))
}

table arms_of(character: Char) -> Arms? {
  '─'  => Arms { left: :light, right: :light }
  '━'  => Arms { left: :heavy, right: :heavy }
  '│'  => Arms { up: :light, down: :light }
  '┃'  => Arms { up: :heavy, down: :heavy }
  '┌'  => Arms { right: :light, down: :light }
  '┍'  => Arms { right: :heavy, down: :light }
  '┎'  => Arms { right: :light, down: :heavy }
  '┏'  => Arms { right: :heavy, down: :heavy }
  '┐'  => Arms { left: :light, down: :light }
  '┑'  => Arms { left: :heavy, down: :light }
  '┒'  => Arms { left: :light, down: :heavy }
  '┓'  => Arms { left: :heavy, down: :heavy }
  '└'  => Arms { right: :light, up: :light }
  '┕'  => Arms { right: :heavy, up: :light }
  '┖'  => Arms { right: :light, up: :heavy }
  '┗'  => Arms { right: :heavy, up: :heavy }
  '┘'  => Arms { left: :light, up: :light }
  '┙'  => Arms { left: :heavy, up: :light }
  '┚'  => Arms { left: :light, up: :heavy }
  '┛'  => Arms { left: :heavy, up: :heavy }
  '├'  => Arms { right: :light, up: :light, down: :light }
  '┝'  => Arms { right: :heavy, up: :light, down: :light }
  '┞'  => Arms { right: :light, up: :heavy, down: :light }
  '┟'  => Arms { right: :light, up: :light, down: :heavy }
  '┠'  => Arms { right: :light, up: :heavy, down: :heavy }
  '┡'  => Arms { right: :heavy, up: :heavy, down: :light }
  '┢'  => Arms { right: :heavy, up: :light, down: :heavy }
  '┣'  => Arms { right: :heavy, up: :heavy, down: :heavy }
  '┤'  => Arms { left: :light, up: :light, down: :light }
  '┥'  => Arms { left: :heavy, up: :light, down: :light }
  '┦'  => Arms { left: :light, up: :heavy, down: :light }
  '┧'  => Arms { left: :light, up: :light, down: :heavy }
  '┨'  => Arms { left: :light, up: :heavy, down: :heavy }
  '┩'  => Arms { left: :heavy, up: :heavy, down: :light }
  '┪'  => Arms { left: :heavy, up: :light, down: :heavy }
  '┫'  => Arms { left: :heavy, up: :heavy, down: :heavy }
  '┬'  => Arms { left: :light, right: :light, down: :light }
  '┭'  => Arms { left: :heavy, right: :light, down: :light }
  '┮'  => Arms { left: :light, right: :heavy, down: :light }
  '┯'  => Arms { left: :heavy, right: :heavy, down: :light }
  '┰'  => Arms { left: :light, right: :light, down: :heavy }
  '┱'  => Arms { left: :heavy, right: :light, down: :heavy }
  '┲'  => Arms { left: :light, right: :heavy, down: :heavy }
  '┳'  => Arms { left: :heavy, right: :heavy, down: :heavy }
  '┴'  => Arms { left: :light, right: :light, up: :light }
  '┵'  => Arms { left: :heavy, right: :light, up: :light }
  '┶'  => Arms { left: :light, right: :heavy, up: :light }
  '┷'  => Arms { left: :heavy, right: :heavy, up: :light }
  '┸'  => Arms { left: :light, right: :light, up: :heavy }
  '┹'  => Arms { left: :heavy, right: :light, up: :heavy }
  '┺'  => Arms { left: :light, right: :heavy, up: :heavy }
  '┻'  => Arms { left: :heavy, right: :heavy, up: :heavy }
  '┼'  => Arms { left: :light, right: :light, up: :light, down: :light }
  '┽'  => Arms { left: :heavy, right: :light, up: :light, down: :light }
  '┾'  => Arms { left: :light, right: :heavy, up: :light, down: :light }
  '┿'  => Arms { left: :heavy, right: :heavy, up: :light, down: :light }
  '╀'  => Arms { left: :light, right: :light, up: :heavy, down: :light }
  '╁'  => Arms { left: :light, right: :light, up: :light, down: :heavy }
  '╂'  => Arms { left: :light, right: :light, up: :heavy, down: :heavy }
  '╃'  => Arms { left: :heavy, right: :light, up: :heavy, down: :light }
  '╄'  => Arms { left: :light, right: :heavy, up: :heavy, down: :light }
  '╅'  => Arms { left: :heavy, right: :light, up: :light, down: :heavy }
  '╆'  => Arms { left: :light, right: :heavy, up: :light, down: :heavy }
  '╇'  => Arms { left: :heavy, right: :heavy, up: :heavy, down: :light }
  '╈'  => Arms { left: :heavy, right: :heavy, up: :light, down: :heavy }
  '╉'  => Arms { left: :heavy, right: :light, up: :heavy, down: :heavy }
  '╊'  => Arms { left: :light, right: :heavy, up: :heavy, down: :heavy }
  '╋'  => Arms { left: :heavy, right: :heavy, up: :heavy, down: :heavy }
  '═'  => Arms { left: :double, right: :double }
  '║'  => Arms { up: :double, down: :double }
  '╒'  => Arms { right: :double, down: :light }
  '╓'  => Arms { right: :light, down: :double }
  '╔'  => Arms { right: :double, down: :double }
  '╕'  => Arms { left: :double, down: :light }
  '╖'  => Arms { left: :light, down: :double }
  '╗'  => Arms { left: :double, down: :double }
  '╘'  => Arms { right: :double, up: :light }
  '╙'  => Arms { right: :light, up: :double }
  '╚'  => Arms { right: :double, up: :double }
  '╛'  => Arms { left: :double, up: :light }
  '╜'  => Arms { left: :light, up: :double }
  '╝'  => Arms { left: :double, up: :double }
  '╞'  => Arms { right: :double, up: :light, down: :light }
  '╟'  => Arms { right: :light, up: :double, down: :double }
  '╠'  => Arms { right: :double, up: :double, down: :double }
  '╡'  => Arms { left: :double, up: :light, down: :light }
  '╢'  => Arms { left: :light, up: :double, down: :double }
  '╣'  => Arms { left: :double, up: :double, down: :double }
  '╤'  => Arms { left: :double, right: :double, down: :light }
  '╥'  => Arms { left: :light, right: :light, down: :double }
  '╦'  => Arms { left: :double, right: :double, down: :double }
  '╧'  => Arms { left: :double, right: :double, up: :light }
  '╨'  => Arms { left: :light, right: :light, up: :double }
  '╩'  => Arms { left: :double, right: :double, up: :double }
  '╪'  => Arms { left: :double, right: :double, up: :light, down: :light }
  '╫'  => Arms { left: :light, right: :light, up: :double, down: :double }
  '╬'  => Arms { left: :double, right: :double, up: :double, down: :double }
  '╴'  => Arms { left: :light }
  '╵'  => Arms { up: :light }
  '╶'  => Arms { right: :light }
  '╷'  => Arms { down: :light }
  '╸'  => Arms { left: :heavy }
  '╹'  => Arms { up: :heavy }
  '╺'  => Arms { right: :heavy }
  '╻'  => Arms { down: :heavy }
  '╼'  => Arms { left: :light, right: :heavy }
  '╽'  => Arms { up: :light, down: :heavy }
  '╾'  => Arms { left: :heavy, right: :light }
  '╿'  => Arms { up: :heavy, down: :light }
  '┄'  => horizontal(:dashed(:light, 3))
  '┅'  => horizontal(:dashed(:heavy, 3))
  '┆'  => vertical(:dashed(:light, 3))
  '┇'  => vertical(:dashed(:heavy, 3))
  '┈'  => horizontal(:dashed(:light, 4))
  '┉'  => horizontal(:dashed(:heavy, 4))
  '┊'  => vertical(:dashed(:light, 4))
  '┋'  => vertical(:dashed(:heavy, 4))
  '╌'  => horizontal(:dashed(:light, 2))
  '╍'  => horizontal(:dashed(:heavy, 2))
  '╎'  => vertical(:dashed(:light, 2))
  '╏'  => vertical(:dashed(:heavy, 2))
  else => none
}

fn horizontal(arm: Arm) -> Arms { Arms { left: arm, right: arm } }
fn vertical(arm: Arm) -> Arms { Arms { up: arm, down: arm } }

table block_of(character: Char) -> Block? {
  '▁'         => :lower(1)
  '▂'         => :lower(2)
  '▃'         => :lower(3)
  '▄'         => :lower(4)
  '▅'         => :lower(5)
  '▆'         => :lower(6)
  '▇'         => :lower(7)
  '█'         => :lower(8)
  '▏'         => :left(1)
  '▎'         => :left(2)
  '▍'         => :left(3)
  '▌'         => :left(4)
  '▋'         => :left(5)
  '▊'         => :left(6)
  '▉'         => :left(7)
  '▔'         => :upper(1)
  '\u{1fb82}' => :upper(2)
  '\u{1fb83}' => :upper(3)
  '▀'         => :upper(4)
  '\u{1fb84}' => :upper(5)
  '\u{1fb85}' => :upper(6)
  '\u{1fb86}' => :upper(7)
  '▕'         => :right(1)
  '\u{1fb87}' => :right(2)
  '\u{1fb88}' => :right(3)
  '▐'         => :right(4)
  '\u{1fb89}' => :right(5)
  '\u{1fb8a}' => :right(6)
  '\u{1fb8b}' => :right(7)
  '▖'         => :quadrants(Quadrants { lower_left: true })
  '▗'         => :quadrants(Quadrants { lower_right: true })
  '▘'         => :quadrants(Quadrants { upper_left: true })
  '▙'         => :quadrants(Quadrants { upper_left: true, lower_left: true, lower_right: true })
  '▚'         => :quadrants(Quadrants { upper_left: true, lower_right: true })
  '▛'         => :quadrants(Quadrants { upper_left: true, upper_right: true, lower_left: true })
  '▜'         => :quadrants(Quadrants { upper_left: true, upper_right: true, lower_right: true })
  '▝'         => :quadrants(Quadrants { upper_right: true })
  '▞'         => :quadrants(Quadrants { upper_right: true, lower_left: true })
  '▟'         => :quadrants(Quadrants { upper_right: true, lower_left: true, lower_right: true })
  else        => none
}

table mosaic_of(character: Char) -> Mosaic? {
  '\u{1fb00}'..='\u{1fb3b}' => :sextants(listed_sextants[Int(character) - 0x1fb00])
  '\u{1cd00}'..='\u{1cde5}' => :octants(listed_octants[Int(character) - 0x1cd00])
  '\u{1cea8}'               => :octants(0b00_00_00_01)
  '\u{1ceab}'               => :octants(0b00_00_00_10)
  '\u{1cea3}'               => :octants(0b01_00_00_00)
  '\u{1cea0}'               => :octants(0b10_00_00_00)
  '\u{1fbe6}'               => :octants(0b00_01_01_00)
  '\u{1fbe7}'               => :octants(0b00_10_10_00)
  else                      => none
}

// Unicode lists the patterns in order of value, and skips those that have a character elsewhere.
const listed_sextants: List<Sextants> =
  List.filled_by(64, pattern => Sextants(pattern)).filter(pattern => not skips_sextants(pattern))

const listed_octants: List<Octants> =
  List.filled_by(256, pattern => Octants(pattern)).filter(pattern => not skips_octants(pattern))

// Empty, ▌, ▐ and █.
fn skips_sextants(pattern: Sextants) -> Bool { pattern is 0 | 0b01_01_01 | 0b10_10_10 | 0b11_11_11 }

fn skips_octants(pattern: Octants) -> Bool {
  match pattern {
    // ▂, ▆ and their complements.
    0b11_00_00_00 | 0b11_11_11_00 | 0b00_11_11_11 | 0b00_00_00_11 => true

    // The six that `mosaic_of` names one by one.
    0b00_00_00_01 | 0b00_00_00_10 | 0b01_00_00_00 | 0b10_00_00_00 => true
    0b00_01_01_00 | 0b00_10_10_00 => true

    // Whole quadrants, where the first row is like the second, and the third is like the fourth.
    else => (pattern & 0b00_11_00_11) == ((pattern >> 2) & 0b00_11_00_11)
  }
}

table separator_of(character: Char) -> Separator? {
  '\u{e0b0}' => Separator { shape: :arrow, points: :right }
  '\u{e0b1}' => Separator { shape: :arrow, points: :right, is_thin: true }
  '\u{e0b2}' => Separator { shape: :arrow, points: :left }
  '\u{e0b3}' => Separator { shape: :arrow, points: :left, is_thin: true }
  '\u{e0b4}' => Separator { shape: :cap, points: :right }
  '\u{e0b5}' => Separator { shape: :cap, points: :right, is_thin: true }
  '\u{e0b6}' => Separator { shape: :cap, points: :left }
  '\u{e0b7}' => Separator { shape: :cap, points: :left, is_thin: true }
  else       => none
}
