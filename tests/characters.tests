import seamless { Arm, Arms, Block, Cell, Glyph, Quadrants, draw, glyph_of }
import ./pictures { fill_exactly_once }

// Each line has a code point and its name in the Unicode Character Database.
const names: [u8] = embed "unicode_names.txt"

fn named_characters() -> List<(Char, Text)> {
  names.utf8_lossy().lines().map(line => {
    (code, name) = line.cut(';')
    number = Int.parse_radix(code, 16) else panic("bad code in {line}")
    (
      Char.of(u32(number)) else panic("bad code in {line}"),
      copy (name else panic("no name in {line}")),
    )
  })
}

fn arms_named(name: Str) -> Arms {
  var arms = Arms {}, arm = Arm.absent

  // A part with no weight of its own, as in "LIGHT UP AND LEFT", has the one before it.
  for part in name.split_text(" AND ") {
    if part.contains("DOUBLE") { arm = :double }
    if part.contains("LIGHT") or part.contains("SINGLE") { arm = :light }
    if part.contains("HEAVY") { arm = :heavy }
    for i, word in ["DOUBLE DASH", "TRIPLE DASH", "QUADRUPLE DASH"] {
      if part.contains(word) and arm.line() is some(line) { arm = :dashed(line, i + 2) }
    }

    words = part.words().list()
    if words.has("LEFT") or words.has("HORIZONTAL") { arms.left = arm }
    if words.has("RIGHT") or words.has("HORIZONTAL") { arms.right = arm }
    if words.has("UP") or words.has("VERTICAL") { arms.up = arm }
    if words.has("DOWN") or words.has("VERTICAL") { arms.down = arm }
  }

  arms
}

fn block_named(name: Str) -> Block {
  if name == "FULL BLOCK" { return :lower(8) }
  if name.starts_with("QUADRANT") {
    return :quadrants(Quadrants {
      upper_left: name.contains("UPPER LEFT"),
      upper_right: name.contains("UPPER RIGHT"),
      lower_left: name.contains("LOWER LEFT"),
      lower_right: name.contains("LOWER RIGHT"),
    })
  }

  fractions = [
    "ONE EIGHTH", "ONE QUARTER", "THREE EIGHTHS", "HALF", "FIVE EIGHTHS", "THREE QUARTERS",
    "SEVEN EIGHTHS",
  ]
  eighths =
    1 + (fractions.find_where(words => name.contains(words)) else panic("no size in {name}"))
  match name.cut(' ').0 {
    "UPPER" => :upper(eighths)
    "LOWER" => :lower(eighths)
    "LEFT" => :left(eighths)
    "RIGHT" => :right(eighths)
    else => panic("no side in {name}")
  }
}

// The pattern of a name that ends in the numbers of its parts or dots, such as "BLOCK SEXTANT-145".
fn pattern_named(name: Str) -> Int {
  (name.cut('-').1 else panic("no parts in {name}")).bytes.sum(digit => 2.pow(Int(digit - '1')))
}

fn glyph_named(name: Str) -> Glyph {
  if name.starts_with("BLOCK SEXTANT") { return :mosaic(:sextants(pattern_named(name))) }
  if name.starts_with("BRAILLE PATTERN DOTS") { return :braille(pattern_named(name)) }
  match name.trim_prefix("BOX DRAWINGS ") {
    "LIGHT ARC DOWN AND RIGHT" => :arc(:top_left, :light)
    "LIGHT ARC DOWN AND LEFT" => :arc(:top_right, :light)
    "LIGHT ARC UP AND RIGHT" => :arc(:bottom_left, :light)
    "LIGHT ARC UP AND LEFT" => :arc(:bottom_right, :light)
    "LIGHT DIAGONAL UPPER RIGHT TO LOWER LEFT" => :diagonal(:rising)
    "LIGHT DIAGONAL UPPER LEFT TO LOWER RIGHT" => :diagonal(:falling)
    "LIGHT DIAGONAL CROSS" => :diagonal(:cross)
    "LIGHT SHADE" => :shade(:light)
    "MEDIUM SHADE" => :shade(:medium)
    "INVERSE MEDIUM SHADE" => :shade(:inverse_medium)
    "DARK SHADE" => :shade(:dark)
    "BRAILLE PATTERN BLANK" => :braille(0)
    "BLACK LOWER RIGHT TRIANGLE" => :triangle(:lower_right)
    "BLACK LOWER LEFT TRIANGLE" => :triangle(:lower_left)
    "BLACK UPPER LEFT TRIANGLE" => :triangle(:upper_left)
    "BLACK UPPER RIGHT TRIANGLE" => :triangle(:upper_right)
    else => if name.starts_with("BOX") {
      :lines(arms_named(name))
    } else {
      :block(block_named(name))
    }
  }
}

test "each character is what its Unicode name says" {
  for (character, name) in named_characters() {
    expect (name, glyph_of(character)) == (name, some(glyph_named(name)))
  }
}

test "Powerline's triangles and slanted lines are Unicode's" {
  expect "\u{e0b9}\u{e0bf}\u{e0bb}\u{e0bd}".chars.map(glyph_of)
    == "\u{2572}\u{2572}\u{2571}\u{2571}".chars.map(glyph_of)
  expect "\u{e0ba}\u{e0b8}\u{e0bc}\u{e0be}".chars.map(glyph_of) == "◢◣◤◥".chars.map(glyph_of)
}

test "every other character is left to the font" {
  var count = 0
  for code in 0..=0x10ffff {
    if Char.of(u32(code)) is some(character) and glyph_of(character) is not none { count += 1 }
  }

  // The names are from Unicode 14, which has no octants. Powerline's characters are for private
  // use.
  (named, octants, powerline) = (171 + 60 + 256 + 4, 230 + 6, 16)
  expect count == named + octants + powerline and named_characters().size == named
  expect glyph_of(each('\u{e0af}', '\u{e0c0}', '\u{1fb3c}', '\u{1cde6}', '■')) is none
}

test "complementary characters fill a cell exactly once" {
  pair = each(
    "▀▄",
    "▌▐",
    "▔▇",
    "▉▕",
    "▘▟",
    "▝▙",
    "▖▜",
    "▗▛",
    "▚▞",
    "░▓",
    "▒\u{1fb90}",
    "▁\u{1fb86}",
    "▂\u{1fb85}",
    "▃\u{1fb84}",
    "▅\u{1fb83}",
    "▆\u{1fb82}",
    "▏\u{1fb8b}",
    "▎\u{1fb8a}",
    "▍\u{1fb89}",
    "▋\u{1fb88}",
    "▊\u{1fb87}",
    "\u{1fb17}\u{1fb24}",
    "\u{1cd89}\u{1cd57}",
  ).char_list()

  (a, b) = (try glyph_of(pair[0]), try glyph_of(pair[1]))
  for width in 1..=12 {
    for height in 1..=12 {
      expect fill_exactly_once(draw(Cell(width, height), a), draw(Cell(width, height), b))
    }
  }
}
