import seamless { Glyph, Grid, glyph_of }
import unicode
import ./inputs { every_glyph }

// Shows each cell as the character of `known` that has its glyph, or as a dot.
fn cells_of(text: Str) -> List<Text> {
  known = "│┌┐".char_list()
  grid = Grid.of_text(text)
  List.filled_by(grid.rows, row => {
    List
      .filled_by(grid.columns, column => {
        "{known.first_where(c => glyph_of(c) == grid.get(column, row)) else '.'}"
      })
      .join("")
  })
}

test cells_of {
  ""                     => []
  "\n"                   => [""]
  "┌┐\n│\n"              => ["┌┐", "│."]
  "┌┐\r\n\r\n │"         => ["┌┐", "..", ".│"]
  "│ab│"                 => ["│..│"]
  "│日本│"               => ["│....│"]
  "│e\u{301}│"           => ["│.│"]
  "│\u{301}│"            => ["││"]
  "│\u{1f44d}\u{1f3fd}│" => ["│..│"]
  "│\t│\t"               => ["│.......│......."]
}

test "text fills a grid as large as a 4K screen's" {
  grid = Grid.of_text(("─".repeat(384) + "\n").repeat(108))
  expect (grid.columns, grid.rows) == (384, 108)
  expect grid.get(383, 107) == glyph_of('─')
}

test "a color code takes up cells" { expect cells_of("│\u{1b}[31m│") == ["│....│"] }

test "a backspace or a lone carriage return does nothing" {
  expect cells_of(each("│ab\u{8}│", "│ab\r│")) == ["│..│"]
}

test "an emoji of several code points takes two cells" {
  emoji = each(
    "\u{26a0}\u{fe0f}",  // A warning sign, shown as an emoji.
    "\u{1f44d}\u{1f3fd}",  // A thumb with a skin tone.
    "\u{1f1eb}\u{1f1f7}",  // France's flag.
    "\u{1f468}\u{200d}\u{1f469}\u{200d}\u{1f467}",  // A family.
    "1\u{fe0f}\u{20e3}",  // A keycap.
    "\u{1f3f4}\u{e0067}\u{e0062}\u{e0077}\u{e006c}\u{e0073}\u{e007f}",  // Wales's flag.
  )

  expect cells_of("│{emoji}│") == ["│..│"]
  expect cells_of("│{emoji}{emoji}a│") == ["│.....│"]
}

test "a narrow symbol that isn't marked as an emoji takes one cell" {
  expect cells_of(each("│\u{26a0}│", "│\u{26a0}\u{fe0e}│", "│1\u{20e3}│")) == ["│.│"]
}

fn characters_with(property: Str) -> List<Char> {
  ranges = unicode.property_ranges(property) else panic("{property} isn't a property")
  var characters = List<Char>()
  for i in 0..ranges.size by 2 {
    for code in ranges[i]..=ranges[i + 1] {
      characters.push(Char.of(u32(code)) else panic("{code} isn't a character"))
    }
  }

  characters
}

test "every emoji takes two cells with U+FE0F, a skin tone or another joined to it" {
  (property, rest) = each(
    ("Extended_Pictographic", "\u{200d}\u{2640}\u{fe0f}"),
    ("Emoji_Modifier_Base", "\u{1f3fd}"),
    ("Emoji", "\u{fe0f}"),
  )

  // A flag's letters are only ever used in pairs.
  for first in characters_with(property).filter(c => c is not '\u{1f1e6}'..='\u{1f1ff}') {
    expect (first, cells_of("│{first}{rest}│")) == (first, ["│..│"])
  }
}

// Unicode joins each of these to the character after it: Arabic's end of a verse, and Malayalam's
// dot reph.
test "a border isn't swallowed by the character before it" {
  expect cells_of("│\u{6dd}│") == ["││"]
  expect cells_of("│\u{d4e}│") == ["│.│"]
}

// And each of these to the one before it: a Hindi vowel, a Thai one, a halfwidth Japanese voicing
// mark and a skin tone.
test "the character after a border keeps its width" {
  expect cells_of(each("│\u{93e}│", "│\u{e33}│", "│\u{ff9e}│")) == ["│.│"]
  expect cells_of("│\u{1f3fd}│") == ["│..│"]
}

test "any character between two borders leaves both, as far apart as it's wide" {
  set_time_limit(120s)
  border = glyph_of('│')
  for code in 0..=0x10ffff {
    character = Char.of(u32(code)) else continue
    if character is '\t' | '\n' { continue }
    grid = Grid.of_text("│{character}│")
    last = 1 + unicode.char_width(character)
    expect (code, grid.columns) == (code, last + 1)
    expect (code, grid.get(0, 0), grid.get(last, 0)) == (code, border, border)
  }
}

// A character for each of the ways in which Unicode joins one to its neighbors.
table TextPart | character: Char {
  letter       | 'a'
  space        | ' '
  control      | '\u{7}'
  wide         | '日'
  prefix       | '\u{6dd}'
  dot_reph     | '\u{d4e}'
  accent       | '\u{301}'
  consonant    | '\u{915}'
  virama       | '\u{94d}'
  vowel        | '\u{93e}'
  first_jamo   | '\u{1112}'
  middle_jamo  | '\u{1161}'
  flag_letter  | '\u{1f1eb}'
  heart        | '\u{2764}'
  as_emoji     | '\u{fe0f}'
  emoji        | '\u{1f469}'
  skin_tone    | '\u{1f3fd}'
  joiner       | '\u{200d}'
}

// Programs that print tables measure each entry by itself, and pad it to the next border or tab.
test "a table's borders line up, whatever text is between them" (
  entries: List<(List<TextPart>, Bool)>,
) {
  var line = "│", expected = "│"
  for (parts, ends_in_tab) in entries {
    text = parts.map(part => "{part.character}").join("")
    line.add(text + if ends_in_tab { "\t│" } else { "│" })
    expected.add(".".repeat(unicode.display_width(text)))
    if ends_in_tab { expected.add(".".repeat(8 - expected.char_count() % 8)) }
    expected.add("│")
  }

  expect cells_of(line) == [expected]
}

type Column = Int where 0 <= it < 3
type Row = Int where 0 <= it < 2

test "a cell keeps the last glyph that was put in it" (steps: List<(Column, Row, Glyph?)>) {
  var grid = Grid(3, 2), model = Map<(Int, Int), Glyph?>()
  for (column, row, glyph) in steps {
    grid.set(column, row, glyph)
    model[(column, row)] = glyph
  }

  for row in 0..2 {
    for column in 0..3 {
      expect grid.get(column, row) == (model.get((column, row)) else none)
    }
  }
}

test "a grid tells every glyph apart, both when it's new and when it has been seen" {
  glyphs = every_glyph()
  var grid = Grid(glyphs.size, 2)
  for row in 0..2 {
    for column, glyph in glyphs { grid.set(column, row, glyph) }
  }

  for column, glyph in glyphs {
    expect grid.get(column, 0) == glyph and grid.get(column, 1) == glyph
  }
}
