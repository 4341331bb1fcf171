// Helpers that make bitmaps, and that show or read their pixels.

import seamless { Bitmap, Cell, Rect, Span }

pub fn draw_character(cell: Cell, character: Char) -> Bitmap {
  seamless.draw(cell, seamless.glyph_of(character) else panic("{character} has no glyph"))
}

// A rectangle, from its first and last column, and its first and last row.
pub fn rect(left: Size, right: Size, top: Size, bottom: Size) -> Rect {
  Rect { x: Span { start: left, end: right + 1 }, y: Span { start: top, end: bottom + 1 } }
}

// A cell that's solid in these areas and blank elsewhere.
pub fn solid_in(cell: Cell, areas: [Rect]) -> Bitmap {
  pixels = List.filled_by(cell.width * cell.height, i => {
    (x, y) = (i % cell.width, i / cell.width)
    is_inside = areas.any(area => area.x.start <= x < area.x.end and area.y.start <= y < area.y.end)
    if is_inside { u8(255) } else { 0 }
  })

  Bitmap { width: cell.width, height: cell.height, pixels }
}

pub fn row_of(bitmap: Bitmap, y: Int) -> List<u8> {
  List.filled_by(bitmap.width, x => bitmap.at(x, y))
}

pub fn column_of(bitmap: Bitmap, x: Int) -> List<u8> {
  List.filled_by(bitmap.height, y => bitmap.at(x, y))
}

// Sketches the bitmaps in a row, with a space between each two.
pub fn side_by_side(bitmaps: [Bitmap]) -> Text {
  sketches = bitmaps.map(bitmap => bitmap.sketch())
  rows = List.filled_by(bitmaps[0].height, y => sketches.map(sketch => sketch.lines()[y]).join(" "))
  rows.join("\n")
}

// Counts the separate regions of pixels that pass a test. Touching at a corner doesn't join two.
pub fn count_regions(bitmap: Bitmap, belongs: fn(u8) -> Bool) -> Int {
  var is_left = bitmap.pixels.map(coverage => belongs(coverage)), count = 0
  while is_left.find(true) is some(first) {
    count += 1
    var stack: List<(Int, Int)> = [(first % bitmap.width, first / bitmap.width)]
    while stack.pop() is some((x, y)) {
      if 0 <= x < bitmap.width and 0 <= y < bitmap.height and is_left[y * bitmap.width + x] {
        is_left[y * bitmap.width + x] = false
        stack.extend([(x - 1, y), (x + 1, y), (x, y - 1), (x, y + 1)])
      }
    }
  }

  count
}

// Whether each pixel is solid in one of the bitmaps and blank in the other.
pub fn fill_exactly_once(a: Bitmap, b: Bitmap) -> Bool {
  a.pixels.size.all_below(i => (a.pixels[i], b.pixels[i]) is (255, 0) | (0, 255))
}
