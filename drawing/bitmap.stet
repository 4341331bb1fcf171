// Coverage bitmaps, and the rectangles that most glyphs are made of.

// The coverage of a pixel that has no ink, and of one that's all ink.
pub const blank: u8 = 0
pub const solid: u8 = 255

// The pixels from start up to, but not including, end. It's empty unless start is less than end.
pub data Span { start: Size, end: Size }

pub fn Span.has(self, at: Int) -> Bool { @start <= at < @end }

pub fn Span.overlap(self, other: Span) -> Span {
  Span { start: max(@start, other.start), end: min(@end, other.end) }
}

// A span of columns and a span of rows.
pub data Rect { x: Span, y: Span }

pub fn Rect.has(self, x: Int, y: Int) -> Bool { @x.has(x) and @y.has(y) }

// The smallest rectangle that holds both. One with no pixels has to be given as none.
pub fn enclose(first: Rect?, second: Rect?) -> Rect? {
  a = first else return second
  b = second else return first
  Rect {
    x: Span { start: min(a.x.start, b.x.start), end: max(a.x.end, b.x.end) },
    y: Span { start: min(a.y.start, b.y.start), end: max(a.y.end, b.y.end) },
  }
}

// One byte of coverage for each pixel, row by row from the top left, with no padding.
pub data Bitmap { width: Size, height: Size, pixels: List<u8> } where pixels.size == width * height

// Returns a bitmap with no ink.
pub fn Bitmap.new(width: Size, height: Size) -> Bitmap {
  claim result.width == width and result.height == height
  claim every y in 0..height {
    every x in 0..width { result.at(x, y) == blank }
  }

  Bitmap { width, height, pixels: List.filled(width * height, blank) }
}

// Returns a cell's bitmap, with the coverage that a function gives for each pixel.
pub fn of_pixels(width: Size, height: Size, coverage: pure fn(Size, Size) -> u8) -> Bitmap {
  require width <= 65_535, height <= 65_535

  claim result.width == width and result.height == height
  claim every y in 0..height {
    every x in 0..width { result.at(x, y) == coverage(x, y) }
  }

  var bitmap = Bitmap.new(width, height)
  for y in 0..height {
    for x in 0..width {
      invariant every i in 0..x { bitmap.at(i, y) == coverage(i, y) }

      set(edit bitmap, x, y, coverage(x, y))
    }
  }

  bitmap
}

pub fn Bitmap.at(self, x: Int, y: Int) -> u8 {
  require 0 <= x < @width, 0 <= y < @height

  @pixels[y * @width + x]
}

// Shows each row as a line of text: "." is blank, "#" is solid, and "+" is anything between.
pub fn Bitmap.sketch(self) -> Text {
  var text = ""
  for y in 0..@height {
    if y > 0 { text.push('\n') }
    for x in 0..@width {
      coverage = @at(x, y)
      text.push(if coverage == blank { '.' } else if coverage == solid { '#' } else { '+' })
    }
  }

  text
}

pub fn fill(edit bitmap: Bitmap, area: Rect, coverage: u8) {
  require area.x.end <= bitmap.width, area.y.end <= bitmap.height

  claim bitmap.width == old bitmap.width and bitmap.height == old bitmap.height
  claim every y in 0..bitmap.height {
    every x in 0..bitmap.width {
      bitmap.at(x, y) == if area.has(x, y) { coverage } else { (old bitmap).at(x, y) }
    }
  }

  if area.x.start >= area.x.end { return }
  for row in area.y.start..area.y.end {
    invariant every y in 0..bitmap.height {
      every x in 0..bitmap.width {
        bitmap.at(x, y) == if area.has(x, y) and y < row { coverage } else { (old bitmap).at(x, y) }
      }
    }

    first = row * bitmap.width
    bitmap.pixels[first + area.x.start..first + area.x.end].fill(coverage)
  }
}

pub fn set(edit bitmap: Bitmap, x: Int, y: Int, coverage: u8) {
  require 0 <= x < bitmap.width, 0 <= y < bitmap.height

  claim bitmap.width == old bitmap.width and bitmap.height == old bitmap.height
  claim every row in 0..bitmap.height {
    every column in 0..bitmap.width {
      bitmap.at(column, row)
        == if column == x and row == y { coverage } else { (old bitmap).at(column, row) }
    }
  }

  bitmap.pixels[y * bitmap.width + x] = coverage
}

// Adds ink to a pixel, unless it already has more.
pub fn darken(edit bitmap: Bitmap, x: Int, y: Int, coverage: u8) {
  set(edit bitmap, x, y, max(bitmap.at(x, y), coverage))
}

// Copies a piece into a bitmap, and returns the smallest rectangle around the pixels that changed.
pub fn paste(edit bitmap: Bitmap, piece: Bitmap, left: Size, top: Size) -> Rect? {
  require left + piece.width <= bitmap.width, top + piece.height <= bitmap.height

  claim never panics
  claim is_pasted(bitmap, old bitmap, piece, left, top, left, top + piece.height)
  claim bounds_changes(result, old bitmap, bitmap)

  var changed: Rect? = none
  for y in top..top + piece.height {
    for x in left..left + piece.width {
      invariant is_pasted(bitmap, old bitmap, piece, left, top, x, y)

      coverage = piece.at(x - left, y - top)
      if bitmap.at(x, y) != coverage {
        spec before = bitmap
        set(edit bitmap, x, y, coverage)
        pixel = Rect { x: Span { start: x, end: x + 1 }, y: Span { start: y, end: y + 1 } }
        proof changes_add_up(changed, pixel, old bitmap, before, bitmap)
        changed = enclose(changed, pixel)
      }
    }
  }

  changed
}

// Whether a piece has been pasted as far as a pixel, row by row, and nothing else has changed.
pub spec fn is_pasted(
  now: Bitmap,
  before: Bitmap,
  piece: Bitmap,
  left: Int,
  top: Int,
  next_x: Int,
  next_y: Int,
) -> Bool {
  now.width == before.width and now.height == before.height and every y in 0..now.height {
    every x in 0..now.width {
      is_in_piece = left <= x < left + piece.width and top <= y < top + piece.height
      is_done = y < next_y or (y == next_y and x < next_x)
      now.at(x, y)
        == if is_in_piece and is_done { piece.at(x - left, y - top) } else { before.at(x, y) }
    }
  }
}

pub spec fn is_changed(before: Bitmap, after: Bitmap, x: Int, y: Int) -> Bool {
  0 <= x < min(before.width, after.width)
    and 0 <= y < min(before.height, after.height)
    and before.at(x, y) != after.at(x, y)
}

// Whether a rectangle is the smallest that holds every changed pixel, or is none if there's none.
pub spec fn bounds_changes(changed: Rect?, before: Bitmap, after: Bitmap) -> Bool {
  holds_all = every y in 0..after.height {
    every x in 0..after.width {
      if is_changed(before, after, x, y) { changed is some(area) and area.has(x, y) }
    }
  }

  is_smallest = if changed is some(area) {
    changes_column(before, after, area.x.start)
      and changes_column(before, after, area.x.end - 1)
      and changes_row(before, after, area.y.start)
      and changes_row(before, after, area.y.end - 1)
  } else {
    true
  }

  after.width == before.width and after.height == before.height and holds_all and is_smallest
}

spec fn changes_column(before: Bitmap, after: Bitmap, x: Int) -> Bool {
  any y in 0..after.height { is_changed(before, after, x, y) }
}

spec fn changes_row(before: Bitmap, after: Bitmap, y: Int) -> Bool {
  any x in 0..after.width { is_changed(before, after, x, y) }
}

// No pixel may change twice, since it could then be back as it was.
pub proof fn changes_add_up(
  first: Rect?,
  second: Rect?,
  before: Bitmap,
  between: Bitmap,
  after: Bitmap,
) {
  require bounds_changes(first, before, between), bounds_changes(second, between, after)
  require every y in 0..after.height {
    every x in 0..after.width {
      not (is_changed(before, between, x, y) and is_changed(between, after, x, y))
    }
  }

  claim bounds_changes(enclose(first, second), before, after)

  // Whichever rectangle an edge comes from, the pixel that changed on it is still changed.
  prove every x in 0..after.width {
    if changes_column(before, between, x) or changes_column(between, after, x) {
      changes_column(before, after, x)
    }
  }

  prove every y in 0..after.height {
    if changes_row(before, between, y) or changes_row(between, after, y) {
      changes_row(before, after, y)
    }
  }
}

// The coverage of a pixel with this share of its area inked.
pub fn coverage_of(share: F64) -> u8 { u8((share * 255.0 + 0.5).to_int_clamped(0, 255)) }
