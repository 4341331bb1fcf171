// Coverage bitmaps, and the rectangles that most glyphs are made of.

// The coverage of a pixel that has no ink, and of one that's all ink.
pub const blank: u8 = 0
pub const solid: u8 = 255

// The coverage of a pixel with this share of its area inked.
pub fn coverage_of(share: F64) -> u8 { u8((share * 255.0 + 0.5).to_int_clamped(0, 255)) }

// The pixels from start up to, but not including, end. It's empty unless start is less than end.
pub data Span { start: Size, end: Size }

pub fn Span.has(self, at: Int) -> Bool { @start <= at < @end }

pub fn Span.overlap(self, other: Span) -> Span {
  Span { start: max(@start, other.start), end: min(@end, other.end) }
}

// A span of columns and a span of rows.
pub data Rect { x: Span, y: Span }

pub fn Rect.has(self, x: Int, y: Int) -> Bool { @x.has(x) and @y.has(y) }

// One byte of coverage for each pixel, row by row from the top left, with no padding.
pub data Bitmap { width: Size, height: Size, pixels: List<u8> } where pixels.size == width * height

// Returns a bitmap with no ink.
pub fn Bitmap.new(width: Size, height: Size) -> Bitmap {
  claim result.width == width and result.height == height
  claim every y in 0..height {
    every x in 0..width { result.at(x, y) == blank }
  }

  Bitmap { width, height, pixels: List.filled(width * height, blank) }
}

// Returns a cell's bitmap, with the coverage that a function gives for each pixel.
pub fn of_pixels(width: Size, height: Size, coverage: pure fn(Size, Size) -> u8) -> Bitmap {
  require width <= 65_535, height <= 65_535

  claim result.width == width and result.height == height
  claim every y in 0..height {
    every x in 0..width { result.at(x, y) == coverage(x, y) }
  }

  var bitmap = Bitmap.new(width, height)
  for y in 0..height {
    for x in 0..width {
      invariant every i in 0..x { bitmap.at(i, y) == coverage(i, y) }

      set(edit bitmap, x, y, coverage(x, y))
    }
  }

  bitmap
}

pub fn Bitmap.at(self, x: Int, y: Int) -> u8 {
  require 0 <= x < @width, 0 <= y < @height

  @pixels[y * @width + x]
}

// Shows each row as a line of text: "." is blank, "#" is solid, and "+" is anything between.
pub fn Bitmap.sketch(self) -> Text {
  var text = ""
  for y in 0..@height {
    if y > 0 { text.push('\n') }
    for x in 0..@width {
      coverage = @at(x, y)
      text.push(if coverage == blank { '.' } else if coverage == solid { '#' } else { '+' })
    }
  }

  text
}

pub fn fill(edit bitmap: Bitmap, area: Rect, coverage: u8) {
  require area.x.end <= bitmap.width, area.y.end <= bitmap.height

  claim bitmap.width == old bitmap.width and bitmap.height == old bitmap.height
  claim every y in 0..bitmap.height {
    every x in 0..bitmap.width {
      bitmap.at(x, y) == if area.has(x, y) { coverage } else { (old bitmap).at(x, y) }
    }
  }

  if area.x.start >= area.x.end { return }
  for row in area.y.start..area.y.end {
    invariant every y in 0..bitmap.height {
      every x in 0..bitmap.width {
        bitmap.at(x, y) == if area.has(x, y) and y < row { coverage } else { (old bitmap).at(x, y) }
      }
    }

    first = row * bitmap.width
    bitmap.pixels[first + area.x.start..first + area.x.end].fill(coverage)
  }
}

pub fn set(edit bitmap: Bitmap, x: Int, y: Int, coverage: u8) {
  require 0 <= x < bitmap.width, 0 <= y < bitmap.height

  claim bitmap.width == old bitmap.width and bitmap.height == old bitmap.height
  claim every row in 0..bitmap.height {
    every column in 0..bitmap.width {
      bitmap.at(column, row)
        == if column == x and row == y { coverage } else { (old bitmap).at(column, row) }
    }
  }

  bitmap.pixels[y * bitmap.width + x] = coverage
}

// Adds ink to a pixel, unless it already has more.
pub fn darken(edit bitmap: Bitmap, x: Int, y: Int, coverage: u8) {
  set(edit bitmap, x, y, max(bitmap.at(x, y), coverage))
}
