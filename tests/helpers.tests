import seamless {
  Arm, Arms, Bitmap, Cell, Corner, Diagonal, Glyph, Line, Mosaic, Quadrants, Separator,
  SeparatorShape, Shade, Triangle,
}

// Generated sizes are kept small, since a test looks at every pixel. Strokes can be too thick to
// fit.
pub type Length = Int where 1 <= it <= 40
pub type Stroke = Int where 1 <= it <= 12
pub data Sizes { width: Length, height: Length, stroke: Stroke? }

pub fn Sizes.cell(self) -> Cell {
  if @stroke is some(stroke) { Cell(@width, @height, stroke) } else { Cell(@width, @height) }
}

// Cells that `Sizes` doesn't reach, with thick lines or far from square.
pub fn large_cells() -> List<Cell> {
  [
    Cell(150, 170),
    Cell(120, 120, 100),
    Cell(2000, 5),
    Cell(5, 2000),
    Cell(700, 12, 10),
    Cell(12, 700, 10),
  ]
}

// Every glyph that there is, most of which Unicode has no character for.
pub fn every_glyph() -> List<Glyph> {
  var arms: List<Arm> = [:absent, :light, :heavy, :double], glyphs = List<Glyph>()
  for line in Line.all {
    for count in 2..=4 { arms.push(:dashed(line, count)) }
    for corner in Corner.all { glyphs.push(:arc(corner, line)) }
  }

  for left in arms {
    for right in arms {
      for up in arms {
        for down in arms { glyphs.push(:lines(Arms { left, right, up, down })) }
      }
    }
  }

  for n in 0..=8 {
    glyphs.extend([:block(:upper(n)), :block(:lower(n)), :block(:left(n)), :block(:right(n))])
  }

  for bits in 0..16 {
    glyphs.push(:block(:quadrants(Quadrants {
      upper_left: (bits & 1) != 0,
      upper_right: (bits & 2) != 0,
      lower_left: (bits & 4) != 0,
      lower_right: (bits & 8) != 0,
    })))
  }

  for diagonal in Diagonal.all { glyphs.push(:diagonal(diagonal)) }
  for shade in Shade.all { glyphs.push(:shade(shade)) }
  for mosaic in every_mosaic() { glyphs.push(:mosaic(mosaic)) }
  for dots in 0..256 { glyphs.push(:braille(dots)) }
  for triangle in Triangle.all { glyphs.push(:triangle(triangle)) }
  for shape in SeparatorShape.all {
    for is_thin in [false, true] {
      glyphs.push(:separator(Separator { shape, points: :left, is_thin }))
      glyphs.push(:separator(Separator { shape, points: :right, is_thin }))
    }
  }

  glyphs
}

pub fn every_mosaic() -> List<Mosaic> {
  List.filled_by(64, pattern => Mosaic.sextants(pattern))
    + List.filled_by(256, pattern => Mosaic.octants(pattern))
}

pub fn draw_character(cell: Cell, character: Char) -> Bitmap {
  seamless.draw(cell, seamless.glyph_of(character) else panic("{character} has no glyph"))
}

// A cell that's solid in these areas and blank elsewhere. Each has its first and last column, and
// its first and last row.
pub fn solid_in(cell: Cell, areas: [(Int, Int, Int, Int)]) -> Bitmap {
  pixels = List.filled_by(cell.width * cell.height, i => {
    (x, y) = (i % cell.width, i / cell.width)
    if areas.any(area => area.0 <= x <= area.1 and area.2 <= y <= area.3) { u8(255) } else { 0 }
  })

  Bitmap { width: cell.width, height: cell.height, pixels }
}

pub fn row_of(bitmap: Bitmap, y: Int) -> List<u8> {
  List.filled_by(bitmap.width, x => bitmap.at(x, y))
}

pub fn column_of(bitmap: Bitmap, x: Int) -> List<u8> {
  List.filled_by(bitmap.height, y => bitmap.at(x, y))
}

// Sketches the bitmaps in a row, with a space between each two.
pub fn side_by_side(bitmaps: [Bitmap]) -> Text {
  sketches = bitmaps.map(bitmap => bitmap.sketch())
  rows = List.filled_by(bitmaps[0].height, y => sketches.map(sketch => sketch.lines()[y]).join(" "))
  rows.join("\n")
}

// Counts the separate regions of pixels that pass a test. Touching at a corner doesn't join two.
pub fn count_regions(bitmap: Bitmap, belongs: fn(u8) -> Bool) -> Int {
  var is_left = bitmap.pixels.map(coverage => belongs(coverage)), count = 0
  while is_left.find(true) is some(first) {
    count += 1
    var stack: List<(Int, Int)> = [(first % bitmap.width, first / bitmap.width)]
    while stack.pop() is some((x, y)) {
      if 0 <= x < bitmap.width and 0 <= y < bitmap.height and is_left[y * bitmap.width + x] {
        is_left[y * bitmap.width + x] = false
        stack.extend([(x - 1, y), (x + 1, y), (x, y - 1), (x, y + 1)])
      }
    }
  }

  count
}

// The coverage of any pixel by the endless light line through (0, 0) and the cell's opposite
// corner. It clips the pixel's square to each side of the line, and measures the polygon that's
// left.
pub fn falling_line_coverage(cell: Cell, x: Int, y: Int) -> F64 {
  255.0 * area_of(clip_to_falling_line(cell, square_of(x, y)))
}

// The coverage of a pixel by at least one of a cross's lines: what each covers, less what both do.
pub fn cross_coverage(cell: Cell, x: Int, y: Int) -> F64 {
  square = square_of(x, y)
  falling = clip_to_falling_line(cell, square)
  rising = clip_to_rising_line(cell, square)
  both = clip_to_rising_line(cell, falling)
  255.0 * (area_of(falling) + area_of(rising) - area_of(both))
}

fn clip_to_falling_line(cell: Cell, take polygon: List<(F64, F64)>) -> List<(F64, F64)> {
  (width, height) = (F64(cell.width), F64(cell.height))
  length = (width * width + height * height).sqrt()
  for sign in [1.0, -1.0] {
    polygon =
      clip(polygon, (u, v) => F64(cell.light) / 2.0 - sign * (height * u - width * v) / length)
  }

  polygon
}

fn clip_to_rising_line(cell: Cell, polygon: [(F64, F64)]) -> List<(F64, F64)> {
  mirrored(cell, clip_to_falling_line(cell, mirrored(cell, polygon)))
}

fn mirrored(cell: Cell, polygon: [(F64, F64)]) -> List<(F64, F64)> {
  polygon.map(((u, v)) => (F64(cell.width) - u, v))
}

// A pixel's corners.
pub fn square_of(x: Int, y: Int) -> List<(F64, F64)> {
  [(x, y), (x + 1, y), (x + 1, y + 1), (x, y + 1)].map(p => (F64(p.0), F64(p.1)))
}

// The part of a convex polygon where a linear function of the position isn't negative.
pub fn clip(polygon: [(F64, F64)], depth: fn(F64, F64) -> F64) -> List<(F64, F64)> {
  depths = polygon.map(p => depth(p.0, p.1))
  var clipped = List<(F64, F64)>()
  for i, p in polygon {
    next = (i + 1) % polygon.size
    if depths[i] >= 0.0 { clipped.push(p) }
    if (depths[i] >= 0.0) != (depths[next] >= 0.0) {
      t = depths[i] / (depths[i] - depths[next])
      clipped.push((p.0 + t * (polygon[next].0 - p.0), p.1 + t * (polygon[next].1 - p.1)))
    }
  }

  clipped
}

pub fn area_of(polygon: [(F64, F64)]) -> F64 {
  var twice_area = 0.0
  for i, p in polygon {
    next = polygon[(i + 1) % polygon.size]
    twice_area += p.0 * next.1 - next.0 * p.1
  }

  twice_area.abs() / 2.0
}

pub fn is_rounded(coverage: u8, exact: F64) -> Bool { (F64(coverage) - exact).abs() < 0.501 }

// Whether each pixel is solid in one of the bitmaps and blank in the other.
pub fn fill_exactly_once(a: Bitmap, b: Bitmap) -> Bool {
  a.pixels.size.all_below(i => (a.pixels[i], b.pixels[i]) is (255, 0) | (0, 255))
}
