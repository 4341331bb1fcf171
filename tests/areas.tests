// Helpers that work out how much of a pixel a shape covers, without the package's own formulas.

import seamless { Cell }

// The coverage of any pixel by the endless light line through (0, 0) and the cell's opposite
// corner. It clips the pixel's square to each side of the line, and measures the polygon that's
// left.
pub fn falling_line_coverage(cell: Cell, x: Int, y: Int) -> F64 {
  255.0 * area_of(clip_to_falling_line(cell, square_of(x, y)))
}

// The coverage of a pixel by at least one of a cross's lines: what each covers, less what both do.
pub fn cross_coverage(cell: Cell, x: Int, y: Int) -> F64 {
  square = square_of(x, y)
  falling = clip_to_falling_line(cell, square)
  rising = clip_to_rising_line(cell, square)
  both = clip_to_rising_line(cell, falling)
  255.0 * (area_of(falling) + area_of(rising) - area_of(both))
}

fn clip_to_falling_line(cell: Cell, take polygon: List<(F64, F64)>) -> List<(F64, F64)> {
  (width, height) = (F64(cell.width), F64(cell.height))
  length = (width * width + height * height).sqrt()
  for sign in [1.0, -1.0] {
    polygon =
      clip(polygon, (u, v) => F64(cell.light) / 2.0 - sign * (height * u - width * v) / length)
  }

  polygon
}

fn clip_to_rising_line(cell: Cell, polygon: [(F64, F64)]) -> List<(F64, F64)> {
  mirrored(cell, clip_to_falling_line(cell, mirrored(cell, polygon)))
}

fn mirrored(cell: Cell, polygon: [(F64, F64)]) -> List<(F64, F64)> {
  polygon.map(((u, v)) => (F64(cell.width) - u, v))
}

// A pixel's corners.
pub fn square_of(x: Int, y: Int) -> List<(F64, F64)> {
  [(x, y), (x + 1, y), (x + 1, y + 1), (x, y + 1)].map(p => (F64(p.0), F64(p.1)))
}

// The part of a convex polygon where a linear function of the position isn't negative.
pub fn clip(polygon: [(F64, F64)], depth: fn(F64, F64) -> F64) -> List<(F64, F64)> {
  depths = polygon.map(p => depth(p.0, p.1))
  var clipped = List<(F64, F64)>()
  for i, p in polygon {
    next = (i + 1) % polygon.size
    if depths[i] >= 0.0 { clipped.push(p) }
    if (depths[i] >= 0.0) != (depths[next] >= 0.0) {
      t = depths[i] / (depths[i] - depths[next])
      clipped.push((p.0 + t * (polygon[next].0 - p.0), p.1 + t * (polygon[next].1 - p.1)))
    }
  }

  clipped
}

pub fn area_of(polygon: [(F64, F64)]) -> F64 {
  var twice_area = 0.0
  for i, p in polygon {
    next = polygon[(i + 1) % polygon.size]
    twice_area += p.0 * next.1 - next.0 * p.1
  }

  twice_area.abs() / 2.0
}

pub fn is_rounded(coverage: u8, exact: F64) -> Bool { (F64(coverage) - exact).abs() < 0.501 }

// A pixel's coverage by any shape, as the number of 256 evenly spread points that are inside it.
pub fn sampled_coverage(x: Int, y: Int, is_inside: fn(F64, F64) -> Bool) -> Int {
  var inside = 0
  for sample in 0..256 {
    (dx, dy) = ((F64(sample % 16) + 0.5) / 16.0, (F64(sample / 16) + 0.5) / 16.0)
    if is_inside(F64(x) + dx, F64(y) + dy) { inside += 1 }
  }

  inside
}

// A curve takes a slanted pixel to be one unit deep, which is off by up to 5%. Sampling is off by
// 3%.
pub fn is_close(coverage: u8, sampled: Int) -> Bool { (Int(coverage) - sampled).abs() <= 20 }
