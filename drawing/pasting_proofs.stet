// The definitions that the claims in pasting.stet use, and why the rectangles of two changes add
// up.

part of pasting

// Whether a piece has been pasted as far as a pixel, row by row, and nothing else has changed.
pub spec fn is_pasted(
  now: Bitmap,
  before: Bitmap,
  piece: Bitmap,
  left: Int,
  top: Int,
  next_x: Int,
  next_y: Int,
) -> Bool {
  now.width == before.width and now.height == before.height and every y in 0..now.height {
    every x in 0..now.width {
      is_in_piece = left <= x < left + piece.width and top <= y < top + piece.height
      is_done = y < next_y or (y == next_y and x < next_x)
      now.at(x, y)
        == if is_in_piece and is_done { piece.at(x - left, y - top) } else { before.at(x, y) }
    }
  }
}

pub spec fn is_changed(before: Bitmap, after: Bitmap, x: Int, y: Int) -> Bool {
  0 <= x < min(before.width, after.width)
    and 0 <= y < min(before.height, after.height)
    and before.at(x, y) != after.at(x, y)
}

// Whether a rectangle is the smallest that holds every changed pixel, or is none if there's none.
pub spec fn bounds_changes(changed: Rect?, before: Bitmap, after: Bitmap) -> Bool {
  holds_all = every y in 0..after.height {
    every x in 0..after.width {
      if is_changed(before, after, x, y) { changed is some(area) and area.has(x, y) }
    }
  }

  is_smallest = if changed is some(area) {
    changes_column(before, after, area.x.start)
      and changes_column(before, after, area.x.end - 1)
      and changes_row(before, after, area.y.start)
      and changes_row(before, after, area.y.end - 1)
  } else {
    true
  }

  after.width == before.width and after.height == before.height and holds_all and is_smallest
}

spec fn changes_column(before: Bitmap, after: Bitmap, x: Int) -> Bool {
  any y in 0..after.height { is_changed(before, after, x, y) }
}

spec fn changes_row(before: Bitmap, after: Bitmap, y: Int) -> Bool {
  any x in 0..after.width { is_changed(before, after, x, y) }
}

// No pixel may change twice, since it could then be back as it was.
pub proof fn changes_add_up(
  first: Rect?,
  second: Rect?,
  before: Bitmap,
  between: Bitmap,
  after: Bitmap,
) {
  require bounds_changes(first, before, between), bounds_changes(second, between, after)
  require every y in 0..after.height {
    every x in 0..after.width {
      not (is_changed(before, between, x, y) and is_changed(between, after, x, y))
    }
  }

  claim bounds_changes(enclose(first, second), before, after)

  // Whichever rectangle an edge comes from, the pixel that changed on it is still changed.
  prove every x in 0..after.width {
    if changes_column(before, between, x) or changes_column(between, after, x) {
      changes_column(before, after, x)
    }
  }

  prove every y in 0..after.height {
    if changes_row(before, between, y) or changes_row(between, after, y) {
      changes_row(before, after, y)
    }
  }
}
