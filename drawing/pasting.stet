// Pastes one bitmap into another and finds which pixels changed, for when a cell is changed.

part pasting_proofs

import ./bitmap { Bitmap, Rect, Span, set }

// Copies a piece into a bitmap, and returns the smallest rectangle around the pixels that changed.
pub fn paste(edit bitmap: Bitmap, piece: Bitmap, left: Size, top: Size) -> Rect? {
  require left + piece.width <= bitmap.width, top + piece.height <= bitmap.height

  claim never panics
  claim is_pasted(bitmap, old bitmap, piece, left, top, left, top + piece.height)
  claim bounds_changes(result, old bitmap, bitmap)

  var changed: Rect? = none
  for y in top..top + piece.height {
    for x in left..left + piece.width {
      invariant is_pasted(bitmap, old bitmap, piece, left, top, x, y)

      coverage = piece.at(x - left, y - top)
      if bitmap.at(x, y) != coverage {
        spec before = bitmap
        set(edit bitmap, x, y, coverage)
        pixel = Rect { x: Span { start: x, end: x + 1 }, y: Span { start: y, end: y + 1 } }
        proof changes_add_up(changed, pixel, old bitmap, before, bitmap)
        changed = enclose(changed, pixel)
      }
    }
  }

  changed
}

// The smallest rectangle that holds both. One with no pixels has to be given as none.
pub fn enclose(first: Rect?, second: Rect?) -> Rect? {
  a = first else return second
  b = second else return first
  Rect {
    x: Span { start: min(a.x.start, b.x.start), end: max(a.x.end, b.x.end) },
    y: Span { start: min(a.y.start, b.y.start), end: max(a.y.end, b.y.end) },
  }
}
