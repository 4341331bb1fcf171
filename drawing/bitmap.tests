type Edge = Int where 0 <= it <= 5

test "fill changes the pixels in its rectangle and no others" (a: Edge, b: Edge, c: Edge, d: Edge) {
  var bitmap = Bitmap.new(5, 6)
  fill(edit bitmap, Rect { x: Span { start: a, end: b }, y: Span { start: c, end: d } }, 7)
  for y in 0..6 {
    for x in 0..5 {
      expect bitmap.at(x, y) == if a <= x < b and c <= y < d { 7 } else { 0 }
    }
  }
}

expect Bitmap { width: 3, height: 2, pixels: [0, 1, 255, 254, 0, 0] }.sketch() == ".+#\n+.."
