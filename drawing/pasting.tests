test "paste copies a piece, and returns the rectangle around what changed" {
  var bitmap = Bitmap { width: 4, height: 3, pixels: [9, 9, 9, 9, 9, 0, 0, 0, 9, 0, 0, 5] }
  piece = Bitmap { width: 3, height: 2, pixels: [0, 0, 1, 0, 2, 5] }
  expect paste(edit bitmap, piece, 1, 1)
    == Rect { x: Span { start: 2, end: 4 }, y: Span { start: 1, end: 3 } }
  expect bitmap.pixels == [9, 9, 9, 9, 9, 0, 0, 1, 9, 0, 2, 5]
  expect paste(edit bitmap, piece, 1, 1) is none
}
