test "a picture is saved as a binary PGM" {
  picture = seamless.paint(Cell(3, 1), Grid.of_text("▌"))
  expect pgm(picture) == concat(["P5 3 1 255\n", [255, 0, 0]])
}
