test "a picture is saved as a binary PGM" {
  picture = seamless.paint(Cell(3, 1), Grid.of_text("▌"))
  expect pgm(picture) == concat(["P5 3 1 255\n", [255, 0, 0]])
}

test "the samples show prompts, graphs and pictures, and nothing that needs a font" {
  glyphs = sample.utf8_lossy().chars.filter(c => not c.is_space()).map(seamless.glyph_of)
  expect not glyphs.has(none)
  expect glyphs.any(glyph => glyph is some(:mosaic(:sextants(_))))
  expect glyphs.any(glyph => glyph is some(:mosaic(:octants(_))))
  expect glyphs.any(glyph => glyph is some(:braille(_)))
  expect glyphs.any(glyph => glyph is some(:triangle(_)))
  expect glyphs.any(glyph => glyph is some(:separator(_)))
}
