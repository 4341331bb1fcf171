# Reviews

## 2027-01-09, at 6c682a5: no bug found

### What I tried
All of it ran in a separate program that imports the package, and was checked against models of my own.
- **Changing a cell:** 20,000 random changes, with thick strokes, cells down to 1 by 1, and the largest and smallest positions. Each picture matched a new `paint`, and each rectangle matched a comparison of the two pictures. Every position that I tried outside the grid was refused.
- **Its time:** the same in grids of 5 by 5, 384 by 108 and 2000 by 1000, in a development build too. It's also the same when the grid and the picture are fields of the caller's record.
- **Borders:** the edges of all 28,561 mixes of arms, at five sizes. All twelve arcs are unbroken in 764 cells of up to 2,001 pixels.
- **Shapes:** joined diagonals, ◣, arrows and caps in 619 cells. All were right to the nearest gray, apart from ╳ (below).
- **Text:** emoji, flags, Hangul, Arabic, controls, tabs, a byte order mark, and lines of a million accents, joiners or borders.
- **The rest:** empty and oversized grids, the README's example, the benchmark, and the demo with empty, missing and broken files.

### For the owner to decide
None of these is clearly wrong, but a user could notice each.
1. **Should ╳ be antialiased by its own area?** It's the darker of ╱ and ╲ at each pixel, so its middle is too faint in cells of odd width. At 9 by 17, pixel (4, 9) is 137, where the two lines cover 230. NOTES.md says that diagonals are antialiased by area, but a test asks for the darker of the two, so this looks deliberate. Either the rule or the drawing should change.
2. **Is it all right that a zoom can go unnoticed?** A window of 800 by 480 holds 80 by 24 cells of 10 by 20, or 100 by 30 of 8 by 16. Given the old picture with the new grid and cell, `change_cell` paints one cell and leaves the rest at the old zoom. A new stroke does the same, and leaves one thick piece in a thin line. The ticket asks for this, but the README's "as after a zoom" could lead a caller to rely on it.
3. **Should `change_cell` insist on the position that `paint` was given?** It's optional, and leaving it out makes a seam without warning. Paint ▒▒▒ at 9 by 17 from row 1, and change the middle cell to ▒ with no `first_row`. That cell's pattern is inverted.
4. **Is a rare pause all right?** The grid's table of glyphs only grows. Putting all 28,561 mixes of arms in one cell in turn, the few changes that grew it took up to 0.2 ms on a 4K screen, and up to 5 ms on an 8K or larger one. No growth stood out in the first thousand glyphs, and only 743 characters have one.
5. **Should a test hold `change_cell` to the same time in any grid?** No claim or test does. In a scratch copy, I made each change read every cell of the grid. test/large.stet still passed, in 13 s instead of 1.3 s.

I also tried three gaps that you've settled, and they behave as NOTES.md says: color codes in `Grid.of_text`, ┈ at 8 pixels wide, and diagonals in rows that are painted separately.
