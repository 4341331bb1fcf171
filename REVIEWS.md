# Reviews

The owner has settled all eight points below, and NOTES.md has today's rules. ╳ is now drawn by its area, and a test limits a change's work. The rest stay as built.

## 2027-01-09, at 6c682a5: no bug found

### What I tried
All of it ran in a separate program that imports the package, and was checked against models of my own.
- **Changing a cell:** 20,000 random changes, with thick strokes, cells down to 1 by 1, and the largest and smallest positions. Each picture matched a new `paint`, and each rectangle matched a comparison of the two pictures. Every position that I tried outside the grid was refused.
- **Its time:** the same in grids of 5 by 5, 384 by 108 and 2000 by 1000, in a development build too. It's also the same when the grid and the picture are fields of the caller's record.
- **Borders:** the edges of all 28,561 mixes of arms, at five sizes. All twelve arcs are unbroken in 764 cells of up to 2,001 pixels.
- **Shapes:** joined diagonals, ◣, arrows and caps in 619 cells. All were right to the nearest gray, apart from ╳ (below).
- **Text:** emoji, flags, Hangul, Arabic, controls, tabs, a byte order mark, and lines of a million accents, joiners or borders.
- **The rest:** empty and oversized grids, the README's example, the benchmark, and the demo with empty, missing and broken files.

### For the owner to decide
None of these is clearly wrong, but a user could notice each.
1. **Should ╳ be antialiased by its own area?** It's the darker of ╱ and ╲ at each pixel, so its middle is too faint in cells of odd width. At 9 by 17, pixel (4, 9) is 137, where the two lines cover 230. NOTES.md says that diagonals are antialiased by area, but a test asks for the darker of the two, so this looks deliberate. Either the rule or the drawing should change.
2. **Is it all right that a zoom can go unnoticed?** A window of 800 by 480 holds 80 by 24 cells of 10 by 20, or 100 by 30 of 8 by 16. Given the old picture with the new grid and cell, `change_cell` paints one cell and leaves the rest at the old zoom. A new stroke does the same, and leaves one thick piece in a thin line. The ticket asks for this, but the README's "as after a zoom" could lead a caller to rely on it.
3. **Should `change_cell` insist on the position that `paint` was given?** It's optional, and leaving it out makes a seam without warning. Paint ▒▒▒ at 9 by 17 from row 1, and change the middle cell to ▒ with no `first_row`. That cell's pattern is inverted.
4. **Is a rare pause all right?** The grid's table of glyphs only grows. Putting all 28,561 mixes of arms in one cell in turn, the few changes that grew it took up to 0.2 ms on a 4K screen, and up to 5 ms on an 8K or larger one. No growth stood out in the first thousand glyphs, and only 743 characters have one.
5. **Should a test hold `change_cell` to the same time in any grid?** No claim or test does. In a scratch copy, I made each change read every cell of the grid. test/large.stet still passed, in 13 s instead of 1.3 s.

I also tried three gaps that you've settled, and they behave as NOTES.md says: color codes in `Grid.of_text`, ┈ at 8 pixels wide, and diagonals in rows that are painted separately.

## 2027-01-09, at 581b2f7: no bug found in a second look

### What I tried
I looked where the review above didn't, again from separate programs and against models of my own.
- **Which glyph a character has:** the edges of all 125 borders and arcs, against Unicode's names. Every pixel of all 552 sextant, octant and braille characters, against their ticket's words, in each cell up to 12 by 26.
- **A texture atlas:** 600 random grids, put together from `draw` and `joint` as the README says, with odd sizes, thick strokes and negative positions. Each matched `paint`.
- **Extreme cells:** sampled pixels of ╲, its joint and ◣, in cells such as 65,535 by 3 and with strokes up to 597. All were right to the nearest gray.
- **"The same pixels as before, and as fast":** 15 screens of 4K, painted now and at 45980f0, before `change_cell`. The pixels were the same, and the times were within 5%.
- **`change_cell` as a terminal would call it:** scrolling 300 lines with glyphs read from the grid that's being changed gave `paint`'s picture each time. With the grid and picture in a list, a map or a shared type, it took the same time from 5 by 5 to 1500 by 500, and left an earlier copy alone.
- **Text:** the widths of 282,163 characters against glibc's `wcwidth`. All but 146 agree (see 3 below). Two million flag letters, joined emoji, tabs or line breaks each took under 0.1 s.
- **The rest:** a grid of 28,561 different glyphs, and progress bars in cells up to 199 wide. The demo with pipes, a link, a missing folder and sizes out of range. `stet release` of the package and of a caller, whose development, ordinary and release builds paint the same pixels.

### For the owner to decide
These are in addition to the five above.
1. **Should one grid be able to keep two pictures,** as with double buffering or a second window? Calling `change_cell` once for each goes wrong when a joined diagonal is removed, since the second call no longer sees the old glyph. At 10 by 20, paint two pictures of a grid with ╲ at (0, 0) and (1, 1), and empty (1, 1) in each. The second keeps four pixels of the joint, such as 79 at (10, 19), which should be blank. NOTES.md allows this, as that picture is out of date, but nothing warns a caller. A grid for each picture avoids it.
2. **Should a thick stroke cost every double line?** With `Cell(7, 14, 2)` or `Cell(10, 20, 3)`, ═ is the same as ─, though both cells show it as double with the default stroke. SPEC.md has them fall back when the *cell* is too small. Thinning the double lines would keep them. A caller could meet this by passing a font's underline thickness, as the comment on `Cell.new` suggests.
3. **Which terminals should `Grid.of_text` match?** It gives an emoji of several characters two cells, which NOTES.md doesn't say. A table that was padded by `wcwidth` then has its right border out of line. Between two borders, U+26A0 U+FE0F (a warning sign) takes 2 cells where glibc gives 1, and a family of three takes 2 where it gives 6. Arabic's U+06DD takes none, where it gives 1. Terminals differ here, and a caller can use `Grid.set` with its own columns.
