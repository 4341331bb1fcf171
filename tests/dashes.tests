import seamless { Arm, Arms, Cell, DashCount, Line, draw }
import ./inputs { Sizes }
import ./pictures { column_of, row_of, side_by_side }

fn dashed_row(width: Int, count: DashCount) -> Text {
  arm = Arm.dashed(:light, count)
  draw(Cell(width, 1), :lines(Arms { left: arm, right: arm })).sketch()
}

test dashed_row {
  2, 2  => "##"
  3, 4  => "#.#"
  8, 2  => "##.###.#"
  8, 3  => "#.##.#.#"
  8, 4  => "#.##.#.#"
  9, 4  => "#.#.#.#.#"
  18, 3 => "##..####..####..##"
}

test "a run of dashed cells keeps one rhythm" {
  count = each(2..=4)
  for width in List.filled_by(100 - 2 * count, i => 2 * count + 1 + i) + [255, 1000, 65_535] {
    row = dashed_row(width, count)
    runs = (row + row).bytes.chunks_by(pixel => pixel)

    // The first and last runs are the halves of dashes that go on into other cells.
    whole = runs[1..runs.size - 1]
    gaps = whole.filter(run => run[0] == '.').map(run => run.size)
    dashes = whole.filter(run => run[0] == '#').map(run => run.size)
    expect gaps.size == 2 * count and gaps.min() == gaps.max()
    shortest = try dashes.min()
    expect shortest >= gaps[0] and dashes.all(dash => dash <= shortest + 1)

    // Gaps take a third of the line, rounded down to whole pixels, but never to none.
    expect 3 * count * (gaps[0] + 1) > width and (3 * count * gaps[0] <= width or gaps[0] == 1)
  }
}

test "a gap goes right across a line of any kind" (sizes: Sizes, line: Line, count: DashCount) {
  cell = sizes.cell()
  (arm, whole) = (Arm.dashed(line, count), [Arm.light, :heavy, :double][Int(line)])
  dashed = draw(cell, :lines(Arms { left: arm, right: arm }))
  solid = draw(cell, :lines(Arms { left: whole, right: whole }))
  for x, pixel in dashed_row(cell.width, count).bytes {
    expect column_of(dashed, x)
      == if pixel == '#' { column_of(solid, x) } else { List.filled(cell.height, u8(0)) }
  }
}

test "a vertical dashed line is a horizontal one, turned" (
  sizes: Sizes,
  line: Line,
  count: DashCount,
) {
  arm = Arm.dashed(line, count)
  across = draw(sizes.cell(), :lines(Arms { left: arm, right: arm }))
  turned = Sizes { ..sizes, width: sizes.height, height: sizes.width }
  down = draw(turned.cell(), :lines(Arms { up: arm, down: arm }))
  for y in 0..sizes.height { expect row_of(across, y) == column_of(down, y) }
}

test "a junction stays solid, and so does a solid arm" {
  light = Arm.dashed(:light, 3)
  double = Arm.dashed(:double, 3)
  glyphs = [
    Arms { left: light, right: light },
    Arms { right: light, down: light },
    Arms { left: :heavy, right: light },
    Arms { left: light, right: light, up: :heavy, down: :heavy },
    Arms { left: double, right: double, down: :double },
  ]

  expect side_by_side(glyphs.map(arms => draw(Cell(9, 7), :lines(arms)))) == """
    ......... ......... ......... ...###... .........
    ......... ......... ......... ...###... .........
    ......... ......... #####.... ...###... #.#####.#
    #.##.##.# ....###.# #######.# #.#####.# .........
    ......... ....#.... #####.... ...###... #.##.##.#
    ......... ......... ......... ...###... ...#.#...
    ......... ....#.... ......... ...###... ...#.#...
    """
}

test "two different dashed arms are solid where they meet" (sizes: Sizes, count: DashCount) {
  cell = sizes.cell()
  right = each(Arm.dashed(:heavy, count), :dashed(:light, if count == 3 { 2 } else { 3 }))
  bitmap = draw(cell, :lines(Arms { left: :dashed(:light, count), right }))
  expect bitmap.at((cell.width - 1) / 2, (cell.height - 1) / 2) == 255
}

test "a double arm that fell back makes a straight line with a light one" {
  light = Arm.dashed(:light, 3)
  mixed = Arms { left: :dashed(:double, 3), right: light }
  expect draw(Cell(9, 4), :lines(mixed)) == draw(Cell(9, 4), :lines(Arms { ..mixed, left: light }))
}

test "a dashed double line falls back with the solid ones" (count: DashCount) {
  cell = each(Cell(4, 20), Cell(20, 4))
  expect draw(cell, :lines(Arms { left: :dashed(:double, count), up: :dashed(:double, count) }))
    == draw(cell, :lines(Arms { left: :dashed(:light, count), up: :dashed(:light, count) }))
}
