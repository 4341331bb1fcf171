import seamless { Arm, Arms, Bitmap, Cell, draw }
import ./inputs { Sizes }
import ./pictures { column_of, count_regions, row_of, side_by_side }

fn sketch(cell: Cell, glyphs: [Arms]) -> Text {
  side_by_side(glyphs.map(arms => draw(cell, :lines(arms))))
}

const solid_arms: List<Arm> = [:absent, :light, :heavy, :double]

fn every_solid_junction() -> List<Arms> {
  List.filled_by(256, i => Arms {
    left: solid_arms[i % 4],
    right: solid_arms[i / 4 % 4],
    up: solid_arms[i / 16 % 4],
    down: solid_arms[i / 64],
  })
}

test "┌ ┏ ┑ ╃ ┶ ╼ have square corners" {
  expect sketch(Cell(7, 7), [
    Arms { right: :light, down: :light },
    Arms { right: :heavy, down: :heavy },
    Arms { left: :heavy, down: :light },
    Arms { left: :heavy, up: :heavy, right: :light, down: :light },
    Arms { left: :light, up: :light, right: :heavy },
    Arms { left: :light, right: :heavy },
  ]) == """
    ....... ....... ....... ..###.. ...#... .......
    ....... ....... ....... ..###.. ...#... .......
    ....... ..##### ####... #####.. ...#### ...####
    ...#### ..##### ####... ####### ####### #######
    ...#... ..##### ####... #####.. ...#### ...####
    ...#... ..###.. ...#... ...#... ....... .......
    ...#... ..###.. ...#... ...#... ....... .......
    """
}

test "╔ ╦ ╬ ╢ ╫ ╖ ╛ ╡ are drawn as in Unicode's chart" {
  expect sketch(Cell(7, 7), [
    Arms { right: :double, down: :double },
    Arms { left: :double, right: :double, down: :double },
    Arms { left: :double, right: :double, up: :double, down: :double },
    Arms { left: :light, up: :double, down: :double },
    Arms { left: :light, right: :light, up: :double, down: :double },
    Arms { left: :light, down: :double },
    Arms { left: :double, up: :light },
    Arms { left: :double, up: :light, down: :light },
  ]) == """
    ....... ....... ..#.#.. ..#.#.. ..#.#.. ....... ...#... ...#...
    ....... ....... ..#.#.. ..#.#.. ..#.#.. ....... ...#... ...#...
    ..##### ####### ###.### ..#.#.. ..#.#.. ....... ####... ####...
    ..#.... ....... ....... ###.#.. ####### #####.. ...#... ...#...
    ..#.### ###.### ###.### ..#.#.. ..#.#.. ..#.#.. ####... ####...
    ..#.#.. ..#.#.. ..#.#.. ..#.#.. ..#.#.. ..#.#.. ....... ...#...
    ..#.#.. ..#.#.. ..#.#.. ..#.#.. ..#.#.. ..#.#.. ....... ...#...
    """
}

test "a single arm stays out of the channel of a double corner or tee" {
  expect sketch(Cell(7, 7), [
    Arms { left: :light, right: :double, down: :double },
    Arms { left: :heavy, right: :double, up: :double },
    Arms { left: :light, right: :double, up: :light, down: :double },
    Arms { left: :double, right: :double, up: :double, down: :light },
    Arms { left: :light, right: :double },
  ]) == """
    ....... ..#.#.. ...#... ..#.#.. .......
    ....... ..#.#.. ...#... ..#.#.. .......
    ..##### ###.### ..##### ###.### ...####
    ###.... ###.... ###.... ....... ####...
    ..#.### ####### ..#.### ####### ...####
    ..#.#.. ....... ..#.#.. ...#... .......
    ..#.#.. ....... ..#.#.. ...#... .......
    """
}

// What an edge with this arm should look like: the middle of a plain line, or nothing.
fn plain_edge(cell: Cell, arm: Arm, length: Int) -> List<u8> {
  light = cell.light
  has_room = cell.width >= 3 * light + 2 and cell.height >= 3 * light + 2
  pattern = match arm.line() {
    none => ""
    some(:heavy) => "#".repeat(cell.heavy)
    some(:double) if has_room => "#".repeat(light) + ".".repeat(light) + "#".repeat(light)
    some(_) => "#".repeat(light)
  }

  edge = (".".repeat((length - pattern.size) / 2) + pattern).pad_end(length, '.')
  edge.bytes.map(c => if c == '#' { u8(255) } else { 0 })
}

fn edges_are_plain(cell: Cell, arms: Arms) -> Bool {
  bitmap = draw(cell, :lines(arms))
  is_plain(cell, arms.left, column_of(bitmap, 0))
    and is_plain(cell, arms.right, column_of(bitmap, cell.width - 1))
    and is_plain(cell, arms.up, row_of(bitmap, 0))
    and is_plain(cell, arms.down, row_of(bitmap, cell.height - 1))
}

// In a cell under three pixels, a crossing line may have to lie along the edge.
fn is_plain(cell: Cell, arm: Arm, edge: [u8]) -> Bool {
  expected = plain_edge(cell, arm, edge.size)
  if min(cell.width, cell.height) >= 3 { return edge == expected }
  edge.size.all_below(i => edge[i] >= expected[i])
}

test "an edge shows its own arm, whatever the others are" (sizes: Sizes, arms: Arms) {
  expect edges_are_plain(sizes.cell(), arms)
}

test "every junction's edges are right in the smallest cells" {
  cell = Cell(each(1..=6), each(1..=6))
  for arms in every_solid_junction() { expect edges_are_plain(cell, arms) }
}

fn ink_regions(bitmap: Bitmap) -> Int { count_regions(bitmap, coverage => coverage > 0) }

// How many pieces of ink a junction should have, and how many closed channels.
fn pieces_and_channels(cell: Cell, arms: Arms) -> (Int, Int) {
  all = [arms.left, arms.right, arms.up, arms.down]
  doubles = if cell.separates_doubles() { all.count(arm => arm is :double) } else { 0 }
  singles = all.count(arm => arm is not :absent) - doubles
  match (doubles, singles) {
    (0, _) => (min(singles, 1), 0)
    (1, 0) => (2, 0)  // Two strokes, open at the end.
    (1, _) => (1, 1)  // A single arm ties them, as in ╡.
    (2, 2) if is_crossing(arms) => (1, 2)
    else => (doubles, 1)  // Each stroke pairs up with a neighbor's, as in ╬ and ╢.
  }
}

// As in ╪ and ╫.
fn is_crossing(arms: Arms) -> Bool {
  (arms.left, arms.right) is (:double, :double) or (arms.up, arms.down) is (:double, :double)
}

// A stroke that stops short adds a piece of ink, and lets two regions of background run together.
// One that goes too far joins two pieces, and cuts a channel in two.
fn expect_no_holes(cell: Cell, arms: Arms) {
  bitmap = draw(cell, :lines(arms))
  (pieces, channels) = pieces_and_channels(cell, arms)
  expect (arms, ink_regions(bitmap)) == (arms, pieces)
  if cell.has_margins() {
    arm_count = [arms.left, arms.right, arms.up, arms.down].count(arm => arm is not :absent)
    expect (arms, count_regions(bitmap, coverage => coverage == 0))
      == (arms, max(arm_count, 1) + channels)
  }
}

test "every junction's arms are joined, and its channels are open" {
  cell = each(Cell(1, 1), Cell(2, 3), Cell(4, 7), Cell(5, 5), Cell(6, 9), Cell(9, 8, 2))
  for arms in every_solid_junction() { expect_no_holes(cell, arms) }
}

test "a junction has no holes at any size" (sizes: Sizes, number: u8) {
  expect_no_holes(sizes.cell(), every_solid_junction()[number])
}

test "double arms share one open channel" (sizes: Sizes) {
  cell = sizes.cell()
  if not cell.separates_doubles() { return }
  arms = Arms {
    left: each(Arm.absent, :double),
    right: each(Arm.absent, :double),
    up: each(Arm.absent, :double),
    down: each(Arm.absent, :double),
  }

  bitmap = draw(cell, :lines(arms))
  (x, y) = ((cell.width - 1) / 2, (cell.height - 1) / 2)
  if arms.left is :double { expect row_of(bitmap, y)[..=x].max() == 0 }
  if arms.right is :double { expect row_of(bitmap, y)[x..].max() == 0 }
  if arms.up is :double { expect column_of(bitmap, x)[..=y].max() == 0 }
  if arms.down is :double { expect column_of(bitmap, x)[y..].max() == 0 }
}

fn made_single(arm: Arm) -> Arm {
  if arm is :double { :light } else { arm }
}

test "a cell that's too small either way draws every double arm as a light one" {
  cell = each(Cell(4, 20), Cell(20, 4), Cell(1, 1), Cell(7, 20, 2), Cell(20, 7, 2))
  for arms in every_solid_junction() {
    singles = Arms {
      left: made_single(arms.left),
      right: made_single(arms.right),
      up: made_single(arms.up),
      down: made_single(arms.down),
    }

    expect draw(cell, :lines(arms)) == draw(cell, :lines(singles))
  }
}
