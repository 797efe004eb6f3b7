import random

fn first_row(text: Str, width: WallSize) -> List<Int> {
  sketch = parse(text)
  List.filled_by(width, x => Int(sketch.largest_at(width, 1, x, 0)))
}

expect parse("09\n.#\n").rows == [[0, 9], [0, 9]]
expect parse("\u{feff}\r\n12  \r\n\r\n34").rows == [[1, 2], [3, 4]]
expect parse("") fails Problem.empty
expect parse(" \n\n") fails Problem.empty
expect parse("1x").rows == [[1, none]]
expect parse("12\n\n1X") fails Problem.bad_mark(3, 2)
expect parse("1é") fails Problem.bad_mark(1, 2)
expect parse("12\n123") fails Problem.uneven_row(2, 3, 2)

test "busier marks ask for smaller tiles" {
  expect first_row("0123456789", 10) == [8, 8, 8, 4, 4, 2, 2, 1, 1, 1]
}

test "a rough map is stretched and blended" {
  expect first_row(".#", 10) == [8, 8, 8, 8, 4, 2, 1, 1, 1, 1]
  expect first_row("5", 3) == [2, 2, 2]
}

test "a blend that's exactly halfway goes the same way on both sides of the wall" {
  // The fourth cell from either end is at 2.5.
  expect first_row(".##.", 18) == [8, 8, 8, 4, 2, 1, 1, 1, 1, 1, 1, 1, 1, 2, 4, 8, 8, 8]
}

test "a map that's finer than the wall is read between the cells' middles too" {
  expect first_row("####..########..####", 2) == [1, 1]
  expect first_row("....##........##....", 2) == [8, 8]
}

test "rows are blended as columns are" {
  sketch = parse(".\n#")
  expect List.filled_by(10, y => Int(sketch.largest_at(1, 10, 0, y)))
    == [8, 8, 8, 8, 4, 2, 1, 1, 1, 1]
}

fn clear_in_row(text: Str, width: WallSize) -> Text {
  sketch = parse(text)
  List.filled_by(width, x => if sketch.is_clear_at(width, 1, x, 0) { "x" } else { "." }).join("")
}

test "a cell is clear if any of it is under an x, but not if they only share an edge" {
  expect clear_in_row(".x.", 6) == "..xx.."
  expect clear_in_row(".x.", 7) == "..xxx.."
  expect clear_in_row("....x.....", 2) == "x."
  expect clear_in_row(".....x....", 2) == ".x"
}

test "an x is left out of a blend, and doesn't count as calm" {
  sketch = parse("#x#")
  expect (every x in 0..8 { sketch.largest_at(24, 1, x, 0) == 1 })

  // This cell has 9/16 of the 0, 3/16 of each 9 and 1/16 of the x, which makes 3.6.
  expect parse("09\n9x").largest_at(4, 4, 1, 1) == 4
}

// A mark's share of a cell, out of `2 * max(cells, marks)`.
fn model_share(cell: Int, cells: Int, mark: Int, marks: Int) -> Int {
  // On a fine map, it's how many of the cell's equal slices have their middles under the mark.
  if marks > cells {
    slices = List.filled_by(2 * marks, slice => 2 * marks * cell + slice)
    return slices.count(slice => slice / (2 * cells) == mark)
  }

  // On a rough one, it falls evenly with the distance between their middles, and is nothing at the
  // next mark.
  middle = ((2 * cell + 1) * marks).clamp(cells, (2 * marks - 1) * cells)
  max(2 * cells - (middle - (2 * mark + 1) * cells).abs(), 0)
}

// In a unit that makes both a cell and a mark whole, their insides overlap.
fn model_is_under(cell: Int, cells: Int, mark: Int, marks: Int) -> Bool {
  cell * marks < (mark + 1) * cells and mark * cells < (cell + 1) * marks
}

// Returns none for a clear cell.
fn Sketch.size_at(self, width: WallSize, height: WallSize, x: Int, y: Int) -> Int? {
  if @is_clear_at(width, height, x, y) { none } else { Int(@largest_at(width, height, x, y)) }
}

// Weighs every mark in whole numbers, and looks the level up in README.md's table.
fn Sketch.model_size(self, width: Int, height: Int, x: Int, y: Int) -> Int? {
  var total = 0, whole = 4 * max(width, @rows[0].size) * max(height, @rows.size)
  for row, marks in @rows {
    for column, mark in marks {
      share = model_share(x, width, column, marks.size) * model_share(y, height, row, @rows.size)
      if mark is some(level) {
        total += level * share
      } else if model_is_under(x, width, column, marks.size)
          and model_is_under(y, height, row, @rows.size) {
        return none
      } else {
        whole -= share
      }
    }
  }

  sizes = [8, 8, 8, 4, 4, 2, 2, 1, 1, 1]
  sizes[(total + whole / 2) / whole]
}

type Marks = Int where 1 <= it <= 10

// Half of these have an `x` for about one mark in five.
fn random_sketch(columns: Marks, rows: Marks, edit rng: random.Rng) -> Sketch {
  kinds = 10 + 3 * rng.below(2)
  Sketch {
    rows: List.filled_by(rows, _ => List.filled_by(columns, _ => Level.of(rng.below(kinds)))),
  }
}

test "a cell's tile is that of an exact blend, whether the map is finer than the wall or rougher" (
  columns: Marks,
  rows: Marks,
  seed: u16,
) {
  var rng = random.new(seed)
  sketch = random_sketch(columns, rows, edit rng)
  for width in [1, 3, 16, 1_000_000] {
    for height in [1, 4, 13, 1_000_000] {
      for _ in 0..20 {
        (x, y) = (rng.below(width), rng.below(height))
        expect sketch.size_at(width, height, x, y) == sketch.model_size(width, height, x, y)
      }
    }
  }
}

test "turning the map around turns what it asks for" (columns: Marks, rows: Marks, seed: u16) {
  var rng = random.new(seed)
  sketch = random_sketch(columns, rows, edit rng)
  turned = Sketch { rows: sketch.rows.reversed().map(row => row.reversed()) }
  for width in 1..=24 {
    for height in [1, 3, 10] {
      for cell in 0..width * height {
        (x, y) = (cell % width, cell / width)
        expect sketch.size_at(width, height, x, y)
          == turned.size_at(width, height, width - 1 - x, height - 1 - y)
      }
    }
  }
}

test "the map's first row is the top of the wall" {
  sketch = parse("#.\n..")
  corners = [(0, 0), (19, 0), (0, 9), (19, 9)]
  expect corners.map(((x, y)) => Int(sketch.largest_at(20, 10, x, y))) == [1, 8, 8, 8]
}

test "any map fits any wall" (sketch: Sketch, width: WallSize, height: WallSize) {
  for x in [0, width / 2, width - 1] {
    for y in [0, height / 2, height - 1] { _ = sketch.size_at(width, height, x, y) }
  }
}

test "any text is read or refused" (text: Text) {
  _ = parse(text) catch _ { return }
}
