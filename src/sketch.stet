// The muralist's rough map of where the wall should be calm or busy: rows of digits, from 0 for
// calm to 9 for busy. It's stretched over the wall, so it can be of any size.
import ./layout { WallSize }
import ./wiring { TileSize }

type Level = Int where 0 <= it <= 9

pub type Sketch { rows: List<List<Level>> }
  where not rows.is_empty() and rows.all(row => not row.is_empty() and row.size == rows[0].size)

pub type Problem =
  | empty
  | bad_mark(line: Int, column: Int)
  | uneven_row(line: Int, marks: Int, expected: Int)

Problem is Shown {
  fn text(self) -> LogLine {
    match self {
      :empty => "the map has no rows"
      :bad_mark(line, column) => "line {line}, column {column}: expected a digit, '.' or '#'"
      :uneven_row(line, marks, expected) =>
        "line {line}: this row is {marks} wide, but the first is {expected}"
    }
  }
}

pub fn parse(text: Str) -> Sketch {
  var rows = List<List<Level>>()
  for index, line in text.trim_prefix("\u{feff}").lines() {
    var row = List<Level>()
    for column, mark in line.trim_end().bytes {
      row.push(level_of(mark) else fail Problem.bad_mark(index + 1, column + 1))
    }

    if row.is_empty() { continue }
    if rows.first() is some(first) and first.size != row.size {
      fail Problem.uneven_row(index + 1, row.size, first.size)
    }

    rows.push(row)
  }

  if rows.is_empty() { fail Problem.empty }
  Sketch { rows }
}

fn level_of(mark: u8) -> Level? {
  match mark {
    '.' => 0
    '#' => 9
    '0'..='9' => mark - '0'
    else => none
  }
}

table largest_tile(level: Level) -> TileSize {
  0..=2 => 8
  3..=4 => 4
  5..=6 => 2
  else  => 1
}

// Returns the largest tile that may cover a cell. The four nearest marks are blended, so that
// middling tiles come between the calm and the busy parts of even a very rough map.
pub fn Sketch.largest_at(self, width: WallSize, height: WallSize, x: Int, y: Int) -> TileSize {
  require 0 <= x < width and 0 <= y < height

  (left, right, across) = marks_around(x, width, @rows[0].size)
  (above, below, down) = marks_around(y, height, @rows.size)
  upper = blend(@rows[above][left], @rows[above][right], across, width)
  lower = blend(@rows[below][left], @rows[below][right], across, width)
  whole = 4 * width * height
  largest_tile(Level((blend(upper, lower, down, height) + whole / 2) / whole))
}

// Returns the marks on either side of a cell's middle, and how far it is from the first to the
// second, out of `2 * cells`. Beyond the middle of the outermost mark, there's only that one.
fn marks_around(cell: Int, cells: WallSize, marks: Int) -> (Int, Int, Int) {
  place = ((2 * cell + 1) * marks - cells).clamp(0, (marks - 1) * 2 * cells)
  before = place / (2 * cells)
  (before, min(before + 1, marks - 1), place % (2 * cells))
}

// Returns the blend times `2 * cells`, so that it's a whole number.
fn blend(from: Int, to: Int, share: Int, cells: WallSize) -> Int {
  from * (2 * cells - share) + to * share
}
