// The muralist's rough map of where the wall should be calm or busy: rows of digits, from 0 for
// calm to 9 for busy, with an `x` for what's kept clear. It's stretched over the wall, so it can be
// of any size.
import ./layout { WallSize }
import ./wiring { TileSize }

type Level = Int where 0 <= it <= 9

// An `x` has no level.
pub type Sketch { rows: List<List<Level?>> }
  where not rows.is_empty() and rows.all(row => not row.is_empty() and row.size == rows[0].size)

pub type Problem =
  | empty
  | bad_mark(line: Int, column: Int)
  | uneven_row(line: Int, marks: Int, expected: Int)

Problem is Shown {
  fn text(self) -> LogLine {
    match self {
      :empty => "the map has no rows"
      :bad_mark(line, column) => "line {line}, column {column}: expected a digit, '.', '#' or 'x'"
      :uneven_row(line, marks, expected) =>
        "line {line}: this row is {marks} wide, but the first is {expected}"
    }
  }
}

pub fn parse(text: Str) -> Sketch {
  var rows = List<List<Level?>>()
  for index, line in text.trim_prefix("\u{feff}").lines() {
    var row = List<Level?>()
    for column, mark in line.trim_end().bytes {
      level = level_of(mark)
      if level is none and mark != 'x' { fail Problem.bad_mark(index + 1, column + 1) }
      row.push(level)
    }

    if row.is_empty() { continue }
    if rows.first() is some(first) and first.size != row.size {
      fail Problem.uneven_row(index + 1, row.size, first.size)
    }

    rows.push(row)
  }

  if rows.is_empty() { fail Problem.empty }
  Sketch { rows }
}

fn level_of(mark: u8) -> Level? {
  match mark {
    '.' => 0
    '#' => 9
    '0'..='9' => mark - '0'
    else => none
  }
}

table largest_tile(level: Level) -> TileSize {
  0..=2 => 8
  3..=4 => 4
  5..=6 => 2
  else  => 1
}

// Some of the cell's area is under an `x`.
pub spec fn Sketch.is_under_x(self, width: Int, height: Int, x: Int, y: Int) -> Bool {
  opaque
  any row in 0..@rows.size {
    any column in 0..@rows[0].size {
      @rows[row][column] is none
        and overlap(x, width, column, @rows[0].size)
        and overlap(y, height, row, @rows.size)
    }
  }
}

// Along one side, the cell and the mark each start before the other ends.
spec fn overlap(cell: Int, cells: Int, mark: Int, marks: Int) -> Bool {
  cell * marks < (mark + 1) * cells and mark * cells < (cell + 1) * marks
}

pub fn Sketch.is_clear_at(self, width: WallSize, height: WallSize, x: Int, y: Int) -> Bool {
  require 0 <= x < width and 0 <= y < height
  claim result == @is_under_x(width, height, x, y)

  across = span_of(x, width, @rows[0].size)
  down = span_of(y, height, @rows.size)

  any row in down.first_mark()..=down.last_mark() {
    any column in across.first_mark()..=across.last_mark() { @rows[row][column] is none }
  }
}

// Returns the largest tile that may cover a cell, by the mean of the levels in a window on it. The
// cell can't be clear, so there is at least one.
pub fn Sketch.largest_at(self, width: WallSize, height: WallSize, x: Int, y: Int) -> TileSize {
  require 0 <= x < width and 0 <= y < height

  across = window_on(x, width, @rows[0].size)
  down = window_on(y, height, @rows.size)
  var total = 0, area = 0
  for row in down.first_mark()..=down.last_mark() {
    for column in across.first_mark()..=across.last_mark() {
      level = @rows[row][column] else continue
      share = across.overlap(column) * down.overlap(row)
      total += level * share
      area += share
    }
  }

  largest_tile(Level((total + area / 2) / area))
}

// A stretch of one side of the map. Its unit makes half a mark and half a cell whole numbers.
data Window { start: Int, end: Int, mark_width: Int }

// Just the cell itself.
fn span_of(cell: Int, cells: WallSize, marks: Int) -> Window {
  proved require cell >= 0 and marks >= 1
  claim every mark: Int {
    (result.first_mark() <= mark <= result.last_mark()) == overlap(cell, cells, mark, marks)
  }

  Window { start: 2 * marks * cell, end: 2 * marks * (cell + 1), mark_width: 2 * cells }
}

// The window is as wide as the cell, so that no mark of a fine map is skipped. It's also at least
// as wide as a mark, so that middling tiles come between the calm and the busy parts of a rough
// one.
fn window_on(cell: Int, cells: WallSize, marks: Int) -> Window {
  (mark_width, cell_width) = (2 * cells, 2 * marks)
  middle = cell * cell_width + cell_width / 2
  reach = max(mark_width, cell_width) / 2
  Window { start: max(middle - reach, 0), end: min(middle + reach, marks * mark_width), mark_width }
}

fn Window.first_mark(self) -> Int { @start / @mark_width }

fn Window.last_mark(self) -> Int { (@end - 1) / @mark_width }

fn Window.overlap(self, mark: Int) -> Int {
  min(@end, (mark + 1) * @mark_width) - max(@start, mark * @mark_width)
}
