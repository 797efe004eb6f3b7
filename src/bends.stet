// How a pipe that leaves a tile for the margin turns back. It circles a corner of the cell that it
// left, by a quarter in each bare cell. Only corners whose x plus y is even are circled, and each
// side of a cell has one of those, so a bend is the same from either end.
import ./layout { Layout }
import ./rim { Side, Spot, opposite }

// A quarter circle with a radius of half a cell, in the units of pattern.stet.
pub const quarter_length = 785

// One of a corner's four cells has the tile that the pipe left.
pub type Quarters = Int where 0 <= it <= 3

// A pipe on its way out of the cell (x, y), through the middle of one side.
pub data Departure { x: Int, y: Int, side: Side }

pub fn Departure.next_cell(self) -> (Int, Int) { (@x - @side.inward_x, @y - @side.inward_y) }

// Measured from the wall's top left corner.
pub fn Departure.spot(self) -> Spot {
  Spot { x: 2 * @x + 1 - @side.inward_x, y: 2 * @y + 1 - @side.inward_y }
}

// The corner (x, y) is that end of `side` whose x plus y is even.
pub spec fn Departure.circles(self, x: Int, y: Int) -> Bool {
  (x + y) % 2 == 0 and match @side {
    :top => y == @y and @x <= x <= @x + 1
    :right => x == @x + 1 and @y <= y <= @y + 1
    :bottom => y == @y + 1 and @x <= x <= @x + 1
    :left => x == @x and @y <= y <= @y + 1
  }
}

// An even cell's even corners are its top left and bottom right, and an odd one's are the others.
table side_after(side: Side, is_even_cell: Bool) -> Side {
  :top    | true  => :right
  :right  | true  => :top
  :bottom | true  => :left
  :left   | true  => :bottom
  :top    | false => :left
  :right  | false => :bottom
  :bottom | false => :right
  :left   | false => :top
}

// Returns how the pipe leaves the next cell, after a quarter circle in it.
pub fn Departure.turned(self) -> Departure {
  // It leaves by that cell's other side at the same corner.
  claim (result.x, result.y) == @next_cell() and result.side != opposite(@side)
  claim every corner: (Int, Int) {
    result.circles(corner.0, corner.1) == @circles(corner.0, corner.1)
  }

  (x, y) = @next_cell()
  Departure { x, y, side: side_after(@side, (x + y) % 2 == 0) }
}

// Returns where the pipe is after so many quarter circles.
pub fn Departure.after(self, quarters: Quarters) -> Departure {
  match quarters {
    0 => self
    1 => @turned()
    2 => @turned().turned()
    else => @turned().turned().turned()
  }
}

pub fn Departure.reversed(self) -> Departure {
  (x, y) = @next_cell()
  Departure { x, y, side: opposite(@side) }
}

// Only margin is bare beside a tile's corner, since a clear cell touches no tile.
fn enters_margin(layout: Layout, departure: Departure) -> Bool {
  (x, y) = departure.next_cell()
  layout.is_bare(x, y)
}

// `end` leads into a tile, or off the wall. With no quarters, it's the same as `start`.
pub data Bend { start: Departure, quarters: Quarters, end: Departure }

// Follows a pipe out of a tile, and through any margin that's there.
pub fn follow(layout: Layout, start: Departure) -> Bend {
  proved require -1 <= start.x <= layout.width and -1 <= start.y <= layout.height
  claim never panics
  claim result.start == start and result.end == start.after(result.quarters)
  claim every quarters in 0..result.quarters { enters_margin(layout, start.after(quarters)) }
  claim if result.quarters < 3 or layout.is_tiled(start.x, start.y) {
    not enters_margin(layout, result.end)
  }

  var end = start
  for quarters in 0..3 {
    if not enters_margin(layout, end) { return Bend { start, quarters, end } }
    end = end.turned()
  }

  Bend { start, quarters: 3, end }
}

pub fn Bend.length(self) -> Int { @quarters * quarter_length }

// The cells of the margin that it passes through.
pub fn Bend.cells(self) -> List<(Int, Int)> {
  List.filled_by(@quarters, quarters => @start.after(quarters).next_cell())
}

pub fn Bend.reversed(self) -> Bend {
  Bend { start: @end.reversed(), quarters: @quarters, end: @start.reversed() }
}

pub fn Bend.is_clockwise(self) -> Bool {
  (before, after) = (@start.side, @start.turned().side)
  before.inward_x * after.inward_y > before.inward_y * after.inward_x
}

// Going back along a bend undoes it.
pub proof fn turns_back(departure: Departure) {
  claim departure.turned().reversed().turned() == departure.reversed()
}

pub proof fn is_same_from_either_end(layout: Layout, start: Departure) {
  require layout.is_tiled(start.x, start.y)
  claim follow(layout, follow(layout, start).end.reversed()) == follow(layout, start).reversed()

  turns_back(start)
  turns_back(start.turned())
  turns_back(start.turned().turned())
  bend = follow(layout, start)
  back = follow(layout, bend.end.reversed())
  prove back.quarters == bend.quarters
}
