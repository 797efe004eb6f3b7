// The cells that are kept clear, and the margin around them.
import ./layout { WallSize }
import ./rim { Spot }
import ./sketch { Sketch }

type Offset = Int where it >= 0
type Extent = Int where it >= 1

// In cells. `x` and `y` are those of its top left one.
pub data Rectangle { x: Offset, y: Offset, width: Extent, height: Extent }

pub Rectangle is Shown {
  fn text(self) -> Text { "{@x},{@y},{@width},{@height}" }
}

pub Rectangle is FromText {
  misfit = "must be four whole numbers X,Y,W,H, with X and Y at least 0 and W and H at least 1"

  fn read(text: Str) -> Rectangle? {
    [x, y, width, height] = text.split(',').list() else return none
    Rectangle {
      x: try Offset.of(try x.to_int()),
      y: try Offset.of(try y.to_int()),
      width: try Extent.of(try width.to_int()),
      height: try Extent.of(try height.to_int()),
    }
  }
}

pub fn Rectangle.fits(self, width: WallSize, height: WallSize) -> Bool {
  claim result == (@x + @width <= width and @y + @height <= height)

  @width <= width - @x and @height <= height - @y
}

pub spec fn Rectangle.covers(self, x: Int, y: Int) -> Bool {
  @x <= x < @x + @width and @y <= y < @y + @height
}

// `cells` says whether each cell is clear, row after row.
pub type Clearing { pub readonly width: WallSize, pub readonly height: WallSize, cells: List<Bool> }
  claim @cells.size == @width * @height

// Keeps clear the rectangles, and each cell that's even partly under an `x`.
pub fn Clearing.new(
  width: WallSize,
  height: WallSize,
  rectangles: [Rectangle],
  sketch: Sketch,
) -> Clearing {
  require rectangles.all(rectangle => rectangle.fits(width, height))
  claim result.width == width and result.height == height
  claim every y in 0..height {
    every x in 0..width {
      result.is_clear(x, y)
        == (sketch.is_under_x(width, height, x, y)
          or any rectangle in rectangles { rectangle.covers(x, y) })
    }
  }

  var cells = List.filled_by(
    width * height,
    cell => sketch.is_clear_at(width, height, cell % width, cell / width),
  )

  for rectangle in rectangles { fill(edit cells, width, rectangle) }
  Clearing { width, height, cells }
}

fn fill(edit cells: List<Bool>, width: WallSize, rectangle: Rectangle) {
  proved require rectangle.x + rectangle.width <= width
  claim cells.size == (old cells).size
  claim every cell in 0..cells.size {
    cells[cell] == ((old cells)[cell] or rectangle.covers(cell % width, cell / width))
  }

  for y in rectangle.y..rectangle.y + rectangle.height {
    start = y * width + rectangle.x
    for cell in start..start + rectangle.width { cells[cell] = true }
  }
}

// Nothing that's off the wall is clear.
pub fn Clearing.is_clear(self, x: Int, y: Int) -> Bool {
  0 <= x < @width and 0 <= y < @height and @cells[y * @width + x]
}

// The cell is on the wall, and is neither clear nor margin.
pub fn Clearing.may_tile(self, x: Int, y: Int) -> Bool {
  claim never panics

  0 <= x < @width and 0 <= y < @height and every row in y - 1..=y + 1 {
    every column in x - 1..=x + 1 { not @is_clear(column, row) }
  }
}

// How far the spot is from the cell (x, y), across or down, whichever is more.
pub spec fn half_cells_apart(spot: Spot, x: Int, y: Int) -> Int {
  max((spot.x - (2 * x + 1)).abs(), (spot.y - (2 * y + 1)).abs()) - 1
}

// Some clear cell is at most half a cell from the spot, both across and down.
pub fn Clearing.is_within_half_cell(self, spot: Spot) -> Bool {
  claim result == any y in 0..@height {
    any x in 0..@width { @is_clear(x, y) and half_cells_apart(spot, x, y) <= 1 }
  }

  (left, right) = (spot.x.floor_div(2) - 1, spot.x.ceil_div(2))
  (top, bottom) = (spot.y.floor_div(2) - 1, spot.y.ceil_div(2))
  for y in top..bottom + 1 {
    for x in left..right + 1 {
      if @is_clear(x, y) { return true }
    }
  }

  false
}

pub fn Clearing.count(self) -> Int { @cells.count(is_clear => is_clear) }
