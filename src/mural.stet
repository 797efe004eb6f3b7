// Takes a map all the way to a picture.
import random
import ./absorb { Tally }
import ./bends { Bend }
import ./brush { PipeWidth, TooWide }
import ./change { MinLoop }
import ./clearing { Clearing, Rectangle, half_cells_apart }
import ./layout { WallSize, is_largest }
import ./loops { undersized_count }
import ./pattern { Catalog }
import ./seams { Opening, exists }
import ./sketch { Sketch }
import ./svg { Palette }
import ./wall { Wall }
import ./paths

pub data Design {
  width: WallSize,
  height: WallSize,
  min_loop: MinLoop,
  seed: Int,
  palette: Palette,
  clear: List<Rectangle> = [],
  pipe_width: PipeWidth = brush.default_width,
}

pub data Mural { svg: Text, tiles: Int, paths: Int, undersized: Tally, clear_cells: Int }

// Every cell is clear or margin.
pub data NoRoom {}

spec fn is_clear(sketch: Sketch, design: Design, x: Int, y: Int) -> Bool {
  0 <= x < design.width
    and 0 <= y < design.height
    and (sketch.is_under_x(design.width, design.height, x, y)
      or any rectangle in design.clear { rectangle.covers(x, y) })
}

// The cell isn't clear, and touches no clear one by a side or a corner.
spec fn may_tile(sketch: Sketch, design: Design, x: Int, y: Int) -> Bool {
  every row in y - 1..=y + 1 {
    every column in x - 1..=x + 1 { not is_clear(sketch, design, column, row) }
  }
}

// None of the four cells around the corner that it circles is clear.
spec fn keeps_away(sketch: Sketch, design: Design, bend: Bend) -> Bool {
  every quarters in 0..=bend.quarters {
    every corner: (Int, Int) {
      (x, y) = corner
      if bend.start.after(quarters).circles(x, y) {
        every row in y - 1..=y {
          every column in x - 1..=x { not is_clear(sketch, design, column, row) }
        }
      }
    }
  }
}

// Where each of its quarter circles ends, its paint is a third of a cell or more from any clear
// one.
spec fn leaves_a_third(sketch: Sketch, design: Design, bend: Bend) -> Bool {
  every quarters in 1..=bend.quarters {
    every cell: (Int, Int) {
      (x, y) = cell
      if is_clear(sketch, design, x, y) {
        to_middle = 500 * half_cells_apart(bend.start.after(quarters).spot(), x, y)
        3 * (to_middle - 5 * design.pipe_width) >= 1000  // In thousandths of a cell.
      }
    }
  }
}

pub fn paint(sketch: Sketch, design: Design) -> Mural uses nothing {
  require design.clear.all(rectangle => rectangle.fits(design.width, design.height))

  // The wall that's drawn is of the size that was asked for, and its tiles follow the map.
  claim before svg.render(drawn, _, _, _) {
    drawn.layout.width == design.width and drawn.layout.height == design.height
  }

  claim before svg.render(drawn, _, _, _) {
    any Clearing.new(_, _, _, _) returned kept {
      every square in drawn.layout.squares {
        is_largest(
          square,
          design.width,
          design.height,
          (x, y) => kept.may_tile(x, y),
          (x, y) => sketch.largest_at(design.width, design.height, x, y),
        )
      }
    }
  }

  claim before Clearing.new(across, down, rectangles, map) {
    (across, down) == (design.width, design.height)
      and rectangles == design.clear
      and identical(map, sketch)
  }

  // Tiles cover the cells that are neither clear nor margin, and no others.
  claim before svg.render(drawn, _, _, _) {
    every y in 0..design.height {
      every x in 0..design.width {
        drawn.layout.is_tiled(x, y) == may_tile(sketch, design, x, y)
      }
    }
  }

  // No bend passes through a clear cell, or circles a corner that's within a cell of one.
  claim before svg.render(drawn, _, _, _) {
    every opening: Opening {
      if exists(drawn.layout, opening) {
        keeps_away(sketch, design, seams.bend_from(drawn.layout, opening))
      }
    }
  }

  // Pipes are drawn as wide as was asked for, and only on a wall that has room for that.
  claim before svg.render(drawn, _, _, pipe_width) {
    pipe_width == design.pipe_width
      and any Clearing.new(_, _, _, _) returned kept { brush.fits(drawn, kept, pipe_width) }
  }

  // However wide they are, bends don't crowd what's clear.
  claim before svg.render(drawn, _, _, _) {
    every opening: Opening {
      if exists(drawn.layout, opening) {
        leaves_a_third(sketch, design, seams.bend_from(drawn.layout, opening))
      }
    }
  }

  // It's only refused if there's no room for a tile, or for pipes that are over 33 wide.
  claim if fails TooWide(_) { design.pipe_width > 33 and brush.check_width failed }
  claim (fails NoRoom(_)) == every y in 0..design.height {
    every x in 0..design.width { not may_tile(sketch, design, x, y) }
  }

  // The loops that are said to be left are those of the wall in the picture.
  claim if succeeds {
    any svg.render(drawn, _, _, _) returned picture {
      picture == result.svg and result.undersized.left == undersized_count(drawn, design.min_loop)
    }
  }

  // Only `absorb` changes a tile, and it does so for the size of loop that was asked for.
  claim never uses Wall.replace except [absorb.absorb]
  claim before absorb.absorb(_, min_loop, _, _) { min_loop == design.min_loop }

  (width, height) = (design.width, design.height)
  var catalog = Catalog.new(), rng = random.new(design.seed)
  kept = Clearing(width, height, design.clear, sketch)
  prove every y in 0..height {
    every x in 0..width { kept.may_tile(x, y) == may_tile(sketch, design, x, y) }
  }

  tiling = layout.divide(
    width,
    height,
    (x, y) => kept.may_tile(x, y),
    (x, y) => sketch.largest_at(width, height, x, y),
  )

  prove if tiling.squares.first() is some(first) { tiling.is_tiled(first.x, first.y) }
  if tiling.squares.is_empty() { fail NoRoom {} }

  var wall = Wall(tiling, edit catalog, edit rng)
  undersized = absorb.absorb(edit wall, design.min_loop, edit catalog, edit rng)
  brush.check_width(wall, kept, design.pipe_width)

  traced = paths.trace(wall)
  Mural {
    svg: svg.render(wall, traced, design.palette, design.pipe_width),
    tiles: wall.patterns.size,
    paths: traced.size,
    undersized,
    clear_cells: kept.count(),
  }
}
