// Takes a map all the way to a picture.
import random
import ./absorb { Tally }
import ./change { MinLoop }
import ./clearing { Clearing, Rectangle }
import ./layout { WallSize, is_largest }
import ./loops { undersized_count }
import ./pattern { Catalog }
import ./sketch { Sketch }
import ./svg { Palette }
import ./wall { Wall }
import ./paths

pub data Design {
  width: WallSize,
  height: WallSize,
  min_loop: MinLoop,
  seed: Int,
  palette: Palette,
  clear: List<Rectangle> = [],
}

pub data Mural { svg: Text, tiles: Int, paths: Int, undersized: Tally, clear_cells: Int }

// Every cell is clear or margin.
pub data NoRoom {}

pub fn paint(sketch: Sketch, design: Design) -> Mural uses nothing {
  require design.clear.all(rectangle => rectangle.fits(design.width, design.height))

  // The wall that's drawn is of the size that was asked for, and its tiles follow the map.
  claim before svg.render(drawn, _, _) {
    drawn.layout.width == design.width and drawn.layout.height == design.height
  }

  claim before svg.render(drawn, _, _) {
    every square in drawn.layout.squares {
      is_largest(
        square,
        design.width,
        design.height,
        (x, y) => sketch.largest_at(design.width, design.height, x, y),
      )
    }
  }

  // The loops that are said to be left are those of the wall in the picture.
  claim if succeeds {
    any svg.render(drawn, _, _) returned picture {
      picture == result.svg and result.undersized.left == undersized_count(drawn, design.min_loop)
    }
  }

  // Only `absorb` changes a tile, and it does so for the size of loop that was asked for.
  claim never uses Wall.replace except [absorb.absorb]
  claim before absorb.absorb(_, min_loop, _, _) { min_loop == design.min_loop }

  (width, height) = (design.width, design.height)
  var catalog = Catalog.new(), rng = random.new(design.seed)
  kept = Clearing(width, height, design.clear, (x, y) => sketch.is_clear_at(width, height, x, y))
  tiling = layout.divide(width, height, (x, y) => {
    if kept.has_room_at(x, y) { sketch.largest_at(width, height, x, y) } else { none }
  })

  if tiling.squares.is_empty() { fail NoRoom {} }

  var wall = Wall(tiling, edit catalog, edit rng)
  undersized = absorb.absorb(edit wall, design.min_loop, edit catalog, edit rng)
  traced = paths.trace(wall)
  Mural {
    svg: svg.render(wall, traced, design.palette),
    tiles: wall.patterns.size,
    paths: traced.size,
    undersized,
    clear_cells: kept.count(),
  }
}
