// Takes a map all the way to a picture.
import random
import ./absorb { Tally }
import ./change { MinLoop }
import ./layout { WallSize }
import ./pattern { Catalog }
import ./sketch { Sketch }
import ./svg { Palette }
import ./wall { Wall }
import ./paths

pub data Design {
  width: WallSize,
  height: WallSize,
  min_loop: MinLoop,
  seed: Int,
  palette: Palette,
}

pub data Mural { svg: Text, tiles: Int, paths: Int, undersized: Tally }

pub fn paint(sketch: Sketch, design: Design) -> Mural uses nothing {
  (width, height) = (design.width, design.height)
  var catalog = Catalog.new(), rng = random.new(design.seed)
  tiling = layout.divide(width, height, (x, y) => sketch.largest_at(width, height, x, y))
  var wall = Wall(tiling, edit catalog, edit rng)
  undersized = absorb.absorb(edit wall, design.min_loop, edit catalog, edit rng)
  traced = paths.trace(wall)
  Mural {
    svg: svg.render(wall, traced, design.palette),
    tiles: wall.patterns.size,
    paths: traced.size,
    undersized,
  }
}
