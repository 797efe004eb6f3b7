// Walls for the other tests, and a slow model of the paths on them.
import graph
import math { pi }
import random { Rng }
import ./curve { Point }
import ./layout { Square }
import ./pattern { Catalog, Pattern }
import ./wall { Wall }
import ./wiring { TileSize }

pub type Side = Int where 1 <= it <= 26

pub data Sample { width: Side, height: Side, seed: u16, has_holes: Bool }

// Has a few busy cells, so that tiles of every size meet. A hole is a clear cell and its margin.
pub fn Sample.wall(self, edit catalog: Catalog) -> Wall { @wall_within(0, edit catalog) }

// Has bare cells all around it, so that every path is a loop.
pub fn Sample.framed_wall(self, edit catalog: Catalog) -> Wall { @wall_within(8, edit catalog) }

fn Sample.wall_within(self, frame: u8, edit catalog: Catalog) -> Wall {
  var rng = random.new(@seed), limits = Map<(Int, Int), TileSize>(), holes = List<(Int, Int)>()
  for _ in 0..rng.below(40) { limits[(rng.below(@width), rng.below(@height))] = 1 }
  if @has_holes {
    for _ in 0..=rng.below(1 + @width * @height / 12) {
      holes.push((rng.below(@width), rng.below(@height)))
    }
  }

  tiling = layout.divide(
    @width + 2 * Int(frame),
    @height + 2 * Int(frame),
    (x, y) => 0 <= x - frame < @width
      and 0 <= y - frame < @height
      and not holes.any(((a, b)) => (a + frame - x).abs() <= 1 and (b + frame - y).abs() <= 1),
    (x, y) => limits.get((x - frame, y - frame)) else 8,
  )

  Wall(tiling, edit catalog, edit rng)
}

// Rewires a starter a few times. Unlike a wall, it has no liking for gentle arcs.
pub fn any_pattern(size: TileSize, edit catalog: Catalog, edit rng: Rng) -> Frozen<Pattern> {
  starters = catalog.starters(size)
  var chosen = starters[rng.below(starters.size)]
  for _ in 0..rng.below(2 * size) {
    choices = catalog.rewirings(chosen.wiring, [rng.below(4 * size)]) + [chosen]
    chosen = choices[rng.below(choices.size)]
  }

  chosen
}

// Draws a wall of the smallest tiles. A '/' has its arcs around the top left and bottom right, and
// a '.' is a bare cell.
pub fn drawn(rows: [Str]) -> Wall {
  var catalog = Catalog.new(), rng = random.new(0)
  width = layout.WallSize.of(rows[0].size) else panic("a row has tiles")
  height = layout.WallSize.of(rows.size) else panic("there are rows")
  tiling = layout.divide(width, height, (x, y) => rows[y][x] != '.', (_, _) => 1)
  var wall = Wall(tiling, edit catalog, edit rng)
  for tile, mark in rows.join("").replace(".", "").bytes {
    wanted = wiring.corner_fans(1, if mark == '/' { 1 } else { 0 })
    if wall.patterns[tile].wiring != wanted {
      wall.replace(tile, catalog.turns(wall.patterns[tile].wiring)[0])
    }
  }

  wall
}

// The ends are in thousandths of a cell.
pub data Pipe { ends: [(Int, Int); 2], length: Int }

// Returns the quarter circles in the margin. There's one in each bare cell around each even corner
// that a tile touches.
pub fn model_quarters(wall: Wall) -> List<Pipe> {
  var quarters = List<Pipe>()
  (width, height) = (wall.layout.width, wall.layout.height)
  for y in 0..=height {
    for x in y % 2..=width by 2 {
      cells = [(x - 1, y - 1), (x, y - 1), (x - 1, y), (x, y)].filter(
        ((a, b)) => 0 <= a < width and 0 <= b < height
      )
      bare = cells.filter(((a, b)) => not wall.layout.squares.any(square => square.covers(a, b)))
      if bare.size == cells.size { continue }
      for (a, b) in bare {
        ends = [(1000 * a + 500, 1000 * y), (1000 * x, 1000 * b + 500)]
        quarters.push(Pipe { ends, length: pattern.to_units(pi / 4.0) })
      }
    }
  }

  quarters
}

fn place_of(square: Square, point: Point) -> (Int, Int) {
  (pattern.to_units(point.x + F64(square.x)), pattern.to_units(point.y + F64(square.y)))
}

fn pipes_in_tiles(wall: Wall) -> List<Pipe> {
  var pipes = List<Pipe>()
  for tile, square in wall.layout.squares {
    for opening, partner in wall.patterns[tile].wiring.partners {
      if partner < opening { continue }
      curve = wall.patterns[tile].curves[opening]
      (start, end) = (curve.pieces[0].start, curve.pieces[curve.pieces.size - 1].end)
      ends = [place_of(square, start), place_of(square, end)]
      pipes.push(Pipe { ends, length: pattern.to_units(curve.length()) })
    }
  }

  pipes
}

// Returns whether each path is closed, and its length, sorted. It joins pipes whose drawn ends are
// in the same place, and knows nothing of seams, or of following a bend.
pub fn model_paths(wall: Wall) -> List<(Bool, Int)> {
  pipes = pipes_in_tiles(wall) + model_quarters(wall)
  var joined = graph.UnionFind.new(), pipe_at = Map<(Int, Int), Size>(), joints = List<Size>()
  for pipe in 0..pipes.size {
    for place in pipes[pipe].ends {
      other = pipe_at.get_or_insert(place, pipe)
      if other != pipe {
        _ = joined.union(pipe, other)
        joints.push(pipe)
      }
    }
  }

  var loose_ends = Map<Size, Int>(), totals = Map<Size, Int>()
  for pipe in 0..pipes.size {
    totals.get_or_insert(joined.find(pipe), 0) += pipes[pipe].length
    loose_ends.get_or_insert(joined.find(pipe), 0) += 2
  }

  for pipe in joints { loose_ends.get_or_insert(joined.find(pipe), 0) -= 2 }
  totals.map((path, length) => (loose_ends.get(path) == 0, length)).sorted()
}

pub fn model_undersized(wall: Wall, min_loop: Int) -> Int {
  model_paths(wall).count(((is_loop, length)) => is_loop and length < 1000 * min_loop)
}
