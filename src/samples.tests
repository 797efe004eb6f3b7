// Walls for the other tests, and a slow model of the paths on them.
import graph
import random { Rng }
import ./layout
import ./pattern { Catalog, Pattern }
import ./wall { Wall }
import ./wiring { TileSize }

pub type Side = Int where 1 <= it <= 26

pub data Sample { width: Side, height: Side, seed: u16 }

// Has a few busy cells, so that tiles of every size meet.
pub fn Sample.wall(self, edit catalog: Catalog) -> Wall {
  var rng = random.new(@seed), limits = Map<(Int, Int), TileSize>()
  for _ in 0..rng.below(40) { limits[(rng.below(@width), rng.below(@height))] = 1 }
  Wall(layout.divide(@width, @height, (x, y) => limits.get((x, y)) else 8), edit catalog, edit rng)
}

// Rewires a starter a few times. Unlike a wall, it has no liking for gentle bends.
pub fn any_pattern(size: TileSize, edit catalog: Catalog, edit rng: Rng) -> Frozen<Pattern> {
  starters = catalog.starters(size)
  var chosen = starters[rng.below(starters.size)]
  for _ in 0..rng.below(2 * size) {
    choices = catalog.rewirings(chosen.wiring, [rng.below(4 * size)]) + [chosen]
    chosen = choices[rng.below(choices.size)]
  }

  chosen
}

// Draws a wall of the smallest tiles. A '/' has its arcs around the top left and bottom right.
pub fn drawn(rows: [Str]) -> Wall {
  var catalog = Catalog.new(), rng = random.new(0)
  width = layout.WallSize.of(rows[0].size) else panic("a row has tiles")
  height = layout.WallSize.of(rows.size) else panic("there are rows")
  var wall = Wall(layout.divide(width, height, (_, _) => 1), edit catalog, edit rng)
  for tile, mark in rows.join("").bytes {
    wanted = wiring.corner_fans(1, if mark == '/' { 1 } else { 0 })
    if wall.patterns[tile].wiring != wanted {
      wall.replace(tile, catalog.turns(wall.patterns[tile].wiring)[0])
    }
  }

  wall
}

// Returns whether each path is closed, and its length, sorted. It joins pipes whose drawn ends are
// in the same place, and knows nothing of seams.
pub fn model_paths(wall: Wall) -> List<(Bool, Int)> {
  var joined = graph.UnionFind.new(), pipe_at = Map<(Int, Int), Size>()
  var lengths = List<Int>(), joints = List<Size>()
  for tile, square in wall.layout.squares {
    for opening, partner in wall.patterns[tile].wiring.partners {
      if partner < opening { continue }
      pipe = lengths.size
      curve = wall.patterns[tile].curves[opening]
      lengths.push(pattern.to_units(curve.length()))
      for end in [curve.pieces[0].start, curve.pieces[curve.pieces.size - 1].end] {
        place = (pattern.to_units(end.x + F64(square.x)), pattern.to_units(end.y + F64(square.y)))
        other = pipe_at.get_or_insert(place, pipe)
        if other != pipe {
          _ = joined.union(pipe, other)
          joints.push(pipe)
        }
      }
    }
  }

  var loose_ends = Map<Size, Int>(), totals = Map<Size, Int>()
  for pipe, length in lengths {
    totals.get_or_insert(joined.find(pipe), 0) += length
    loose_ends.get_or_insert(joined.find(pipe), 0) += 2
  }

  for pipe in joints { loose_ends.get_or_insert(joined.find(pipe), 0) -= 2 }
  totals.map((path, length) => (loose_ends.get(path) == 0, length)).sorted()
}

pub fn model_undersized(wall: Wall, min_loop: Int) -> Int {
  model_paths(wall).count(((is_loop, length)) => is_loop and length < 1000 * min_loop)
}
