// These tests read the SVG back and measure it, without the geometry that drew it.
import random
import vectors { vec2 }
import ./brush { TooWide }
import ./clearing { Clearing }
import ./pattern { Catalog }
import ./samples { Pipe, Sample }
import ./strokes { Stroke, attribute, expect_no_loose_ends, read_strokes, spacing }
import ./wiring { TileSize }
import ./absorb
import ./sketch

fn bucket_of(point: Point, size: F64) -> (Int, Int) {
  x = (point.x / size).floor().to_int() else panic("not a number")
  y = (point.y / size).floor().to_int() else panic("not a number")
  (x, y)
}

// The width is widened by what could hide between the points.
fn expect_no_touching(strokes: [Stroke], width: F64) {
  expect find_pass(strokes, (width * width + spacing * spacing).sqrt()) is none
}

// Returns a place where two points are within reach, and aren't just close along the same pipe.
fn find_pass(strokes: [Stroke], reach: F64) -> Point? {
  var buckets = Map<(Int, Int), List<(Int, Int)>>()
  for index, stroke in strokes {
    for step, point in stroke.points {
      (x, y) = bucket_of(point, reach)
      for near in 0..9 {
        bucket = buckets.get((x + near % 3 - 1, y + near / 3 - 1)) else continue
        for (other, other_step) in bucket {
          if (strokes[other].points[other_step] - point).length() >= reach { continue }
          along = step - other_step
          is_close_along = along < 16 or stroke.is_closed and stroke.points.size - along < 16
          if other != index or not is_close_along { return point }
        }
      }

      buckets.get_or_insert((x, y), []).push((index, step))
    }
  }

  none
}

// Returns a place where two strokes of one color come within 0.93 of a cell, with no third between.
fn find_clash(strokes: [Stroke]) -> Point? {
  reach = 930.0
  var buckets = Map<(Int, Int, Text), List<(Int, Point)>>()
  for index, stroke in strokes {
    for step in 0..stroke.points.size by 3 {
      point = stroke.points[step]
      (x, y) = bucket_of(point, reach)
      for near in 0..9 {
        bucket = buckets.get((x + near % 3 - 1, y + near / 3 - 1, stroke.color)) else continue
        for (other, other_point) in bucket {
          if other == index or (other_point - point).length() >= reach { continue }
          middle = point.mix(other_point, 0.5)
          is_parted = strokes.any(
            third => third.color != stroke.color
              and third.points.any(between => (between - middle).length() < 100.0)
          )

          if not is_parted { return middle }
        }
      }

      buckets.get_or_insert((x, y, stroke.color), []).push((index, point))
    }
  }

  none
}

// A tile has an end for each cell's side that's on the border, and a bend may bring one there too.
fn ends_on_border(wall: Wall) -> Int {
  (width, height) = (wall.layout.width, wall.layout.height)
  of_tiles = wall.layout.squares.sum(square => {
    Square { x, y, size } = square
    size * [x == 0, y == 0, x + size == width, y + size == height].count(touches => touches)
  })

  of_tiles + samples.model_quarters(wall).sum(
    quarter => quarter.ends.count(
      ((x, y)) => x == 0 or y == 0 or x == 1000 * width or y == 1000 * height
    )
  )
}

// Its first end is level with its corner, and its second is above or below that.
fn middle_of(quarter: Pipe) -> Point {
  [(x, corner_y), (corner_x, y)] = quarter.ends
  vec2(F64(corner_x), F64(corner_y)).mix(vec2(F64(x), F64(y)), 0.5.sqrt())
}

fn expect_sound_picture(wall: Wall) {
  svg = render(wall, paths.trace(wall), :night, 32)
  strokes = read_strokes(svg)
  expect_no_touching(strokes, attribute(svg, "stroke-width").to_float() else panic("no width"))

  // A stroke only ends at the border, so no path is split between two colors.
  expect_no_loose_ends(strokes, wall.layout.width, wall.layout.height)

  // Every opening on the border is used, and no path is left out.
  expect 2 * strokes.count(stroke => not stroke.is_closed) == ends_on_border(wall)
  expect strokes.size == samples.model_paths(wall).size

  // The margin has just the quarter circles that it should, each around its own corner.
  in_margin = strokes.flat_map(stroke => stroke.arcs).filter(arc => {
    (x, y) = bucket_of(arc.middle, 1000.0)
    not wall.layout.is_tiled(x, y)
  })

  expect in_margin.all(arc => arc.radius == 0.5)
  expect in_margin.map(arc => bucket_of(arc.middle, 100.0)).sorted()
    == samples.model_quarters(wall).map(quarter => bucket_of(middle_of(quarter), 100.0)).sorted()
}

test "a picture of one tile" {
  wall = samples.drawn(["/"])
  expect render(wall, paths.trace(wall), :plaster, 32) == """
    <svg xmlns="http://www.w3.org/2000/svg" width="24" height="24" viewBox="0 0 1000 1000">
    <rect width="1000" height="1000" fill="#f4ecdc"/>
    <g fill="none" stroke-width="320" stroke-linejoin="round">
    <path stroke="#1f4e79" d="M500,0 A500,500,0,0,1,0,500"/>
    <path stroke="#c4452d" d="M1000,500 A500,500,0,0,0,500,1000"/>
    </g>
    </svg>

    """
}

test "a path is one stroke with its bends, even those that take it to the border" {
  wall = samples.drawn(["./"])
  strokes =
    render(wall, paths.trace(wall), :plaster, 32).lines().filter(line => line.starts_with("<path"))
  expect strokes.map(line => attribute(line, "d")) == [
    "M1500,0 A500,500,0,0,1,1000,500 A500,500,0,0,0,500,1000",
    "M2000,500 A500,500,0,0,0,1500,1000",
  ]
}

test "drawn pipes never touch, and only end at the border" (sample: Sample) {
  var catalog = Catalog.new()
  expect_sound_picture(sample.wall(edit catalog))
}

test "after turns and rewirings, drawn pipes never touch, and only end at the border" (
  sample: Sample,
  min_loop: u8,
) {
  var catalog = Catalog.new(), rng = random.new(sample.seed)
  var wall = sample.wall(edit catalog)
  _ = absorb.absorb(edit wall, min_loop, edit catalog, edit rng)
  expect_sound_picture(wall)
}

test "strokes that come close differ in color, however their tiles are wired" (sample: Sample) {
  var catalog = Catalog.new(), rng = random.new(sample.seed)
  var wall = sample.wall(edit catalog)
  for tile in 0..wall.patterns.size {
    size = wall.layout.squares[tile].size
    wall.replace(tile, samples.any_pattern(size, edit catalog, edit rng))
  }

  expect find_clash(read_strokes(render(wall, paths.trace(wall), :night, 32))) is none
}

// Comparing points may make a gap seem up to 3 units wider than it is.
fn expect_widest_just_fits(wall: Wall) {
  nothing = Clearing(wall.layout.width, wall.layout.height, [], sketch.parse("."))
  var widest: PipeWidth = 50
  brush.check_width(wall, nothing, 50) catch TooWide(refusal) { widest = refusal.widest }
  brush.check_width(wall, nothing, widest)

  strokes = read_strokes(render(wall, paths.trace(wall), :night, widest))
  expect find_pass(strokes, 10.0 * F64(widest)) is none
  expect widest == 50 or find_pass(strokes, 10.0 * F64(widest + 1) + 3.0) is not none
}

test "the widest pipes that are allowed don't touch, and any wider would" (sample: Sample) {
  var catalog = Catalog.new()
  expect_widest_just_fits(sample.wall(edit catalog))
}

// The smallest tiles would set the same limit every time, so these walls have tiles of one size.
test "the widest pipes just fit a few tiles of any wiring, with bends around those left out" (
  size: TileSize,
  is_tiled: [Bool; 4],
  seed: u16,
) {
  var catalog = Catalog.new(), rng = random.new(seed)
  tiling =
    layout.divide(2 * size, 2 * size, (x, y) => is_tiled[x / size + y / size * 2], (_, _) => size)
  var wall = Wall(tiling, edit catalog, edit rng)
  for tile in 0..wall.patterns.size {
    wall.replace(tile, samples.any_pattern(size, edit catalog, edit rng))
  }

  expect_widest_just_fits(wall)
}

test "a palette's paints differ from each other and from the wall" {
  palette = each(Palette.all)
  expect Set.of(palette.paints).size == paint_count and not palette.paints.has(palette.background)
}
