// These tests go from a map to the finished picture, and look for the rules in what's written.
import random { Rng }
import vectors { vec2 }
import ./curve { Point }
import ./layout { Square }
import ./samples { Side }
import ./strokes { Stroke, attribute, expect_no_loose_ends, read_strokes }

data Job { width: Side, height: Side, min_loop: u8, seed: u16, palette: Palette }

fn Job.design(self) -> Design {
  Design { width: @width, height: @height, min_loop: @min_loop, seed: @seed, palette: @palette }
}

// Makes up a map of at most `longest_side` marks each way. Half of its digits are calm, so that
// there's room for large tiles. With `has_xs`, about one mark in twelve is an `x`.
fn random_rows(edit rng: Rng, longest_side: Int, has_xs: Bool) -> List<Text> {
  width = 1 + rng.below(longest_side)
  var rows = List<Text>.filled(1 + rng.below(longest_side), "")
  for edit row in rows {
    for _ in 0..width {
      if has_xs and rng.below(12) == 0 {
        row.add("x")
      } else {
        row.add_int(rng.below(2) * rng.below(10))
      }
    }
  }

  rows
}

fn sketch_of(rows: [Text]) -> Sketch {
  sketch.parse(rows.join("\n")) catch _ { panic("rows of marks are a map") }
}

// A rough map, with nothing kept clear.
fn Job.sketch(self) -> Sketch {
  var rng = random.new(@seed)
  sketch_of(random_rows(edit rng, longest_side: 4, has_xs: false))
}

// A part of the wall, in the SVG's units.
data Area { low: Point, high: Point }

fn Area.distance_to(self, point: Point) -> F64 {
  (point - vec2(point.x.clamp(@low.x, @high.x), point.y.clamp(@low.y, @high.y))).length()
}

fn areas_under_xs(rows: [Text], width: Int, height: Int) -> List<Area> {
  mark = vec2(1000.0 * F64(width) / F64(rows[0].size), 1000.0 * F64(height) / F64(rows.size))
  var areas = List<Area>()
  for y, row in rows {
    for x, letter in row.bytes {
      low = vec2(mark.x * F64(x), mark.y * F64(y))
      if letter == 'x' { areas.push(Area { low, high: low + mark }) }
    }
  }

  areas
}

// `kept` has the rectangles, and the exact place of each `x`.
data Facade { map: Sketch, design: Design, kept: List<Area> }

// A finer map that may have `x`s, and up to three rectangles.
fn Job.facade(self) -> Facade {
  var rng = random.new(@seed)
  rows = random_rows(edit rng, longest_side: 8, has_xs: true)
  var clear = List<Rectangle>(), kept = areas_under_xs(rows, @width, @height)
  for _ in 0..rng.below(4) {
    (x, y) = (rng.below(@width), rng.below(@height))
    (width, height) = (1 + rng.below(@width - x), 1 + rng.below(@height - y))
    clear.push(Rectangle { x, y, width, height })
    low = vec2(F64(x), F64(y)) * 1000.0
    kept.push(Area { low, high: low + vec2(F64(width), F64(height)) * 1000.0 })
  }

  Facade { map: sketch_of(rows), design: Design { ..@design(), clear }, kept }
}

fn model_is_clear(map: Sketch, design: Design, x: Int, y: Int) -> Bool {
  Design { width, height, .. } = design
  design.clear.any(each => 0 <= x - each.x < each.width and 0 <= y - each.y < each.height)
    or 0 <= x < width and 0 <= y < height and map.is_clear_at(width, height, x, y)
}

fn model_may_tile(map: Sketch, design: Design, x: Int, y: Int) -> Bool {
  x < design.width and y < design.height and every near in 0..9 {
    not model_is_clear(map, design, x + near % 3 - 1, y + near / 3 - 1)
  }
}

// Returns the tiles that the map asks for. Unlike `divide`, it quarters the squares that won't do.
fn model_tiles(map: Sketch, design: Design) -> List<Square> {
  Design { width, height, .. } = design
  var tiles = List<Square>(), waiting = List<Square>()
  for y in 0..height by 8 {
    for x in 0..width by 8 { waiting.push(Square { x, y, size: 8 }) }
  }

  while waiting.pop() is some(square) {
    Square { x, y, size } = square
    if x >= width or y >= height { continue }
    cells = List.filled_by(size * size, i => (x + i % size, y + i / size))
    if cells.all(
      ((a, b)) => model_may_tile(map, design, a, b) and map.largest_at(width, height, a, b) >= size
    ) {
      tiles.push(square)
      continue
    }

    if size == 1 { continue }
    half = size / 2
    for i in 0..4 {
      waiting.push(Square { x: x + i % 2 * half, y: y + i / 2 * half, size: half })
    }
  }

  tiles
}

// Returns the stroke that has a joint at each of a tile's openings, in order around its rim.
fn strokes_around(tile: Square, stroke_at: Map<(Int, Int), Int>) -> List<Int> {
  var found = List<Int>(), x = 1000 * tile.x, y = 1000 * tile.y
  for (right, down) in [(500, 0), (0, 500), (-500, 0), (0, -500)] {
    for _ in 0..tile.size {
      found.push(
        stroke_at.get((x + right, y + down)) else panic("no pipe is at an opening of {tile}")
      )
      (x, y) = (x + 2 * right, y + 2 * down)
    }
  }

  found
}

fn by_joint(strokes: [Stroke]) -> Map<(Int, Int), Int> {
  var stroke_at = Map<(Int, Int), Int>()
  for index, stroke in strokes {
    for joint in stroke.joints {
      x = joint.x.to_int() else panic("not a number")
      y = joint.y.to_int() else panic("not a number")
      stroke_at[(x, y)] = index
    }
  }

  stroke_at
}

// The picture has a joint at every opening of the tiles that the map asks for, and has no more
// tiles than those. Strokes that are side by side there differ in color.
fn expect_tiles_and_colors(map: Sketch, design: Design) {
  picture = paint(map, design)
  strokes = read_strokes(picture.svg)
  tiles = model_tiles(map, design)
  expect picture.tiles == tiles.size and picture.paths == strokes.size
  expect strokes.all(stroke => design.palette.paints.has(stroke.color))

  stroke_at = by_joint(strokes)
  for tile in tiles {
    around = strokes_around(tile, stroke_at)
    for number, stroke in around {
      beside = around[(number + 1) % around.size]
      expect beside == stroke or strokes[beside].color != strokes[stroke].color
    }
  }
}

test "the picture's tiles follow the map, and its neighbors differ in color" (job: Job) {
  expect_tiles_and_colors(job.sketch(), job.design())
}

test "tiles follow a map with one busy corner, and neighbors differ in color, at any --min-loop" {
  map = sketch.parse(each("#..\n...", "..#\n...", "...\n#..", "...\n..#"))
  min_loop = each(0, 16, Int.max_value())
  expect_tiles_and_colors(map, Design { width: 35, height: 17, min_loop, seed: 1, palette: :night })
}

// The picture begins with a background, which has no offset and is as large as the view.
fn expect_background(map: Sketch, design: Design) {
  Design { width, height, palette, .. } = design
  lines = paint(map, design).svg.lines()
  expect attribute(lines[0], "width") == "{24 * width}"
  expect attribute(lines[0], "height") == "{24 * height}"
  expect attribute(lines[0], "viewBox") == "0 0 {1000 * width} {1000 * height}"
  expect lines[1]
    == "<rect width=\"{1000 * width}\" height=\"{1000 * height}\" fill=\"{palette.background}\"/>"
}

test "the picture has the wall's shape, and the wall's color fills it" (job: Job) {
  expect_background(job.sketch(), job.design())
}

test "a wide picture and a tall one have the wall's shape and color, in every palette" {
  (width, height) = each((2, 1), (1, 2), (80, 48))
  design = Design { width, height, min_loop: 16, seed: 1, palette: each(Palette.all) }
  expect_background(sketch.parse("."), design)
}

test "over half of a calm wall's pipe is in arcs with a radius of a cell or more" {
  design = Design { width: 80, height: 48, min_loop: 16, seed: each(1..=20), palette: :night }
  strokes = read_strokes(paint(sketch.parse("."), design).svg)
  wide_arcs = strokes.flat_map(stroke => stroke.arcs.filter(arc => arc.radius >= 1.0))
  expect wide_arcs.sum(arc => arc.length) > strokes.sum(stroke => stroke.length()) / 2.0
}

const river: Str = embed "../maps/river.txt"

test "two paths that brush past each other in the middle of a tile differ in color" {
  design = Design { width: 80, height: 48, min_loop: 16, seed: 1, palette: :night }
  strokes = read_strokes(paint(sketch.parse(river), design).svg)

  // They're two thirds of a cell apart here.
  passing = strokes.filter(
    stroke => stroke.points.any(point => (point - vec2(2000.0, 10_000.0)).length() < 400.0)
  )

  expect passing.size == 2 and passing[0].color != passing[1].color
}

// A loop that's within a part in 500 of the limit is too close to call by measuring the picture.
fn expect_undersized(svg: Str, min_loop: Int, count: Int) {
  lengths = read_strokes(svg).filter(stroke => stroke.is_closed).map(stroke => stroke.length())
  expect lengths.count(length => length < 0.998 * F64(min_loop)) <= count
  expect count <= lengths.count(length => length < 1.002 * F64(min_loop))
}

test "the tally counts the loops in the pictures before and after absorbing" (job: Job) {
  before = paint(job.sketch(), Design { ..job.design(), min_loop: 0 })
  after = paint(job.sketch(), job.design())
  expect_undersized(before.svg, job.min_loop, after.undersized.found)
  expect_undersized(after.svg, job.min_loop, after.undersized.left)
  expect after.undersized.left < after.undersized.found or after.svg == before.svg
}

test "tiles cover just what's neither clear nor margin, and the counts are true" (job: Job) {
  Facade { map, design, .. } = job.facade()
  if model_tiles(map, design).is_empty() {
    expect paint(map, design) fails NoRoom {}
    return
  }

  expect_tiles_and_colors(map, design)
  expect_background(map, design)

  picture = paint(map, design)
  expect_undersized(picture.svg, job.min_loop, picture.undersized.left)
  cells = List.filled_by(job.width * job.height, cell => (cell % job.width, cell / job.width))
  expect picture.clear_cells == cells.count(((x, y)) => model_is_clear(map, design, x, y))
}

// Tries the widest pipes of all, and then the widest that the refusal offers.
fn paint_boldest(map: Sketch, design: Design) -> Mural {
  paint(map, Design { ..design, pipe_width: 50 }) catch TooWide(refusal) {
    paint(map, Design { ..design, pipe_width: refusal.widest })
  }
}

// No paint is within a third of a cell of any of the areas.
fn keeps_off(svg: Str, areas: [Area]) -> Bool {
  pipe_width = attribute(svg, "stroke-width").to_float() else panic("no width")
  points = read_strokes(svg).flat_map(stroke => stroke.points)
  areas.all(area => points.all(point => area.distance_to(point) - pipe_width / 2.0 > 1000.0 / 3.0))
}

test "no paint comes within a third of a cell of what's kept clear, and no pipe stops there" (
  job: Job,
) {
  Facade { map, design, kept } = job.facade()
  picture = paint(map, design) catch NoRoom(_) { return }
  expect keeps_off(picture.svg, kept) and keeps_off(paint_boldest(map, design).svg, kept)
  expect_no_loose_ends(read_strokes(picture.svg), job.width, job.height)
}

fn widened(svg: Str, pipe_width: Int) -> Text {
  svg.replace(`stroke-width="320"`, "stroke-width=\"{pipe_width}0\"")
}

test "the pipes' width is written once, and changes nothing else" (
  job: Job,
  pipe_width: PipeWidth,
) {
  Facade { map, design, .. } = job.facade()
  usual = paint(map, design) catch NoRoom(_) { return }
  picture = paint(map, Design { ..design, pipe_width }) catch TooWide(refusal) {
    expect 33 <= refusal.widest < pipe_width
    return
  }

  svg = widened(usual.svg, pipe_width)
  expect picture == Mural { ..usual, svg }
  expect svg.count("stroke-width") == 1 and attribute(svg, "stroke-width") == "{pipe_width}0"
}

test "a bend that passes half a cell from what's clear may be 33 wide, and no more" {
  map = sketch.parse(each("..x", "x..", ".\n.\nx", "x\n.\n."))
  design = Design { width: 3, height: 3, min_loop: 0, seed: 1, palette: :night, pipe_width: 33 }
  expect paint(map, design).svg.contains(`stroke-width="330"`)
  expect paint(map, Design { ..design, pipe_width: each(34, 36, 50) }) fails TooWide {
    harm: :crowding,
    widest: 33,
  }
}

test "a wall whose bends all turn away from what's clear may have wider pipes" {
  design = Design { width: 3, height: 3, min_loop: 0, seed: 1, palette: :night, pipe_width: 41 }
  expect paint(sketch.parse("...\nx..\nxx."), design).svg.contains(`stroke-width="410"`)
}

test "on every wall of 3 by 3, a width is refused just if it would crowd what's clear" {
  x_bits = each(0..512)
  var rows = List<Text>.filled(3, "")
  for cell in 0..9 {
    rows[cell / 3].add(if (x_bits >> cell) % 2 == 1 { "x" } else { "." })
  }

  (map, kept) = (sketch_of(rows), areas_under_xs(rows, 3, 3))
  design = Design { width: 3, height: 3, min_loop: 0, seed: 1, palette: :night }
  usual = paint(map, design) catch NoRoom(_) { return }
  bold = Design { ..design, pipe_width: 34 }
  if keeps_off(widened(usual.svg, 34), kept) {
    expect paint(map, bold).svg == widened(usual.svg, 34)
    expect keeps_off(widened(usual.svg, 50), kept)
  } else {
    expect paint(map, bold) fails TooWide { harm: :crowding, widest: 33 }
  }
}
