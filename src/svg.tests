// These tests read the SVG back and measure it, without the geometry that drew it.
import math { tau }
import random
import vectors { vec2 }
import ./pattern { Catalog }
import ./samples { Sample }
import ./absorb

// A pipe as it's drawn, with points at most `spacing` apart. They're in the SVG's units.
data Stroke { color: Text, points: List<Point>, is_closed: Bool }

const spacing = 40.0

fn attribute(element: Str, name: Str) -> Str {
  rest = element.cut_text(" {name}=\"").1 else panic("no {name}")
  rest.cut('"').0
}

fn read_strokes(svg: Str) -> List<Stroke> {
  svg.lines().filter(line => line.starts_with("<path")).map(line => {
    var points = List<Point>(), is_closed = false
    for command in attribute(line, "d").words() {
      numbers = command[1..].split(',').filter_map(number => number.to_float())
      match (command[0], numbers[..]) {
        ('M', [x, y]) if points.is_empty() => points.push(vec2(x, y))
        ('L', [x, y]) => add_line(edit points, vec2(x, y))
        ('A', [radius, _, _, _, sweep, x, y]) => add_arc(edit points, radius, sweep, vec2(x, y))
        ('Z', []) => is_closed = true
        else => panic("unexpected {command}")
      }
    }

    Stroke { color: attribute(line, "stroke"), points, is_closed }
  })
}

fn steps_for(length: F64) -> Int {
  (length / spacing).ceil().to_int(1, 1000) else panic("no length")
}

fn add_line(edit points: List<Point>, end: Point) {
  start = points[points.size - 1]
  steps = steps_for((end - start).length())
  for step in 1..steps { points.push(start.mix(end, F64(step) / F64(steps))) }
  points.push(end)
}

fn add_arc(edit points: List<Point>, radius: F64, sweep: F64, end: Point) {
  start = points[points.size - 1]
  half = (end - start) * 0.5
  sign = 2.0 * sweep - 1.0
  center = start
    + half
    + vec2(-half.y, half.x) * (sign * (radius * radius / half.length_squared() - 1.0).sqrt())
  from = (start.y - center.y).atan2(start.x - center.x)
  angle = (sign * ((end.y - center.y).atan2(end.x - center.x) - from) + tau) % tau
  steps = steps_for(angle * radius)
  for step in 1..steps {
    at = from + sign * angle * F64(step) / F64(steps)
    points.push(center + vec2(at.cos(), at.sin()) * radius)
  }

  points.push(end)
}

// Fails if two points are within a pipe's width, unless they're close along the same pipe. The
// width is widened by what could hide between the points.
fn expect_no_touching(strokes: [Stroke], width: F64) {
  reach = (width * width + spacing * spacing).sqrt()
  var buckets = Map<(Int, Int), List<(Int, Int)>>()
  for index, stroke in strokes {
    for step, point in stroke.points {
      x = (point.x / reach).floor().to_int() else panic("not a number")
      y = (point.y / reach).floor().to_int() else panic("not a number")
      for near in 0..9 {
        bucket = buckets.get((x + near % 3 - 1, y + near / 3 - 1)) else continue
        for (other, other_step) in bucket {
          if (strokes[other].points[other_step] - point).length() >= reach { continue }
          along = step - other_step
          expect other == index
            and (along < 16 or stroke.is_closed and stroke.points.size - along < 16)
        }
      }

      buckets.get_or_insert((x, y), []).push((index, step))
    }
  }
}

fn expect_sound_picture(wall: Wall) {
  svg = render(wall, paths.trace(wall), :night)
  strokes = read_strokes(svg)
  expect_no_touching(strokes, attribute(svg, "stroke-width").to_float() else panic("no width"))

  // A stroke only ends at the border, so no path is split between two colors.
  (right, bottom) = (1000.0 * F64(wall.layout.width), 1000.0 * F64(wall.layout.height))
  for stroke in strokes {
    ends = [stroke.points[0], stroke.points[stroke.points.size - 1]]
    if stroke.is_closed {
      expect ends[0] == ends[1]
    } else {
      expect ends.all(end => end.x == 0.0 or end.y == 0.0 or end.x == right or end.y == bottom)
    }
  }

  // Every opening on the border is used, and no path is left out.
  expect strokes.count(stroke => not stroke.is_closed) == wall.layout.width + wall.layout.height
  expect strokes.size == samples.model_paths(wall).size
}

test "a picture of one tile" {
  wall = samples.drawn(["/"])
  expect render(wall, paths.trace(wall), :plaster) == """
    <svg xmlns="http://www.w3.org/2000/svg" width="24" height="24" viewBox="0 0 1000 1000">
    <rect width="1000" height="1000" fill="#f4ecdc"/>
    <g fill="none" stroke-width="320" stroke-linejoin="round">
    <path stroke="#1f4e79" d="M500,0 A500,500,0,0,1,0,500"/>
    <path stroke="#c4452d" d="M1000,500 A500,500,0,0,0,500,1000"/>
    </g>
    </svg>

    """
}

test "drawn pipes never touch, and only end at the border" (sample: Sample) {
  var catalog = Catalog.new()
  expect_sound_picture(sample.wall(edit catalog))
}

test "that still holds after tiles are turned and rewired" (sample: Sample, min_loop: u8) {
  var catalog = Catalog.new(), rng = random.new(sample.seed)
  var wall = sample.wall(edit catalog)
  _ = absorb.absorb(edit wall, min_loop, edit catalog, edit rng)
  expect_sound_picture(wall)
}

test "a palette's paints differ from each other and from the wall" {
  palette = each(Palette.all)
  expect Set.of(palette.paints).size == paint_count and not palette.paints.has(palette.background)
}
