// Reads a picture back for the other tests, without the geometry that drew it.
import math { tau }
import vectors { vec2 }
import ./curve { Point }

// A pipe as it's drawn, with points at most `spacing` apart. `joints` are where its arcs and
// lines end. They're all in the SVG's units.
pub data Stroke {
  color: Text,
  points: List<Point>,
  joints: List<Point>,
  arcs: List<DrawnArc>,
  is_closed: Bool,
}

// `radius` and `length` are in cells.
pub data DrawnArc { radius: F64, length: F64, middle: Point }

pub const spacing = 40.0

pub fn attribute(element: Str, name: Str) -> Str {
  rest = element.cut_text(" {name}=\"").1 else panic("no {name}")
  rest.cut('"').0
}

pub fn read_strokes(svg: Str) -> List<Stroke> {
  svg.lines().filter(line => line.starts_with("<path")).map(line => {
    var points = List<Point>(), joints = List<Point>(), arcs = List<DrawnArc>(), is_closed = false
    for command in attribute(line, "d").words() {
      numbers = command[1..].split(',').filter_map(number => number.to_float())
      match (command[0], numbers[..]) {
        ('M', [x, y]) if points.is_empty() => points.push(vec2(x, y))
        ('L', [x, y]) => add_line(edit points, vec2(x, y))
        ('A', [radius, _, _, _, sweep, x, y]) =>
          arcs.push(add_arc(edit points, radius, sweep, vec2(x, y)))
        ('Z', []) => is_closed = true
        else => panic("unexpected {command}")
      }

      joints.push(points[points.size - 1])
    }

    Stroke { color: attribute(line, "stroke"), points, joints, arcs, is_closed }
  })
}

fn steps_for(length: F64) -> Int {
  (length / spacing).ceil().to_int(1, 1000) else panic("no length")
}

fn add_line(edit points: List<Point>, end: Point) {
  start = points[points.size - 1]
  steps = steps_for((end - start).length())
  for step in 1..steps { points.push(start.mix(end, F64(step) / F64(steps))) }
  points.push(end)
}

fn add_arc(edit points: List<Point>, radius: F64, sweep: F64, end: Point) -> DrawnArc {
  start = points[points.size - 1]
  half = (end - start) * 0.5
  sign = 2.0 * sweep - 1.0
  center = start
    + half
    + vec2(-half.y, half.x) * (sign * (radius * radius / half.length_squared() - 1.0).sqrt())
  from = (start.y - center.y).atan2(start.x - center.x)
  angle = (sign * ((end.y - center.y).atan2(end.x - center.x) - from) + tau) % tau
  steps = steps_for(angle * radius)
  for step in 1..steps {
    at = from + sign * angle * F64(step) / F64(steps)
    points.push(center + vec2(at.cos(), at.sin()) * radius)
  }

  points.push(end)
  halfway = from + sign * angle / 2.0
  middle = center + vec2(halfway.cos(), halfway.sin()) * radius
  DrawnArc { radius: radius / 1000.0, length: angle * radius / 1000.0, middle }
}

// In cells. Measuring an arc by its points makes it shorter by less than a part in a thousand.
pub fn Stroke.length(self) -> F64 {
  var length = 0.0
  for i in 1..@points.size { length += (@points[i] - @points[i - 1]).length() }
  length / 1000.0
}

// Each stroke closes, or has both ends on the border of a wall of this many cells.
pub fn expect_no_loose_ends(strokes: [Stroke], width: Int, height: Int) {
  (right, bottom) = (1000.0 * F64(width), 1000.0 * F64(height))
  for stroke in strokes {
    ends = [stroke.points[0], stroke.points[stroke.points.size - 1]]
    if stroke.is_closed {
      expect ends[0] == ends[1]
    } else {
      expect ends.all(end => end.x == 0.0 or end.y == 0.0 or end.x == right or end.y == bottom)
    }
  }
}
