import ./samples
import ./sketch

fn check_drawn(rows: [Str], pipe_width: PipeWidth) {
  wall = samples.drawn(rows)
  nothing = Clearing(wall.layout.width, wall.layout.height, [], sketch.parse("."))
  check_width(wall, nothing, pipe_width)
}

test "the smallest tile's arcs may be 41 wide, and no more" {
  check_drawn(["/"], 41)
  expect check_drawn(["/"], each(42, 50)) fails TooWide { harm: :touching, widest: 41 }
}

test "pipes whose edges would just meet count as touching" {
  expect widest_between(curve.between(4, 0, 2, 1.0), curve.between(4, 5, 14, 1.0)) == 49
  expect widest_between(curve.between(4, 1, 10, 1.0), curve.between(4, 12, 14, 1.0)) == 49
}
