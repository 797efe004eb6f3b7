expect Rectangle.read("70,40,11,8") == Rectangle { x: 70, y: 40, width: 11, height: 8 }

test "a rectangle is read back from its text" (rectangle: Rectangle) {
  expect Rectangle.read("{rectangle}") == rectangle
}

// Draws a clear cell as 'x', margin as '.', and room for a tile as '#'.
fn Clearing.rows(self) -> List<Text> {
  List.filled_by(
    @height,
    y => List
      .filled_by(@width, x => {
        if @is_clear(x, y) { "x" } else if @may_tile(x, y) { "#" } else { "." }
      })
      .join(""),
  )
}

test "the margin is all around what's clear, and a cell that's clear twice counts once" {
  rectangles = [
    Rectangle { x: 4, y: 2, width: 2, height: 2 },
    Rectangle { x: 5, y: 3, width: 2, height: 1 },
  ]

  map = sketch.parse(".......\nx......\n....x..\n.......\n.......")
  clearing = Clearing(7, 5, rectangles, map)
  expect clearing.rows() == ["..#####", "x.#....", "..#.xx.", "###.xxx", "###...."]
  expect clearing.count() == 6
}
