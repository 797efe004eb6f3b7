import ./pattern { Catalog }
import ./samples { Sample }

test "four arcs around a point make a loop, and the corners are cut off" {
  paths = trace(samples.drawn([`/\`, `\/`]))
  expect paths.map(path => (path.is_loop, path.entries.size, path.length))
    == [(false, 1, 785), (false, 1, 785), (false, 1, 785), (false, 1, 785), (true, 4, 3140)]
}

test "the paths are those of a slow model" (sample: Sample) {
  var catalog = Catalog.new()
  wall = sample.wall(edit catalog)
  expect trace(wall).map(path => (path.is_loop, path.length)).sorted() == samples.model_paths(wall)
}

test "every opening is on exactly one path" (sample: Sample) {
  var catalog = Catalog.new()
  wall = sample.wall(edit catalog)
  ends = trace(wall).flat_map(path => path.entries + path.entries.map(entry => wall.exit(entry)))
  expect ends.size == wall.layout.squares.sum(square => 4 * square.size)
  expect Set.of(ends).size == ends.size
}
