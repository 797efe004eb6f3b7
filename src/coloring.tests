import ./pattern { Catalog }
import ./samples { Sample }
import ./seams { Opening }

test "paths at neighboring openings have different colors" (sample: Sample) {
  var catalog = Catalog.new()
  wall = sample.wall(edit catalog)
  traced = paths.trace(wall)
  count = ColorCount.of(6 + sample.seed % 3) else panic("it's at least 6")
  colors = choose(wall, traced, count)
  expect colors.size == traced.size and colors.all(color => 0 <= color < count)

  var path_at = Map<Opening, Int>()
  for index, path in traced {
    for entry in path.entries {
      path_at[entry] = index
      path_at[wall.exit(entry)] = index
    }
  }

  for opening, path in path_at {
    number = (opening.number + 1) % (4 * wall.layout.squares[opening.tile].size)
    other = path_at.get(Opening { ..opening, number }) else panic("every opening is on a path")
    expect other == path or colors[other] != colors[path]
  }
}

test "every color is used before any is used again" {
  wall = samples.drawn([`/\/`, `\/\`])
  colors = choose(wall, paths.trace(wall), 6)
  expect colors.sorted() == [0, 1, 2, 3, 4, 5]
}
