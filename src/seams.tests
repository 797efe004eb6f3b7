import ./layout
import ./samples

test "a large tile's side meets two small tiles" {
  // Tile 0 is two cells wide, and tiles 1 and 2 are stacked to its right.
  wall = layout.divide(3, 2, (_, _) => true, (_, _) => 2)
  expect across(wall, Opening { tile: 0, number: 2 }) == Opening { tile: 1, number: 3 }
  expect across(wall, Opening { tile: 0, number: 3 }) == Opening { tile: 2, number: 3 }
  expect across(wall, Opening { tile: 2, number: 3 }) == Opening { tile: 0, number: 3 }
  expect across(wall, Opening { tile: 1, number: 2 }) == Opening { tile: 2, number: 0 }
}

test "only the openings on the border lack a partner, among tiles of all four sizes" {
  wall = layout.divide(23, 15, (_, _) => true, (x, y) => if x == 9 and y == 2 { 1 } else { 8 })
  var unmatched = 0
  for tile, square in wall.squares {
    for number in 0..4 * square.size {
      opening = Opening { tile, number }
      if across(wall, opening) is some(partner) {
        expect across(wall, partner) == opening
      } else {
        unmatched += 1
      }
    }
  }

  expect unmatched == 2 * (23 + 15)
}

// Returns each opening's partner, and the quarters of the bend between them.
fn links(rows: [Str], tile: Int) -> List<(Opening?, Int)> {
  wall = samples.drawn(rows).layout
  List.filled_by(4, number => {
    opening = Opening { tile, number }
    (across(wall, opening), Int(bend_from(wall, opening).quarters))
  })
}

test "a bend goes three quarters around a lone tile's even corners" {
  own = List.filled_by(4, number => some(Opening { tile: 0, number }))
  expect links(["...", "./.", "..."], 0) == [(own[3], 3), (own[2], 3), (own[1], 3), (own[0], 3)]
  expect links(["....", "../.", "...."], 0) == [(own[1], 3), (own[0], 3), (own[3], 3), (own[2], 3)]
}

test "a bend is a half circle along a side, and a quarter in a nook or at the border" {
  expect links(["///", "..."], 0)[2] == (some(Opening { tile: 1, number: 2 }), 2)
  expect links(["//", "/."], 1)[2] == (some(Opening { tile: 2, number: 1 }), 1)
  expect links(["///", "..."], 2)[2] == (none, 1)
}
