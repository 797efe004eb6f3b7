# Notes

## Rules that must always hold
1. The tiles cover every cell that's neither clear nor margin, with no gap and no overlap, and they cover no other.
2. No pipe stops dead or forks, even at a door or a window. Every opening inside the wall meets exactly one partner, even between tiles of different sizes, or else a bend that leads to one or to the border. So every path closes, or has both ends on the border.
3. Pipes never cross, or even touch.
4. A path keeps one color from end to end, and the path beside it has another.
5. A tile is only changed if that leaves fewer undersized loops on the wall.
6. Where my map is busy the tiles are small, and where it's calm they're as large as will fit.
7. The same map, options and seed give me the same picture and counts again. Saving time never changes them: they're what I'd get if every tile of a loop were tried, and every path followed pipe by pipe.
8. A wall of more than 1,000,000 cells, counted as width times height with the clear ones included, is refused before any work is done, and my saved picture is left alone.
9. No pipe's paint comes within a third of a cell of anything that I keep clear.
10. All the pipes in a picture have the width that I asked for, and changing it never moves a path or changes its color.
11. Closing a design in, as one panel or as several, doesn't make me wait much longer than leaving it open, whatever `--min-loop` I give.
12. Nothing is ever saved under a name that I gave to `-o` if it ends in `.png`, `.ppm`, `.jpg`, `.jpeg` or `.pdf`, and a file that's already there is left alone.

## Other rules

### The map and the tiles
- A map's blank lines, trailing spaces and byte-order mark are ignored.
- A cell's level is a blend of the marks nearest its middle, or where the map is finer than the wall, the mean of all those that it covers, so a busy line that's much thinner than a cell fades out. The blend is rounded to the nearest level, and one that's exactly halfway goes to the busier. Where an `x` is left out, the other marks keep their proportions. A mark that's under a `--clear` still counts.
- A cell that only shares an edge with an `x` isn't clear.

### Pipes and colors
- A pipe that leaves a tile for the margin circles the end of its cell's side whose x plus y is even, at a radius of half a cell, until it reaches a tile or the border. Nothing else is drawn in the margin.
- Two stretches of one path mustn't touch either, and edges that just meet count as touching. Any gap between their edges will do, however thin.
- The third of a cell is measured from the whole of a clear cell, even one that's only partly under an `x`.
- Colors repeat, but never on neighbors. Two paths are neighbors if they use openings that are next to each other on a tile's rim, or if their center lines come within 0.94 of a cell with no pipe between them, in a tile or in the margin. Paths that only face each other across a wider gap may share a color.

### Loops
- A loop is measured along the middle of its pipe. Its piece in each tile, and each quarter circle of a bend, is rounded to a thousandth of a cell.
- A path that runs off the border isn't a loop, so it's left alone however short it is.
- An undersized loop may stay if no turn of a single tile, or swap of ends between two of its pipes, lowers the count. Bends never change.
- A loop's smallest tiles are tried first.

### Messages and saving
- Only the first mistake is reported, in this order:
  1. A wrong option. That includes a side that's outside 1 to 1,000,000, a `--clear` that can't be read or has a number too large for 64 bits, and a `--pipe-width` that isn't a whole number from 5 to 50.
  2. A wall that's too large.
  3. The first rectangle that sticks out. Up to here, the map isn't read.
  4. A map that can't be read, or has a mistake.
  5. An `--out` with a refused ending.
  6. An `--out` that's the map.
  7. A wall with no room for a tile.
  8. Pipes that are too wide for this very picture.
- Only the ending of the name that's typed counts, and not where a link leads. If `-o` is given twice, only the last counts.
- In the line on standard error, each clear cell counts once. Margin counts neither as clear nor as tiles.
