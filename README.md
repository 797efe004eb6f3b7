# Winding tiles

Draws a wall of winding pipes that never cross, as an SVG. You give it a rough map of where the wall should be busy or calm. It covers the wall with square tiles 1, 2, 4 and 8 cells wide, joins the openings on each tile's rim in pairs, turns or rewires tiles to absorb the little loops, and gives each path a color.

## Running it

Build it with `stet release`, which writes out/main.

    out/main > river.svg
    out/main maps/ring.txt --palette plaster --seed 4 -o ring.svg
    printf '..#\n.#.\n#..\n' | out/main - --width 48 --height 48 --min-loop 60 -o slope.svg

A map is rows of equal length, of digits from 0 for calm to 9 for busy. `.` is 0, `#` is 9, and `x` is kept clear. It's stretched or shrunk to fit the wall, so it can be of any size. Without one, you get maps/river.txt.

| Mark | 0 to 2 | 3 or 4 | 5 or 6 | 7 to 9 |
|-|-|-|-|-|
| Largest tile, in cells | 8 | 4 | 2 | 1 |

| Option | Default | |
|-|-|-|
| `--width N`, `--height N` | 80, 48 | The wall's size in cells. Width times height may be at most 1,000,000. Multiples of 8 let the largest tiles reach the border. |
| `--min-loop N` | 16 | Absorb loops that are shorter than N cells. 0 keeps them all. |
| `--seed N` | 1 | Each seed gives another picture. |
| `--palette NAME` | night | `night`, `plaster` or `lagoon`. |
| `--pipe-width N` | 32 | The pipes' width in hundredths of a cell, a whole number from 5 to 50. |
| `--clear X,Y,W,H` | | Keep a rectangle clear. It may be given many times. |
| `-o FILE` | | Save the picture, and don't print it. |

It says on standard error how many undersized loops it found, how many are left, and how many cells it kept clear, if any. It exits with 1 for a mistake in the map, 2 for a wrong option, a wall that's too large, a rectangle that sticks out, a wall with no room for a tile, pipes that are too wide for the picture or a map that can't be read, and 3 if the picture can't be written.

A wall of a million cells takes about 2 seconds and up to 360 MB. A huge `--min-loop` is much slower, since it follows every path to its end: 14 seconds for 500 by 500, and over 3 minutes for 1,000 by 1,000.

## Doors, windows and gables

`--clear X,Y,W,H` keeps a rectangle clear. It starts X cells from the left and Y from the top, and is W wide and H high. Rectangles may overlap, but have to fit on the wall. This wall has a door and a window:

    out/main --clear 10,24,12,24 --clear 44,12,22,16 -o house.svg

For an odd shape, put `x` in the map. A cell is clear if any of its area is under an `x`, once the map is fitted to the wall. An `x` is neither calm nor busy, so only the other marks decide the tiles beside it. You can use both ways together, as for this gable with a door:

    printf 'xxx..xxx\nxx.44.xx\nx.4##4.x\n.4####4.\n........\n' |
      out/main - --width 48 --height 40 --clear 20,28,8,12 -o gable.svg

A clear cell shows only the wall's color. The cells that touch it, by a side or a corner, are margin, and have no tiles. A pipe that enters the margin turns back in a bend of a quarter, a half or three quarters of a circle, so none stops there, and no paint comes within a third of a cell of what's clear. Clear cells count toward the limit on a wall's size.

## Matching your brush

With 10 cm cells, `--pipe-width 25` shows what a 25 mm brush will paint. The width changes nothing else, so you can try one design in a fine line and in a bold one:

    out/main --seed 4 --pipe-width 10 -o fine.svg
    out/main --seed 4 --pipe-width 40 -o bold.svg

Any width up to 33 fits every picture. Paths never move to make room, so a wider one is refused if it would spoil yours, and the message gives the widest that fits.
- Paint has to stay a third of a cell from what's kept clear. Nearly every wall with something clear has a bend half a cell from it, and so takes up to 33.
- Pipes mustn't touch. Most other walls have two that pass 0.414 of a cell apart, and so take up to 41. A small, calm one may take 50.

## What's proved, and what isn't

The proofs are about the wall as the program holds it: tiles, openings, pipes, bends, paths and paints. They cover every run that finishes, and stop short of the curves' shapes and the SVG's text. The numbers are those of the rules in NOTES.md.

**Proved**
- (1) The wall that's drawn is of the size you asked for. Every cell that's neither clear nor margin is under exactly one tile, no other cell is under any, and no tile sticks out. The clear cells are just those in a rectangle, or even partly under an `x`. Reading the rectangles and the map is only tested.
- (2) An opening that faces a tile is in the same place as exactly one other, on that tile, and that's the one that is found across the seam. One that faces the margin has a bend, which circles its even corner until it comes to an opening or the border, and is the same from either end. An opening on the border has no partner.
- (2) Every path goes on through each seam and bend that it comes to, until it closes or has both ends on the border. Every pipe is on exactly one path, once.
- (3) Each tile joins all of its openings in pairs, and no two pairs interleave around its rim, which would force a crossing. For a rewiring, that's because it's checked on every call.
- (4) Each path is given one paint, which isn't the wall's color or the paint of a path at the next opening on a tile's rim, of one that bends through the same cell of the margin, or of one that was found to pass close inside a tile. Finding close passes inside a tile, and writing the paint on the path, are only tested.
- (5) A tile is only changed if that leaves fewer undersized loops on the whole wall, and the counts of those found and left are right. src/loops.stet defines the count by walking along the pipes, apart from the code that counts. It counts bends too. It takes the length of each pipe and bend as given, and measuring those is only tested.
- (5) Each change is counted once, as the turn or the rewiring that it was proposed as. Telling which it is, and printing the counts, are only tested.
- (6) No tile is larger than any of its cells allows, and no larger tile that fits, keeps out of the margin and sits at a multiple of its size could take its place. Working out from the map what a cell allows is only tested.
- (7) The compiler checks that making the picture reads no clock, file or outside randomness.
- (8, 9) A wall of more than 1,000,000 cells gets exit code 2, with no map read, nothing drawn, nothing on standard output and no file touched. Any other wall is drawn at its full size, unless something's wrong with `--clear`, `--pipe-width`, the map or `--out`. Reading the size from the command line, and the refusal's words, are only tested.
- (10) No tile touches a clear cell, and nor does the corner that a bend circles. At any width that's drawn, the paint at the end of each quarter circle is at least a third of a cell from every clear cell. That the rest of the bend's paint is too, and that a tile's paint stays in the tile, is only tested.
- (12) The width that you asked for is the one that's handed to the code that writes the SVG. Reading the option, and writing the number, are only tested.
- (3, 10) A width of up to 33 is never refused as too wide. A greater one is refused just if a quarter circle ends half a cell from a clear cell, or two pipes in a tile are measured to be too close for it. No pair is skipped, but the measuring is only tested.
- A rectangle that sticks out, a wall with no room for a tile or a width that's too wide for the picture gets exit code 2, with nothing printed on standard output or saved. A wall is only said to have no room if every cell is clear or margin.

**Checked on every run**
- (3) A tile's curves are measured before they're used, and refused if two of its pipes would touch. It's proved that no pair of pipes skips that, but the measuring is only tested.
- A pattern has to be for a tile of that size, and no pipe's length may be negative.
- (4) The program stops if a path is left without a free color. Paths that don't cross always leave one, but that isn't proved.
- (5) After each round of changes, the whole wall's undersized loops are counted again, and the program stops if the count didn't fall by what the changes promised.

**Only tested**
- (2, 3) The picture draws each opening in its place, its pipes never touch, and each path is one stroke that closes or ends at the border. The tests read the SVG back and measure it. They also try every curve that a tile can have, to see that it stays in its tile.
- (2, 10) In the finished picture, the margin has just the bends that it should, and no paint is within a third of a cell of a rectangle or an `x`, even with the widest pipes that are allowed.
- (3) In the finished picture, the widest pipes that are allowed don't touch, in a tile, across a seam or in the margin. With nothing kept clear, any wider would, to within 0.003 of a cell.
- (12, 13) The width is written once, for all the pipes, and the rest of the picture and the counts are as they are without it.
- (4, 5, 6) In the finished picture, strokes that are side by side on a rim or pass close differ in color, the tiles are where the map asks for them, and the undersized loops are as many as were counted.
- (5) If a turn or a rewiring of a tile would help, one is found, and it's the gentlest. Code that never changed a tile would pass the proofs.
- (6) The map is read, and blended or averaged, as a slow model says, with each `x` left out. Turning it around turns what it asks for.
- (7) Each option reaches the picture, and a seed repeats it.
- (9, 11, 14) Five walls, one of them of a million cells, give the pictures and the counts that they gave before there was a limit, a way to keep cells clear or `--pipe-width`.
- The picture has the wall's shape, at 24 pixels to a cell, and the wall's color fills it.
- On the default wall with an all-calm map, over half of the pipe's length is in arcs with a radius of a cell or more, for seeds 1 to 20.
- Each number in the line on standard error is the one that its words name, and a change that's called a turn does turn its tile.
- `--out` never replaces the map, whether that's named, linked to or redirected to standard input.

The claims are beside the code, and their longer proofs are in src/proofs/. `stet prove --list-claims` lists them.
