# Winding tiles

Draws a wall of winding pipes that never cross, as an SVG. You give it a rough map of where the wall should be busy or calm. It covers the wall with square tiles 1, 2, 4 and 8 cells wide, joins the openings on each tile's rim in pairs, turns or rewires tiles to absorb the little loops, and gives each path a color.

## Running it

Build it with `stet release`, which writes out/main.

    out/main > river.svg
    out/main maps/ring.txt --palette plaster --seed 4 -o ring.svg
    printf '..#\n.#.\n#..\n' | out/main - --width 48 --height 48 --min-loop 60 -o slope.svg

A map is rows of equal length, of digits from 0 for calm to 9 for busy. `.` is 0, and `#` is 9. It's stretched or shrunk to fit the wall, so it can be of any size. Without one, you get maps/river.txt.

| Mark | 0 to 2 | 3 or 4 | 5 or 6 | 7 to 9 |
|-|-|-|-|-|
| Largest tile, in cells | 8 | 4 | 2 | 1 |

| Option | Default | |
|-|-|-|
| `--width N`, `--height N` | 80, 48 | The wall's size in cells. Width times height may be at most 1,000,000. Multiples of 8 let the largest tiles reach the border. |
| `--min-loop N` | 16 | Absorb loops that are shorter than N cells. 0 keeps them all. |
| `--seed N` | 1 | Each seed gives another picture. |
| `--palette NAME` | night | `night`, `plaster` or `lagoon`. |
| `-o FILE` | | Save the picture, and don't print it. |

It says on standard error how many undersized loops it found, and how many are left. It exits with 1 for a mistake in the map, 2 for a wrong option, a wall that's too large or a map that can't be read, and 3 if the picture can't be written.

A wall of a million cells takes about 2 seconds and up to 360 MB. A huge `--min-loop` is much slower, since it follows every path to its end: 14 seconds for 500 by 500, and over 3 minutes for 1,000 by 1,000.

## What's proved, and what isn't

The proofs are about the wall as the program holds it: tiles, openings, pipes, paths and paints. They cover every run that finishes, and stop short of the curves' shapes and the SVG's text. The numbers are those of the rules in NOTES.md.

**Proved**
- (1) The wall that's drawn is of the size you asked for. Every cell is under exactly one tile, and no tile sticks out.
- (2) Every opening inside the wall is in the same place as exactly one other, on another tile, and that's the one that is found across the seam. An opening on the border has none.
- (2) Every path goes on through each seam that it comes to, until it closes or has both ends on the border. Every pipe is on exactly one path, once.
- (3) Each tile joins all of its openings in pairs, and no two pairs interleave around its rim, which would force a crossing. For a rewiring, that's because it's checked on every call.
- (4) Each path is given one paint, which isn't the wall's color or the paint of a path at the next opening on a tile's rim, or of one that was found to pass close inside a tile. Finding those close passes, and writing the paint on the path, are only tested.
- (5) A tile is only changed if that leaves fewer undersized loops on the whole wall, and the counts of those found and left are right. src/loops.stet defines the count by walking along the pipes, apart from the code that counts. It takes each pipe's length as given, and measuring that is only tested.
- (5) Each change is counted once, as the turn or the rewiring that it was proposed as. Telling which it is, and printing the counts, are only tested.
- (6) No tile is larger than any of its cells allows, and no larger tile that fits and sits at a multiple of its size could take its place. Working out from the map what a cell allows is only tested.
- (7) The compiler checks that making the picture reads no clock, file or outside randomness.
- (8, 9) A wall of more than 1,000,000 cells gets exit code 2, with no map read, nothing drawn, nothing on standard output and no file touched. Any other wall is drawn at its full size, unless something's wrong with the map or `--out`. Reading the size from the command line, and the refusal's words, are only tested.

**Checked on every run**
- (3) A tile's curves are measured before they're used, and refused if two of its pipes would touch. It's proved that no pair of pipes skips that, but the measuring is only tested.
- A pattern has to be for a tile of that size, and no pipe's length may be negative.
- (4) The program stops if a path is left without a free color. Paths that don't cross always leave one, but that isn't proved.
- (5) After each round of changes, the whole wall's undersized loops are counted again, and the program stops if the count didn't fall by what the changes promised.

**Only tested**
- (2, 3) The picture draws each opening in its place, its pipes never touch, and each path is one stroke that closes or ends at the border. The tests read the SVG back and measure it. They also try every curve that a tile can have, to see that it stays in its tile.
- (4, 5, 6) In the finished picture, strokes that are side by side on a rim or pass close differ in color, the tiles are where the map asks for them, and the undersized loops are as many as were counted.
- (5) If a turn or a rewiring of a tile would help, one is found, and it's the gentlest. Code that never changed a tile would pass the proofs.
- (6) The map is read, and blended or averaged, as a slow model says. Turning it around turns what it asks for.
- (7) Each option reaches the picture, and a seed repeats it.
- (9) Five walls, one of them of a million cells, give the pictures and the counts that they gave before there was a limit.
- The picture has the wall's shape, at 24 pixels to a cell, and the wall's color fills it.
- On the default wall with an all-calm map, over half of the pipe's length is in arcs with a radius of a cell or more, for seeds 1 to 20.
- Each number in the line on standard error is the one that its words name, and a change that's called a turn does turn its tile.
- `--out` never replaces the map, whether that's named, linked to or redirected to standard input.

The claims are beside the code, and their longer proofs are in src/proofs/. `stet prove --list-claims` lists them.
