# Winding tiles

Draws a wall of winding pipes that never cross, as an SVG. You give it a rough map of where the wall should be busy or calm. It covers the wall with square tiles 1, 2, 4 and 8 cells wide, joins the openings on each tile's rim in pairs, turns or rewires tiles to absorb the little loops, and gives each path a color.

## Running it

Build it with `stet release`, which writes out/main.

    out/main > river.svg
    out/main maps/ring.txt --palette plaster --seed 4 -o ring.svg
    printf '..#\n.#.\n#..\n' | out/main - --width 48 --height 48 --min-loop 60 -o slope.svg

A map is rows of equal length, of digits from 0 for calm to 9 for busy. `.` is 0, `#` is 9, and `x` is kept clear. It's stretched or shrunk to fit the wall, so it can be of any size. Without one, you get maps/river.txt.

| Mark | 0 to 2 | 3 or 4 | 5 or 6 | 7 to 9 |
|-|-|-|-|-|
| Largest tile, in cells | 8 | 4 | 2 | 1 |

| Option | Default | |
|-|-|-|
| `--width N`, `--height N` | 80, 48 | The wall's size in cells. Width times height may be at most 1,000,000. Multiples of 8 let the largest tiles reach the border. |
| `--min-loop N` | 16 | Absorb loops that are shorter than N cells. 0 keeps them all. |
| `--seed N` | 1 | Each seed gives another picture. |
| `--palette NAME` | night | `night`, `plaster` or `lagoon`. |
| `--pipe-width N` | 32 | The pipes' width in hundredths of a cell, a whole number from 5 to 50. |
| `--clear X,Y,W,H` | | Keep a rectangle clear. It may be given many times. |
| `-o FILE` | | Save the picture, and don't print it. It can only be saved as SVG, so a name that ends in `.png`, `.ppm`, `.jpg`, `.jpeg` or `.pdf` is refused, in capitals or small letters. |

It says on standard error how many undersized loops it found, how many are left, and how many cells it kept clear, if any. It exits with 1 for a mistake in the map, 2 for a wrong option, a name with one of those endings, a wall that's too large, a rectangle that sticks out, a wall with no room for a tile, pipes that are too wide for the picture or a map that can't be read, and 3 if the picture can't be written.

A wall of a million cells takes about 2 seconds and up to 360 MB. A `--min-loop` in the thousands or above is slower, since it follows paths much further: up to 3 seconds for 500 by 500, and about 10 seconds and 480 MB for a million cells. Those times hold whether the design is open or closed in, as one panel or as several.

## Doors, windows and gables

`--clear X,Y,W,H` keeps a rectangle clear. It starts X cells from the left and Y from the top, and is W wide and H high. Rectangles may overlap, but have to fit on the wall. This wall has a door and a window:

    out/main --clear 10,24,12,24 --clear 44,12,22,16 -o house.svg

For an odd shape, put `x` in the map. A cell is clear if any of its area is under an `x`, once the map is fitted to the wall. An `x` is neither calm nor busy, so only the other marks decide the tiles beside it. You can use both ways together, as for this gable with a door:

    printf 'xxx..xxx\nxx.44.xx\nx.4##4.x\n.4####4.\n........\n' |
      out/main - --width 48 --height 40 --clear 20,28,8,12 -o gable.svg

A clear cell shows only the wall's color. The cells that touch it, by a side or a corner, are margin, and have no tiles. A pipe that enters the margin turns back in a bend of a quarter, a half or three quarters of a circle, so none stops there, and no paint comes within a third of a cell of what's clear. Clear cells count toward the limit on a wall's size.

## Matching your brush

With 10 cm cells, `--pipe-width 25` shows what a 25 mm brush will paint. The width changes nothing else, so you can try one design in a fine line and in a bold one:

    out/main --seed 4 --pipe-width 10 -o fine.svg
    out/main --seed 4 --pipe-width 40 -o bold.svg

Any width up to 33 fits every picture. Paths never move to make room, so a wider one is refused if it would spoil yours, and the message gives the widest that fits.
- Paint has to stay a third of a cell from what's kept clear. Nearly every wall with something clear has a bend half a cell from it, and so takes up to 33.
- Pipes mustn't touch. Most other walls have two that pass 0.414 of a cell apart, and so take up to 41. A small, calm one may take 50.

## What's proved, and what isn't

The proofs cover every run that finishes, and are about the wall as the program holds it: its tiles, the pipes that join their openings, the bends in the margin, and the paths and their colors. Three jobs that all the rules depend on are only tested:
- Reading the options and the map, and passing on the map, `--min-loop`, `--seed` and `--palette` unchanged.
- Shaping the curves, and measuring their lengths and the gaps between them. So it isn't proved that the drawn pipes never cross or touch.
- Writing the SVG and the counts, and printing or saving them.

**Proved**
- The wall is of the size you asked for. Every cell that's neither clear nor margin is under exactly one tile, no other cell is under any, and no tile sticks out. The clear cells are just those in a rectangle, or even partly under an `x`.
- An opening that faces another tile meets exactly one of that tile's openings. One that faces the margin has a bend, which leads to exactly one other opening or to the border.
- Every path closes, or has both ends on the border. Every pipe is on exactly one path, once.
- Each tile joins all of its openings in pairs, and never in a way that would force two pipes to cross. For a rewiring, that's checked on every call.
- Each path is given one color, which isn't the wall's. Paths at neighboring openings of a tile get different colors, and so do paths that were found to pass close, in a tile or in the margin. Finding those is only tested.
- A tile is only changed if that leaves fewer undersized loops on the whole wall. The counts of loops found, loops left and changes made are right. Both hold when a long path is followed by remembered shortcuts, since none is ever out of date. That a helpful change is ever found, and telling a turn from a rewiring, are only tested.
- No tile is larger than any of its cells allows. No larger tile could take its place, given that a tile has to fit on the wall, keep out of the margin and sit at a multiple of its size. Working out from the map what a cell allows is only tested.
- Making the picture reads no clock, file or outside randomness.
- A wall of more than 1,000,000 cells gets exit code 2, with no map read, nothing on standard output and no file touched. No other wall is refused as too large. That its picture is the same as before there was a limit is only tested.
- No tile touches a clear cell. A bend is made of quarter circles, and where each one ends, its paint is at least a third of a cell from every clear cell, at any width that's drawn. That the rest of its paint is too, and that a tile's paint stays in the tile, is only tested.
- The width that you asked for is the one that's handed to the code that writes the SVG.
- A width of up to 33 is never refused as too wide. A greater one is refused if, and only if, one of a bend's quarter circles ends half a cell from a clear cell, or two pipes in one tile are measured to be too close for it. That this is enough to keep pipes apart between tiles and in the margin is only tested, and so is the widest width that the message offers.
- If the name given to `-o` is found to have a refused ending, no picture is made, printed or saved, and no file is changed. The exit code is 2, unless the map has a mistake. Recognizing the endings is only tested.
- A rectangle that sticks out, a wall with no room for a tile or a width that's too wide for the picture gets exit code 2, with nothing printed on standard output or saved. A wall is only said to have no room if every cell is clear or margin.

**Checked on every run**
- A tile's curves are only used if every two of its pipes are measured to be at least 0.39 of a cell apart, from middle to middle. It's proved that no pair is skipped.
- The program stops if a path is left without a free color. Paths that don't cross always leave one, but that isn't proved.
- After each round of changes, the whole wall's undersized loops are counted again, and the program stops if the count didn't fall by what the changes promised.
- The program stops if a tile is given pipes that were made for another size, a pipe's length is negative, or two shortcuts take in the same pipe.

**Only tested**
- The picture draws each opening in its place, its pipes never touch, and each path is one stroke that closes or ends at the border. The tests read the SVG back and measure it. They also try every curve that a tile can have, to see that it stays in its tile.
- In the finished picture, the margin has just the bends that it should, and no paint is within a third of a cell of a rectangle or an `x`, even with the widest pipes that are allowed.
- In the finished picture, the widest pipes that are allowed don't touch, in a tile, across a seam or in the margin. With nothing kept clear, any wider would, to within 0.003 of a cell.
- The width is written once, for all the pipes, and the rest of the picture and the counts are as they are without it.
- In the finished picture, strokes that are side by side on a rim or pass close differ in color, the tiles are where the map asks for them, and the undersized loops are as many as were counted.
- If a turn or a rewiring of a tile would help, one is found, and it's the gentlest.
- No change would have helped a tile that's passed over, and shortcuts change no choice. Five framed designs give the pictures and the counts that they give without either.
- A design that's closed in takes at most five times as long as the same wall left open, plus half a second. That's tried on busy and calm walls of three shapes and up to 96,000 cells, in one panel and in several.
- Each of the five endings is refused in any mix of capitals, and names that only look like them are saved.
- The map is read, and blended or averaged, as a slow model says, with each `x` left out. Turning it around turns what it asks for.
- Each option reaches the picture, and a seed repeats it.
- Five walls, one of them of a million cells, give the pictures and the counts that they gave before there was a limit, a way to keep cells clear or `--pipe-width`.
- The picture has the wall's shape, at 24 pixels to a cell, and the wall's color fills it.
- On the default wall with an all-calm map, over half of the pipe's length is in arcs with a radius of a cell or more, for seeds 1 to 20.
- Each number in the line on standard error is the one that its words name, and a change that's called a turn does turn its tile.
- A saved picture is replaced whole or not at all.
- `--out` never replaces the map, whether that's named, linked to or redirected to standard input. But a map that's piped in, as by `cat map |`, isn't protected.

The claims are beside the code, and their longer proofs are in src/proofs/. `stet prove --list-claims` lists them.
