# Winding tiles

This command helps a muralist design a wall of winding pipes that never cross. You give it a rough map of where the wall should be busy or calm, and it draws the wall as an SVG picture.

The wall is a grid of square cells. The program covers it with tiles that are 1, 2, 4 or 8 cells wide, using small ones where the map is busy. Pipes join the openings on each tile's rim in pairs, and run on from tile to tile to make paths. It then turns or rewires tiles to absorb little loops into longer paths, and gives each path a color.

## Drawing a wall

From this folder, build the program and draw the default design, a river. Then open river.svg in a web browser.

    stet release
    out/main > river.svg

To choose the design, name a map's file, or give `-` to read one from standard input:

    out/main maps/ring.txt --palette plaster --seed 4 -o ring.svg
    printf '..#\n.#.\n#..\n' | out/main - --width 48 --height 48 --min-loop 60 -o slope.svg

A map is rows of equal length, of digits from 0 for calm to 9 for busy. `.` is 0, `#` is 9, and `x` is kept clear. It's stretched or shrunk to fit the wall, so it can be of any size. The river's is maps/river.txt.

| Mark | 0 to 2 | 3 or 4 | 5 or 6 | 7 to 9 |
|-|-|-|-|-|
| Largest tile, in cells | 8 | 4 | 2 | 1 |

| Option | Default | |
|-|-|-|
| `--width N`, `--height N` | 80, 48 | The wall's size in cells. Width times height may be at most 1,000,000. Multiples of 8 let the largest tiles reach the border. |
| `--min-loop N` | 16 | A loop that's shorter than N cells is undersized, and is absorbed if it can be. 0 keeps them all. |
| `--seed N` | 1 | Each seed gives another picture. |
| `--palette NAME` | night | `night`, `plaster` or `lagoon`. |
| `--pipe-width N` | 32 | The pipes' width in hundredths of a cell, a whole number from 5 to 50. |
| `--clear X,Y,W,H` | | Keep a rectangle clear. It may be given many times. |
| `-o FILE` | | Save the picture, and don't print it. It can only be saved as SVG, so a name that ends in `.png`, `.ppm`, `.jpg`, `.jpeg` or `.pdf` is refused, in capitals or small letters. So is the map's own file. |

A line on standard error says how many tiles and paths there are, how many undersized loops were found and are left, and how many cells were kept clear, if any. If there's no picture, it gives the reason, and so does the exit code:

| Code | Reason |
|-|-|
| 1 | The map has a mistake. |
| 2 | An option is wrong, the wall is too large, a rectangle sticks out, the map can't be read, the name for `-o` is refused, there's no room for a tile, or the pipes are too wide for the picture. |
| 3 | The picture couldn't be written. |

## Doors, windows and gables

`--clear X,Y,W,H` keeps a rectangle clear. It starts X cells from the left and Y from the top, and is W wide and H high. Rectangles may overlap, but have to fit on the wall. This wall has a door and a window:

    out/main --clear 10,24,12,24 --clear 44,12,22,16 -o house.svg

For an odd shape, put `x` in the map. A cell is clear if any of its area is under an `x`, once the map is fitted to the wall. An `x` is neither calm nor busy, so only the other marks decide the tiles beside it. A slope needs about one mark for each cell, or it comes out in big steps. You can use both ways together, as for this gable with a door:

    out/main maps/gable.txt --width 48 --height 40 --clear 20,28,8,12 -o gable.svg

A clear cell shows only the wall's color. The cells that touch it, by a side or a corner, are margin, and have no tiles. A pipe that enters the margin turns back in a bend of a quarter, a half or three quarters of a circle, so none stops there, and no paint comes within a third of a cell of what's clear. Clear cells count toward the limit on a wall's size.

## A panel in one unbroken line

Keep a frame clear all around the design, so that no pipe can run off the wall and every path is a loop. Then give a `--min-loop` that no loop can reach, so that they're all joined:

    out/main --min-loop 1000000 -o panel.svg \
      --clear 0,0,80,1 --clear 0,47,80,1 --clear 0,0,1,48 --clear 79,0,1,48

This reports "1 path", and the one undersized loop that's left is your line. Check that count for a design of your own, since parts that are cut off from each other by clear cells can't be joined.

## Matching your brush

With 10 cm cells, `--pipe-width 25` shows what a 25 mm brush will paint. The width changes nothing else, so you can try one design in a fine line and in a bold one:

    out/main --seed 4 --pipe-width 10 -o fine.svg
    out/main --seed 4 --pipe-width 30 -o bold.svg

In the busy parts, pipes pass 0.414 of a cell apart, from middle to middle, so the bare wall between them is that much less their width. With 10 cm cells, a width of 10 leaves 31 mm, 30 leaves 11 mm, and the default of 32 leaves 9 mm. At 40 there's only 1.4 mm, and the pipes look fused.

Any width up to 33 fits every picture. Paths never move to make room, so a wider one is refused if it would spoil yours, and the message gives the widest that fits.
- Paint has to stay a third of a cell from what's kept clear. Nearly every wall with something clear has a bend half a cell from it, and so takes up to 33.
- Pipes mustn't touch. Most other walls have two that pass as close as in a busy part, and so take up to 41. A small, calm one may take 50.

## How long it takes

The default wall is drawn at once. A large `--min-loop` slows a large wall, since paths are followed much further. These are rough figures for a million cells, which is the most that a wall can have:

| `--min-loop` | Time | Memory, at most |
|-|-|-|
| 16, the default | 2 seconds | 360 MB |
| 2000 | 15 seconds | 360 MB |
| Anything greater, even a billion | 10 seconds | 480 MB |

2000 is the slowest because the program only remembers shortcuts along its paths above that. A wall of 500 by 500 takes up to about 3 seconds. The figures hold whether the design is open or closed in, as one panel or as several.

## What's proved, and what's only tested

A proof covers every run that finishes, while a test covers just the cases that it tries. The proofs are about the plan of the wall inside the program: its tiles, which openings its pipes and bends join, and its paths and their colors.

### Proved

**The tiles follow the map.** The wall is of the size you asked for, and its clear cells are just those in a rectangle or under an `x`. Every cell that's neither clear nor margin is under exactly one tile, no other cell is under any, and no tile sticks out. Each tile is as large as it can be, given that it has to be allowed by all of its cells, fit on the wall, keep out of the margin and sit at a multiple of its size.

**No pipe stops dead or forks.** Each tile joins all of its openings in pairs, never in a way that would force two pipes to cross. An opening that faces another tile meets exactly one opening there. One that faces the margin has a bend, which leads to exactly one other opening or to the border. Every pipe is on exactly one path, once, and every path closes or has both ends on the border.

**Neighbors differ in color.** Each path is given one color, which isn't the wall's. Paths at neighboring openings of a tile get different colors, and so do paths that were found to pass close, in a tile or in the margin.

**Every change helps.** A tile is only changed if that leaves fewer undersized loops on the whole wall, and the counts of loops found, loops left and changes made are right. No remembered shortcut is ever out of date.

**The width is yours, or it's refused.** The width that you asked for is the one that's handed to the code that writes the SVG. Up to 33 is never refused as too wide. More is refused if, and only if, one of a bend's quarter circles ends half a cell from a clear cell, or two pipes in one tile are measured to be too close for it. Where each quarter circle ends, its paint is at least a third of a cell from every clear cell.

**These refusals print no picture, and change no file.**
- A wall of more than 1,000,000 cells gets exit code 2 before the map is read. No other wall is refused as too large.
- A rectangle that sticks out, a wall with no room for a tile, or a width that's too wide gets exit code 2. A wall only has no room if every cell is clear or margin.
- A name that's found to have a refused ending gets exit code 2, unless the map has a mistake, and no picture is made.

**Nothing else affects the picture.** Making it reads no clock, file or outside randomness.

### Checked on every run

- A rewiring is only used if it forces no pipes to cross. A tile's curves are only used if every two are measured to be at least 0.39 of a cell apart, from middle to middle, and it's proved that no pair is skipped.
- The program stops if a path is left without a free color. Paths that don't cross always leave one, but that isn't proved.
- After each round of changes, it counts the undersized loops again, and stops if the count didn't fall by what the changes promised.
- It also stops if a tile is given pipes that were made for another size, a pipe's length is negative, or two shortcuts take in the same pipe.

### Only tested

**Reading what you ask for.** The map and each option reach the picture, and a seed repeats it. The map is read, and blended into the size of tile that each cell allows, as a slow, plain version of that code says. Turning the map around turns what it asks for. Each refused ending is recognized in any mix of capitals, and names that only look like one are saved.

**Shaping and measuring the curves.** This includes their lengths, their gaps and which of them pass close, so it isn't proved that the drawn pipes never cross or touch. The tests try every curve that a tile can have, to see that its paint stays in the tile. They also measure finished pictures with the widest pipes that a refusal offers. Those don't touch in a tile, between tiles or in the margin, and none of their paint is within a third of a cell of what's clear. With nothing kept clear, any wider would touch, to within 0.003 of a cell. On the default wall with an all-calm map, over half of the pipe's length is in arcs with a radius of a cell or more, for seeds 1 to 20.

**Finding a change.** If a turn or a rewiring of a tile would help, one is found, and it's the one with the gentlest arcs. A change that's called a turn does turn its tile. No change would have helped a tile that's passed over to save time, and shortcuts change no choice.

**Writing the picture and the counts.** The tests read the SVG back, to see that its tiles, openings, bends, colors and undersized loops are those of the plan, and that each path is one stroke. It has the wall's shape, at 24 pixels to a cell, and the wall's color fills it. The width is written once, for all the pipes, and changes nothing else. Each number on standard error is the one that its words name. Five open walls and five framed ones are compared with recorded checksums.

**Printing and saving.** A saved picture is replaced whole or not at all. `-o` never replaces the map, whether that's named, linked to or redirected to standard input. But a map that's piped in, as by `cat map |`, isn't protected.

**Speed.** A design that's closed in takes at most five times as long as the same wall left open, plus half a second. That's tried on busy and calm walls of three shapes and up to 96,000 cells, in one panel and in several.

## Working on it

NOTES.md has the rules. src/main.stet is the command, and `paint` in src/mural.stet takes a map through each stage to a picture. The claims are beside the code, their longer proofs are in src/proofs/, and `stet prove --list-claims` lists them. Each module's tests are beside it, src/command/ has more for the command as a whole, and the scripts in test/ run the built program. To check a change, run `stet prove --thorough` and `stet test --thorough --scripts`.
