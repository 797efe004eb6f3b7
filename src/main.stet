// The command: reads the options and the map, and writes the picture.
import cli
import io
import system
import ./change { MinLoop }
import ./layout { WallSize }
import ./mural { Design, Mural }
import ./sketch { Sketch }
import ./svg { Palette }

const default_map: Str = embed "../maps/river.txt"

// Draws a wall of winding pipes that never cross, as SVG. A map is rows of digits, from 0 or '.'
// for calm to 9 or '#' for busy, and is stretched over the wall.
data Options {
  map: cli.FileOrDash?,       // the map, or - for standard input. Without one, it draws a river
  out: cli.File?,             // save the picture here, and don't print it
  width: WallSize = 80,       // the wall's width, in the smallest tiles
  height: WallSize = 48,      // the wall's height, in the smallest tiles
  min_loop: MinLoop = 16,     // absorb loops that are shorter than this many of the smallest tiles
  seed: Int = 1,              // each seed gives another picture
  palette: Palette = :night,  // the colors
}

Options is cli.Cli { map as "MAP", out as "-o --out", palette as "--palette" }

fn read_sketch(map: cli.FileOrDash?) -> Sketch {
  source = map else return sketch.parse(default_map)
  sketch.parse(io.reader_or_stdin(source.path()).read_all().utf8_lossy())
}

fn would_overwrite_map(options: Options) -> Bool {
  map = options.map else return false
  out = options.out else return false
  if map.path() is some(path) { return io.is_same_file(path, out.path()) }

  // A terminal can be both read and written, so only a file that's redirected to the input counts.
  input = io.stat("/dev/stdin") else return false
  input.kind == :file and io.is_same_file("/dev/stdin", out.path())
}

fn summary(mural: Mural) -> Text {
  tally = mural.undersized
  parts = [
    mural.tiles.with_noun("tile", "tiles"),
    mural.paths.with_noun("path", "paths"),
    tally.found.with_noun("undersized loop", "undersized loops"),
  ]

  turns = tally.turns.with_noun("turn", "turns")
  rewirings = tally.rewirings.with_noun("rewiring", "rewirings")
  "{parts.join(", ")} found, {tally.left.with_commas()} left after {turns} and {rewirings}"
}

fn report(exit_code: u8, message: Str) -> u8 {
  io.report(exit_code, "winding-tiles: {system.unquoted_line(message)}")
}

fn main() -> u8 {
  options = cli.read<Options>("winding-tiles") catch e { return cli.report(e) }
  map = read_sketch(options.map) catch e {
    return match e {
      sketch.Problem(problem) => report(1, "{problem}")
      io.Error(error) => report(2, "{error}")
    }
  }

  is_overwriting = would_overwrite_map(options) catch e { return report(3, "{e}") }
  if is_overwriting { return report(2, "--out is the map") }

  design = Design {
    width: options.width,
    height: options.height,
    min_loop: options.min_loop,
    seed: options.seed,
    palette: options.palette,
  }

  picture = mural.paint(map, design)
  io.save_or_print(options.out?.path(), add => add(picture.svg)) catch e {
    return report(3, "the picture wasn't written: {e}")
  }

  report(0, summary(picture))
}
