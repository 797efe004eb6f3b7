// The command: reads the options and the map, and writes the picture.
import cli
import io
import system
import ./brush { PipeWidth, TooWide }
import ./change { MinLoop }
import ./clearing { Rectangle }
import ./layout { WallSize }
import ./mural { Design, Mural }
import ./refusal { Refusal, Status }
import ./sketch { Sketch }
import ./svg { Palette }

const default_map: Str = embed "../maps/river.txt"

const max_cells = 1_000_000

const other_formats: List<Text> = [".png", ".ppm", ".jpg", ".jpeg", ".pdf"]

// With a type of its own, anything that isn't a width gets a message with the range in it.
data PipeWidthOption { hundredths: PipeWidth = brush.default_width }

PipeWidthOption is Shown {
  fn text(self) -> Text { "{@hundredths}" }
}

PipeWidthOption is FromText {
  misfit = "must be a whole number from 5 to 50, in hundredths of a cell"

  fn read(text: Str) -> PipeWidthOption? {
    PipeWidthOption { hundredths: try PipeWidth.of(try text.to_int()) }
  }
}

// Draws a wall of winding pipes that never cross, as SVG. A map is rows of digits, from 0 or '.'
// for calm to 9 or '#' for busy, and is stretched over the wall. The wall may have at most
// 1,000,000 cells, counted as width times height. To keep a door or a window clear, give --clear
// for each rectangle, or put 'x' in the map, which clears every cell that's even partly under it.
// Pipes turn back in a margin of one cell around what's clear. A --pipe-width is refused if pipes
// would touch, or come within a third of a cell of what's clear. Up to 33 always fits.
data Options {
  map: cli.FileOrDash?,       // the map, or - for standard input. Without one, it draws a river
  out: cli.File?,             // save the picture here, and don't print it
  width: WallSize = 80,       // the wall's width, in the smallest tiles
  height: WallSize = 48,      // the wall's height, in the smallest tiles
  min_loop: MinLoop = 16,     // absorb loops that are shorter than this many of the smallest tiles
  seed: Int = 1,              // each seed gives another picture
  palette: Palette = :night,  // the colors
  clear: List<Rectangle>,     // keep clear W by H cells, X from the left and Y from the top

  // the pipes' width, in hundredths of a cell (5 to 50)
  pipe_width: PipeWidthOption = PipeWidthOption {},
}

Options is cli.Cli {
  map as "MAP",
  out as "-o --out",
  palette as "--palette",
  clear as "--clear X,Y,W,H",
  pipe_width as "--pipe-width N"
}

fn Options.design(self) -> Design {
  Design {
    width: @width,
    height: @height,
    min_loop: @min_loop,
    seed: @seed,
    palette: @palette,
    clear: @clear,
    pipe_width: @pipe_width.hundredths,
  }
}

fn main() -> u8 {
  options = cli.read<Options>("winding-tiles") catch e { return cli.report(e) }
  run(options)
}

fn run(options: Options) -> u8 {
  // A wall that's too large is refused before anything is read, drawn, printed or saved.
  claim if options.width * options.height > 1_000_000 {
    result == 2
      and read_sketch never called
      and would_overwrite_map never called
      and mural.paint never called
      and io.save_or_print never called
  }

  claim never uses files except [read_sketch, would_overwrite_map, io.save_or_print]
  claim never uses Stdin except [read_sketch]
  claim never uses Stdout except [io.save_or_print]

  // Nothing is drawn or saved for a name that promises another format.
  claim if options.out is some(out) and names_other_format(out) {
    (result == 2 or read_sketch failed)
      and mural.paint never called
      and io.save_or_print never called
  }

  // Any other wall is laid out, at its full size, unless something's wrong with --clear, the map
  // or --out.
  claim if options.width * options.height <= 1_000_000 {
    mural.paint called
      or not options.clear.all(rectangle => rectangle.fits(options.width, options.height))
      or read_sketch failed
      or (options.out is some(out) and names_other_format(out))
      or would_overwrite_map failed
      or would_overwrite_map returned true
  }

  claim before mural.paint(_, design) {
    design.width == options.width
      and design.height == options.height
      and design.clear == options.clear
      and design.pipe_width == options.pipe_width.hundredths
  }

  // A rectangle that sticks out, or a wall with no room for a tile or for such wide pipes, leaves
  // the picture alone too.
  claim if mural.paint failed
      or not options.clear.all(rectangle => rectangle.fits(options.width, options.height)) {
    result == 2 and io.save_or_print never called
  }

  picture = draw(options) catch e { return report(e.status(), e.message()) }
  report(:done, summary(picture))
}

// Each step may fail with a Refusal. Only the first is reported, so their order is a rule.
fn draw(options: Options) -> Mural {
  check_wall_size(options)
  check_rectangles(options)
  map = load_map(options)
  check_out_ending(options)
  check_out_is_not_map(options)
  picture = make_picture(map, options.design())
  write_picture(picture, options)
  picture
}

fn check_wall_size(options: Options) {
  if options.width * options.height > max_cells {
    fail Refusal.too_large(options.width, options.height, max_cells)
  }
}

fn check_rectangles(options: Options) {
  for rectangle in options.clear {
    if not rectangle.fits(options.width, options.height) { fail Refusal.sticks_out(rectangle) }
  }
}

fn load_map(options: Options) -> Sketch {
  read_sketch(options.map) catch e {
    match e {
      sketch.Problem(problem) => fail Refusal.mistake_in_map(problem)
      io.Error(error) => fail Refusal.unreadable_map(error)
    }
  }
}

fn read_sketch(map: cli.FileOrDash?) -> Sketch {
  source = map else return sketch.parse(default_map)
  sketch.parse(io.reader_or_stdin(source.path()).read_all().utf8_lossy())
}

fn check_out_ending(options: Options) {
  if options.out is some(out) and names_other_format(out) { fail Refusal.other_format(out.text()) }
}

// It goes by the name as it was typed, wherever a link may lead.
fn names_other_format(out: cli.File) -> Bool {
  name = out.text().lower_ascii()
  other_formats.any(ending => name.ends_with(ending))
}

fn check_out_is_not_map(options: Options) {
  is_map = would_overwrite_map(options) catch e { fail Refusal.cannot_check_out(e) }
  if is_map { fail Refusal.out_is_map }
}

fn would_overwrite_map(options: Options) -> Bool {
  map = options.map else return false
  out = options.out else return false
  if map.path() is some(path) { return io.is_same_file(path, out.path()) }

  // A terminal can be both read and written, so only a file that's redirected to the input counts.
  input = io.stat("/dev/stdin") else return false
  input.kind == :file and io.is_same_file("/dev/stdin", out.path())
}

fn make_picture(map: Sketch, design: Design) -> Mural {
  mural.paint(map, design) catch e {
    match e {
      mural.NoRoom(_) => fail Refusal.no_room
      TooWide(reason) => fail Refusal.too_wide(design.pipe_width, reason)
    }
  }
}

fn write_picture(picture: Mural, options: Options) {
  io.save_or_print(options.out?.path(), add => add(picture.svg)) catch e {
    fail Refusal.cannot_write(e)
  }
}

fn summary(mural: Mural) -> Text {
  tally = mural.undersized
  parts = [
    mural.tiles.with_noun("tile", "tiles"),
    mural.paths.with_noun("path", "paths"),
    tally.found.with_noun("undersized loop", "undersized loops"),
  ]

  turns = tally.turns.with_noun("turn", "turns")
  rewirings = tally.rewirings.with_noun("rewiring", "rewirings")
  line = "{parts.join(", ")} found, {tally.left.with_commas()} left after {turns} and {rewirings}"
  if mural.clear_cells == 0 { return line }
  "{line}; {mural.clear_cells.with_noun("cell", "cells")} kept clear"
}

fn report(status: Status, message: Str) -> u8 {
  io.report(status.code, "winding-tiles: {system.unquoted_line(message)}")
}
