// Each reason that the command may end without a picture, with its message and its exit code.
import io
import ./brush { PipeWidth, TooWide }
import ./clearing { Rectangle }
import ./layout { WallSize }
import ./sketch

pub table Status | code: u8 {
  done           | 0
  bad_map        | 1
  bad_request    | 2
  not_written    | 3
}

pub type Refusal =
  | too_large(width: WallSize, height: WallSize, max_cells: Int)
  | sticks_out(Rectangle)
  | unreadable_map(io.Error)
  | mistake_in_map(sketch.Problem)
  | other_format(name: Text)
  | out_is_map
  | cannot_check_out(io.Error)
  | no_room
  | too_wide(PipeWidth, TooWide)
  | cannot_write(io.Error)

pub fn Refusal.status(self) -> Status {
  match self {
    :mistake_in_map(_) => :bad_map
    :too_large(_, _, _) | :sticks_out(_) | :unreadable_map(_) | :other_format(_) => :bad_request
    :out_is_map | :no_room | :too_wide(_, _) => :bad_request
    :cannot_check_out(_) | :cannot_write(_) => :not_written
  }
}

pub fn Refusal.message(self) -> Text {
  match self {
    :too_large(width, height, max_cells) => {
      wall = "a wall of {width.with_commas()} by {height.with_commas()} cells"
      "{wall} is too large; it may have {max_cells.with_commas()} in all"
    }
    :sticks_out(rectangle) => "--clear {rectangle} doesn't fit on the wall"
    :unreadable_map(error) | :cannot_check_out(error) => "{error}"
    :mistake_in_map(problem) => "{problem}"
    :other_format(name) =>
      "--out {name} names another format, but the picture can only be saved as SVG"
    :out_is_map => "--out is the map"
    :no_room => "no room is left for a tile"
    :too_wide(pipe_width, TooWide { harm, widest }) => {
      problem = "--pipe-width {pipe_width} is too wide for this picture"
      "{problem}, since {harm.description}; it may be 5 to {widest}"
    }
    :cannot_write(error) => "the picture wasn't written: {error}"
  }
}
