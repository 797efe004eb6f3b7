// How wide the pipes are painted. The paths are laid out without regard to it.

// In hundredths of a cell.
pub type PipeWidth = Int where 5 <= it <= 50

pub const default_width: PipeWidth = 32
