// Writes the picture. Only numbers and this file's own constants go in, so nothing needs escaping.
import ./bends { Bend }
import ./brush { PipeWidth }
import ./coloring { ColorCount }
import ./curve { Point }
import ./layout { Square }
import ./neighbors { are_neighbors }
import ./paths { Path, is_tracing }
import ./pattern { to_units, units_per_cell }
import ./rim { Spot }
import ./wall { Wall }
import ./seams

pub const paint_count: ColorCount = 8

pub table Palette | background: Str | paints: [Str; 8] {
  night           | "#141a2b"
    | ["#ef6f51", "#f4b942", "#2fb8a6", "#5b9be0", "#f2e6cf", "#d9669f", "#9bcb5c", "#9c84e0"]
  plaster         | "#f4ecdc"
    | ["#c4452d", "#1f4e79", "#dd9a1f", "#2a8577", "#2b2a33", "#d9798a", "#7a8f35", "#7b4a8c"]
  lagoon          | "#07262e"
    | ["#19a7a0", "#f3ead3", "#3b7fc4", "#8fe0c8", "#ff8a65", "#86c5f0", "#e6c467", "#4f9d5d"]
}

const pixels_per_cell = 24

// Each path is a single element with a single stroke, so it can't change color on the way. They
// all take their width from one group.
pub fn render(wall: Wall, paths: [Path], palette: Palette, pipe_width: PipeWidth) -> Text {
  proved require is_tracing(wall, paths)

  (width, height) = (wall.layout.width, wall.layout.height)
  (right, bottom) = (width * units_per_cell, height * units_per_cell)
  var svg = """
    <svg xmlns="http://www.w3.org/2000/svg" width="{width * pixels_per_cell}" height="{height * pixels_per_cell}" viewBox="0 0 {right} {bottom}">
    <rect width="{right}" height="{bottom}" fill="{palette.background}"/>
    <g fill="none" stroke-width="{pipe_width * units_per_cell / 100}" stroke-linejoin="round">

    """

  paints = choose_paints(wall, paths, palette)
  for index, path in paths {
    svg.add("<path stroke=\"{paints[index]}\" d=\"{outline(wall, path)}\"/>\n")
  }

  svg.add("</g>\n</svg>\n")
  svg
}

fn choose_paints(wall: Wall, paths: [Path], palette: Palette) -> List<Str> {
  proved require is_tracing(wall, paths)

  // No path has the paint of the wall, or of a path beside it.
  claim result.size == paths.size and not result.has(palette.background)
  claim every a in 0..paths.size {
    every b in 0..paths.size {
      if a != b and are_neighbors(wall, paths[a], paths[b]) { result[a] != result[b] }
    }
  }

  coloring.choose(wall, paths, paint_count).map(color => palette.paints[color])
}

fn outline(wall: Wall, path: Path) -> Text {
  var commands = ""

  // A path from the border may come to its first tile by a bend.
  if not path.is_loop {
    lead = seams.bend_from(wall.layout, path.entries[0]).reversed()
    commands.add("M{place_of_spot(lead.start.spot())}")
    add_bend(edit commands, lead)
  }

  for entry in path.entries {
    square = wall.layout.squares[entry.tile]
    for piece in wall.patterns[entry.tile].curves[entry.number].pieces {
      if commands.is_empty() { commands.add("M{place(square, piece.start)}") }
      if piece.arc is some(arc) {
        radius = to_units(arc.radius)
        sweep = if arc.is_clockwise { 1 } else { 0 }
        commands.add(" A{radius},{radius},0,0,{sweep},{place(square, piece.end)}")
      } else {
        commands.add(" L{place(square, piece.end)}")
      }
    }

    add_bend(edit commands, seams.bend_from(wall.layout, wall.exit(entry)))
  }

  if path.is_loop { commands.add(" Z") }
  commands
}

const half_cell = units_per_cell / 2

// Writes an arc for each quarter circle.
fn add_bend(edit commands: Text, bend: Bend) {
  for quarters in 1..=bend.quarters {
    sweep = if bend.is_clockwise() { 1 } else { 0 }
    end = bend.start.after(quarters).spot()
    commands.add(" A{half_cell},{half_cell},0,0,{sweep},{place_of_spot(end)}")
  }
}

fn place_of_spot(spot: Spot) -> Text { "{spot.x * half_cell},{spot.y * half_cell}" }

fn place(square: Square, point: Point) -> Text {
  "{square.x * units_per_cell + to_units(point.x)},{square.y * units_per_cell + to_units(point.y)}"
}
