// These tests run the real main on a simulated machine. Those in command/ each take one subject,
// and use the helpers here.
import server/scenarios { CommandResult, read_file, run_command, write_file }
import ./absorb { Tally }

pub fn with_tool(scene: fn()) {
  scenarios.run(
    main,
    autostart: false,
    files: [("calm", ".\n"), ("busy", "#\n"), ("typo", "..\n.o\n"), ("old.svg", "old")],
    scene,
  )
}

pub fn success(svg: Str, line: Str) -> CommandResult {
  CommandResult { exit_code: 0, stdout: svg, stderr: "winding-tiles: {line}\n" }
}

pub fn failure(exit_code: u8, message: Str) -> CommandResult {
  CommandResult { exit_code, stderr: "winding-tiles: {message}\n" }
}

pub fn too_large(size: Str) -> CommandResult {
  failure(2, "a wall of {size} cells is too large; it may have 1,000,000 in all")
}

pub fn calm_picture(options: Str) -> Text {
  result = run_command("- {options}", input: ".\n")
  expect result.exit_code == 0
  result.stdout
}

// Each file on the simulated machine, with its contents.
pub fn all_files() -> Map<Text, List<u8>> { scenarios.main_host().edit_disk(disk => disk.files) }

// Runs a command that mustn't change any file, or create one.
pub fn run_leaving_files(arguments: Str, input: [u8] = []) -> CommandResult {
  before = all_files()
  result = run_command(arguments, input)
  expect all_files() == before
  result
}

test "with no arguments it prints a picture" with scenarios {
  with_tool(() => {
    result = run_command("")
    expect result.exit_code == 0
    expect result.stdout.starts_with("<svg ") and result.stdout.ends_with("</svg>\n")
    expect result.stdout.contains(`viewBox="0 0 80000 48000"`)
  })
}

test "the map and every option reach the picture" with scenarios {
  design = Design { width: 21, height: 10, min_loop: 5, seed: 3, palette: :lagoon }
  picture = mural.paint(sketch.parse("#4.\n5.."), design)
  with_tool(() => {
    arguments = "- --width 21 --height 10 --min-loop 5 --seed 3 --palette lagoon"
    expect run_command(arguments, input: "#4.\n5..").stdout == picture.svg
  })
}

test "the map decides how many tiles there are" with scenarios {
  with_tool(() => {
    expect run_command("calm --width 8 --height 8").stderr.contains(" 1 tile, 16 paths")
    expect run_command("busy --width 8 --height 8").stderr.contains(" 64 tiles, ")
    expect run_command("- --width 8 --height 8", input: "4").stderr.contains(" 4 tiles, ")
  })
}

test "loops are absorbed up to the size that's asked for" with scenarios {
  with_tool(() => {
    untouched = run_command("busy --width 16 --height 16 --min-loop 0")
    expect untouched.stdout.contains(" Z")
    expect untouched.stderr.ends_with(
      " 0 undersized loops found, 0 left after 0 turns and 0 rewirings\n"
    )

    joined = run_command("busy --width 16 --height 16 --min-loop 9223372036854775807")
    expect joined.exit_code == 0 and not joined.stdout.contains(" Z")
    expect joined.stderr.contains(
      " 32 paths, {untouched.stdout.count(" Z")} undersized loops found, 0 left "
    )
  })
}

test "the pictures of a wide wall and a tall one" with scenarios {
  with_tool(() => {
    expect calm_picture("--width 2 --height 1 --palette plaster") == """
      <svg xmlns="http://www.w3.org/2000/svg" width="48" height="24" viewBox="0 0 2000 1000">
      <rect width="2000" height="1000" fill="#f4ecdc"/>
      <g fill="none" stroke-width="320" stroke-linejoin="round">
      <path stroke="#dd9a1f" d="M500,0 A500,500,0,0,1,0,500"/>
      <path stroke="#c4452d" d="M500,1000 A500,500,0,0,1,1000,500 A500,500,0,0,0,1500,0"/>
      <path stroke="#1f4e79" d="M2000,500 A500,500,0,0,0,1500,1000"/>
      </g>
      </svg>

      """

    expect calm_picture("--width 1 --height 2") == """
      <svg xmlns="http://www.w3.org/2000/svg" width="24" height="48" viewBox="0 0 1000 2000">
      <rect width="1000" height="2000" fill="#141a2b"/>
      <g fill="none" stroke-width="320" stroke-linejoin="round">
      <path stroke="#2fb8a6" d="M500,0 A500,500,0,0,1,0,500"/>
      <path stroke="#ef6f51" d="M1000,500 A500,500,0,0,0,500,1000 A500,500,0,0,1,0,1500"/>
      <path stroke="#f4b942" d="M1000,1500 A500,500,0,0,0,500,2000"/>
      </g>
      </svg>

      """
  })
}

test "the picture of one calm tile, which is four fans of arcs" with scenarios {
  with_tool(() => {
    expect calm_picture("--width 8 --height 8") == """
      <svg xmlns="http://www.w3.org/2000/svg" width="192" height="192" viewBox="0 0 8000 8000">
      <rect width="8000" height="8000" fill="#141a2b"/>
      <g fill="none" stroke-width="320" stroke-linejoin="round">
      <path stroke="#5b9be0" d="M500,0 A500,500,0,0,1,0,500"/>
      <path stroke="#9bcb5c" d="M1500,0 A1500,1500,0,0,1,0,1500"/>
      <path stroke="#9c84e0" d="M2500,0 A2500,2500,0,0,1,0,2500"/>
      <path stroke="#5b9be0" d="M3500,0 A3500,3500,0,0,1,0,3500"/>
      <path stroke="#f4b942" d="M4500,0 A4500,4500,0,0,1,0,4500"/>
      <path stroke="#9bcb5c" d="M5500,0 A2500,2500,0,0,0,8000,2500"/>
      <path stroke="#9c84e0" d="M6500,0 A1500,1500,0,0,0,8000,1500"/>
      <path stroke="#2fb8a6" d="M7500,0 A500,500,0,0,0,8000,500"/>
      <path stroke="#ef6f51" d="M8000,3500 A4500,4500,0,0,0,3500,8000"/>
      <path stroke="#2fb8a6" d="M8000,4500 A3500,3500,0,0,0,4500,8000"/>
      <path stroke="#d9669f" d="M8000,5500 A2500,2500,0,0,0,5500,8000"/>
      <path stroke="#f2e6cf" d="M8000,6500 A1500,1500,0,0,0,6500,8000"/>
      <path stroke="#5b9be0" d="M8000,7500 A500,500,0,0,0,7500,8000"/>
      <path stroke="#f2e6cf" d="M2500,8000 A2500,2500,0,0,0,0,5500"/>
      <path stroke="#d9669f" d="M1500,8000 A1500,1500,0,0,0,0,6500"/>
      <path stroke="#2fb8a6" d="M500,8000 A500,500,0,0,0,0,7500"/>
      </g>
      </svg>

      """
  })
}

test "a map may have a byte-order mark, CR LF, blank lines and trailing spaces" with scenarios {
  with_tool(() => {
    write_file("map.txt", "\u{feff}\r\n##  \r\n\r\n9#\r\n")
    result = run_command("map.txt --width 1 --height 1 --palette lagoon --pipe-width 41")
    expect result.exit_code == 0 and result.stderr.contains("1 tile, 2 paths,")
    expect result.stdout == """
      <svg xmlns="http://www.w3.org/2000/svg" width="24" height="24" viewBox="0 0 1000 1000">
      <rect width="1000" height="1000" fill="#07262e"/>
      <g fill="none" stroke-width="410" stroke-linejoin="round">
      <path stroke="#f3ead3" d="M500,0 A500,500,0,0,1,0,500"/>
      <path stroke="#19a7a0" d="M1000,500 A500,500,0,0,0,500,1000"/>
      </g>
      </svg>

      """
  })
}

test "a palette changes the colors" with scenarios {
  with_tool(() => {
    expect run_command("--width 2 --height 2 --palette plaster").stdout.contains(`fill="#f4ecdc"`)
  })
}

// Reads each of a summary's numbers by the words that follow it, and compares it with the mural's.
fn expect_summary_of(picture: Mural, line: Str) {
  Tally { found, left, turns, rewirings } = picture.undersized
  for (name, count) in [
    ("tile", picture.tiles),
    ("path", picture.paths),
    ("undersized loop", found),
    ("left", left),
    ("turn", turns),
    ("rewiring", rewirings),
    ("cell", picture.clear_cells),
  ] {
    if name == "cell" and count == 0 {
      expect not line.contains("clear")
      continue
    }

    number = line.cut_text(" {name}").0.words().last() else panic("no number is before {name}")
    expect number.replace(",", "").to_int() == count
  }
}

test "each number in the summary is the one that its words name" (counts: [u32; 7]) {
  undersized = Tally { found: counts[0], left: counts[1], turns: counts[2], rewirings: counts[3] }
  picture = Mural {
    svg: "",
    tiles: counts[4],
    paths: counts[5],
    undersized,
    clear_cells: counts[6],
  }

  expect_summary_of(picture, summary(picture))
}

test "the summary is of the picture that's printed" with scenarios {
  design = Design { width: 32, height: 24, min_loop: 16, seed: 2, palette: :night }
  picture = mural.paint(sketch.parse("#."), design)
  Tally { found, left, turns, rewirings } = picture.undersized

  // They all differ, so that none could stand in for another.
  expect Set.of([picture.tiles, picture.paths, found, left, turns, rewirings]).size == 6
  with_tool(() => {
    result = run_command("- --width 32 --height 24 --seed 2", input: "#.")
    expect result.stdout == picture.svg
    expect_summary_of(picture, result.stderr)
  })
}

test "a wall of the smallest tiles takes turns, and no rewiring" with scenarios {
  line = "256 tiles, 32 paths, 21 undersized loops found, 0 left after 21 turns and 0 rewirings"
  with_tool(() => {
    expect run_command("- --width 16 --height 16 -o wall.svg", input: "#\n")
      == CommandResult { exit_code: 0, stderr: "winding-tiles: {line}\n" }
  })
}

test "the help gives the limit on a wall's size" with scenarios {
  with_tool(() => {
    expect run_command("--help").stdout.contains("{max_cells.with_commas()} cells")
  })
}

test "the help explains both ways to keep cells clear" with scenarios {
  with_tool(() => {
    help = run_command("--help").stdout
    expect help.contains("--clear X,Y,W,H") and help.contains("'x'")
  })
}

test "the help gives the unit and the default of --pipe-width" with scenarios {
  with_tool(() => {
    expect run_command("--help").stdout.contains(
      "--pipe-width N   the pipes' width, in hundredths of a cell (5 to 50) (32 by default)"
    )
  })
}

test "mistakes are explained, and write nothing" with scenarios {
  with_tool(() => {
    expect run_command("typo -o old.svg")
      == failure(1, "line 2, column 2: expected a digit, '.', '#' or 'x'")
    expect run_command("-", input: "..\n.")
      == failure(1, "line 2: this row is 1 wide, but the first is 2")
    expect run_command("-", input: "") == failure(1, "the map has no rows")
    expect run_command("lost") == failure(2, `"lost": no such file or folder`)
    for arguments in [
      "--width 0", "--height 1000001", "--palette mud", "--seed x", "--min-loop -1",
    ] {
      expect run_command(arguments).exit_code == 2
    }

    expect read_file("old.svg") == "old" and read_file("calm") == ".\n"
  })
}

test "a mistake in the map is reported with its line, counting blank ones" with scenarios {
  with_tool(() => {
    expect run_leaving_files("- -o wall.png", input: "..\n\n.X\n")
      == failure(1, "line 3, column 2: expected a digit, '.', '#' or 'x'")
    expect run_leaving_files("-", input: "..#\n.#\n")
      == failure(1, "line 2: this row is 2 wide, but the first is 3")
  })
}

test "of several mistakes, only the first in a fixed order is reported" with scenarios {
  with_tool(() => {
    write_file("typo.png", "?\n")
    write_file("busy.png", "#\n")

    // Each line mends the mistake that the one above it reports.
    for (arguments, words) in [
      ("typo.png -o typo.png --clear 0,0,80,49 --width 20834 --seed x", "--seed"),
      ("typo.png -o typo.png --clear 0,0,80,49 --width 20834", "is too large"),
      ("typo.png -o typo.png --clear 0,0,80,49", "doesn't fit on the wall"),
      ("typo.png -o typo.png --clear 0,0,80,48", "line 1, column 1"),
      ("busy.png -o busy.png --clear 0,0,80,48", "names another format"),
      ("busy -o busy --clear 0,0,80,48", "--out is the map"),
      ("busy -o lost/wall.svg --clear 0,0,80,48", "no room is left"),
      ("busy -o lost/wall.svg", "is too wide"),
    ] {
      message = run_leaving_files("{arguments} --pipe-width 50").stderr
      expect message.contains(words) and message.count("\n") == 1
    }
  })
}
