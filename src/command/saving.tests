// Where the picture goes: the names that --out takes and refuses, and writes that fail.
import server/scenarios {
  CommandResult, check_all_or_nothing, read_file, run_command, start_command, write_file,
}
import ../main {
  all_files, calm_picture, failure, run_leaving_files, success, too_large, with_tool,
}

test "a seed gives the same picture again, printed or saved, and another seed doesn't"
    with scenarios {
  with_tool(() => {
    printed = run_command("--width 24 --height 16 --seed 7").stdout
    expect run_command("--width 24 --height 16 --seed 7 -o wall.svg").stdout == ""
    expect read_file("wall.svg") == printed
    expect run_command("--width 24 --height 16 --seed 8").stdout != printed
  })
}

fn not_svg(name: Str) -> CommandResult {
  failure(2, "--out {name} names another format, but the picture can only be saved as SVG")
}

test "a picture isn't saved as a PNG or a PPM" with scenarios {
  with_tool(() => {
    write_file("wall.png", "old")
    expect run_command("-o wall.png") == not_svg("wall.png")
    expect run_command("--out Wall.PPM") == not_svg("Wall.PPM")
    expect read_file("wall.png") == "old" and read_file("Wall.PPM") is none

    line = "1 tile, 2 paths, 0 undersized loops found, 0 left after 0 turns and 0 rewirings"
    expect run_command("- --width 1 --height 1 -o wall.png.svg", input: "#\n") == success("", line)
    expect run_command("--width 1001 --height 1000 -o wall.jpg") == too_large("1,001 by 1,000")
  })
}

// Each bit of `capitals` says how one letter is written.
fn in_mixed_case(ending: Str, capitals: u8) -> Text {
  var mixed = ""
  for place, letter in ending.bytes {
    mixed.push_char(
      Char(if ((capitals >> (place % 8)) & 1) == 1 { letter.upper_ascii() } else { letter })
    )
  }

  mixed
}

fn names(ending: Str, capitals: u8) -> List<Text> {
  ["wall", "art.png/wall", "", "wall.svg", "façade"].map(
    stem => "{stem}{in_mixed_case(ending, capitals)}"
  )
}

test "no file is made or changed if its name ends as another format's does" (capitals: u8)
    with scenarios {
  with_tool(() => {
    for ending in [".png", ".ppm", ".jpg", ".jpeg", ".pdf"] {
      for name in names(ending, capitals) {
        expect run_command("calm --width 1 --height 1 -o {name}") == not_svg(name)
        expect read_file(name) is none
        write_file(name, "old")
        expect run_command("calm --width 1 --height 1 --out={name}") == not_svg(name)
        expect read_file(name) == "old"
      }
    }
  })
}

test "a name that doesn't end as another format's does is saved" (capitals: u8) with scenarios {
  set_time_limit(120s)
  with_tool(() => {
    picture = calm_picture("--width 1 --height 1")
    write_file("art.png/old.svg", "old")
    for ending in [".svg", ".png.svg", "png", "_jpg", ".pngs", ".pdf.", ".jpe", ".gif"] {
      for name in names(ending, capitals) {
        expect run_command("calm --width 1 --height 1 -o {name}").exit_code == 0
        expect read_file(name) == picture
      }
    }
  })
}

test "another format is reported after the wall and the map, and before the picture is made"
    with scenarios {
  with_tool(() => {
    expect run_command("--clear 80,0,1,1 -o wall.png")
      == failure(2, "--clear 80,0,1,1 doesn't fit on the wall")
    expect run_command("- -o wall.png", input: "") == failure(1, "the map has no rows")

    write_file("map.png", ".\n")
    expect run_command("map.png -o map.png") == not_svg("map.png")
    expect run_command("calm -o lost/wall.png") == not_svg("lost/wall.png")
    expect run_command("--clear 0,0,80,48 -o wall.png") == not_svg("wall.png")
    expect run_command("--pipe-width 50 -o wall.png") == not_svg("wall.png")
  })
}

test "if -o is given twice, only the last name is checked and saved" with scenarios {
  with_tool(() => {
    var expected = all_files()
    result =
      run_command("- --width 8 --height 8 -o wall.png -o wall.svg", input: "2323232323232323\n")
    expect result.exit_code == 0 and result.stdout == ""
    expect result.stderr.starts_with("winding-tiles: 4 tiles,")

    expected["wall.svg"] = scenarios.read_file_bytes("wall.svg") else panic("it was saved")
    expect all_files() == expected
  })
}

test "the map isn't replaced by the picture" with scenarios {
  with_tool(() => {
    expect run_leaving_files("calm -o ./calm") == failure(2, "--out is the map")
    write_file("map.txt", ".#\n")
    expect run_leaving_files("map.txt -o ./map.txt") == failure(2, "--out is the map")
  })
}

test "a picture can't be saved in a folder that's missing" with scenarios {
  with_tool(() => {
    for arguments in ["calm", "--width 8 --height 8"] {
      result = run_leaving_files("{arguments} -o lost/wall.svg")
      expect result.exit_code == 3 and result.stdout == ""
      expect result.stderr.starts_with("winding-tiles: the picture wasn't written: ")
    }
  })
}

test "whatever fails, the saved picture is the old one or the new one" with scenarios {
  with_tool(() => check_all_or_nothing("busy --width 2 --height 2 -o old.svg"))
}

test "a reader that goes away ends the tool with 141" with scenarios {
  with_tool(() => {
    process = start_command("calm")
    process.close_output()
    expect process.wait_for_exit(1m) == 141
  })
}
