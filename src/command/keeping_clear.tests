// Keeping cells clear, with --clear or with an `x` in the map.
import server/scenarios { read_file, run_command }
import ../clearing { Rectangle }
import ../main { failure, with_tool }
import ../strokes

test "tiles keep out of a door and a vent, and out of their margins" with scenarios {
  with_tool(() => {
    door = run_command("- --width 24 --height 16 --clear 9,9,6,7 -o door.svg", input: ".\n")
    expect door.exit_code == 0 and door.stdout == ""
    expect door.stderr.starts_with("winding-tiles: 5 tiles,")
    expect door.stderr.ends_with("; 42 cells kept clear\n")

    vent = run_command("- --width 16 --height 16 --clear 3,3,2,2 -o vent.svg", input: ".\n")
    expect vent.exit_code == 0 and vent.stderr.starts_with("winding-tiles: 15 tiles,")
  })
}

test "a cell that's kept clear twice counts once" with scenarios {
  with_tool(() => {
    result = run_command("calm --width 3 --height 1 --clear 2,0,1,1 --clear 2,0,1,1")
    expect result.stderr.starts_with("winding-tiles: 1 tile,")
    expect result.stderr.ends_with(" rewirings; 1 cell kept clear\n")
  })
}

test "an x keeps cells clear, by itself or with rectangles" with scenarios {
  with_tool(() => {
    piers = run_command("- --width 24 --height 8 -o piers.svg", input: "#x#\n")
    expect piers.exit_code == 0 and piers.stderr.starts_with("winding-tiles: 112 tiles,")

    both = run_command(
      "- --width 10 --height 7 --clear 2,2,4,3 --clear 5,4,2,2 -o both.svg",
      input: "x..\n...\n",
    )

    expect both.exit_code == 0 and both.stderr.ends_with("; 27 cells kept clear\n")
    expect run_command("- -o old.svg", input: "x\n") == failure(2, "no room is left for a tile")
    expect read_file("old.svg") == "old"
  })
}

test "an island of one tile is one closed path, of two long bends and the tile's arcs"
    with scenarios {
  (option, left) = each(("", 1), (" --min-loop 6", 0))
  island = "xxxxx\nx...x\nx...x\nx...x\nxxxxx\n"
  with_tool(() => {
    result = run_command("- --width 5 --height 5{option} -o island.svg", input: island)
    expect result.exit_code == 0 and result.stdout == ""
    expect result.stderr.contains(" 1 tile, 1 path,")
      and result.stderr.contains("found, {left} left")

    svg = read_file("island.svg") else panic("it was saved")
    [stroke] = strokes.read_strokes(svg) else panic("there's one path")
    expect stroke.is_closed and stroke.arcs.size == 8 and (stroke.length() - 6.28).abs() < 0.01
  })
}

test "a --clear that isn't four whole numbers in range is a wrong option" with scenarios {
  with_tool(() => {
    for text in [
      "", "1,2,3", "1,2,3,4,5", "1,2,3,4,", "1,,3,4", "a,2,3,4", "1,2,3.5,4", "-1,2,3,4",
      "1,-2,3,4", "1,2,0,4", "1,2,3,0", "1,2,3,9223372036854775808",
    ] {
      expect run_command("calm --clear={text} --width 20834 -o old.svg")
        == failure(2, "--clear {Rectangle.misfit} (see --help)")
    }

    expect read_file("old.svg") == "old"
  })
}

test "the first rectangle that sticks out is reported, before the map is read" with scenarios {
  with_tool(() => {
    huge = Int.max_value()
    for text in [
      "70,40,11,8",
      "70,40,10,9",
      "80,0,1,1",
      "0,48,1,1",
      "{huge},{huge},{huge},{huge}",
    ] {
      expect run_command("typo --clear 70,40,10,8 --clear {text} --clear 0,0,99,1 -o old.svg")
        == failure(2, "--clear {text} doesn't fit on the wall")
    }

    expect read_file("old.svg") == "old"
  })
}

test "a wall that's all clear or margin is refused" with scenarios {
  with_tool(() => {
    for arguments in ["--width 3 --height 3 --clear 1,1,1,1", "--clear 0,0,80,48 -o old.svg"] {
      expect run_command("- {arguments}", input: ".\n") == failure(2, "no room is left for a tile")
    }

    expect read_file("old.svg") == "old"
  })
}
