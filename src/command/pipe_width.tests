// The pictures that --pipe-width gives, and the widths that it refuses.
import server/scenarios { CommandResult, read_file, run_command }
import ../main { calm_picture, failure, run_leaving_files, success, with_tool }

test "the finest pipes" with scenarios {
  svg = """
    <svg xmlns="http://www.w3.org/2000/svg" width="24" height="24" viewBox="0 0 1000 1000">
    <rect width="1000" height="1000" fill="#141a2b"/>
    <g fill="none" stroke-width="50" stroke-linejoin="round">
    <path stroke="#f4b942" d="M500,0 A500,500,0,0,1,0,500"/>
    <path stroke="#ef6f51" d="M1000,500 A500,500,0,0,0,500,1000"/>
    </g>
    </svg>

    """

  line = "1 tile, 2 paths, 0 undersized loops found, 0 left after 0 turns and 0 rewirings"
  with_tool(() => {
    result = run_command("- --width 1 --height 1 --pipe-width 5", input: "#\n")
    expect result == success(svg, line)
  })
}

test "pipes of 20, in bends too" with scenarios {
  svg = """
    <svg xmlns="http://www.w3.org/2000/svg" width="120" height="120" viewBox="0 0 5000 5000">
    <rect width="5000" height="5000" fill="#141a2b"/>
    <g fill="none" stroke-width="200" stroke-linejoin="round">
    <path stroke="#ef6f51" d="M2500,2000 A500,500,0,0,0,3000,2500 A500,500,0,0,1,3500,3000 A500,500,0,0,1,3000,3500 A500,500,0,0,1,2500,3000 A500,500,0,0,0,2000,2500 A500,500,0,0,1,1500,2000 A500,500,0,0,1,2000,1500 A500,500,0,0,1,2500,2000 Z"/>
    </g>
    </svg>

    """

  line = "1 tile, 1 path, 2 undersized loops found, 1 left after 1 turn and 0 rewirings; 16 cells kept clear"
  with_tool(() => {
    result = run_command(
      "- --width 5 --height 5 --pipe-width 20",
      input: "xxxxx\nx...x\nx...x\nx...x\nxxxxx\n",
    )
    expect result == success(svg, line)
  })
}

test "pipes of 25 on a busy wall" with scenarios {
  svg = """
    <svg xmlns="http://www.w3.org/2000/svg" width="48" height="48" viewBox="0 0 2000 2000">
    <rect width="2000" height="2000" fill="#141a2b"/>
    <g fill="none" stroke-width="250" stroke-linejoin="round">
    <path stroke="#5b9be0" d="M500,0 A500,500,0,0,1,0,500"/>
    <path stroke="#ef6f51" d="M1500,0 A500,500,0,0,1,1000,500 A500,500,0,0,0,500,1000 A500,500,0,0,1,0,1500"/>
    <path stroke="#2fb8a6" d="M2000,500 A500,500,0,0,0,1500,1000 A500,500,0,0,0,2000,1500"/>
    <path stroke="#f4b942" d="M500,2000 A500,500,0,0,1,1000,1500 A500,500,0,0,1,1500,2000"/>
    </g>
    </svg>

    """

  line = "4 tiles, 4 paths, 0 undersized loops found, 0 left after 0 turns and 0 rewirings"
  with_tool(() => {
    result = run_command("- --width 2 --height 2 --pipe-width 25", input: "#\n")
    expect result == success(svg, line)
  })
}

test "pipes of 32 in a calm tile" with scenarios {
  svg = """
    <svg xmlns="http://www.w3.org/2000/svg" width="96" height="96" viewBox="0 0 4000 4000">
    <rect width="4000" height="4000" fill="#141a2b"/>
    <g fill="none" stroke-width="320" stroke-linejoin="round">
    <path stroke="#9c84e0" d="M500,0 A500,500,0,0,1,0,500"/>
    <path stroke="#5b9be0" d="M1500,0 A1500,1500,0,0,1,0,1500"/>
    <path stroke="#f4b942" d="M2500,0 A2500,2500,0,0,1,0,2500"/>
    <path stroke="#9bcb5c" d="M3500,0 A500,500,0,0,0,4000,500"/>
    <path stroke="#ef6f51" d="M4000,1500 A2500,2500,0,0,0,1500,4000"/>
    <path stroke="#2fb8a6" d="M4000,2500 A1500,1500,0,0,0,2500,4000"/>
    <path stroke="#d9669f" d="M4000,3500 A500,500,0,0,0,3500,4000"/>
    <path stroke="#f2e6cf" d="M500,4000 A500,500,0,0,0,0,3500"/>
    </g>
    </svg>

    """

  line = "1 tile, 8 paths, 0 undersized loops found, 0 left after 0 turns and 0 rewirings"
  with_tool(() => {
    result = run_command("- --width 4 --height 4 --seed 3 --pipe-width 32", input: ".\n")
    expect result == success(svg, line)
  })
}

test "pipes of 36, with another palette" with scenarios {
  svg = """
    <svg xmlns="http://www.w3.org/2000/svg" width="96" height="48" viewBox="0 0 4000 2000">
    <rect width="4000" height="2000" fill="#f4ecdc"/>
    <g fill="none" stroke-width="360" stroke-linejoin="round">
    <path stroke="#d9798a" d="M500,0 A500,500,0,0,1,0,500"/>
    <path stroke="#dd9a1f" d="M1500,0 A500,500,0,0,1,1000,500 A500,500,0,0,0,500,1000 A500,500,0,0,1,0,1500"/>
    <path stroke="#1f4e79" d="M2500,0 A500,500,0,0,1,2000,500 A500,500,0,0,0,1500,1000 A500,500,0,0,0,2000,1500 A500,500,0,0,1,2500,2000"/>
    <path stroke="#2b2a33" d="M3500,0 A500,500,0,0,0,4000,500"/>
    <path stroke="#2a8577" d="M500,2000 A500,500,0,0,1,1000,1500 A500,500,0,0,1,1500,2000"/>
    <path stroke="#c4452d" d="M4000,1500 A500,500,0,0,1,3500,1000 A500,500,0,0,0,3000,500 A500,500,0,0,0,2500,1000 A500,500,0,0,0,3000,1500 A500,500,0,0,1,3500,2000"/>
    </g>
    </svg>

    """

  line = "8 tiles, 6 paths, 0 undersized loops found, 0 left after 0 turns and 0 rewirings"
  with_tool(() => {
    result = run_command("- --width 4 --height 2 --palette plaster --pipe-width 36", input: "6#\n")
    expect result == success(svg, line)
  })
}

test "a --pipe-width that isn't a whole number from 5 to 50 is a wrong option" with scenarios {
  message = "--pipe-width must be a whole number from 5 to 50, in hundredths of a cell (see --help)"
  with_tool(() => {
    for text in ["4", "51", "0.25", "0", "-25", "25.0", "25mm", "9223372036854775808"] {
      expect run_command("--pipe-width {text}") == failure(2, message)
      expect run_command("--pipe-width {text} -o old.svg") == failure(2, message)
    }

    expect read_file("old.svg") == "old"
  })
}

fn too_wide(pipe_width: Int, harm: Str, widest: Int) -> CommandResult {
  problem = "--pipe-width {pipe_width} is too wide for this picture"
  failure(2, "{problem}, since {harm}; it may be 5 to {widest}")
}

test "a width is refused if pipes would touch, and only then" with scenarios {
  with_tool(() => {
    expect run_command("--pipe-width 42") == too_wide(42, "pipes would touch", 41)
    expect run_leaving_files("- --width 1 --height 1 --pipe-width 42", input: "#\n")
      == too_wide(42, "pipes would touch", 41)
    expect run_command("busy --pipe-width 50 -o old.svg") == too_wide(50, "pipes would touch", 41)
    expect read_file("old.svg") == "old"

    expect run_command("--pipe-width 41").stdout.contains(`stroke-width="410"`)
    expect calm_picture("--width 8 --height 8 --pipe-width 50").contains(`stroke-width="500"`)
  })
}

test "a width is refused if it would crowd a door" with scenarios {
  harm = "paint would come within a third of a cell of what's kept clear"
  door = "calm --width 24 --height 16 --clear 9,9,6,7"
  with_tool(() => {
    expect run_command("{door} --pipe-width 34") == too_wide(34, harm, 33)
    expect run_command("{door} --pipe-width 50 -o old.svg") == too_wide(50, harm, 33)
    expect read_file("old.svg") == "old"
    expect run_leaving_files("--clear 10,24,12,24 --pipe-width 34 -o old.svg")
      == too_wide(34, harm, 33)
    expect run_command("{door} --pipe-width 33").stdout.contains(`stroke-width="330"`)
  })
}
