// The limits on --width and --height.
import server/scenarios { read_file, run_command, start_command }
import ../main { failure, too_large, with_tool }

test "a side that's out of range is a wrong option, however large the wall would be"
    with scenarios {
  with_tool(() => {
    expect run_command("--width 1000001") == failure(2, "--width must be 1 to 1000000 (see --help)")
    expect run_command("--width 6000 --height 0")
      == failure(2, "--height must be 1 to 1000000 (see --help)")
  })
}

// The typo stops these before they're drawn. test/large.sh draws walls of this size.
test "a wall of exactly a million cells is allowed, whatever its shape" with scenarios {
  with_tool(() => {
    for (width, height) in [(1000, 1000), (1_000_000, 1), (1, 1_000_000), (64, 15_625)] {
      expect run_command("typo --width {width} --height {height}")
        == failure(1, "line 2, column 2: expected a digit, '.', '#' or 'x'")
    }
  })
}

test "a wall of over a million cells is refused, whatever its shape" with scenarios {
  with_tool(() => {
    expect run_command("--width 6000 --height 3000") == too_large("6,000 by 3,000")
    expect run_command("--width 1000000 --height 1000000") == too_large("1,000,000 by 1,000,000")
    expect run_command("--width 9901 --height 101") == too_large("9,901 by 101")  // One too many.
    expect run_command("--width 2 --height 500001") == too_large("2 by 500,001")
    expect run_command("--width 20834") == too_large("20,834 by 48")
  })
}

test "a wall that's too large is refused before the map is read, and no file is touched"
    with scenarios {
  with_tool(() => {
    for files in ["typo -o old.svg", "calm -o old.svg", "calm -o new.svg", "calm -o calm", "lost"] {
      expect run_command("{files} --width 101 --height 9901") == too_large("101 by 9,901")
    }

    expect read_file("old.svg") == "old" and read_file("calm") == ".\n"
    expect read_file("new.svg") is none

    // Its input stays open, so it would wait forever for the map.
    expect start_command("- --width 101 --height 9901").wait_for_exit(1s) == 2
  })
}

test "a wall that's too large is reported as that, whatever is kept clear" with scenarios {
  with_tool(() => {
    for text in ["0,0,101,5000", "0,0,101,9901", "0,0,102,1"] {
      expect run_command("--width 101 --height 9901 --clear {text}") == too_large("101 by 9,901")
    }
  })
}
