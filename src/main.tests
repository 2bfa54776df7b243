// These tests run the real main on a simulated machine.
import server/scenarios { CommandResult, read_file, run_command, write_file }
import ./fixtures { dungeon_json, grown }

const cell = `{"width": 200, "height": 150, "root": [40, 150], "days": 6, `
  + `"walls": [{"x": 90, "y": 60, "width": 20, "height": 90}], `
  + `"openings": [{"x": 120, "y": 0, "width": 40, "height": 10}]}`

fn with_tool(steps: fn()) {
  scenarios.run(main, autostart: false, files: [("cell.json", cell)], steps)
}

test "the same picture is printed, saved, or made from standard input" with scenarios {
  with_tool(() => {
    printed = run_command("cell.json")
    expect printed.exit_code == 0 and printed.stdout.ends_with("</svg>\n")
    expect printed.stdout.contains("<rect x='900' y='600' width='200' height='900'")
    expect run_command("-", input: cell) == printed
    expect run_command("cell.json -o cell.svg") == CommandResult { stderr: printed.stderr }
    expect read_file("cell.svg") == printed.stdout
  })
}

test "each kind of failure has its exit code" with scenarios {
  with_tool(() => {
    expect run_command("-", input: cell.replace("[40,", "[100,")) == CommandResult {
      exit_code: 1,
      stderr: "vine: root is inside a wall, or has no room to grow\n",
    }

    expect run_command("x")
      == CommandResult { exit_code: 2, stderr: "vine: \"x\": no such file or folder\n" }
    expect run_command("cell.json -o nowhere/cell.svg") == CommandResult {
      exit_code: 3,
      stderr: "vine: \"nowhere/cell.svg\": no such file or folder\n",
    }

    expect read_file("nowhere/cell.svg") is none and read_file("cell.json") == cell
  })
}

test "a scene whose parts don't fit together is refused, and nothing is written" with scenarios {
  with_tool(() => {
    overlapping = cell.replace(`"x": 120, "y": 0, "width": 40`, `"x": 81, "y": 51, "width": 10`)
    late = cell.replace(`"days"`, `"prunings": [{"day": 7}], "days"`)
    for (text, message) in [
      (overlapping, "openings[0] overlaps walls[0]"),
      (late, "prunings[0] is after the last day, which is 6"),
    ] {
      write_file("room.json", text)
      expect run_command("room.json --out vine.svg")
        == CommandResult { exit_code: 1, stderr: "vine: {message}\n" }
      expect read_file("vine.svg") is none and read_file("room.json") == text
    }
  })
}

const no_room = CommandResult { exit_code: 1, stderr: "vine: root has no room to grow\n" }

test "a root in a room of 12 pixels is refused" with scenarios {
  with_tool(() => {
    expect run_command("-", input: `{"width": 12, "height": 12, "root": [6, 12], "days": 20}`)
      == no_room
  })
}

test "a root that's boxed in is refused, and --out is neither made nor changed" with scenarios {
  boxed_in = """
    \{"width": 300, "height": 200, "root": [106, 200], "days": 20,
    "walls": [\{"x": 80, "y": 187, "width": 20, "height": 13},
      \{"x": 113, "y": 187, "width": 20, "height": 13}, \{"x": 80, "y": 167, "width": 53, "height": 20}],
    "openings": [\{"x": 120, "y": 0, "width": 60, "height": 10}]}
    """
  with_tool(() => {
    expect run_command("- --out vine.svg", input: boxed_in) == no_room
    expect run_command("- --out cell.json", input: boxed_in) == no_room
    expect read_file("vine.svg") is none and read_file("cell.json") == cell
  })
}

test "in any tight space, a vine is drawn if it grows at all, and is otherwise refused"
    with scenarios {
  set_time_limit(120s)
  with_tool(() => {
    var lengths = Set<Int>()
    for width in 10..=17 {
      for height in 10..=17 {
        for x in [0, width / 2] {
          text = "\{\"width\": {width}, \"height\": {height}, \"root\": [{x}, {height}], "
            + `"days": 3, "prunings": [{"day": 3}]}`
          length = grown(scene.parse(text)).tree.size() - 1
          lengths.add(length)

          result = run_command("-", input: text)
          if length == 0 {
            expect result == no_room
          } else {
            expect result.exit_code == 0 and result.stdout.contains("attributeName='d'")
          }
        }
      }
    }

    expect lengths.has(0) and lengths.has(1) and lengths.has(18)
  })
}

test "the picture never overwrites the scene" with scenarios {
  with_tool(() => {
    expect run_command("cell.json -o ./cell.json")
      == CommandResult { exit_code: 2, stderr: "vine: --out would overwrite the scene\n" }
    expect read_file("cell.json") == cell
  })
}

test "the picture replaces any other file, even one of the scene's size" with scenarios {
  with_tool(() => {
    other = cell.replace(`"days": 6`, `"days": 7`)
    expect run_command("- -o cell.json", input: other).exit_code == 0
    expect read_file("cell.json") == run_command("-", input: other).stdout
  })
}

test "--speed sets how long the loop takes" with scenarios {
  with_tool(() => {
    // Six days of growth, and a rest as long as ten more.
    expect run_command("cell.json --speed 2").stdout.contains("attributeName='d' dur='8.000s'")
    expect run_command("cell.json --speed {each("0", "nan", "1e9")}").exit_code == 2
  })
}

test "a pruning that wakes nothing is reported" with scenarios {
  with_tool(() => {
    at_root = `"at": [40, 150]}`
    prunings = `"prunings": [{"day": 1, ` + at_root + `, {"day": 2, ` + at_root + `, {"day": 3}], `
    result = run_command("-", input: cell.replace(`"days"`, prunings + `"days"`))
    expect result.exit_code == 0
    expect result.stderr.lines() == [
      "vine: on day 2, no bud slept below the cut, so none woke",
      "vine: on day 3, there was no living stem to prune",
      "vine: the vine has died",
    ]
  })
}

fn dungeon_pruned(pruning: Str) -> Text {
  dungeon_json.utf8_lossy().replace(`{"day": 34}`, pruning)
}

test "a pruning that's far from every stem still cuts one, with a warning" with scenarios {
  set_time_limit(120s)
  with_tool(() => {
    result = run_command("- --day 31", input: dungeon_pruned(`{"day": 30, "at": [20, 610]}`))
    expect result.exit_code == 0 and result.stdout.contains("fill='none' stroke='#fff'")
    expect result.stderr
      == "vine: on day 30, the stem that was cut is far from the pruning's place\n"
  })
}

const has_died = "vine: the vine has died\n"

test "a vine that's cut to the ground in a dim room is said to have died" with scenarios {
  set_time_limit(120s)
  with_tool(() => {
    dim = dungeon_pruned(`{"day": 30, "at": [110, 620]}`).replace("-35", `-35, "brightness": 30`)
    expect run_command("- --out vine.svg", input: dim) == CommandResult { stderr: has_died }
  })
}

test "a vine with no opening is said to have died" with scenarios {
  with_tool(() => {
    dark = `{"width": 300, "height": 300, "root": [150, 300]}`
    expect run_command("- --once --out vine.svg", input: dark) == CommandResult { stderr: has_died }
  })
}

// A pole leads up to these squares of sky, each with its x, y and side.
fn under_windows(squares: [(Int, Int, Int)]) -> Text {
  openings = squares.map(
    ((x, y, side)) => "\{\"x\": {x}, \"y\": {y}, \"width\": {side}, \"height\": {side}}"
  )
  `{"width": 600, "height": 600, "days": 30, "root": [300, 600], `
    + `"poles": [{"from": [300, 600], "to": [300, 100]}], "openings": [`
    + openings.join(",")
    + "]}"
}

test "a window grows the same vine whole, in 36 tiles or listed twice" with scenarios {
  set_time_limit(120s)
  with_tool(() => {
    window = (252, 32, 96)
    whole = run_command("- --layer vine", input: under_windows([window]))
    tiles = List.filled_by(36, i => (252 + i / 6 * 16, 32 + i % 6 * 16, 16))
    for squares in [tiles, [window, window]] {
      is_the_same = run_command("- --layer vine", input: under_windows(squares)) == whole
      expect whole.exit_code == 0 and is_the_same
    }
  })
}

test "a vine only flowers in good light" with scenarios {
  with_tool(() => {
    longer = cell.replace(`"days": 6`, `"days": 30`)
    dim = longer.replace(`"height": 10}`, `"height": 10, "brightness": 30}`)
    expect run_command("-", input: longer).stdout.contains("<use href='#flower'")
    expect not run_command("-", input: dim).stdout.contains("<use href='#flower'")
  })
}

test "a layer with no stem is written anyway, with a warning" with scenarios {
  with_tool(() => {
    expect run_command("cell.json --layer behind -o cell.svg")
      == CommandResult { stderr: "vine: no stem to show\n" }
    expect read_file("cell.svg") is some(svg) and svg.contains("width='252' height='202'")
    expect run_command("cell.json --layer {each("front", "vine")} -o cell.svg") == CommandResult {}
  })
}

// The options are refused with this message, nothing is printed, and --out is left alone.
fn expect_bad_options(options: Str, message: Str) {
  refusal = CommandResult { exit_code: 2, stderr: "vine: {message}\n" }
  write_file("kept.svg", "kept")
  for out in ["", " -o new.svg", " -o kept.svg"] {
    expect run_command("cell.json {options}{out}") == refusal
  }

  expect read_file("new.svg") is none and read_file("kept.svg") == "kept"
}

test "an unknown layer is refused" with scenarios {
  with_tool(
    () => expect_bad_options(
      "--layer roots",
      "--layer has to be one of vine, behind, front (see --help)",
    )
  )
}

test "--once neither loops nor fades, and keeps to --speed" with scenarios {
  with_tool(() => {
    svg = run_command("cell.json --once --speed 2").stdout
    expect svg.contains("attributeName='d' dur='8.000s' fill='freeze'")
    expect not svg.contains("repeatCount") and not svg.contains("attributeName='opacity'")
  })
}

test "--day goes from 1 to the end of the rest" with scenarios {
  with_tool(() => {
    for day in [1, 16] {
      expect run_command("cell.json --day {day} -o cell.svg") == CommandResult {}
    }

    for day in [17, Int.max_value()] {
      expect_bad_options("--day {day}", "--day: must be from 1 to 16 for this scene")
    }

    for day in [0, -1] {
      expect_bad_options("--day {day}", "--day: must be at least 1 (see --help)")
    }

    for day in ["1.5", "last"] {
      expect_bad_options("--day {day}", "--day has to be an integer (see --help)")
    }
  })
}

test "options that don't go together are refused by name" with scenarios {
  with_tool(() => {
    expect_bad_options("--once --day 3", "--once and --day can't be given together")
    expect_bad_options("--frames 4 --once", "--once and --frames can't be given together")
    expect_bad_options("--day 5 --frames 4", "--day and --frames can't be given together")
    expect_bad_options(
      "--once --day 99 --frames 4",
      "--once and --day and --frames can't be given together",
    )
  })
}

test "a still or a sheet has no animation, whatever the speed" with scenarios {
  with_tool(() => {
    form = each("--day 3", "--frames 3")
    still = run_command("cell.json {form}")
    expect still.exit_code == 0 and not still.stdout.contains("<animate")
    expect run_command("cell.json {form} --speed 1000") == still
  })
}

test "--frames goes from 1 to 100" with scenarios {
  with_tool(() => {
    expect run_command("cell.json --frames 1").stdout.contains("width='252' height='202'")
    expect run_command("cell.json --frames 100").stdout.contains("width='2520' height='2020'")
    for frames in [-1, 0, 101] {
      expect_bad_options("--frames {frames}", "--frames: must be from 1 to 100 (see --help)")
    }

    expect_bad_options("--frames 2.5", "--frames has to be an integer (see --help)")
  })
}

test "a scene in which nothing grows is refused in every form" with scenarios {
  tight = `{"width": 12, "height": 12, "root": [6, 12], "days": 20}`
  with_tool(() => {
    for options in ["--layer vine --frames 4", "--layer behind", "--once", "--day 30"] {
      expect run_command("- {options}", input: tight) == no_room
    }

    expect run_command("- --day 31", input: tight).exit_code == 2
  })
}

const well: [u8] = embed "../scenes/well.json"

test "the well's last still is of day 90" with scenarios {
  with_tool(() => {
    write_file("well.json", well)
    expect run_command("well.json --day 91") == CommandResult {
      exit_code: 2,
      stderr: "vine: --day: must be from 1 to 90 for this scene\n",
    }
  })
}

test "--thickness is a whole number from 25 to 400" with scenarios {
  with_tool(() => {
    for percent in [25, 400] {
      expect run_command("cell.json --thickness {percent} -o cell.svg") == CommandResult {}
    }

    refusal = "--thickness must be a whole number from 25 to 400 (see --help)"
    for value in ["24", "401", "401 --day 5", "0", "-100", "9".repeat(30), "1.5", "50%", "stout"] {
      expect_bad_options("--thickness {value}", refusal)
    }

    expect run_command("--help").stdout.contains("--thickness P")
  })
}

test "--thickness changes the picture in every form, unless it's 100" with scenarios {
  with_tool(() => {
    for form in ["", " --once", " --day 3", " --frames 3", " --layer vine"] {
      usual = run_command("cell.json{form}")
      expect run_command("cell.json{form} --thickness 100") == usual
      expect run_command("cell.json{form} --thickness 50").stdout != usual.stdout
    }
  })
}
