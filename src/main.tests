// Runs the real main on a simulated machine. The tests here are of what the commands have in
// common, and each command's own are in end_to_end/, which uses these helpers.
import server/scenarios { CommandResult, run_command, write_file }
import ./end_to_end/inputs

pub fn with_tool(scene: fn()) {
  files: List<(Str, [u8])> = [
    ("counter", inputs.counter),
    ("countdown", inputs.countdown),
    ("typo", inputs.typo),
  ]
  scenarios.run(main, autostart: false, files: files, scene)
}

pub fn with_logs(scene: fn()) {
  with_tool(() => {
    write_file("guard.cable", inputs.guard)
    write_file("day.csv", inputs.day)
    write_file("doors.cable", inputs.doors)
    write_file("doors.csv", inputs.doors_log)
    scene()
  })
}

// Returns the seeds in the last column of a report's tables of escapes.
pub fn listed_seeds(printed: Str) -> List<Int> {
  var seeds = List<Int>(), column: Size? = none
  for line in printed.lines() {
    if line.is_empty() { column = none }
    if column is some(start) {
      seeds.append(line[start..].words().filter_map(word => word.to_int()))
    }

    if line.find_bytes("seeds to replay") is some(start) { column = start }
  }

  seeds
}

// Reading the options and the controller.

test "a missing file or a wrong option exits with 2" with scenarios {
  with_tool(() => {
    expect run_command("run x")
      == CommandResult { exit_code: 2, stderr: "cablecar: \"x\": no such file or folder\n" }
    expect run_command("run counter --seed -1").exit_code == 2
  })
}

test "the last of a repeated option wins" with scenarios {
  with_logs(() => {
    expect run_command(
      "run guard.cable --rides doors.csv --rides day.csv --only gale --only calm"
    ).stdout.starts_with("Ride calm of day.csv\n")
  })
}

test "a file from a Windows editor is read" with scenarios {
  with_tool(() => {
    write_file("windows", "\u{feff}cycles 1\r\noutput x = 4  # télécabine\r\n")
    expect run_command("run windows").stdout.starts_with("cycle  x\n    1  4\n")
  })
}

test "a comment ends at a carriage return" with scenarios {
  with_tool(() => {
    write_file("returns", "cycles 1\routput brake = 0  # released\rbrake = 1\r")
    expect run_command("run returns").stdout.starts_with("cycle  brake\n    1      1\n")
  })
}

// Mistakes in the controller.

test "a mistake in the controller exits with 1" with scenarios {
  with_tool(() => {
    expect run_command("run typo")
      == CommandResult { exit_code: 1, stderr: "cablecar: typo:2:11: expected a value\n" }
    expect run_command("run countdown --seed 7") == CommandResult {
      exit_code: 1,
      stdout: "cycle  x\n    1  6\n",
      stderr: "cablecar: countdown:3: division by zero, in cycle 2 of seed 7\n",
    }
  })
}

test "a slip in a declaration isn't blamed on a missing output" with scenarios {
  with_tool(() => {
    write_file("limit.cable", inputs.slipped_limit)
    write_file("capital", "cycles 4\nVar x = 0\noutput brake = 1")
    message = "expected a declaration: `const`, `sensor`, `var` or `output`"
    expect run_command("run limit.cable")
      == CommandResult { exit_code: 1, stderr: "cablecar: limit.cable:2:19: {message}\n" }
    expect run_command("run capital")
      == CommandResult { exit_code: 1, stderr: "cablecar: capital:2:1: {message}\n" }
  })
}

test "a capped output is sent until the controller makes a mistake" with scenarios {
  with_tool(() => {
    write_file("ramp", inputs.ramp)
    stderr = "cablecar: ramp:7: division by zero, in cycle 5 of seed 1\n"
    expect run_command("run ramp") == CommandResult {
      exit_code: 1,
      stdout: "cycle  brake\n    1     99\n    2    100\n    3    100\n    4    100\n",
      stderr,
    }

    expect run_command("inject ramp --trials 100") == CommandResult { exit_code: 1, stderr }
  })
}

test "a mistake on a recorded ride names the ride" with scenarios {
  with_logs(() => {
    stderr = "cablecar: doors.cable:7: division by zero, in cycle 2 of seed 6, on ride shut\n"
    expect run_command("run doors.cable --rides doors.csv --seed 6") == CommandResult {
      exit_code: 1,
      stdout: "Ride shut of doors.csv\n\ncycle  doors  share\n    1      2     50\n",
      stderr,
    }

    expect run_command("replay doors.cable 6 --rides doors.csv")
      == CommandResult { exit_code: 1, stderr }
    expect run_command("replay doors.cable 5 --rides doors.csv").exit_code == 0
  })
}

// Reading a log, and finding a ride in it.

test "a bad log exits with 2, even if the seed's own ride is sound" with scenarios {
  command = each("run guard.cable", "replay guard.cable 1", "inject guard.cable --trials 1")
  with_logs(() => {
    write_file("fast.csv", "ride,speed,wind\nup,100,5\n\ndown,200,5\ndown,701,5\nup,100,5\n")
    write_file("gap.csv", "ride,speed,wind\nup,100,5\nup,120,\ndown,200,\n")
    write_file("empty.csv", "speed,wind\n")
    for (log, message) in [
      ("fast.csv", ":5: sensor `speed` reads `701`, which is outside -50..700"),
      ("gap.csv", ":4: sensor `wind` has an empty field on its ride's first row"),
      ("empty.csv", ": the log has no cycles"),
      ("missing.csv", ": no such file or folder"),
    ] {
      expect run_command("{command} --rides {log}")
        == CommandResult { exit_code: 2, stderr: "cablecar: {log}{message}\n" }
    }

    expect run_command("run typo --rides missing.csv") == run_command("run typo")
  })
}

test "a column that's nearly named ride is refused, unless another is named exactly that"
    with scenarios {
  with_logs(() => {
    for heading in ["Ride", "\"ride\""] {
      write_file("caps.csv", "\n{heading},speed,wind\nup,650,5\nup,650,5\ndown,400,5\n")
      expect run_command("inject guard.cable --rides caps.csv") == CommandResult {
        exit_code: 2,
        stderr: "cablecar: caps.csv:2: column `{heading}` has to be headed exactly `ride` "
          + "to name the rides\n",
      }
    }

    rows = "x,650,up,5\nx,650,up,5\nx,650,down,5\ny,610,down,5\n"
    write_file("both.csv", "\"Ride\",speed,ride,wind\n{rows}")
    expect run_command("run guard.cable --rides both.csv --seed 2") == CommandResult {
      stdout: """
        Ride down of both.csv

        cycle  speed  wind  brake
            1    650     5      0
            2    610     5      1

        Both builds agree: the plain one in 21 steps, the coded one in 67.

        """,
    }
  })
}

test "--only needs a sound controller, then a sound log, and then a ride of that name"
    with scenarios {
  command = each("run", "inject")
  with_logs(() => {
    expect run_command("{command} typo --rides missing.csv --only Gale") == run_command("run typo")

    write_file("bad.csv", "ride,speed,wind\nup,100,5\nup,120,\ndown,200,26\n")
    for name in ["up", "Gale"] {
      expect run_command("{command} guard.cable --rides bad.csv --only {name}") == CommandResult {
        exit_code: 2,
        stderr: "cablecar: bad.csv:4: sensor `wind` reads `26`, which is outside 0..25\n",
      }
    }

    for name in ["Gale", "gal", "1", ""] {
      expect run_command("{command} guard.cable --rides day.csv --only={name}")
        == CommandResult { exit_code: 2, stderr: "cablecar: day.csv: no ride is named `{name}`\n" }
    }

    expect run_command("{command} guard.cable --only gale")
      == CommandResult { exit_code: 2, stderr: "cablecar: --only needs --rides (see --help)\n" }
  })
}

test "a ride's name can't control the terminal" with scenarios {
  with_logs(() => {
    write_file("odd.csv", "ride,doors\na\u{1b}[2Jb,0")
    printed = run_command("run doors.cable --rides odd.csv")
    expect printed.stdout.starts_with("Ride a\u{fffd}[2Jb of odd.csv\n")
    expect printed.exit_code == 1 and not printed.stderr.contains("\u{1b}")
  })
}

test "a name that's given to --only can't control the terminal" with scenarios {
  with_logs(() => {
    write_file("odd.csv", "ride,doors\na\u{1b}[2Jb,1")
    command = "inject doors.cable --rides odd.csv --trials 1"
    found = run_command("{command} --only a\u{1b}[2Jb").stdout
    expect found.starts_with("doors.cable on ride a\u{fffd}[2Jb of odd.csv,")
    expect not found.contains("\u{1b}")

    missing = run_command("{command} --only \u{1b}[2J")
    expect missing.exit_code == 2 and not missing.stderr.contains("\u{1b}")
  })
}
