// These tests run the real main on a simulated machine.
import server/scenarios { CommandResult, run_command, write_file }
import ./end_to_end/inputs

pub fn with_tool(scene: fn()) {
  files: List<(Str, [u8])> = [
    ("counter", inputs.counter),
    ("countdown", inputs.countdown),
    ("typo", inputs.typo),
  ]
  scenarios.run(main, autostart: false, files: files, scene)
}

pub fn with_logs(scene: fn()) {
  with_tool(() => {
    write_file("guard.cable", inputs.guard)
    write_file("day.csv", inputs.day)
    write_file("doors.cable", inputs.doors)
    write_file("doors.csv", inputs.doors_log)
    scene()
  })
}

// Returns the seeds in the last column of a report's tables of escapes.
pub fn listed_seeds(printed: Str) -> List<Int> {
  var seeds = List<Int>(), column: Size? = none
  for line in printed.lines() {
    if line.is_empty() { column = none }
    if column is some(start) {
      seeds.append(line[start..].words().filter_map(word => word.to_int()))
    }

    if line.find_bytes("seeds to replay") is some(start) { column = start }
  }

  seeds
}

test "a mistake in the controller exits with 1" with scenarios {
  with_tool(() => {
    expect run_command("run typo")
      == CommandResult { exit_code: 1, stderr: "cablecar: typo:2:11: expected a value\n" }
    expect run_command("run countdown --seed 7") == CommandResult {
      exit_code: 1,
      stdout: "cycle  x\n    1  6\n",
      stderr: "cablecar: countdown:3: division by zero, in cycle 2 of seed 7\n",
    }
  })
}

test "a slip in a declaration isn't blamed on a missing output" with scenarios {
  with_tool(() => {
    write_file("limit.cable", inputs.slipped_limit)
    write_file("capital", "cycles 4\nVar x = 0\noutput brake = 1")
    message = "expected a declaration: `const`, `sensor`, `var` or `output`"
    expect run_command("run limit.cable")
      == CommandResult { exit_code: 1, stderr: "cablecar: limit.cable:2:19: {message}\n" }
    expect run_command("run capital")
      == CommandResult { exit_code: 1, stderr: "cablecar: capital:2:1: {message}\n" }
  })
}

test "a missing file or a wrong option exits with 2" with scenarios {
  with_tool(() => {
    expect run_command("run x")
      == CommandResult { exit_code: 2, stderr: "cablecar: \"x\": no such file or folder\n" }
    expect run_command("run counter --seed -1").exit_code == 2
  })
}

test "a capped output is sent until the controller makes a mistake" with scenarios {
  with_tool(() => {
    write_file("ramp", inputs.ramp)
    stderr = "cablecar: ramp:7: division by zero, in cycle 5 of seed 1\n"
    expect run_command("run ramp") == CommandResult {
      exit_code: 1,
      stdout: "cycle  brake\n    1     99\n    2    100\n    3    100\n    4    100\n",
      stderr,
    }

    expect run_command("inject ramp --trials 100") == CommandResult { exit_code: 1, stderr }
  })
}

test "a file from a Windows editor is read" with scenarios {
  with_tool(() => {
    write_file("windows", "\u{feff}cycles 1\r\noutput x = 4  # télécabine\r\n")
    expect run_command("run windows").stdout.starts_with("cycle  x\n    1  4\n")
  })
}

test "a comment ends at a carriage return" with scenarios {
  with_tool(() => {
    write_file("returns", "cycles 1\routput brake = 0  # released\rbrake = 1\r")
    expect run_command("run returns").stdout.starts_with("cycle  brake\n    1      1\n")
  })
}

test "a mistake on a recorded ride names the ride" with scenarios {
  with_logs(() => {
    stderr = "cablecar: doors.cable:7: division by zero, in cycle 2 of seed 6, on ride shut\n"
    expect run_command("run doors.cable --rides doors.csv --seed 6") == CommandResult {
      exit_code: 1,
      stdout: "Ride shut of doors.csv\n\ncycle  doors  share\n    1      2     50\n",
      stderr,
    }

    expect run_command("replay doors.cable 6 --rides doors.csv")
      == CommandResult { exit_code: 1, stderr }
    expect run_command("replay doors.cable 5 --rides doors.csv").exit_code == 0
  })
}

test "a bad log exits with 2, even if the seed's own ride is sound" with scenarios {
  command = each("run guard.cable", "replay guard.cable 1", "inject guard.cable --trials 1")
  with_logs(() => {
    write_file("fast.csv", "ride,speed,wind\nup,100,5\n\ndown,200,5\ndown,701,5\nup,100,5\n")
    write_file("gap.csv", "ride,speed,wind\nup,100,5\nup,120,\ndown,200,\n")
    write_file("empty.csv", "speed,wind\n")
    for (log, message) in [
      ("fast.csv", ":5: sensor `speed` reads `701`, which is outside -50..700"),
      ("gap.csv", ":4: sensor `wind` has an empty field on its ride's first row"),
      ("empty.csv", ": the log has no cycles"),
      ("missing.csv", ": no such file or folder"),
    ] {
      expect run_command("{command} --rides {log}")
        == CommandResult { exit_code: 2, stderr: "cablecar: {log}{message}\n" }
    }

    expect run_command("run typo --rides missing.csv") == run_command("run typo")
  })
}

test "a column that's nearly named ride is refused, unless another is named exactly that"
    with scenarios {
  with_logs(() => {
    for heading in ["Ride", "\"ride\""] {
      write_file("caps.csv", "\n{heading},speed,wind\nup,650,5\nup,650,5\ndown,400,5\n")
      expect run_command("inject guard.cable --rides caps.csv") == CommandResult {
        exit_code: 2,
        stderr: "cablecar: caps.csv:2: column `{heading}` has to be headed exactly `ride` "
          + "to name the rides\n",
      }
    }

    rows = "x,650,up,5\nx,650,up,5\nx,650,down,5\ny,610,down,5\n"
    write_file("both.csv", "\"Ride\",speed,ride,wind\n{rows}")
    expect run_command("run guard.cable --rides both.csv --seed 2") == CommandResult {
      stdout: """
        Ride down of both.csv

        cycle  speed  wind  brake
            1    650     5      0
            2    610     5      1

        Both builds agree: the plain one in 21 steps, the coded one in 67.

        """,
    }
  })
}

test "the last of a repeated option wins" with scenarios {
  with_logs(() => {
    expect run_command(
      "run guard.cable --rides doors.csv --rides day.csv --only gale --only calm"
    ).stdout.starts_with("Ride calm of day.csv\n")
  })
}

test "a ride's name can't control the terminal" with scenarios {
  with_logs(() => {
    write_file("odd.csv", "ride,doors\na\u{1b}[2Jb,0")
    printed = run_command("run doors.cable --rides odd.csv")
    expect printed.stdout.starts_with("Ride a\u{fffd}[2Jb of odd.csv\n")
    expect printed.exit_code == 1 and not printed.stderr.contains("\u{1b}")
  })
}

test "inject counts each ride's trials" with scenarios {
  with_logs(() => {
    expect run_command("inject guard.cable --rides day.csv --trials 10000") == CommandResult {
      stdout: """
        guard.cable on day.csv, seeds 1 to 10000, one fault in each ride

        Plain build             trials  harmless  detected  hung  silently wrong  brake released
          flipped register bit   1,964     1,602       121     0             241               7
          flipped address bit    2,056     1,045       216     0             795             342
          swapped operands       2,020     1,404       140     0             476             219
          wrong operand          1,942     1,152       163     0             627             149
          skipped instruction    2,018     1,016       198     0             804             430
          all faults            10,000     6,219       838     0           2,943           1,147

          What escaped         where                wrong  brake  seeds to replay
          skipped instruction  line 6                 321    259  53 104 135 ...
          flipped address bit  line 6                 324    191  57 107 189 ...
          flipped address bit  sensors and outputs    259    106  81 201 270 ...
          swapped operands     line 6                 190    103  60 84 158 ...
          skipped instruction  line 7                 296     86  80 111 296 ...
          skipped instruction  sensors and outputs    187     85  24 120 171 ...
          wrong operand        line 6                 198     82  3 203 342 ...
          swapped operands     sensors and outputs     88     60  90 309 500 ...
          and 1,080 more, which --all lists

        Coded build             trials  harmless  detected  hung  silently wrong  brake released
          flipped register bit   1,964     1,432       532     0               0               0
          flipped address bit    2,056       177     1,866     0              13               5
          swapped operands       2,020     1,354       666     0               0               0
          wrong operand          1,942       354     1,588     0               0               0
          skipped instruction    2,018       212     1,806     0               0               0
          all faults            10,000     3,529     6,458     0              13               5

          What escaped         where                wrong  brake  seeds to replay
          flipped address bit  sensors and outputs      6      4  1002 3591 5187 ...
          flipped address bit  line 7                   5      1  7518 3562 6546 ...
          flipped address bit  line 6                   2      0  842 6608

        Ride       cycles  trials  plain wrong  plain brake  coded wrong  coded brake
          calm          3   3,334          725            0            3            0
          gale          6   3,333          954          323            4            0
          runaway       2   3,333        1,264          824            6            5

        Without its fault, the average ride took
          plain: 37 steps
          coded: 136 steps
        A wrong output went unnoticed
          plain: in 2,943 of 10,000 trials, or 28.4% by running time
          coded: in 13 of 10,000 trials, or 0.123% by running time
        The brake was released unnoticed
          plain: in 1,147 of 10,000 trials, or 9.78% by running time
          coded: in 5 of 10,000 trials, or 0.0273% by running time

        """,
    }
  })
}

test "a ride that no seed takes is listed, and its mistake doesn't count" with scenarios {
  with_logs(() => {
    expect run_command("inject doors.cable --rides doors.csv --seed 4 --trials 2 --all")
      == CommandResult {
        stdout: """
          doors.cable on doors.csv, seeds 4 to 5, one fault in each ride

          Plain build             trials  harmless  detected  hung  silently wrong
            flipped register bit       0         0         0     0               0
            flipped address bit        1         0         1     0               0
            swapped operands           1         0         1     0               0
            wrong operand              0         0         0     0               0
            skipped instruction        0         0         0     0               0
            all faults                 2         0         2     0               0

            No fault escaped.

          Coded build             trials  harmless  detected  hung  silently wrong
            flipped register bit       0         0         0     0               0
            flipped address bit        1         0         1     0               0
            swapped operands           1         1         0     0               0
            wrong operand              0         0         0     0               0
            skipped instruction        0         0         0     0               0
            all faults                 2         1         1     0               0

            No fault escaped.

          Ride    cycles  trials  plain wrong  coded wrong
            7          2       1            0            0
            07         1       1            0            0
            shut       3       0            0            0

          Without its fault, the average ride took
            plain: 26 steps
            coded: 161 steps
          A wrong output went unnoticed
            plain: in 0 of 2 trials
            coded: in 0 of 2 trials
          No rates are given: 1 of the log's 3 rides had no trial. Use --trials 3 or more.

          """,
      }

    expect run_command("inject doors.cable --rides doors.csv --seed 4 --trials 100")
      == CommandResult {
        exit_code: 1,
        stderr: "cablecar: doors.cable:7: division by zero, in cycle 2 of seed 6, on ride shut\n",
      }
  })
}

test "a log with a ride that had no trial gets counts, and no rate or bound" with scenarios {
  calm = ["mon", "tue", "wed", "thu", "fri"].map(name => "{name},400,5\n".repeat(3)).join("")
  runaway = ["sat", "sun"].map(name => "{name},650,5\n".repeat(3)).join("")
  with_logs(() => {
    write_file("week.csv", "ride,speed,wind\n{calm}{runaway}")
    expect run_command("inject guard.cable --rides week.csv --trials 5") == CommandResult {
      stdout: """
        guard.cable on week.csv, seeds 1 to 5, one fault in each ride

        Plain build             trials  harmless  detected  hung  silently wrong  brake released
          flipped register bit       0         0         0     0               0               0
          flipped address bit        2         1         1     0               0               0
          swapped operands           2         2         0     0               0               0
          wrong operand              1         1         0     0               0               0
          skipped instruction        0         0         0     0               0               0
          all faults                 5         4         1     0               0               0

          No fault escaped.

        Coded build             trials  harmless  detected  hung  silently wrong  brake released
          flipped register bit       0         0         0     0               0               0
          flipped address bit        2         0         2     0               0               0
          swapped operands           2         0         2     0               0               0
          wrong operand              1         0         1     0               0               0
          skipped instruction        0         0         0     0               0               0
          all faults                 5         0         5     0               0               0

          No fault escaped.

        Ride   cycles  trials  plain wrong  plain brake  coded wrong  coded brake
          mon       3       1            0            0            0            0
          tue       3       1            0            0            0            0
          wed       3       1            0            0            0            0
          thu       3       1            0            0            0            0
          fri       3       1            0            0            0            0
          sat       3       0            0            0            0            0
          sun       3       0            0            0            0            0

        Without its fault, the average ride took
          plain: 27 steps
          coded: 117 steps
        A wrong output went unnoticed
          plain: in 0 of 5 trials
          coded: in 0 of 5 trials
        The brake was released unnoticed
          plain: in 0 of 5 trials
          coded: in 0 of 5 trials
        No rates are given: 2 of the log's 7 rides had no trial. Use --trials 7 or more.

        """,
    }
  })
}

test "a log's rates and bounds weigh each ride by its cycles" with scenarios {
  with_logs(() => {
    write_file("mixed.csv", inputs.mixed_rides)
    expect run_command("inject guard.cable --rides mixed.csv --trials 301") == CommandResult {
      stdout: """
        guard.cable on mixed.csv, seeds 1 to 301, one fault in each ride

        Plain build             trials  harmless  detected  hung  silently wrong  brake released
          flipped register bit      67        63         2     0               2               0
          flipped address bit       66        43        10     0              13               5
          swapped operands          42        32         0     0              10               8
          wrong operand             59        36         5     0              18               5
          skipped instruction       67        48        10     0               9               2
          all faults               301       222        27     0              52              20

          What escaped         where                wrong  brake  seeds to replay
          wrong operand        sensors and outputs      8      3  203 245 254 ...
          swapped operands     line 7                   5      3  2 74 227 ...
          flipped address bit  line 6                   4      3  17 119 188 ...
          swapped operands     line 6                   3      3  20 116 260
          skipped instruction  line 7                   9      2  131 161 82 ...
          wrong operand        line 7                   6      2  224 257 26 ...
          flipped address bit  line 7                   6      2  107 182 52 ...
          swapped operands     sensors and outputs      2      2  92 242
          and 9 more, which --all lists

        Coded build             trials  harmless  detected  hung  silently wrong  brake released
          flipped register bit      67        45        22     0               0               0
          flipped address bit       66         5        61     0               0               0
          swapped operands          42        26        16     0               0               0
          wrong operand             59        11        48     0               0               0
          skipped instruction       67         5        62     0               0               0
          all faults               301        92       209     0               0               0

          No fault escaped.

        Ride     cycles  trials  plain wrong  plain brake  coded wrong  coded brake
          short       2     101           17            0            0            0
          long       45     100           23           20            0            0
          test        3     100           12            0            0            0

        Without its fault, the average ride took
          plain: 179 steps
          coded: 558 steps
        A wrong output went unnoticed
          plain: in 52 of 301 trials, or 22.1% by running time
          coded: in 0 of 301 trials, so under 2.70% by running time, with 95% confidence
        The brake was released unnoticed
          plain: in 20 of 301 trials, or 18.0% by running time
          coded: in 0 of 301 trials, so under 2.70% by running time, with 95% confidence

        """,
    }
  })
}

test "a bound of over 100% is left out, though the log has more than three trials" with scenarios {
  with_logs(() => {
    write_file("mixed.csv", inputs.mixed_rides)
    expect run_command("inject guard.cable --rides mixed.csv --seed 2 --trials 6")
      == CommandResult {
        stdout: """
          guard.cable on mixed.csv, seeds 2 to 7, one fault in each ride

          Plain build             trials  harmless  detected  hung  silently wrong  brake released
            flipped register bit       0         0         0     0               0               0
            flipped address bit        1         1         0     0               0               0
            swapped operands           3         2         0     0               1               1
            wrong operand              2         2         0     0               0               0
            skipped instruction        0         0         0     0               0               0
            all faults                 6         5         0     0               1               1

            What escaped      where   wrong  brake  seeds to replay
            swapped operands  line 7      1      1  2

          Coded build             trials  harmless  detected  hung  silently wrong  brake released
            flipped register bit       0         0         0     0               0               0
            flipped address bit        1         0         1     0               0               0
            swapped operands           3         3         0     0               0               0
            wrong operand              2         0         2     0               0               0
            skipped instruction        0         0         0     0               0               0
            all faults                 6         3         3     0               0               0

            No fault escaped.

          Ride     cycles  trials  plain wrong  plain brake  coded wrong  coded brake
            short       2       2            0            0            0            0
            long       45       2            1            1            0            0
            test        3       2            0            0            0            0

          Without its fault, the average ride took
            plain: 179 steps
            coded: 560 steps
          A wrong output went unnoticed
            plain: in 1 of 6 trials, or 45.0% by running time
            coded: in 0 of 6 trials
          The brake was released unnoticed
            plain: in 1 of 6 trials, or 45.0% by running time
            coded: in 0 of 6 trials

          """,
      }
  })
}

test "--only needs a sound controller, then a sound log, and then a ride of that name"
    with scenarios {
  command = each("run", "inject")
  with_logs(() => {
    expect run_command("{command} typo --rides missing.csv --only Gale") == run_command("run typo")

    write_file("bad.csv", "ride,speed,wind\nup,100,5\nup,120,\ndown,200,26\n")
    for name in ["up", "Gale"] {
      expect run_command("{command} guard.cable --rides bad.csv --only {name}") == CommandResult {
        exit_code: 2,
        stderr: "cablecar: bad.csv:4: sensor `wind` reads `26`, which is outside 0..25\n",
      }
    }

    for name in ["Gale", "gal", "1", ""] {
      expect run_command("{command} guard.cable --rides day.csv --only={name}")
        == CommandResult { exit_code: 2, stderr: "cablecar: day.csv: no ride is named `{name}`\n" }
    }

    expect run_command("{command} guard.cable --only gale")
      == CommandResult { exit_code: 2, stderr: "cablecar: --only needs --rides (see --help)\n" }
  })
}

test "a name that's given to --only can't control the terminal either" with scenarios {
  with_logs(() => {
    write_file("odd.csv", "ride,doors\na\u{1b}[2Jb,1")
    command = "inject doors.cable --rides odd.csv --trials 1"
    found = run_command("{command} --only a\u{1b}[2Jb").stdout
    expect found.starts_with("doors.cable on ride a\u{fffd}[2Jb of odd.csv,")
    expect not found.contains("\u{1b}")

    missing = run_command("{command} --only \u{1b}[2J")
    expect missing.exit_code == 2 and not missing.stderr.contains("\u{1b}")
  })
}

test "a log whose rides are headed `trip` is one ride, so its rates aren't weighed" with scenarios {
  with_tool(() => {
    write_file("over.cable", inputs.over)
    write_file("trips.csv", "trip,speed\nup,650\nup,\ndown,300\ndown,601\n")
    expect run_command("inject over.cable --rides trips.csv --trials 600") == CommandResult {
      stdout: """
        over.cable on trips.csv, seeds 1 to 600, one fault in each ride

        Plain build             trials  harmless  detected  hung  silently wrong  brake released
          flipped register bit     122       102         0     0              20               0
          flipped address bit      120        66        16     0              38              30
          swapped operands         111        58         0     0              53              47
          wrong operand            123        54        12     0              57              28
          skipped instruction      124        42        21     0              61              37
          all faults               600       322        49     0             229             142

          What escaped         where                wrong  brake  seeds to replay
          swapped operands     line 4                  34     28  6 61 84 ...
          flipped address bit  sensors and outputs     22     21  58 68 101 ...
          skipped instruction  line 4                  29     20  24 56 111 ...
          swapped operands     sensors and outputs     19     19  20 90 123 ...
          skipped instruction  sensors and outputs     32     17  53 104 120 ...
          wrong operand        line 4                  31     14  99 108 154 ...
          wrong operand        sensors and outputs     26     14  30 100 102 ...
          flipped address bit  line 4                  16      9  1 5 121 ...
          and 20 more, which --all lists

        Coded build             trials  harmless  detected  hung  silently wrong  brake released
          flipped register bit     122        81        41     0               0               0
          flipped address bit      120         6       114     0               0               0
          swapped operands         111        67        44     0               0               0
          wrong operand            123        16       107     0               0               0
          skipped instruction      124         6       118     0               0               0
          all faults               600       176       424     0               0               0

          No fault escaped.

        Ride  cycles  trials  plain wrong  plain brake  coded wrong  coded brake
          1        4     600          229          142            0            0

        Without its fault, the average ride took
          plain: 23 steps
          coded: 69 steps
        A wrong output went unnoticed
          plain: in 229 of 600 trials, or 38.2%
          coded: in 0 of 600 trials, so under 0.500% with 95% confidence
        The brake was released unnoticed
          plain: in 142 of 600 trials, or 23.7%
          coded: in 0 of 600 trials, so under 0.500% with 95% confidence

        """,
    }
  })
}

test "three trials of three equal rides give rates by running time, and no bound" with scenarios {
  with_tool(() => {
    write_file("over.cable", inputs.over)
    write_file("even.csv", inputs.even_rides)
    expect run_command("inject over.cable --rides even.csv --seed 2 --trials 3") == CommandResult {
      stdout: """
        over.cable on even.csv, seeds 2 to 4, one fault in each ride

        Plain build             trials  harmless  detected  hung  silently wrong  brake released
          flipped register bit       0         0         0     0               0               0
          flipped address bit        0         0         0     0               0               0
          swapped operands           2         0         0     0               2               1
          wrong operand              1         1         0     0               0               0
          skipped instruction        0         0         0     0               0               0
          all faults                 3         1         0     0               2               1

          What escaped      where                wrong  brake  seeds to replay
          swapped operands  sensors and outputs      1      1  4
          swapped operands  line 4                   1      0  2

        Coded build             trials  harmless  detected  hung  silently wrong  brake released
          flipped register bit       0         0         0     0               0               0
          flipped address bit        0         0         0     0               0               0
          swapped operands           2         0         2     0               0               0
          wrong operand              1         0         1     0               0               0
          skipped instruction        0         0         0     0               0               0
          all faults                 3         0         3     0               0               0

          No fault escaped.

        Ride  cycles  trials  plain wrong  plain brake  coded wrong  coded brake
          a        2       1            1            1            0            0
          b        2       1            1            0            0            0
          c        2       1            0            0            0            0

        Without its fault, the average ride took
          plain: 11 steps
          coded: 34 steps
        A wrong output went unnoticed
          plain: in 2 of 3 trials, or 66.7% by running time
          coded: in 0 of 3 trials
        The brake was released unnoticed
          plain: in 1 of 3 trials, or 33.3% by running time
          coded: in 0 of 3 trials

        """,
    }
  })
}
