// These tests run the real main on a simulated machine.
import server/scenarios { CommandResult, run_command, write_file }

const counter = """
  cycles 3
  sensor step in 2..2
  output total = 0
  output brake = 1
  total = total + step
  if total > 4 \{ brake = 1 } else \{ brake = 0 }
  """

const countdown = "cycles 3 var n = 2 output x = 0\nn = n - 1\nx = 6 / n"
const typo = "cycles 1\noutput x == 0"

fn with_tool(scene: fn()) {
  files: List<(Str, [u8])> = [("counter", counter), ("countdown", countdown), ("typo", typo)]
  scenarios.run(main, autostart: false, files: files, scene)
}

test "run prints a row for each cycle" with scenarios {
  with_tool(() => {
    expect run_command("run counter") == CommandResult {
      stdout: """
        cycle  step  total  brake
            1     2      2      0
            2     2      4      0
            3     2      6      1

        Both builds agree: the plain one in 25 steps, the coded one in 65.

        """,
    }
  })
}

test "a mistake in the controller exits with 1" with scenarios {
  with_tool(() => {
    expect run_command("run typo")
      == CommandResult { exit_code: 1, stderr: "cablecar: typo:2:11: expected a value\n" }
    expect run_command("run countdown --seed 7") == CommandResult {
      exit_code: 1,
      stdout: "cycle  x\n    1  6\n",
      stderr: "cablecar: countdown:3: division by zero, in cycle 2 of seed 7\n",
    }
  })
}

test "a missing file or a wrong option exits with 2" with scenarios {
  with_tool(() => {
    expect run_command("run x")
      == CommandResult { exit_code: 2, stderr: "cablecar: \"x\": no such file or folder\n" }
    expect run_command("run counter --seed -1").exit_code == 2
  })
}

test "compile lists either build" with scenarios {
  with_tool(() => {
    expect run_command("compile counter --plain").stdout.ends_with("""
      address  line  instruction
            0        sense step, 0
            1     5  add total, total, step
            2     5  bound total, 2147483648
            3     6  jge @6, 4, total
            4     6  move brake, 1
            5     6  jump @7
            6     6  move brake, 0
            7        send out0, total
            8        send out1, brake
            9        commit

      """)

    listed = run_command("compile counter").stdout
    expect listed.contains("\nbrake           46525\n")  // 46309 * 1 + 216
    expect listed.contains("\n     15     6  add brake, brake, -28792             216\n")
  })
}

const capped_brake = """
  cycles 20
  sensor speed in 0..700
  output brake = 1
  brake = speed / 6
  if brake > 100 \{ brake = 100 }
  """

const slowed_motor = """
  cycles 20
  sensor demand in 0..120
  output motor = 0
  motor = demand
  while motor > 100 \{ motor = motor - 10 }
  """

test "the plain build of a limit is a bare comparison" with scenarios {
  with_tool(() => {
    write_file("cap", capped_brake)
    expect run_command("compile cap --plain") == CommandResult {
      stdout: """
        register  at power-on
        speed               0
        brake               1

        address  line  instruction
              0        sense speed, 0
              1     4  div brake, speed, 6
              2     4  bound brake, 2147483648
              3     5  jge @5, 100, brake
              4     5  move brake, 100
              5        send out0, brake
              6        commit

        """,
    }

    write_file("loop", slowed_motor)
    expect run_command("compile loop --plain") == CommandResult {
      stdout: """
        register  at power-on
        demand              0
        motor               0

        address  line  instruction
              0        sense demand, 0
              1     4  move motor, demand
              2     5  jge @6, 100, motor
              3     5  sub motor, motor, 10
              4     5  bound motor, 2147483648
              5     5  jump @2
              6        send out0, motor
              7        commit

        """,
    }
  })
}

const ramp = """
  cycles 5
  var speed = 588
  var left = 5
  var pace = 0
  output brake = 1
  left = left - 1
  pace = 100 / left
  speed = speed + 6
  brake = speed / 6
  if brake > 100 \{ brake = 100 }
  """

test "a capped output is sent until the controller makes a mistake" with scenarios {
  with_tool(() => {
    write_file("ramp", ramp)
    stderr = "cablecar: ramp:7: division by zero, in cycle 5 of seed 1\n"
    expect run_command("run ramp") == CommandResult {
      exit_code: 1,
      stdout: "cycle  brake\n    1     99\n    2    100\n    3    100\n    4    100\n",
      stderr,
    }

    expect run_command("inject ramp --trials 100") == CommandResult { exit_code: 1, stderr }
  })
}

test "replay explains both of a seed's trials" with scenarios {
  with_tool(() => {
    expect run_command("replay counter 7") == CommandResult {
      stdout: """
        Seed 7, plain build: silently wrong
          when     step 15 of 25, in cycle 2
          where    sensors and outputs, @8: send out1, brake
          fault    the left operand was read from total
          output   brake was 4 instead of 0 in cycle 2
          ending   the ride finished

        Seed 7, coded build: detected
          when     step 38 of 65, in cycle 2
          where    line 6, @19: add brake, brake, -7754
          fault    the left operand was read from $c
          ending   an output failed its check, and the car was stopped

        """,
    }

    expect run_command("replay countdown 7").exit_code == 1
  })
}

test "inject reports the counts, the escapes and how often they happen" with scenarios {
  with_tool(() => {
    expect run_command("inject counter --trials 12") == CommandResult {
      stdout: """
        counter, seeds 1 to 12, one fault in each ride

        Plain build             trials  harmless  detected  hung  silently wrong  brake released
          flipped register bit       3         0         2     0               1               0
          flipped address bit        3         0         3     0               0               0
          swapped operands           3         1         1     0               1               0
          wrong operand              2         1         0     0               1               0
          skipped instruction        1         0         0     0               1               0
          all faults                12         2         6     0               4               0

          What escaped          where                wrong  brake  seeds to replay
          swapped operands      line 6                   1      0  2
          wrong operand         sensors and outputs      1      0  7
          skipped instruction   line 6                   1      0  10
          flipped register bit  register total           1      0  12

        Coded build             trials  harmless  detected  hung  silently wrong  brake released
          flipped register bit       3         3         0     0               0               0
          flipped address bit        3         0         3     0               0               0
          swapped operands           3         2         1     0               0               0
          wrong operand              2         0         2     0               0               0
          skipped instruction        1         1         0     0               0               0
          all faults                12         6         6     0               0               0

          No fault escaped.

        Without its fault, the average ride took
          plain: 25 steps
          coded: 65 steps
        A wrong output went unnoticed
          plain: in 4 of 12 trials, or 33.3%
          coded: in 0 of 12 trials, so under 25.0% with 95% confidence
        The brake was released unnoticed
          plain: in 0 of 12 trials, so under 25.0% with 95% confidence
          coded: in 0 of 12 trials, so under 25.0% with 95% confidence

        """,
    }
  })
}

// Returns the seeds in the last column of a report's tables of escapes.
fn listed_seeds(printed: Str) -> List<Int> {
  var seeds = List<Int>(), column: Size? = none
  for line in printed.lines() {
    if line.is_empty() { column = none }
    if column is some(start) {
      seeds.append(line[start..].words().filter_map(word => word.to_int()))
    }

    if line.find_bytes("seeds to replay") is some(start) { column = start }
  }

  seeds
}

test "--all lists just the seeds that replay as silently wrong" with scenarios {
  with_tool(() => {
    var wrong = List<Int>()
    for seed in 100..250 {
      stories = run_command("replay counter {seed}").stdout
      wrong.grow_by(stories.count("silently wrong"), seed)
    }

    whole = run_command("inject counter --seed 100 --trials 150 --all").stdout
    expect listed_seeds(whole).sorted() == wrong
    expect run_command("inject counter --seed 100 --trials 150").stdout
      .contains("which --all lists")
  })
}

// The brake isn't the first output, and a wrong total may only release it some cycles later.
const late_release = """
  cycles 20
  sensor step in 0..3
  output total = 0
  output brake = 5
  total = total + step
  if total > 25 \{ brake = 0 } else \{ brake = 5 }
  """

test "a planned campaign prints the brake releases and the escapes that replay finds"
    with scenarios {
  with_tool(() => {
    write_file("late", late_release)
    var wrong = List<Int>(), releases = 0
    for seed in 1..=150 {
      stories = run_command("replay late {seed}").stdout
      wrong.grow_by(stories.count("silently wrong"), seed)
      releases += stories.cut_text("coded build").0.count("the brake was wrongly released")
    }

    printed = run_command("inject late --trials 150 --all").stdout
    expect 0 < releases < wrong.size
    expect printed.contains(
      "The brake was released unnoticed\n  plain: in {releases} of 150 trials"
    )
    expect listed_seeds(printed).sorted() == wrong
  })
}

test "a controller with no brake has no brake columns" with scenarios {
  with_tool(() => {
    write_file("lamp", "cycles 1 output lamp = 0 lamp = 1")
    printed = run_command("inject lamp --trials 50").stdout
    expect printed.contains("What escaped") and not printed.contains("brake")
  })
}

test "inject refuses a controller that fails without faults, and seeds that don't exist"
    with scenarios {
  with_tool(() => {
    expect run_command("inject countdown --seed 3") == CommandResult {
      exit_code: 1,
      stderr: "cablecar: countdown:3: division by zero, in cycle 2 of seed 3\n",
    }

    expect run_command("inject counter --trials 0").exit_code == 2
    expect run_command("inject counter --seed 72057594037927936 --trials 1").exit_code == 0
    expect run_command("inject counter --seed 72057594037927936 --trials 2").exit_code == 2
  })
}

test "a file from a Windows editor is read" with scenarios {
  with_tool(() => {
    write_file("windows", "\u{feff}cycles 1\r\noutput x = 4  # télécabine\r\n")
    expect run_command("run windows").stdout.starts_with("cycle  x\n    1  4\n")
  })
}

test "a comment ends at a carriage return" with scenarios {
  with_tool(() => {
    write_file("returns", "cycles 1\routput brake = 0  # released\rbrake = 1\r")
    expect run_command("run returns").stdout.starts_with("cycle  brake\n    1      1\n")
  })
}
