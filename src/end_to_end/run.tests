// The `run` command.
import server/scenarios { CommandResult, run_command, write_file }
import ../main { with_logs, with_tool }
import ./inputs

test "run prints a row for each cycle" with scenarios {
  with_tool(() => {
    expect run_command("run counter") == CommandResult {
      stdout: """
        cycle  step  total  brake
            1     2      2      0
            2     2      4      0
            3     2      6      1

        Both builds agree: the plain one in 25 steps, the coded one in 65.

        """,
    }
  })
}

test "run shows negative readings, and remainders that are never negative" with scenarios {
  with_tool(() => {
    write_file("tilt.cable", inputs.tilt)
    expect run_command("run tilt.cable --seed 2") == CommandResult {
      stdout: """
        cycle  tilt  half  rest  brake
            1    -8    -4     0      2
            2     4     2     0      0
            3    -6    -3     2      2
            4     5     2     1      0
            5     4     2     0      0
            6    -5    -3     3      1

        Both builds agree: the plain one in 73 steps, the coded one in 511.

        """,
    }
  })
}

test "run stops at the cycle in which a result overflows" with scenarios {
  with_tool(() => {
    write_file("grow.cable", "cycles 5\noutput x = 2000\nx = x * 1000\n")
    expect run_command("run grow.cable") == CommandResult {
      exit_code: 1,
      stdout: """
        cycle           x
            1     2000000
            2  2000000000

        """,
      stderr: "cablecar: grow.cable:3: a result doesn't fit in 32 bits, in cycle 3 of seed 1\n",
    }
  })
}

const gale_table = """
  Ride gale of day.csv

  cycle  speed  wind  brake
      1    620    12      0
      2    500    12      0
      3    480    25      0
      4    480    25      1
      5    200    25      1
      6      0    18      0

  Both builds agree: the plain one in 63 steps, the coded one in 230.

  """

test "run takes its seed's ride from a log" with scenarios {
  with_logs(() => {
    expect run_command("run guard.cable --rides day.csv --seed 5")
      == CommandResult { stdout: gale_table }

    for (seed, name) in [(0, "runaway"), (1, "calm"), (3, "runaway"), (1 << 56, "calm")] {
      printed = run_command("run guard.cable --rides day.csv --seed {seed}").stdout
      expect printed.starts_with("Ride {name} of day.csv\n\n")
    }
  })
}

test "run --only shows the named ride, whatever the seed" with scenarios {
  seed = each("", " --seed 0", " --seed 2", " --seed 3", " --seed {1 << 56}")
  with_logs(() => {
    expect run_command("run guard.cable --rides day.csv --only gale{seed}")
      == CommandResult { stdout: gale_table }
  })
}

test "run --only compares names as text, and other rides' mistakes don't count" with scenarios {
  with_logs(() => {
    expect run_command("run doors.cable --rides doors.csv --only 07") == CommandResult {
      stdout: """
        Ride 07 of doors.csv

        cycle  doors  share
            1      1    100

        Both builds agree: the plain one in 11 steps, the coded one in 71.

        """,
    }

    expect run_command("run doors.cable --rides doors.csv --only 7 --seed 3")
      == run_command("run doors.cable --rides doors.csv --seed 1")
  })
}

test "a mistake in run --only names a seed that takes the ride" with scenarios {
  (given, named) = each((1, 3), (3, 3), (4, 6), (1 << 56, (1 << 56) - 1))
  with_logs(() => {
    expect run_command("run doors.cable --rides doors.csv --only shut --seed {given}")
      == CommandResult {
        exit_code: 1,
        stdout: "Ride shut of doors.csv\n\ncycle  doors  share\n    1      2     50\n",
        stderr: "cablecar: doors.cable:7: division by zero, "
          + "in cycle 2 of seed {named}, on ride shut\n",
      }
  })
}
