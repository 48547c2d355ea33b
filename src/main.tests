// These tests run the real main on a simulated machine.
import server/scenarios { CommandResult, run_command }

const counter = """
  cycles 3
  sensor step in 2..2
  output total = 0
  output brake = 1
  total = total + step
  if total > 4 \{ brake = 1 } else \{ brake = 0 }
  """

const countdown = "cycles 3 var n = 2 output x = 0\nn = n - 1\nx = 6 / n"
const typo = "cycles 1\noutput x == 0"

fn with_tool(scene: fn()) {
  files: List<(Str, [u8])> = [("counter", counter), ("countdown", countdown), ("typo", typo)]
  scenarios.run(main, autostart: false, files: files, scene)
}

test "run prints a row for each cycle" with scenarios {
  with_tool(() => {
    expect run_command("run counter") == CommandResult {
      stdout: """
        cycle  step  total  brake
            1     2      2      0
            2     2      4      0
            3     2      6      1

        """,
    }
  })
}

test "a mistake in the controller exits with 1" with scenarios {
  with_tool(() => {
    expect run_command("run typo")
      == CommandResult { exit_code: 1, stderr: "cablecar: typo:2:11: expected a value\n" }
    expect run_command("run countdown --seed 7") == CommandResult {
      exit_code: 1,
      stdout: "cycle  x\n    1  6\n",
      stderr: "cablecar: countdown:3: division by zero, in cycle 2 of seed 7\n",
    }
  })
}

test "a missing file or a wrong option exits with 2" with scenarios {
  with_tool(() => {
    expect run_command("run x")
      == CommandResult { exit_code: 2, stderr: "cablecar: \"x\": no such file or folder\n" }
    expect run_command("run counter --seed -1").exit_code == 2
  })
}

test "compile lists either build" with scenarios {
  with_tool(() => {
    expect run_command("compile counter --plain").stdout.ends_with("""
      address  line  instruction
            0        sense step, 0
            1     5  add total, total, step
            2     5  bound total, 2147483648
            3     6  jge @6, 4, total
            4     6  move brake, 1
            5     6  jump @7
            6     6  move brake, 0
            7        send out0, total
            8        send out1, brake
            9        commit

      """)

    listed = run_command("compile counter").stdout
    expect listed.contains("\nbrake           46525\n")  // 46309 * 1 + 216
    expect listed.contains("\n     14     6  add brake, brake, -25080           216\n")
  })
}

test "replay explains both of a seed's trials" with scenarios {
  with_tool(() => {
    expect run_command("replay counter 7") == CommandResult {
      stdout: """
        Seed 7, plain build: silently wrong
          when     step 15 of 25, in cycle 2
          where    sensors and outputs, @8: send out1, brake
          fault    the left operand was read from total
          output   brake was 4 instead of 0 in cycle 2
          ending   the ride finished

        Seed 7, coded build: detected
          when     step 46 of 79, in cycle 2
          where    sensors and outputs, @23: send out0, $a
          fault    the left operand was read from $c
          ending   an output failed its check, and the car was stopped

        """,
    }

    expect run_command("replay countdown 7").exit_code == 1
  })
}
