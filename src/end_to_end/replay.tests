// The `replay` command.
import server/scenarios { CommandResult, run_command, write_file }
import ../main { with_logs, with_tool }
import ./inputs

test "replay explains both of a seed's trials" with scenarios {
  with_tool(() => {
    expect run_command("replay counter 7") == CommandResult {
      stdout: """
        Seed 7, plain build: silently wrong
          when     step 15 of 25, in cycle 2
          where    sensors and outputs, @8: send out1, brake
          fault    the left operand was read from total
          output   brake was 4 instead of 0 in cycle 2
          ending   the ride finished

        Seed 7, coded build: detected
          when     step 38 of 65, in cycle 2
          where    line 6, @19: add brake, brake, -7754
          fault    the left operand was read from $c
          ending   an output failed its check, and the car was stopped

        """,
    }

    expect run_command("replay countdown 7").exit_code == 1
  })
}

test "replay explains a hang, and a trap on an overflow" with scenarios {
  with_tool(() => {
    write_file("count.cable", inputs.count_up)
    expect run_command("replay count.cable 12") == CommandResult {
      stdout: """
        Seed 12, plain build: hung
          when     step 26 of 54, in cycle 2
          where    line 6, @3: add n, n, 1
          fault    bit 24 of n flipped
          ending   the ride was still running after 10 times its usual steps

        Seed 12, coded build: detected
          when     step 100 of 207, in cycle 2
          where    line 6, @26: bound n, 99447820255232
          fault    bit 24 of doors flipped
          ending   the processor trapped on an overflow, and the car was stopped

        """,
    }
  })
}

test "replay takes its seed's ride from a log" with scenarios {
  with_logs(() => {
    expect run_command("replay guard.cable 3 --rides day.csv") == CommandResult {
      stdout: """
        Ride runaway of day.csv

        Seed 3, plain build: silently wrong
          when     step 14 of 21, in cycle 2
          where    line 6, @4: add strikes, strikes, 1
          fault    the left operand was read from 0
          output   brake was 0 instead of 1 in cycle 2
          danger   the brake was wrongly released in cycle 2
          ending   the ride finished

        Seed 3, coded build: detected
          when     step 43 of 67, in cycle 2
          where    line 6, @8: mul $flow, $flow, 131072
          fault    the left operand was read from wind
          ending   an output failed its check, and the car was stopped

        """,
    }
  })
}

test "a log of the readings that a seed draws gives the same trial" with scenarios {
  with_logs(() => {
    rows = " 401,\t19 ,ok,\r\n 27,\t10 ,ok,\r\n 500,\t25 ,ok,\r\n 267,\t13 ,ok,\r\n"
    write_file("one.csv", "\u{feff}speed , wind,note,note\r\n\r\n{rows}")
    stories = """
      Seed 0, plain build: harmless
        when     step 36 of 40, in cycle 4
        where    line 6, @7: move strikes, 0
        fault    bit 2 of the program counter flipped, making it @3
        ending   the ride finished

      Seed 0, coded build: harmless
        when     step 141 of 158, in cycle 4
        where    line 6, @29: add strikes, strikes, -17501
        fault    bit 3 of the program counter flipped, making it @21
        ending   the ride finished

      """
    expect run_command("replay guard.cable 0") == CommandResult { stdout: stories }
    expect run_command("replay guard.cable 0 --rides one.csv")
      == CommandResult { stdout: "Ride 1 of one.csv\n\n{stories}" }
  })
}
