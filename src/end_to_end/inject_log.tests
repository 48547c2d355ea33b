// The `inject` command on a whole log: its row for each ride, and the rates that it then gives.
import server/scenarios { CommandResult, run_command, write_file }
import ../main { with_logs, with_tool }
import ./inputs

test "inject counts each ride's trials" with scenarios {
  with_logs(() => {
    expect run_command("inject guard.cable --rides day.csv --trials 10000") == CommandResult {
      stdout: """
        guard.cable on day.csv, seeds 1 to 10000, one fault in each ride

        Plain build             trials  harmless  detected  hung  silently wrong  brake released
          flipped register bit   1,964     1,602       121     0             241               7
          flipped address bit    2,056     1,045       216     0             795             342
          swapped operands       2,020     1,404       140     0             476             219
          wrong operand          1,942     1,152       163     0             627             149
          skipped instruction    2,018     1,016       198     0             804             430
          all faults            10,000     6,219       838     0           2,943           1,147

          What escaped         where                wrong  brake  seeds to replay
          skipped instruction  line 6                 321    259  53 104 135 ...
          flipped address bit  line 6                 324    191  57 107 189 ...
          flipped address bit  sensors and outputs    259    106  81 201 270 ...
          swapped operands     line 6                 190    103  60 84 158 ...
          skipped instruction  line 7                 296     86  80 111 296 ...
          skipped instruction  sensors and outputs    187     85  24 120 171 ...
          wrong operand        line 6                 198     82  3 203 342 ...
          swapped operands     sensors and outputs     88     60  90 309 500 ...
          and 1,080 more, which --all lists

        Coded build             trials  harmless  detected  hung  silently wrong  brake released
          flipped register bit   1,964     1,432       532     0               0               0
          flipped address bit    2,056       177     1,866     0              13               5
          swapped operands       2,020     1,354       666     0               0               0
          wrong operand          1,942       354     1,588     0               0               0
          skipped instruction    2,018       212     1,806     0               0               0
          all faults            10,000     3,529     6,458     0              13               5

          What escaped         where                wrong  brake  seeds to replay
          flipped address bit  sensors and outputs      6      4  1002 3591 5187 ...
          flipped address bit  line 7                   5      1  7518 3562 6546 ...
          flipped address bit  line 6                   2      0  842 6608

        Ride       cycles  trials  plain wrong  plain brake  coded wrong  coded brake
          calm          3   3,334          725            0            3            0
          gale          6   3,333          954          323            4            0
          runaway       2   3,333        1,264          824            6            5

        Without its fault, the average ride took
          plain: 37 steps
          coded: 136 steps
        A wrong output went unnoticed
          plain: in 2,943 of 10,000 trials, or 28.4% by running time
          coded: in 13 of 10,000 trials, or 0.123% by running time
        The brake was released unnoticed
          plain: in 1,147 of 10,000 trials, or 9.78% by running time
          coded: in 5 of 10,000 trials, or 0.0273% by running time

        """,
    }
  })
}

test "a ride that no seed takes is listed, and its mistake doesn't count" with scenarios {
  with_logs(() => {
    expect run_command("inject doors.cable --rides doors.csv --seed 4 --trials 2 --all")
      == CommandResult {
        stdout: """
          doors.cable on doors.csv, seeds 4 to 5, one fault in each ride

          Plain build             trials  harmless  detected  hung  silently wrong
            flipped register bit       0         0         0     0               0
            flipped address bit        1         0         1     0               0
            swapped operands           1         0         1     0               0
            wrong operand              0         0         0     0               0
            skipped instruction        0         0         0     0               0
            all faults                 2         0         2     0               0

            No fault escaped.

          Coded build             trials  harmless  detected  hung  silently wrong
            flipped register bit       0         0         0     0               0
            flipped address bit        1         0         1     0               0
            swapped operands           1         1         0     0               0
            wrong operand              0         0         0     0               0
            skipped instruction        0         0         0     0               0
            all faults                 2         1         1     0               0

            No fault escaped.

          Ride    cycles  trials  plain wrong  coded wrong
            7          2       1            0            0
            07         1       1            0            0
            shut       3       0            0            0

          Without its fault, the average ride took
            plain: 26 steps
            coded: 161 steps
          A wrong output went unnoticed
            plain: in 0 of 2 trials
            coded: in 0 of 2 trials
          No rates are given: 1 of the log's 3 rides had no trial. Use --trials 3 or more.

          """,
      }

    expect run_command("inject doors.cable --rides doors.csv --seed 4 --trials 100")
      == CommandResult {
        exit_code: 1,
        stderr: "cablecar: doors.cable:7: division by zero, in cycle 2 of seed 6, on ride shut\n",
      }
  })
}

test "a log with a ride that had no trial gets counts, and no rate or bound" with scenarios {
  calm = ["mon", "tue", "wed", "thu", "fri"].map(name => "{name},400,5\n".repeat(3)).join("")
  runaway = ["sat", "sun"].map(name => "{name},650,5\n".repeat(3)).join("")
  with_logs(() => {
    write_file("week.csv", "ride,speed,wind\n{calm}{runaway}")
    expect run_command("inject guard.cable --rides week.csv --trials 5") == CommandResult {
      stdout: """
        guard.cable on week.csv, seeds 1 to 5, one fault in each ride

        Plain build             trials  harmless  detected  hung  silently wrong  brake released
          flipped register bit       0         0         0     0               0               0
          flipped address bit        2         1         1     0               0               0
          swapped operands           2         2         0     0               0               0
          wrong operand              1         1         0     0               0               0
          skipped instruction        0         0         0     0               0               0
          all faults                 5         4         1     0               0               0

          No fault escaped.

        Coded build             trials  harmless  detected  hung  silently wrong  brake released
          flipped register bit       0         0         0     0               0               0
          flipped address bit        2         0         2     0               0               0
          swapped operands           2         0         2     0               0               0
          wrong operand              1         0         1     0               0               0
          skipped instruction        0         0         0     0               0               0
          all faults                 5         0         5     0               0               0

          No fault escaped.

        Ride   cycles  trials  plain wrong  plain brake  coded wrong  coded brake
          mon       3       1            0            0            0            0
          tue       3       1            0            0            0            0
          wed       3       1            0            0            0            0
          thu       3       1            0            0            0            0
          fri       3       1            0            0            0            0
          sat       3       0            0            0            0            0
          sun       3       0            0            0            0            0

        Without its fault, the average ride took
          plain: 27 steps
          coded: 117 steps
        A wrong output went unnoticed
          plain: in 0 of 5 trials
          coded: in 0 of 5 trials
        The brake was released unnoticed
          plain: in 0 of 5 trials
          coded: in 0 of 5 trials
        No rates are given: 2 of the log's 7 rides had no trial. Use --trials 7 or more.

        """,
    }
  })
}

test "a log's rates and bounds weigh each ride by its cycles" with scenarios {
  with_logs(() => {
    write_file("mixed.csv", inputs.mixed_rides)
    expect run_command("inject guard.cable --rides mixed.csv --trials 301") == CommandResult {
      stdout: """
        guard.cable on mixed.csv, seeds 1 to 301, one fault in each ride

        Plain build             trials  harmless  detected  hung  silently wrong  brake released
          flipped register bit      67        63         2     0               2               0
          flipped address bit       66        43        10     0              13               5
          swapped operands          42        32         0     0              10               8
          wrong operand             59        36         5     0              18               5
          skipped instruction       67        48        10     0               9               2
          all faults               301       222        27     0              52              20

          What escaped         where                wrong  brake  seeds to replay
          wrong operand        sensors and outputs      8      3  203 245 254 ...
          swapped operands     line 7                   5      3  2 74 227 ...
          flipped address bit  line 6                   4      3  17 119 188 ...
          swapped operands     line 6                   3      3  20 116 260
          skipped instruction  line 7                   9      2  131 161 82 ...
          wrong operand        line 7                   6      2  224 257 26 ...
          flipped address bit  line 7                   6      2  107 182 52 ...
          swapped operands     sensors and outputs      2      2  92 242
          and 9 more, which --all lists

        Coded build             trials  harmless  detected  hung  silently wrong  brake released
          flipped register bit      67        45        22     0               0               0
          flipped address bit       66         5        61     0               0               0
          swapped operands          42        26        16     0               0               0
          wrong operand             59        11        48     0               0               0
          skipped instruction       67         5        62     0               0               0
          all faults               301        92       209     0               0               0

          No fault escaped.

        Ride     cycles  trials  plain wrong  plain brake  coded wrong  coded brake
          short       2     101           17            0            0            0
          long       45     100           23           20            0            0
          test        3     100           12            0            0            0

        Without its fault, the average ride took
          plain: 179 steps
          coded: 558 steps
        A wrong output went unnoticed
          plain: in 52 of 301 trials, or 22.1% by running time
          coded: in 0 of 301 trials, so under 2.70% by running time, with 95% confidence
        The brake was released unnoticed
          plain: in 20 of 301 trials, or 18.0% by running time
          coded: in 0 of 301 trials, so under 2.70% by running time, with 95% confidence

        """,
    }
  })
}

test "a bound of over 100% is left out, though the log has more than three trials" with scenarios {
  with_logs(() => {
    write_file("mixed.csv", inputs.mixed_rides)
    expect run_command("inject guard.cable --rides mixed.csv --seed 2 --trials 6")
      == CommandResult {
        stdout: """
          guard.cable on mixed.csv, seeds 2 to 7, one fault in each ride

          Plain build             trials  harmless  detected  hung  silently wrong  brake released
            flipped register bit       0         0         0     0               0               0
            flipped address bit        1         1         0     0               0               0
            swapped operands           3         2         0     0               1               1
            wrong operand              2         2         0     0               0               0
            skipped instruction        0         0         0     0               0               0
            all faults                 6         5         0     0               1               1

            What escaped      where   wrong  brake  seeds to replay
            swapped operands  line 7      1      1  2

          Coded build             trials  harmless  detected  hung  silently wrong  brake released
            flipped register bit       0         0         0     0               0               0
            flipped address bit        1         0         1     0               0               0
            swapped operands           3         3         0     0               0               0
            wrong operand              2         0         2     0               0               0
            skipped instruction        0         0         0     0               0               0
            all faults                 6         3         3     0               0               0

            No fault escaped.

          Ride     cycles  trials  plain wrong  plain brake  coded wrong  coded brake
            short       2       2            0            0            0            0
            long       45       2            1            1            0            0
            test        3       2            0            0            0            0

          Without its fault, the average ride took
            plain: 179 steps
            coded: 560 steps
          A wrong output went unnoticed
            plain: in 1 of 6 trials, or 45.0% by running time
            coded: in 0 of 6 trials
          The brake was released unnoticed
            plain: in 1 of 6 trials, or 45.0% by running time
            coded: in 0 of 6 trials

          """,
      }
  })
}

test "three trials of three equal rides give rates by running time, and no bound" with scenarios {
  with_tool(() => {
    write_file("over.cable", inputs.over)
    write_file("even.csv", inputs.even_rides)
    expect run_command("inject over.cable --rides even.csv --seed 2 --trials 3") == CommandResult {
      stdout: """
        over.cable on even.csv, seeds 2 to 4, one fault in each ride

        Plain build             trials  harmless  detected  hung  silently wrong  brake released
          flipped register bit       0         0         0     0               0               0
          flipped address bit        0         0         0     0               0               0
          swapped operands           2         0         0     0               2               1
          wrong operand              1         1         0     0               0               0
          skipped instruction        0         0         0     0               0               0
          all faults                 3         1         0     0               2               1

          What escaped      where                wrong  brake  seeds to replay
          swapped operands  sensors and outputs      1      1  4
          swapped operands  line 4                   1      0  2

        Coded build             trials  harmless  detected  hung  silently wrong  brake released
          flipped register bit       0         0         0     0               0               0
          flipped address bit        0         0         0     0               0               0
          swapped operands           2         0         2     0               0               0
          wrong operand              1         0         1     0               0               0
          skipped instruction        0         0         0     0               0               0
          all faults                 3         0         3     0               0               0

          No fault escaped.

        Ride  cycles  trials  plain wrong  plain brake  coded wrong  coded brake
          a        2       1            1            1            0            0
          b        2       1            1            0            0            0
          c        2       1            0            0            0            0

        Without its fault, the average ride took
          plain: 11 steps
          coded: 34 steps
        A wrong output went unnoticed
          plain: in 2 of 3 trials, or 66.7% by running time
          coded: in 0 of 3 trials
        The brake was released unnoticed
          plain: in 1 of 3 trials, or 33.3% by running time
          coded: in 0 of 3 trials

        """,
    }
  })
}

test "a log whose rides are headed `trip` is one ride, so its rates aren't weighed" with scenarios {
  with_tool(() => {
    write_file("over.cable", inputs.over)
    write_file("trips.csv", "trip,speed\nup,650\nup,\ndown,300\ndown,601\n")
    expect run_command("inject over.cable --rides trips.csv --trials 600") == CommandResult {
      stdout: """
        over.cable on trips.csv, seeds 1 to 600, one fault in each ride

        Plain build             trials  harmless  detected  hung  silently wrong  brake released
          flipped register bit     122       102         0     0              20               0
          flipped address bit      120        66        16     0              38              30
          swapped operands         111        58         0     0              53              47
          wrong operand            123        54        12     0              57              28
          skipped instruction      124        42        21     0              61              37
          all faults               600       322        49     0             229             142

          What escaped         where                wrong  brake  seeds to replay
          swapped operands     line 4                  34     28  6 61 84 ...
          flipped address bit  sensors and outputs     22     21  58 68 101 ...
          skipped instruction  line 4                  29     20  24 56 111 ...
          swapped operands     sensors and outputs     19     19  20 90 123 ...
          skipped instruction  sensors and outputs     32     17  53 104 120 ...
          wrong operand        line 4                  31     14  99 108 154 ...
          wrong operand        sensors and outputs     26     14  30 100 102 ...
          flipped address bit  line 4                  16      9  1 5 121 ...
          and 20 more, which --all lists

        Coded build             trials  harmless  detected  hung  silently wrong  brake released
          flipped register bit     122        81        41     0               0               0
          flipped address bit      120         6       114     0               0               0
          swapped operands         111        67        44     0               0               0
          wrong operand            123        16       107     0               0               0
          skipped instruction      124         6       118     0               0               0
          all faults               600       176       424     0               0               0

          No fault escaped.

        Ride  cycles  trials  plain wrong  plain brake  coded wrong  coded brake
          1        4     600          229          142            0            0

        Without its fault, the average ride took
          plain: 23 steps
          coded: 69 steps
        A wrong output went unnoticed
          plain: in 229 of 600 trials, or 38.2%
          coded: in 0 of 600 trials, so under 0.500% with 95% confidence
        The brake was released unnoticed
          plain: in 142 of 600 trials, or 23.7%
          coded: in 0 of 600 trials, so under 0.500% with 95% confidence

        """,
    }
  })
}
