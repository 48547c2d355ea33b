// The `inject` command, on drawn rides.
import server/scenarios { CommandResult, run_command, write_file }
import ../main { listed_seeds, with_tool }
import ./inputs

test "inject reports the counts, the escapes and how often they happen" with scenarios {
  with_tool(() => {
    expect run_command("inject counter --trials 12") == CommandResult {
      stdout: """
        counter, seeds 1 to 12, one fault in each ride

        Plain build             trials  harmless  detected  hung  silently wrong  brake released
          flipped register bit       3         0         2     0               1               0
          flipped address bit        3         0         3     0               0               0
          swapped operands           3         1         1     0               1               0
          wrong operand              2         1         0     0               1               0
          skipped instruction        1         0         0     0               1               0
          all faults                12         2         6     0               4               0

          What escaped          where                wrong  brake  seeds to replay
          swapped operands      line 6                   1      0  2
          wrong operand         sensors and outputs      1      0  7
          skipped instruction   line 6                   1      0  10
          flipped register bit  register total           1      0  12

        Coded build             trials  harmless  detected  hung  silently wrong  brake released
          flipped register bit       3         3         0     0               0               0
          flipped address bit        3         0         3     0               0               0
          swapped operands           3         2         1     0               0               0
          wrong operand              2         0         2     0               0               0
          skipped instruction        1         1         0     0               0               0
          all faults                12         6         6     0               0               0

          No fault escaped.

        Without its fault, the average ride took
          plain: 25 steps
          coded: 65 steps
        A wrong output went unnoticed
          plain: in 4 of 12 trials, or 33.3%
          coded: in 0 of 12 trials, so under 25.0% with 95% confidence
        The brake was released unnoticed
          plain: in 0 of 12 trials, so under 25.0% with 95% confidence
          coded: in 0 of 12 trials, so under 25.0% with 95% confidence

        """,
    }
  })
}

test "a controller with no brake has no brake columns" with scenarios {
  with_tool(() => {
    write_file("lamp", "cycles 1 output lamp = 0 lamp = 1")
    printed = run_command("inject lamp --trials 50").stdout
    expect printed.contains("What escaped") and not printed.contains("brake")
  })
}

test "--all lists every escape, with those that released the brake first" with scenarios {
  with_tool(() => {
    write_file("over.cable", inputs.over)
    expect run_command("inject over.cable --trials 9 --seed 100 --all --trials 120")
      == CommandResult {
        stdout: """
          over.cable, seeds 100 to 219, one fault in each ride

          Plain build             trials  harmless  detected  hung  silently wrong  brake released
            flipped register bit      16        14         0     0               2               0
            flipped address bit       31        19         5     0               7               2
            swapped operands          12        11         0     0               1               0
            wrong operand             34        20         3     0              11               2
            skipped instruction       27        12         4     0              11               4
            all faults               120        76        12     0              32               8

            What escaped          where                wrong  brake  seeds to replay
            skipped instruction   sensors and outputs      4      4  156 170 208 217
            wrong operand         line 4                   6      2  105 196 140 145 176 215
            flipped address bit   sensors and outputs      4      1  198 164 184 191
            flipped address bit   line 4                   3      1  162 142 200
            skipped instruction   line 4                   7      0  109 111 124 131 144 149 180
            wrong operand         sensors and outputs      5      0  106 108 113 177 214
            swapped operands      line 4                   1      0  123
            flipped register bit  register speed           1      0  127
            flipped register bit  register brake           1      0  168

          Coded build             trials  harmless  detected  hung  silently wrong  brake released
            flipped register bit      16        12         4     0               0               0
            flipped address bit       31         5        26     0               0               0
            swapped operands          12         9         3     0               0               0
            wrong operand             34         5        29     0               0               0
            skipped instruction       27         4        23     0               0               0
            all faults               120        35        85     0               0               0

            No fault escaped.

          Without its fault, the average ride took
            plain: 25 steps
            coded: 89 steps
          A wrong output went unnoticed
            plain: in 32 of 120 trials, or 26.7%
            coded: in 0 of 120 trials, so under 2.50% with 95% confidence
          The brake was released unnoticed
            plain: in 8 of 120 trials, or 6.67%
            coded: in 0 of 120 trials, so under 2.50% with 95% confidence

          """,
      }
  })
}

test "--all lists just the seeds that replay as silently wrong" with scenarios {
  with_tool(() => {
    var wrong = List<Int>()
    for seed in 100..250 {
      stories = run_command("replay counter {seed}").stdout
      wrong.grow_by(stories.count("silently wrong"), seed)
    }

    whole = run_command("inject counter --seed 100 --trials 150 --all").stdout
    expect listed_seeds(whole).sorted() == wrong
    expect run_command("inject counter --seed 100 --trials 150").stdout
      .contains("which --all lists")
  })
}

test "a planned campaign prints the brake releases and the escapes that replay finds"
    with scenarios {
  with_tool(() => {
    write_file("late", inputs.late_release)
    var wrong = List<Int>(), releases = 0
    for seed in 1..=150 {
      stories = run_command("replay late {seed}").stdout
      wrong.grow_by(stories.count("silently wrong"), seed)
      releases += stories.cut_text("coded build").0.count("the brake was wrongly released")
    }

    printed = run_command("inject late --trials 150 --all").stdout
    expect 0 < releases < wrong.size
    expect printed.contains(
      "The brake was released unnoticed\n  plain: in {releases} of 150 trials"
    )
    expect listed_seeds(printed).sorted() == wrong
  })
}

test "inject refuses a controller that fails without faults, and seeds that don't exist"
    with scenarios {
  with_tool(() => {
    expect run_command("inject countdown --seed 3") == CommandResult {
      exit_code: 1,
      stderr: "cablecar: countdown:3: division by zero, in cycle 2 of seed 3\n",
    }

    expect run_command("inject counter --trials 0").exit_code == 2
    expect run_command("inject counter --seed 72057594037927936 --trials 1").exit_code == 0
    expect run_command("inject counter --seed 72057594037927936 --trials 2").exit_code == 2
  })
}
