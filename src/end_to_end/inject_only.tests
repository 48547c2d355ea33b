// The `inject` command, on the one ride that `--only` names.
import server/scenarios { CommandResult, run_command, write_file }
import ../main { listed_seeds, with_logs, with_tool }
import ../seeds { max_seed }
import ./inputs

test "inject --only names the ride, and lists no other" with scenarios {
  with_logs(() => {
    expect run_command("inject guard.cable --rides day.csv --only runaway --seed 3 --trials 1")
      == CommandResult {
        stdout: """
          guard.cable on ride runaway of day.csv, seeds 3 to 3, one fault in each ride

          Plain build             trials  harmless  detected  hung  silently wrong  brake released
            flipped register bit       0         0         0     0               0               0
            flipped address bit        0         0         0     0               0               0
            swapped operands           0         0         0     0               0               0
            wrong operand              1         0         0     0               1               1
            skipped instruction        0         0         0     0               0               0
            all faults                 1         0         0     0               1               1

            What escaped   where   wrong  brake  seeds to replay
            wrong operand  line 6      1      1  3

          Coded build             trials  harmless  detected  hung  silently wrong  brake released
            flipped register bit       0         0         0     0               0               0
            flipped address bit        0         0         0     0               0               0
            swapped operands           0         0         0     0               0               0
            wrong operand              1         0         1     0               0               0
            skipped instruction        0         0         0     0               0               0
            all faults                 1         0         1     0               0               0

            No fault escaped.

          Ride       cycles  trials  plain wrong  plain brake  coded wrong  coded brake
            runaway       2       1            1            1            0            0

          Without its fault, the average ride took
            plain: 21 steps
            coded: 67 steps
          A wrong output went unnoticed
            plain: in 1 of 1 trials, or 100%
            coded: in 0 of 1 trials
          The brake was released unnoticed
            plain: in 1 of 1 trials, or 100%
            coded: in 0 of 1 trials

          """,
      }
  })
}

test "a log with no ride column has the one ride 1, and its empty lines are skipped"
    with scenarios {
  with_logs(() => {
    write_file("one.csv", "doors\n4\n\n2\n1\n")
    expect run_command("inject doors.cable --rides one.csv --only 1 --seed 5 --trials 3000")
      == CommandResult {
        stdout: """
          doors.cable on ride 1 of one.csv, seeds 5 to 3004, one fault in each ride

          Plain build             trials  harmless  detected  hung  silently wrong
            flipped register bit     578       307        73    42             156
            flipped address bit      605       294       174    26             111
            swapped operands         600       361       134    46              59
            wrong operand            583       388        79    57              59
            skipped instruction      634       450        50    43              91
            all faults             3,000     1,800       510   214             476

            What escaped          where                wrong  seeds to replay
            flipped register bit  register doors         135  11 27 28 ...
            skipped instruction   sensors and outputs     53  21 45 104 ...
            flipped address bit   line 6                  53  197 321 412 ...
            flipped address bit   sensors and outputs     39  101 162 201 ...
            skipped instruction   line 7                  38  15 56 153 ...
            swapped operands      line 7                  37  90 150 309 ...
            wrong operand         sensors and outputs     32  91 100 106 ...
            wrong operand         line 7                  27  145 192 233 ...
            and 62 more, which --all lists

          Coded build             trials  harmless  detected  hung  silently wrong
            flipped register bit     578       317       261     0               0
            flipped address bit      605        29       568     6               2
            swapped operands         600       350       250     0               0
            wrong operand            583        61       522     0               0
            skipped instruction      634        36       598     0               0
            all faults             3,000       793     2,199     6               2

            What escaped         where   wrong  seeds to replay
            flipped address bit  line 7      2  112 2666

          Ride  cycles  trials  plain wrong  coded wrong
            1        3   3,000          476            2

          Without its fault, the average ride took
            plain: 49 steps
            coded: 301 steps
          A wrong output went unnoticed
            plain: in 476 of 3,000 trials, or 15.9%
            coded: in 2 of 3,000 trials, or 0.0667%

          """,
      }
  })
}

test "inject --only tries the seeds that take the ride, and each replays as it was counted"
    with scenarios {
  with_logs(() => {
    var wrong = List<Int>(), counts = List<Int>.filled(4, 0)
    for seed in 5..=1202 by 3 {
      stories = run_command("replay guard.cable {seed} --rides day.csv").stdout
      (plain, some(coded)) = stories.cut_text("coded build") else panic("there are two stories")
      expect plain.starts_with("Ride gale of day.csv\n")
      wrong.grow_by(stories.count("silently wrong"), seed)
      for build, story in [plain, coded] {
        counts[2 * build] += story.count("silently wrong")
        counts[2 * build + 1] += story.count("the brake was wrongly released")
      }
    }

    command = "inject guard.cable --rides day.csv --only gale --trials 400 --all"
    printed = run_command("{command} --seed 3").stdout
    expect printed.starts_with(
      "guard.cable on ride gale of day.csv, seeds 5 to 1202, one fault in each ride\n"
    )
    expect listed_seeds(printed).sorted() == wrong

    row = printed.lines().first_where(line => line.starts_with("  gale")) else panic("it has a row")
    expect row.words().filter_map(word => word.to_int()) == [6, 400] + counts
    for seed in [4, 5] {
      expect run_command("{command} --seed {seed}").stdout == printed
    }
  })
}

test "inject --only counts a mistake on its own ride, and on no other" with scenarios {
  command = "inject doors.cable --rides doors.csv --trials {each(1, 100, 3000)}"
  with_logs(() => {
    for seed in [1, 3] {
      expect run_command("{command} --only shut --seed {seed}") == CommandResult {
        exit_code: 1,
        stderr: "cablecar: doors.cable:7: division by zero, in cycle 2 of seed 3, on ride shut\n",
      }
    }

    for name in ["7", "07"] {
      expect run_command("{command} --only {name} --seed 3").exit_code == 0
    }
  })
}

test "inject --only goes from seed 0 up to 2^56, and refuses to go further" with scenarios {
  command = "inject guard.cable --rides day.csv"
  with_logs(() => {
    expect run_command("{command} --only runaway --seed 0 --trials 2").stdout
      .contains("seeds 0 to 3,")
    expect run_command("{command} --only calm --seed {max_seed - 4} --trials 2").stdout
      .contains("seeds {max_seed - 3} to {max_seed},")

    for (name, seed, trials) in [
      ("calm", max_seed - 2, 2),
      ("gale", max_seed - 1, 1),
      ("gale", 1, 1 << 56),
    ] {
      expect run_command("{command} --only {name} --seed {seed} --trials {trials}")
        == CommandResult {
          exit_code: 2,
          stderr: "cablecar: the last seed on ride {name} is past 2^56\n",
        }
    }
  })
}

test "inject --only refuses a row of seeds whose first fits, and whose last doesn't"
    with scenarios {
  with_tool(() => {
    write_file("over.cable", inputs.over)
    write_file("even.csv", inputs.even_rides)
    expect run_command(
      "inject over.cable --rides even.csv --only b --seed 72057594037927934 --trials 2"
    ) == CommandResult { exit_code: 2, stderr: "cablecar: the last seed on ride b is past 2^56\n" }
  })
}
