// The `compile` command.
import server/scenarios { CommandResult, run_command, write_file }
import ../main { with_tool }
import ./inputs

test "compile lists either build" with scenarios {
  with_tool(() => {
    expect run_command("compile counter --plain").stdout.ends_with("""
      address  line  instruction
            0        sense step, 0
            1     5  add total, total, step
            2     5  bound total, 2147483648
            3     6  jge @6, 4, total
            4     6  move brake, 1
            5     6  jump @7
            6     6  move brake, 0
            7        send out0, total
            8        send out1, brake
            9        commit

      """)

    listed = run_command("compile counter").stdout
    expect listed.contains("\nbrake           46525\n")  // 46309 * 1 + 216
    expect listed.contains("\n     15     6  add brake, brake, -28792             216\n")
  })
}

test "compile lists the coded build with its signatures and its flow" with scenarios {
  with_tool(() => {
    write_file("over.cable", inputs.over)
    expect run_command("compile over.cable") == CommandResult {
      stdout: """
        A word is 46309 * value + signature.
        The sensors deliver signatures [216], and the checker expects [4377].
        It also expects a flow of 27339.

        register  at power-on
        $flow           20011
        $a                  0
        $b                  0
        $c                  0
        speed           17302
        brake           50686

        address  line  instruction                    signature
              0        sense speed, 0
              1        add speed, speed, 17086            17302
              2     4  sub $a, 27808315, speed
              3     4  add $a, $a, 24211                  29824
              4     4  add $flow, $flow, 5285             25296
              5     4  remu $b, $a, 46309
              6     4  mul $flow, $flow, 131072
              7     4  add $flow, $flow, $b
              8     4  jlt @11, $a, 0
              9     4  add $flow, $flow, -3315618804       8332
             10     4  jump @15
             11     4  move brake, 68125
             12     4  add brake, brake, -17439            4377
             13     4  add $flow, $flow, -3315601696      27339
             14     4  jump @18
             15     4  move brake, 29008
             16     4  add brake, brake, -24631            4377
             17     4  add $flow, $flow, 19007            27339
             18        send_flow $flow
             19        send out0, brake
             20        add $flow, $flow, -7328            20011
             21        commit

        """,
    }
  })
}

test "the plain build of a limit is a bare comparison" with scenarios {
  with_tool(() => {
    write_file("cap", inputs.capped_brake)
    expect run_command("compile cap --plain") == CommandResult {
      stdout: """
        register  at power-on
        speed               0
        brake               1

        address  line  instruction
              0        sense speed, 0
              1     4  div brake, speed, 6
              2     4  bound brake, 2147483648
              3     5  jge @5, 100, brake
              4     5  move brake, 100
              5        send out0, brake
              6        commit

        """,
    }

    write_file("loop", inputs.slowed_motor)
    expect run_command("compile loop --plain") == CommandResult {
      stdout: """
        register  at power-on
        demand              0
        motor               0

        address  line  instruction
              0        sense demand, 0
              1     4  move motor, demand
              2     5  jge @6, 100, motor
              3     5  sub motor, motor, 10
              4     5  bound motor, 2147483648
              5     5  jump @2
              6        send out0, motor
              7        commit

        """,
    }
  })
}
