// Tests of how scripts are read, and which are refused.
import server/scenarios { CommandResult, run_command }
import ../main { expect_bad_script, expect_transcript, with_tool }

test "gangways whose names differ after a # are different gangways" with scenarios {
  expect_transcript(
    """
      gangways gate#1 gate#2
      board ann gate#1
      leave ann gate#2
      wait 1s
      show
      """,
    """
      [1s] manifest, no seal requested
        aboard (0)
        flagged (1): ann
      """,
  )
}

test "names differ by case, and a comment begins only at the start of a word" with scenarios {
  expect_transcript(
    """
      # two gates
      gangways gate#1 gate#2 # and a comment
      board ann gate#1
      board Ann gate#2
      board Zed gate#2
      wait 1m
      leave ann gate#2
      seal
      wait 1s
      show
      board Ann gate#1
      wait 1s
      show
      """,
    """
      [1m0s] seal pending
      [1m0.02s] SEALED
      [1m1s] manifest, SEALED
        aboard (2): Ann Zed
        ashore (1): ann
      [1m1.01s] seal VOID
      [1m2s] manifest, seal VOID
        gate#1 had a boarding after its final number, 1
        aboard (2): Ann Zed
        ashore (1): ann
      """,
  )
}

test "a comment runs past a form feed or U+2028" with scenarios {
  mark = each("\u{c}", "\u{2028}")
  expect_transcript(
    """
      gangways fore
      # late{mark}board bo fore
      wait 1s
      show
      """,
    """
      [1s] manifest, no seal requested
        aboard (0)
      """,
  )
}

test "lines can end with CRLF" with scenarios {
  expect_transcript(
    """
      gangways fore\r
      board ann fore # on time\r
      seal\r
      wait 1s\r
      show\r

      """,
    """
      [0s] seal pending
      [20ms] SEALED
      [1s] manifest, SEALED
        aboard (1): ann
      """,
  )
}

test "a script that can't be read plays nothing" with scenarios {
  expect_bad_script(
    """
      gangways fore
      show
      sail
      """,
    "line 3: this isn't a command: sail",
  )
  with_tool(() => {
    expect run_command("run x")
      == CommandResult { exit_code: 2, stderr: "gangway: \"x\": no such file or folder\n" }
  })
}

test "a confirmation with no name is a bad script" with scenarios {
  expect_bad_script(
    """
      gangways fore aft
      confirm aboard ann
      show
      confirm aboard
      """,
    "line 4: this isn't a command: confirm aboard",
  )
}

test "a retraction with no name is a bad script" with scenarios {
  expect_bad_script(
    """
      gangways fore aft
      confirm aboard ann
      retract ann
      retract
      """,
    "line 4: this isn't a command: retract",
  )
}

test "a lone carriage return is a bad script, even in a comment" with scenarios {
  expect_bad_script(
    """
      gangways fore\rseal\rshow\r
      """,
    "line 1: a carriage return needs a line feed straight after it",
  )
  expect_bad_script(
    """
      gangways fore\r
      seal
      wait 1s
      # late\rboard bo fore
      wait 1s
      show
      """,
    "line 4: a carriage return needs a line feed straight after it",
  )
}
