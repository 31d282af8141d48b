// These tests run the real main on a simulated machine.
import server/scenarios { CommandResult, run_command, start_command }

const late_boarding: [u8] = embed "../examples/late-boarding.txt"
const late_boarding_output: [u8] = embed "../examples/late-boarding.out"

pub fn with_tool(scene: fn()) {
  scenarios.run(main, autostart: false, files: [("example", late_boarding.utf8_lossy())], scene)
}

pub fn expect_transcript(script: Str, printed: Str, exit_code: u8 = 0) {
  with_tool(() => {
    expect run_command("run", input: script) == CommandResult { exit_code, stdout: "{printed}\n" }
  })
}

pub fn expect_bad_script(script: Str, message: Str) {
  with_tool(() => {
    expect run_command("run", input: script)
      == CommandResult { exit_code: 2, stderr: "gangway: {message}\n" }
  })
}

test "the example script" with scenarios {
  with_tool(() => {
    expect run_command("run example") == CommandResult { stdout: late_boarding_output.utf8_lossy() }
  })
}

test "a confirmation with no name is a bad script" with scenarios {
  expect_bad_script(
    """
      gangways fore aft
      confirm aboard ann
      show
      confirm aboard
      """,
    "line 4: this isn't a command: confirm aboard",
  )
}

test "a trace shows why someone is flagged, and a confirmation clears the flag" with scenarios {
  expect_transcript(
    """
      gangways fore aft
      board ann fore
      board bo aft
      board cy fore
      wait 1m
      leave ann aft
      leave bo fore
      wait 1m
      board ann fore
      clock aft 7s
      wait 10s
      clock aft 0s
      seal
      wait 1s
      trace ann
      confirm aboard ann cy ann
      wait 1s
      confirm ashore bo
      trace bo
      trace zed
      show
      """,
    """
      [2m10s] seal pending
      [2m10.02s] SEALED, but 2 flagged
      [2m11s] ann is flagged
        boarded fore, scan 4, clock 2m0s
        left aft, scan 2, wrong clock 1m0s
      [2m11s] SEALED, but 1 flagged
      [2m12s] SEALED
      [2m12s] bo is ashore
        left fore, scan 3, clock 1m0s
        boarded aft, scan 1, wrong clock 0s
        confirmed ashore at 2m12s
      [2m12s] zed is ashore
      [2m12s] manifest, SEALED
        aft has a wrong clock
        aboard (2): ann cy
        ashore (1): bo
      """,
  )
}

test "a trace goes by the order of the gangways, and can show a time before the start"
    with scenarios {
  expect_transcript(
    """
      gangways fore aft
      clock aft -1500ms
      board ann aft
      wait 1m
      leave ann fore
      wait 1s
      trace ann
      """,
    """
      [1m1s] ann is ashore
        left fore, scan 1, clock 1m0s
        boarded aft, scan 1, clock -1.5s
      """,
  )
}

test "a retraction with no name is a bad script" with scenarios {
  expect_bad_script(
    """
      gangways fore aft
      confirm aboard ann
      retract ann
      retract
      """,
    "line 4: this isn't a command: retract",
  )
}

test "gangways whose names differ after a # are different gangways" with scenarios {
  expect_transcript(
    """
      gangways gate#1 gate#2
      board ann gate#1
      leave ann gate#2
      wait 1s
      show
      """,
    """
      [1s] manifest, no seal requested
        aboard (0)
        flagged (1): ann
      """,
  )
}

// This clock goes wrong while its device is down, and no poll catches it before the next scan.
test "a broken rule is reported, and the exit code is 1" with scenarios {
  expect_transcript(
    """
      gangways fore aft
      board ann fore
      wait 1s
      crash aft
      clock aft -1h
      restart aft
      leave ann aft
      wait 1s
      """,
    """
      [1s] aft crashed
      [1.01s] RULE BROKEN: someone was shown on the wrong side of the gangway
      """,
    exit_code: 1,
  )
}

test "a script that can't be read plays nothing" with scenarios {
  expect_bad_script(
    """
      gangways fore
      show
      sail
      """,
    "line 3: this isn't a command: sail",
  )
  with_tool(() => {
    expect run_command("run x")
      == CommandResult { exit_code: 2, stderr: "gangway: \"x\": no such file or folder\n" }
  })
}

test "a lone carriage return is a bad script, even in a comment" with scenarios {
  expect_bad_script(
    """
      gangways fore\rseal\rshow\r
      """,
    "line 1: a carriage return needs a line feed straight after it",
  )
  expect_bad_script(
    """
      gangways fore\r
      seal
      wait 1s
      # late\rboard bo fore
      wait 1s
      show
      """,
    "line 4: a carriage return needs a line feed straight after it",
  )
}

test "lines can end with CRLF" with scenarios {
  expect_transcript(
    """
      gangways fore\r
      board ann fore # on time\r
      seal\r
      wait 1s\r
      show\r

      """,
    """
      [0s] seal pending
      [20ms] SEALED
      [1s] manifest, SEALED
        aboard (1): ann
      """,
  )
}

test "random voyages keep the rules, and a seed repeats them" with scenarios {
  with_tool(() => {
    first = run_command("simulate --voyages 2 --seed 5")
    expect first.exit_code == 0 and first.stdout.starts_with("voyages:  2\n")
    expect first.stdout.ends_with("Every rule held, and every voyage ended with a seal.\n")
    expect run_command("simulate --voyages 2 --seed 5") == first
    expect run_command("simulate --voyages 2 --seed 6") != first
  })
}

test "a voyage can be printed and played again" with scenarios {
  with_tool(() => {
    played = run_command("run", input: run_command("simulate --seed 5 --script").stdout)
    expect played.exit_code == 0 and played.stdout.contains("manifest, SEALED")

    // A seal is printed again when its warnings change, but it's granted only once.
    lines =
      played.stdout.lines().filter(line => line.contains("] SEALED") or line.contains("] seal "))
    var granted = 0
    for at in 1..lines.size {
      if lines[at].contains("SEALED") and not lines[at - 1].contains("SEALED") { granted += 1 }
    }

    expect 0 < granted < played.stdout.count("] SEALED")
    expect run_command("simulate --seed 5 --voyages 1").stdout
      .contains("seals:    {granted} granted")
  })
}

test "an option that's out of range is refused" with scenarios {
  option = each(
    "--gangways 0",
    "--gangways 9000000000000000000",
    "--people 0",
    "--voyages 0",
    "--loss 101",
    "--delay=-1s",
  )
  with_tool(() => { expect run_command("simulate {option}").exit_code == 2 })
}

test "a voyage can have 1000 gangways, and no more" with scenarios {
  with_tool(() => {
    refused = run_command("simulate --gangways 1001 --script")
    expect refused.exit_code == 2 and refused.stdout == "" and refused.stderr.contains("gangways")
    expect run_command("simulate --gangways 1000 --script").stdout.contains(" g1000\n")
  })
}

test "a reader that goes away ends the tool with 141" with scenarios {
  with_tool(() => {
    process = start_command("run example")
    process.close_output()
    expect process.wait_for_exit(1m) == 141
  })
}
