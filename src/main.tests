// These tests run the real main on a simulated machine. So do those in scenes/, which has a file
// for each subject, and uses the helpers here.
import server/scenarios { CommandResult, run_command, start_command }

const late_boarding: [u8] = embed "../examples/late-boarding.txt"
const late_boarding_output: [u8] = embed "../examples/late-boarding.out"
const readme: [u8] = embed "../README.md"

pub fn with_tool(scene: fn()) {
  scenarios.run(main, autostart: false, files: [("example", late_boarding.utf8_lossy())], scene)
}

pub fn expect_transcript(script: Str, printed: Str, exit_code: u8 = 0) {
  with_tool(() => {
    expect run_command("run", input: script) == CommandResult { exit_code, stdout: "{printed}\n" }
  })
}

pub fn expect_bad_script(script: Str, message: Str) {
  with_tool(() => {
    expect run_command("run", input: script)
      == CommandResult { exit_code: 2, stderr: "gangway: {message}\n" }
  })
}

test "the first script in README.md prints what's shown there" with scenarios {
  text = readme.utf8_lossy()
  [_, script, _, printed, ..] = text.split_text("```").list() else panic("README.md has no script")
  expect_transcript(script, printed.trim())
}

test "the example script" with scenarios {
  with_tool(() => {
    expect run_command("run example") == CommandResult { stdout: late_boarding_output.utf8_lossy() }
  })
}

// This clock goes wrong while its device is down, and no poll catches it before the next scan.
test "a broken rule is reported, and the exit code is 1" with scenarios {
  expect_transcript(
    """
      gangways fore aft
      board ann fore
      wait 1s
      crash aft
      clock aft -1h
      restart aft
      leave ann aft
      wait 1s
      """,
    """
      [1s] aft crashed
      [1.01s] RULE BROKEN: someone was shown on the wrong side of the gangway
      """,
    exit_code: 1,
  )
}

test "a reader that goes away ends the tool with 141" with scenarios {
  with_tool(() => {
    process = start_command("run example")
    process.close_output()
    expect process.wait_for_exit(1m) == 141
  })
}
