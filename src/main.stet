// The command that drives the simulation.
import cli
import io
import system
import ./script
import ./transcript

// Simulates a ship's gangway devices, and the coordinator that seals their manifest.
type Command =
  | run(script: cli.File?)  // play a script, from a file or standard input

Command is cli.Cli

const rule_broken: u8 = 1
const bad_input: u8 = 2
const output_lost: u8 = 3

fn run(file: cli.File?) -> u8 {
  bytes = io.reader_or_stdin(file?.path()).read_all() catch e { return report(bad_input, "{e}") }
  text = bytes.utf8() else return report(bad_input, "the script isn't UTF-8")
  parsed = script.parse(text) catch e {
    return report(bad_input, "line {e.line_number}: {e.message}")
  }

  played = transcript.play(parsed)
  print(played.text, exit_code: if played.kept_rules { 0 } else { rule_broken })
}

fn print(text: Str, exit_code: u8) -> u8 {
  io.with_stdout(add => add(text)) catch e {
    return report(output_lost, "the output is incomplete: {e}")
  }

  exit_code
}

fn report(exit_code: u8, message: Str) -> u8 {
  io.report(exit_code, "gangway: {system.unquoted_line(message)}")
}

fn main() -> u8 {
  command = cli.read<Command>("gangway") catch e { return cli.report(e) }
  match command {
    :run(file) => run(file)
  }
}
