// The command that drives the simulation.
import cli
import io
import system
import ./network { Faults, Percent, Span }
import ./script
import ./transcript
import ./voyage { Count, GangwayCount, Plan, Totals }

// Simulates a ship's gangway devices, and the coordinator that seals their manifest.
type Command =
  | run(script: cli.File?)  // play a script, from a file or standard input
  | simulate(Voyages)       // play random voyages, and check every rule

data Voyages {
  voyages: Count = 100,  // how many to play
  seed: u32 = 1,         // of the first voyage, and one more for each after it
  gangways: GangwayCount = 3,
  people: Count = 20,
  crossings: Size = 200,  // in each voyage
  loss: Percent = 20,     // the percentage of messages that are lost
  repeat: Percent = 10,   // the percentage of the others that arrive twice
  delay: Span = 10s,      // the longest that a message is delayed
  script: Bool,           // print the first voyage as a script for `run`, and play nothing
}

Command is cli.Cli

const rule_broken: u8 = 1
const bad_input: u8 = 2
const output_lost: u8 = 3

fn run(file: cli.File?) -> u8 {
  bytes = io.reader_or_stdin(file?.path()).read_all() catch e { return report(bad_input, "{e}") }
  text = bytes.utf8() else return report(bad_input, "the script isn't UTF-8")
  parsed = script.parse(text) catch e {
    return report(bad_input, "line {e.line_number}: {e.message}")
  }

  played = transcript.play(parsed)
  print(played.text, exit_code: if played.kept_rules { 0 } else { rule_broken })
}

fn play_voyages(options: Voyages) -> u8 {
  plan = Plan {
    gangways: options.gangways,
    people: options.people,
    crossings: options.crossings,
    faults: Faults { loss: options.loss, repeat: options.repeat, delay: options.delay },
  }

  if options.script {
    return print(voyage.make_up(plan, options.seed).source(), exit_code: 0)
  }

  var totals = Totals {}
  for at in 0..options.voyages { totals.add_voyage(plan, Int(options.seed) + at) }
  print(totals.summary(), exit_code: if totals.breaches.is_empty() { 0 } else { rule_broken })
}

fn print(text: Str, exit_code: u8) -> u8 {
  io.with_stdout(add => add(text)) catch e {
    return report(output_lost, "the output is incomplete: {e}")
  }

  exit_code
}

fn report(exit_code: u8, message: Str) -> u8 {
  io.report(exit_code, "gangway: {system.unquoted_line(message)}")
}

fn main() -> u8 {
  command = cli.read<Command>("gangway") catch e { return cli.report(e) }
  match command {
    :run(file) => run(file)
    :simulate(options) => play_voyages(options)
  }
}
