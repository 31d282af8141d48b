// Reads and writes scripts, which say what happens on the ship. README.md lists the commands.
import time
import ./network { Faults, Percent, Span }
import ./protocol { Gangway, Person }
import ./ship { Node, Step }

pub type Command = step(Step) | show | trace(Person)

pub data Script {
  gangways: List<Text>,  // their names
  seed: Int = 1,         // decides which messages the network's faults strike
  commands: List<Command> = [],
}

pub data Mistake { line_number: Int, message: Text }

data BadLine { message: Text }

const no_gangways: Str = "a script has to begin by naming its gangways, as in: gangways fore aft"
const lone_return: Str = "a carriage return needs a line feed straight after it"

pub fn parse(text: Str) -> Script {
  // No command is lost behind something that an editor would show as the end of a line.
  claim if succeeds { has_no_lone_return(text) }

  var script: Script? = none
  lines = text.lines()
  for at, line in lines {
    invariant every earlier in lines[..at] { not earlier.has('\r') }

    if line.has('\r') { fail Mistake { line_number: at + 1, message: lone_return } }
    words = words_before_comment(line)
    if words.is_empty() { continue }

    {
      if edit script is some(begun) { begun.add_line(words) } else { script = begin(words) }
    } catch e {
      fail Mistake { line_number: at + 1, message: e.message }
    }
  }

  proof lone_return_stays_in_its_line(text)
  script else fail Mistake { line_number: 1, message: no_gangways }
}

spec fn has_no_lone_return(text: [u8]) -> Bool {
  every at in 0..text.size { text[at] != '\r' or text.get(at + 1) == '\n' }
}

proof fn lone_return_stays_in_its_line(text: [u8]) {
  claim has_no_lone_return(text) or any line in text.line_list() { line.has('\r') }

  end = text.find_or_end('\n')
  if end < text.size { lone_return_stays_in_its_line(text[end + 1..]) }
}

// A # inside a word, as in gate#2, is part of it.
fn words_before_comment(line: Str) -> List<Str> {
  var words = line.words().list()
  if words.find_where(word => word.starts_with("#")) is some(comment) { words.truncate(comment) }
  words
}

fn begin(words: [Str]) -> Script {
  ["gangways", _, ..] = words else fail BadLine { message: no_gangways }
  var names = List<Text>()
  for word in words[1..] {
    name = parse_name(word)
    if name == "coordinator" or names.has(name) { fail BadLine { message: "{name} is taken" } }
    names.push(name)
  }

  Script { gangways: names }
}

fn Script.add_line(edit self, words: [Str]) {
  match words {
    ["seed", number] => {
      if not @commands.is_empty() {
        fail BadLine { message: "the seed has to come before any step" }
      }

      @seed = number.to_int() else fail BadLine { message: "{number} isn't a whole number" }
    }
    ["show"] => @commands.push(:show)
    ["trace", person] => @commands.push(:trace(parse_name(person)))
    else => @commands.push(:step(@parse_step(words)))
  }
}

fn Script.parse_step(self, words: [Str]) -> Step {
  match words {
    ["board", person, name] => :cross(parse_name(person), :boarding, @gangway(name))
    ["leave", person, name] => :cross(parse_name(person), :leaving, @gangway(name))
    ["seal"] => :ask_for_seal
    ["confirm", "aboard", _, ..] => :confirm(words[2..].map(parse_name), :aboard)
    ["confirm", "ashore", _, ..] => :confirm(words[2..].map(parse_name), :ashore)
    ["retract", _, ..] => :retract(words[1..].map(parse_name))
    ["wait", span] => :wait(parse_span(span))
    ["network", "loss", loss, "repeat", repeat, "delay", delay] => :set_faults(Faults {
      loss: parse_percent(loss),
      repeat: parse_percent(repeat),
      delay: parse_span(delay),
    })
    ["connect", name] => :set_link(@gangway(name), :connected)
    ["disconnect", name] => :set_link(@gangway(name), :disconnected)
    ["hold", name] => :set_link(@gangway(name), :holding)
    ["release", name] => :release(@gangway(name))
    ["clock", name, offset] => :set_clock(@gangway(name), parse_duration(offset))
    ["crash", name] => :crash(@node(name), :now)
    ["crash", name, "before", "saving"] => :crash(@node(name), :before_saving)
    ["crash", name, "before", "sending"] => :crash(@node(name), :before_sending)
    ["restart", name] => :restart(@node(name))
    else => fail BadLine { message: "this isn't a command: {words.join(" ")}" }
  }
}

fn Script.gangway(self, name: Str) -> Gangway {
  @gangways.find_where(known => known == name)
    else fail BadLine { message: "there's no gangway called {name}" }
}

fn Script.node(self, name: Str) -> Node {
  if name == "coordinator" { :coordinator } else { :device(@gangway(name)) }
}

pub fn Script.node_name(self, node: Node) -> Str {
  match node {
    :coordinator => "coordinator"
    :device(gangway) => @gangways[gangway]
  }
}

// Names are printed in the manifest, where a control character could hide or forge a line.
fn parse_name(word: Str) -> Text {
  if word.char_list().any(char => char.is_unsafe_to_print()) {
    fail BadLine { message: "a name can't have a control character in it" }
  }

  word
}

fn parse_percent(word: Str) -> Percent {
  if word.to_int() is some(number) and Percent.of(number) is some(percent) { return percent }
  fail BadLine { message: "{word} isn't a percentage from 0 to 100" }
}

fn parse_duration(word: Str) -> Duration {
  time.parse_duration(word) else fail BadLine { message: "{word} isn't a time such as 30s or 2m" }
}

fn parse_span(word: Str) -> Span {
  Span.of(parse_duration(word)) else fail BadLine { message: "{word} is negative" }
}

// Writes the script in the form that `parse` reads.
pub fn Script.source(self) -> Text {
  var text = "gangways {@gangways.join(" ")}\nseed {@seed}\n"
  for command in @commands {
    text.add(match command {
      :step(step) => "{@step_source(step)}\n"
      :show => "show\n"
      :trace(person) => "trace {person}\n"
    })
  }

  text
}

fn Script.step_source(self, step: Step) -> Text {
  match step {
    :cross(person, :boarding, gangway) => "board {person} {@gangways[gangway]}"
    :cross(person, :leaving, gangway) => "leave {person} {@gangways[gangway]}"
    :ask_for_seal => "seal"
    :confirm(people, side) => "confirm {side.name} {people.join(" ")}"
    :retract(people) => "retract {people.join(" ")}"
    :wait(span) => "wait {time.format_duration(span)}"
    :set_faults(faults) =>
      "network loss {faults.loss} repeat {faults.repeat} delay {time.format_duration(faults.delay)}"
    :set_link(gangway, :connected) => "connect {@gangways[gangway]}"
    :set_link(gangway, :disconnected) => "disconnect {@gangways[gangway]}"
    :set_link(gangway, :holding) => "hold {@gangways[gangway]}"
    :release(gangway) => "release {@gangways[gangway]}"
    :set_clock(gangway, offset) => "clock {@gangways[gangway]} {time.format_duration(offset)}"
    :crash(node, :now) => "crash {@node_name(node)}"
    :crash(node, :before_saving) => "crash {@node_name(node)} before saving"
    :crash(node, :before_sending) => "crash {@node_name(node)} before sending"
    :restart(node) => "restart {@node_name(node)}"
  }
}
