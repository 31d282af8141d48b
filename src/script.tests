test "comments and blank lines are skipped" {
  expect parse("# A ferry\n\ngangways fore aft\nseed 7\n  board ann aft  # early\nshow\n")
    == Script {
      gangways: ["fore", "aft"],
      seed: 7,
      commands: [:step(:cross("ann", :boarding, 1)), :show],
    }
}

test "names are read whole, whatever printable characters follow the first" {
  mark = Char(u8(each(33..127)))
  (one, two) = each(("a{mark}1", "a{mark}2"), ("a{mark}", "a{mark}{mark}"))
  comment = each("", " # why", "\t#why")
  expect parse("gangways {one} {two}{comment}\nboard {one} {two}{comment}")
    == Script { gangways: [one, two], commands: [:step(:cross(one, :boarding, 1))] }
}

fn step_of(line: Str) -> Step? {
  [:step(step)] = parse("gangways fore aft\n{line}").commands else return none
  step
}

test "each command is read" {
  expect step_of("leave ann fore") == :cross("ann", :leaving, 0)
  expect step_of("seal") == :ask_for_seal
  expect step_of("confirm aboard ann bo # muster") == :confirm(["ann", "bo"], :aboard)
  expect step_of("confirm ashore aboard") == :confirm(["aboard"], :ashore)
  expect step_of("retract ann bo ann # oops") == :retract(["ann", "bo", "ann"])
  expect step_of("wait 1m30s") == :wait(90s)
  expect step_of("network loss 30 repeat 10 delay 2s")
    == :set_faults(Faults { loss: 30, repeat: 10, delay: 2s })
  expect step_of("connect aft") == :set_link(1, :connected)
  expect step_of("disconnect aft") == :set_link(1, :disconnected)
  expect step_of("hold aft") == :set_link(1, :holding)
  expect step_of("release aft") == :release(1)
  expect step_of("clock aft -3s") == :set_clock(1, -3s)
  expect step_of("crash coordinator") == :crash(:coordinator, :now)
  expect step_of("crash aft before saving") == :crash(:device(1), :before_saving)
  expect step_of("crash aft before sending") == :crash(:device(1), :before_sending)
  expect step_of("restart fore") == :restart(:device(0))
}

test "a trace is written as it's read" {
  source = "gangways fore\nseed 1\ntrace ann\n"
  expect parse(source).commands == [:trace("ann")] and parse(source).source() == source
}

fn mistake_in(text: Str) -> Text {
  _ = parse(text) catch e { return "{e.line_number}: {e.message}" }
  "none"
}

test "a script has to name its gangways first, and differently" {
  expect mistake_in(each("", "gangways", "seal")) == "1: {no_gangways}"
  expect mistake_in("\ngangways fore fore") == "2: fore is taken"
  expect mistake_in("gangways coordinator") == "1: coordinator is taken"
}

test "a mistake is reported with its line" {
  (line, message) = each(
    ("sail away", "this isn't a command: sail away"),
    ("board ann", "this isn't a command: board ann"),
    ("board ann aft", "there's no gangway called aft"),
    ("board a\u{1b}nn fore", "a name can't have a control character in it"),
    ("confirm ashore #ann", "this isn't a command: confirm ashore"),
    ("confirm flagged ann", "this isn't a command: confirm flagged ann"),
    ("confirm aboard bo a\u{1b}nn", "a name can't have a control character in it"),
    ("retract #ann", "this isn't a command: retract"),
    ("retract bo a\u{1b}nn", "a name can't have a control character in it"),
    ("trace", "this isn't a command: trace"),
    ("trace ann bo", "this isn't a command: trace ann bo"),
    ("trace a\u{1b}nn", "a name can't have a control character in it"),
    ("wait soon", "soon isn't a time such as 30s or 2m"),
    ("wait -1s", "-1s is negative"),
    ("network loss 101 repeat 0 delay 0s", "101 isn't a percentage from 0 to 100"),
    ("seed 2", "the seed has to come before any step"),
  )

  expect mistake_in("gangways fore\nseal\n{line}") == "3: {message}"
}

table Line | source: Str {
  blank    | ""
  comment  | "# late"
  command  | "seal"
  both     | "seal # late"
}

table LineEnd | source: Str {
  lf          | "\n"
  crlf        | "\r\n"
  cr          | "\r"
}

test "every command is read, or the first lone carriage return is reported" (
  lines: List<(LineEnd, Line)>,
) {
  var text = "gangways fore"
  for (end, line) in lines { text.add("{end.source}{line.source}") }

  plain = text.replace("\r\n", "\n")
  if plain.find('\r') is some(at) {
    expect mistake_in(text).starts_with("{plain[..at].count("\n") + 1}: a carriage return ")
  } else {
    expect parse(text).commands.size == text.count("seal")
  }
}
