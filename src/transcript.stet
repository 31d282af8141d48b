// Plays a script on a simulated ship, and describes what happens.
import time
import ./account { Account }
import ./coordinator { Coordinator, Seal }
import ./manifest { Manifest, Presence }
import ./protocol { Person }
import ./script { Script }
import ./ship { Notice, Ship }
import ./watch { Warnings }

pub data Transcript { text: Text, kept_rules: Bool }

const no_manifest: Str = "no manifest, since the coordinator is down"

pub fn play(script: Script) -> Transcript {
  var ship = Ship.new(script.gangways.size, script.seed), text = ""
  for command in script.commands {
    match command {
      :step(step) => for (at, notice) in ship.run(step) {
        text.add(timed(at, describe_notice(notice, script)))
      }
      :show => text.add(
        if ship.running_coordinator() is some(coordinator)
            and ship.status() is some((seal, warnings)) {
          timed(ship.now, "manifest, {describe_status(seal, warnings, script)}")
            + describe_manifest(coordinator, script)
        } else {
          timed(ship.now, no_manifest)
        }
      )
      :trace(person) => text.add(
        if ship.running_coordinator() is some(coordinator) {
          timed(ship.now, describe_presence(person, coordinator.manifest.presence(person)))
            + describe_evidence(person, coordinator.manifest, script)
        } else {
          timed(ship.now, no_manifest)
        }
      )
    }
  }

  Transcript { text, kept_rules: ship.breaches.is_empty() }
}

fn timed(at: Moment, line: Str) -> Text { "[{describe_time(at)}] {line}\n" }

fn describe_time(at: Moment) -> Text { time.format_duration(at - Moment.epoch()) }

fn describe_presence(person: Person, presence: Presence) -> Text { "{person} is {presence.name}" }

table describe_seal(seal: Seal) -> Str {
  :unasked => "no seal requested"
  :pending => "seal pending"
  :sealed  => "SEALED"
  :void    => "seal VOID"
}

fn describe_status(seal: Seal, warnings: Warnings, script: Script) -> Text {
  // The bare word never stands for anything but a seal with no warnings.
  claim (result == "SEALED") == (seal == :sealed and warnings == Warnings {})

  var parts = List<Text>()
  if warnings.flagged > 0 { parts.push("{warnings.flagged} flagged") }
  if warnings.later_leavings == 1 { parts.push("1 later leaving") }
  if warnings.later_leavings > 1 { parts.push("{warnings.later_leavings} later leavings") }
  if warnings.moved_by_retraction > 0 {
    parts.push("{warnings.moved_by_retraction} moved by retraction")
  }

  for gangway in warnings.out_of_touch { parts.push("{script.gangways[gangway]} out of touch") }
  if parts.is_empty() {
    describe_seal(seal)
  } else {
    "{describe_seal(seal)}, but {parts.join(", ")}"
  }
}

fn describe_notice(notice: Notice, script: Script) -> Text {
  match notice {
    :seal_became(seal, warnings) => describe_status(seal, warnings, script)
    :warnings_became(warnings) => describe_status(:sealed, warnings, script)
    :crashed(node) => "{script.node_name(node)} crashed"
    :not_scanned(person, gangway) =>
      "{person} can't cross, since {script.gangways[gangway]} is down"
    :not_asked => "no seal can be requested, since the coordinator is down"
    :newly_listed(person) => "{person} is new to the manifest"
    :not_confirmed => "nobody can be confirmed, since the coordinator is down"
    :retracted(person, presence) => describe_presence(person, presence)
    :nothing_to_retract(person) => "{person} has no confirmation"
    :not_retracted => "nothing can be retracted, since the coordinator is down"
    :breached(breach) => "RULE BROKEN: {breach.description}"
  }
}

fn describe_manifest(coordinator: Coordinator, script: Script) -> Text {
  var text = ""
  if coordinator.request is not none {
    for gangway, account in coordinator.accounts {
      if obstacle(account) is some(reason) { text.add("  {script.gangways[gangway]} {reason}\n") }
    }
  }

  if not coordinator.changes.found_aboard.is_empty() {
    found = coordinator.changes.found_aboard.keys().sorted()
    text.add("  found aboard after the request: {found.join(" ")}\n")
  }

  for gangway, name in script.gangways {
    if coordinator.manifest.wrong_clocks.has(gangway) { text.add("  {name} has a wrong clock\n") }
  }

  for presence in Presence.all {
    people = coordinator.manifest.people(presence)
    if people.is_empty() and presence is not :aboard { continue }
    text.add("  {presence.name} ({people.size})")
    text.add(if people.is_empty() { "\n" } else { ": {people.join(" ")}\n" })
  }

  text
}

fn describe_evidence(person: Person, manifest: Manifest, script: Script) -> Text {
  var text = ""
  for scan in manifest.last_scans(person) {
    verb = if scan.direction is :boarding { "boarded" } else { "left" }
    clock = if manifest.wrong_clocks.has(scan.gangway) { "wrong clock" } else { "clock" }
    name = script.gangways[scan.gangway]
    text.add("  {verb} {name}, scan {scan.number}, {clock} {describe_time(scan.clock)}\n")
  }

  if manifest.confirmations.get(person) is some(confirmed) {
    text.add("  confirmed {confirmed.side.name} at {describe_time(confirmed.at)}\n")
  }

  text
}

// Says why this device stands in the way of the seal, if it does.
fn obstacle(account: Account) -> Text? {
  final = account.final else return "hasn't answered"
  if account.has_later_boarding() { return "had a boarding after its final number, {final}" }
  if account.is_complete() { return none }
  missing = final - account.scans.count((number, _) => number <= final)
  "has {missing.with_noun("scan", "scans")} still to arrive"
}
