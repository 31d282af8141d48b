import ./fixtures { ForeOrAft, aft, answer_report, clock_report, fore, scan_report, start }
import ./protocol { Direction }

fn Coordinator.seal_after(edit self, reports: [Report]) -> Seal {
  for report in reports { @receive(report) }
  @seal()
}

fn asked() -> Coordinator {
  var coordinator = Coordinator.new(2)
  coordinator.ask_for_seal()
  coordinator
}

// These complete the first request, with one boarding at the fore gangway.
fn complete_reports() -> List<Report> {
  [scan_report(fore, 1, :boarding), answer_report(fore, 1), answer_report(aft, 0)]
}

test "nothing is sealed unless the officer asks" {
  var coordinator = Coordinator.new(2)
  expect coordinator.seal_after(complete_reports()) == :unasked
}

test "the seal waits for every answer and every scan" {
  var coordinator = asked(), reports = complete_reports()
  missing = reports.remove(each(0..3))
  expect coordinator.seal_after(reports + reports) == :pending
  expect coordinator.seal_after([missing]) == :sealed
}

test "a gap holds up the seal, and polls ask for it" {
  var coordinator = asked()
  answers = [answer_report(fore, 3), answer_report(aft, 0)]
  scans = [1, 3, 4].map(number => scan_report(fore, number, :leaving))
  expect coordinator.seal_after(answers + scans) == :pending
  expect coordinator.poll(fore, start) == Poll { request: 1, received: 1, sent_at: start }
  expect coordinator.seal_after([scan_report(fore, 2, :leaving)]) == :sealed
  expect coordinator.poll(fore, start).received == 4
}

test "a later boarding voids the seal, and nothing late revives it" {
  var coordinator = asked()
  expect coordinator.seal_after(complete_reports()) == :sealed
  expect coordinator.seal_after([scan_report(aft, each(1, 5), :boarding)]) == :void
  expect coordinator.seal_after(complete_reports() + [answer_report(aft, 5)]) == :void
}

test "a later boarding that overtakes the answer keeps the seal from being granted" {
  var coordinator = asked()
  expect coordinator.seal_after([scan_report(fore, 2, :boarding)]) == :pending
  expect coordinator.seal_after([answer_report(fore, 1)]) == :void
  expect coordinator.seal_after(complete_reports()) == :void
}

test "a later boarding voids the seal even if its own scan is lost" {
  var coordinator = asked()
  after_it = Report { ..scan_report(fore, 3, :leaving), last_boarding: 2 }
  expect coordinator.seal_after(complete_reports() + [after_it]) == :void
}

test "someone who leaves later comes off the manifest, and the seal stands" {
  var coordinator = asked()
  expect coordinator.seal_after(complete_reports()) == :sealed
  expect coordinator.manifest.presence("ann") == :aboard
  expect coordinator.seal_after([scan_report(fore, 2, :leaving)]) == :sealed
  expect coordinator.manifest.presence("ann") == :ashore
}

test "a later leaving counts even if it overtakes the answer, and the scans before it" {
  var coordinator = asked(), reports = complete_reports()
  reports.insert(each(0..=3), scan_report(fore, each(2, 5), :leaving))
  expect coordinator.seal_after(reports + reports) == :sealed
  expect coordinator.changes.later_leavings.people.keys() == ["ann"]
}

test "a new request needs new answers" {
  var coordinator = asked()
  expect coordinator.seal_after(complete_reports() + [scan_report(aft, 1, :boarding)]) == :void
  coordinator.ask_for_seal()
  expect coordinator.seal_after(complete_reports()) == :pending
  expect coordinator.seal_after([answer_report(fore, 1, 2), answer_report(aft, 1, 2)]) == :sealed
}

test "finding someone aboard voids a seal or a request, until the next request" {
  var coordinator = asked()
  _ = coordinator.seal_after(complete_reports().first_items(each(1, 3)))
  coordinator.handle(:confirmed(["zed", "ann", "zed"], :aboard, start))
  coordinator.handle(:confirmed(["zed"], :ashore, start))
  expect coordinator.seal_after(complete_reports()) == :void
  expect coordinator.changes.found_aboard.keys() == ["zed"]
  coordinator.ask_for_seal()
  expect coordinator.seal() == :pending and coordinator.changes.later_leavings.people.size == 0
}

test "finding someone ashore counts once, and the seal stands" {
  var coordinator = asked()
  expect coordinator.seal_after(complete_reports()) == :sealed
  coordinator.handle(:confirmed(["ann", "zed", "ann"], :ashore, start))
  expect coordinator.seal() == :sealed and coordinator.changes.later_leavings.people.size == 1
}

test "confirming a flagged person, or anyone before a request, does nothing to the seal" {
  var coordinator = Coordinator.new(2)
  coordinator.handle(:confirmed(["zed"], :aboard, start))
  expect coordinator.seal() == :unasked
  coordinator.ask_for_seal()
  at_aft = [answer_report(aft, 1), scan_report(aft, 1, :leaving)]
  expect coordinator.seal_after(at_aft + complete_reports()) == :sealed
  expect coordinator.manifest.presence("ann") == :flagged
  coordinator.handle(:confirmed(["ann"], each(:aboard, :ashore), start))
  expect coordinator.seal() == :sealed and coordinator.changes.later_leavings.people.size == 0
}

test "retracting the confirmation that voided a seal or a request doesn't revive it" {
  var coordinator = asked()
  _ = coordinator.seal_after(complete_reports().first_items(each(1, 3)))
  coordinator.handle(:confirmed(["zed"], :aboard, start))
  coordinator.handle(:retracted(["zed"]))
  expect coordinator.seal_after(complete_reports()) == :void
  expect coordinator.manifest.people(:aboard) == ["ann"]
}

test "someone who is found ashore twice counts once, and a retraction takes them off" {
  var coordinator = Coordinator.new(2)
  coordinator.handle(:confirmed(["ann", "bo"], :aboard, start))
  coordinator.ask_for_seal()
  coordinator.handle(:confirmed(["ann", "bo"], :ashore, start))

  // Ann's scan flags her, so she can be confirmed aboard again without voiding the seal.
  expect coordinator.seal_after(complete_reports()) == :sealed
  coordinator.handle(:confirmed(["ann"], :aboard, start))
  coordinator.handle(:confirmed(["ann"], :ashore, start))
  expect coordinator.changes.later_leavings.people.size == 2
  coordinator.handle(:retracted(["ann", "zed", "ann"]))
  expect coordinator.seal() == :sealed and coordinator.changes.later_leavings.people.size == 1

  coordinator.ask_for_seal()
  coordinator.handle(:confirmed(["ann"], :ashore, start))
  coordinator.handle(:retracted(["bo"]))
  expect coordinator.changes.later_leavings.people.size == 1
}

test "a retraction that moves someone either way is no crossing" {
  var coordinator = Coordinator.new(2)
  coordinator.handle(:confirmed(["ann"], :ashore, start + 1m))
  coordinator.handle(:confirmed(["zed"], :aboard, start + 1m))
  coordinator.ask_for_seal()
  expect coordinator.seal_after(complete_reports()) == :sealed
  expect coordinator.manifest.people(:aboard) == ["zed"]
  coordinator.handle(:retracted(["ann", "zed"]))
  expect coordinator.manifest.people(:aboard) == ["ann"]
  expect coordinator.seal() == :sealed and coordinator.changes.later_leavings.people.size == 0
}

test "someone who stays on the later leavings is judged by where they were shown" {
  var coordinator = asked()
  expect coordinator.seal_after(complete_reports()) == :sealed
  coordinator.handle(:confirmed(["ann"], :ashore, start))
  expect coordinator.seal_after([scan_report(fore, 2, :leaving)]) == :sealed
  coordinator.handle(:retracted(["ann"]))
  expect coordinator.changes.later_leavings.people.has("ann")
    and coordinator.changes.moved_by_retraction.is_empty()
}

test "a flagged person is moved by retraction only if it undoes their later leaving" {
  is_found_ashore = each(false, true)
  var coordinator = Coordinator.new(2)
  coordinator.handle(:confirmed(["ann"], :aboard, start))
  coordinator.ask_for_seal()
  if is_found_ashore { coordinator.handle(:confirmed(["ann"], :ashore, start)) }

  // Each of her scans is too close to the confirmation before it.
  _ = coordinator.seal_after([scan_report(fore, 1, :boarding)])
  coordinator.handle(:confirmed(["ann"], :aboard, start))
  rest = [scan_report(fore, 2, :leaving), answer_report(fore, 2), answer_report(aft, 0)]
  expect coordinator.seal_after(rest) == :sealed
  expect coordinator.manifest.presence("ann") == :flagged

  coordinator.handle(:retracted(["ann"]))
  expect coordinator.manifest.presence("ann") == :ashore
  expect coordinator.changes.moved_by_retraction.has("ann") == is_found_ashore
}

test "a clock is distrusted only if no delay could explain its reading" {
  (clock, is_wrong) = each((-5001ms, true), (-5s, false), (65s, false), (65001ms, true))
  var coordinator = asked()
  coordinator.handle(:arrived(clock_report(aft, clock), start + 1m))
  expect coordinator.manifest.wrong_clocks.keys() == if is_wrong { [aft] } else { List<Size>() }
}

test "a scan from the future gives its clock away" {
  var coordinator = asked()
  coordinator.handle(:arrived(scan_report(fore, 1, :boarding), start - 6s))
  expect coordinator.manifest.wrong_clocks.has(fore)
}

// The numbers are small, so that reports often repeat each other or complete a request.
type OneToThree = Int where 1 <= it <= 3

type Happening =
  | ask
  | scan(ForeOrAft, OneToThree, Direction)
  | answer(ForeOrAft, final: OneToThree, request: OneToThree)
  | clock(ForeOrAft, Duration)
  | confirm(Side)
  | retract

test "a coordinator that crashes comes back as it was" (happenings: List<Happening>) {
  var coordinator = Coordinator.new(2), journal = List<Event>()
  for happening in happenings {
    event: Event = match happening {
      :ask => :seal_asked
      :scan(gangway, number, direction) => :arrived(scan_report(gangway, number, direction), start)
      :answer(gangway, final, request) =>
        :arrived(answer_report(gangway, final - 1, request), start)
      :clock(gangway, clock) => :arrived(clock_report(gangway, clock), start)
      :confirm(side) => :confirmed(["ann", "bo"], side, start)
      :retract => :retracted(["ann", "zed"])
    }

    if coordinator.must_save(event) { journal.push(event) }
    coordinator.handle(event)

    recovered = Coordinator.recover(2, journal)
    expect recovered.accounts == coordinator.accounts and recovered.request == coordinator.request
    expect recovered.manifest.wrong_clocks == coordinator.manifest.wrong_clocks
    expect recovered.changes.found_aboard == coordinator.changes.found_aboard
    expect recovered.changes.later_leavings.people == coordinator.changes.later_leavings.people
    expect recovered.changes.moved_by_retraction == coordinator.changes.moved_by_retraction
    expect recovered.seal() == coordinator.seal()
    expect recovered.manifest.presence("ann") == coordinator.manifest.presence("ann")
  }
}
