// An audit that never objected would pass every simulation, so these show it each breach.
import ./fixtures { aft, answer_report, clock_report, empty_report, fore, scan_report, start }
import ./protocol { RequestNumber, ScanNumber }

// The report was sent with no jump before it, when its device had made `scan_count` scans.
fn Audit.arrives(edit self, report: Report, scan_count: Size, at: Duration = 0s) -> Breach? {
  @note_arrival(report, Postmark { scan_count, is_after_jump: false }, start + at)
}

fn Audit.scan_arrives(
  edit self,
  number: ScanNumber,
  direction: Direction,
  person: Str = "ann",
) -> Breach? {
  @arrives(scan_report(fore, number, direction, person: person), scan_count: number)
}

fn Audit.answer_arrives(edit self, request: RequestNumber, final: Size, from: Gangway = fore) {
  _ = @arrives(answer_report(from, final, request), scan_count: final)
}

// Ann has boarded, and the officer has asked for a seal. Nothing has arrived.
fn asked() -> Audit {
  var audit = Audit.new(1)
  audit.note_crossing("ann", :boarding, fore, start)
  audit.note_request()
  audit
}

test "a seal is due just when the answer and the scan have arrived" {
  var audit = asked()
  expect audit.judge_seal(:sealed) == :sealed_early
  audit.answer_arrives(1, final: 1)
  expect audit.judge_seal(:sealed) == :sealed_early
  expect audit.judge_seal(:pending) is none
  expect audit.scan_arrives(1, :boarding) is none
  expect audit.judge_seal(:sealed) is none
  expect audit.judge_seal(each(:pending, :unasked, :void)) == :seal_withheld
}

test "an old answer, or one that leaves out an earlier scan, doesn't earn a seal" {
  var audit = asked()
  audit.note_request()
  expect audit.scan_arrives(1, :boarding) is none
  (request, final) = each((1, 1), (2, 0))
  audit.answer_arrives(request, final)
  expect audit.judge_seal(:sealed) is not none
}

test "a later boarding has to void the seal for good" {
  var audit = asked()
  audit.answer_arrives(1, final: 1)
  expect audit.scan_arrives(1, :boarding) is none
  audit.note_crossing("ann", :boarding, fore, start)
  audit.note_crossing("ann", :leaving, fore, start)
  expect audit.judge_seal(:sealed) is none
  expect audit.scan_arrives(3, :leaving) is none
  expect audit.judge_seal(:sealed) == :boarding_missed
  expect audit.judge_seal(:void) is none
  expect audit.judge_seal(:sealed) == :revived
  audit.note_request()
  expect audit.judge_seal(:pending) is none
}

test "an answer or an empty reply voids the seal, just if it was sent after a later boarding" {
  var audit = asked()
  audit.answer_arrives(1, final: 1)
  expect audit.scan_arrives(1, :boarding) is none
  audit.note_crossing("bo", :boarding, fore, start)
  report = each(empty_report(fore), answer_report(fore, final: 1))

  expect audit.arrives(report, scan_count: 1) is none
  expect audit.judge_seal(:sealed) is none
  var too_soon = copy audit
  expect too_soon.judge_seal(:void) == :seal_withheld

  expect audit.arrives(report, scan_count: 2) is none
  expect audit.judge_seal(each(:sealed, :pending)) == :boarding_missed
  expect audit.judge_seal(:void) is none
}

test "someone is judged by their truly last scan" {
  var audit = asked()
  audit.note_crossing("ann", :leaving, fore, start)
  expect audit.judge_presence("ann", :aboard) == :wrong_side
  expect audit.scan_arrives(1, :boarding) is none
  expect audit.judge_presence("ann", :ashore) == :wrong_side
  expect audit.scan_arrives(2, :leaving) is none and audit.scan_arrives(1, :boarding) is none
  expect audit.judge_presence("ann", :aboard) == :wrong_side
  expect audit.judge_presence("ann", :ashore) is none
  expect audit.judge_presence("ann", :flagged) == :needless_flag
}

test "a scan has to arrive as it was made" {
  var audit = asked()
  expect audit.scan_arrives(1, :leaving) == :scan_changed
  expect audit.scan_arrives(2, :boarding) == :scan_changed
  audit.note_crossing("ann", :boarding, fore, start + 1s)
  expect audit.scan_arrives(2, :boarding) == :scan_changed
}

test "a device has to keep to its final number, even if that never arrived" {
  var audit = asked()
  expect audit.note_sending(answer_report(fore, final: 1, request: 1)) is none
  expect audit.note_sending(answer_report(fore, final: 1, request: 1)) is none
  expect audit.note_sending(answer_report(fore, final: 2, request: 2)) is none
  expect audit.note_sending(answer_report(fore, final: 2, request: 1)) == :answer_changed
}

// The poll was sent at the start, and the reply arrives a minute later.
fn Audit.reading_arrives(edit self, gangway: Gangway, clock: Duration) {
  _ = @arrives(clock_report(gangway, clock), scan_count: 0, at: 1m)
}

test "a wrong clock has to be distrusted just when a report has proved it wrong" {
  (plausible, impossible) = each((-5s, -5001ms), (65s, 65001ms))
  var audit = asked()
  audit.note_clock(fore, error: 1h)
  audit.reading_arrives(fore, plausible)
  expect audit.judge_clock(fore, is_distrusted: false) is none
  expect audit.judge_clock(fore, is_distrusted: true) == :clock_blamed
  audit.reading_arrives(fore, impossible)
  audit.reading_arrives(fore, plausible)
  expect audit.judge_clock(fore, is_distrusted: false) == :clock_missed
  expect audit.judge_clock(fore, is_distrusted: true) is none
}

test "a clock that was always within tolerance isn't to blame, whatever a report says" {
  var audit = asked()
  audit.note_clock(fore, error: each(-5s, 5s))
  audit.reading_arrives(fore, 1h)
  expect audit.judge_clock(fore, is_distrusted: true) == :clock_blamed
}

// Ann makes these crossings, each with its gangway and its clock, and their scans arrive.
fn after_crossings(crossings: [(Gangway, Direction, Duration)]) -> Audit {
  var audit = Audit.new(2)
  for (gangway, direction, time) in crossings {
    audit.note_crossing("ann", direction, gangway, start + time)
    number = audit.postmark(gangway).scan_count
    expect audit.arrives(scan_report(gangway, number, direction, time), number, at: time) is none
  }

  audit
}

test "a clock has to be distrusted once its scans have gone back by more than 10 seconds" {
  (last, is_wrong) = each((0s, false), (-1ms, true))
  var audit =
    after_crossings([(fore, :boarding, 10s), (fore, :leaving, 5s), (fore, :boarding, last)])
  audit.note_clock(fore, error: 1h)
  expect audit.judge_clock(fore, is_distrusted: is_wrong) is none
  expect audit.judge_clock(fore, is_distrusted: not is_wrong) is not none
}

test "only a report that was sent after a clock went back has to give it away" {
  var audit = asked()
  audit.note_clock(fore, error: -1h)
  audit.note_crossing("bo", :boarding, fore, start - 1h)
  audit.answer_arrives(1, final: 1)
  expect audit.judge_clock(fore, is_distrusted: false) is none
  audit.answer_arrives(2, final: 2)
  expect audit.judge_clock(fore, is_distrusted: false) == :clock_missed
}

test "a report that was sent after a change of more than 10 seconds has to give the clock away" {
  (change, is_jump) = each((-10001ms, true), (-10s, false), (10s, false), (10001ms, true))
  var audit = asked()
  audit.note_clock(fore, error: change)
  audit.note_noticed_change(fore, change)
  audit.answer_arrives(1, final: 1)
  expect audit.judge_clock(fore, is_distrusted: false) is none
  expect audit.note_arrival(answer_report(fore, final: 1, request: 1), audit.postmark(fore), start)
    is none
  expect audit.judge_clock(fore, is_distrusted: is_jump) is none
  expect audit.judge_clock(fore, is_distrusted: not is_jump) is not none
}

fn flag_after(crossings: [(Gangway, Direction, Duration)]) -> Breach? {
  after_crossings(crossings).judge_presence("ann", :flagged)
}

test "a flag needs possible last scans that disagree" {
  expect flag_after([(fore, :boarding, 0s), (aft, :leaving, 10s)]) is none
  expect flag_after([(fore, :boarding, 0s), (aft, :leaving, 10001ms)]) == :needless_flag
  expect flag_after([(fore, :boarding, 0s), (aft, :boarding, 0s)]) == :needless_flag
  expect flag_after([(fore, :boarding, 0s), (aft, :leaving, 11s), (aft, :leaving, 2s)])
    == :needless_flag
  expect flag_after([(fore, :leaving, 2h), (fore, :boarding, 0s), (aft, :leaving, 1h)]) is none
}

test "a caught clock is a reason for a flag, but only if the gangways disagree" {
  direction = each(Direction.all)
  var audit = after_crossings([(fore, :boarding, 0s), (1, direction, 1h)])
  audit.reading_arrives(each(fore, aft), -1h)
  expect audit.judge_presence("ann", :flagged)
    == if direction is :leaving { none } else { Breach.needless_flag }
}

test "a seal has to warn of just the flags and the later leavings, and nothing else may warn" {
  var audit = after_crossings([(fore, :boarding, 0s), (aft, :leaving, 1m), (aft, :leaving, 2m)])
  audit.note_request()
  audit.answer_arrives(1, final: 1)
  audit.answer_arrives(1, final: 1, from: aft)
  audit.note_crossing("ann", :leaving, fore, start)  // This one doesn't arrive.
  due = Warnings { later_leavings: 1, out_of_touch: [fore, aft] }
  expect audit.judge_warnings(:sealed, due) is none
  expect audit.judge_warnings(:sealed, Warnings { ..due, later_leavings: each(0, 2) })
    == :warnings_wrong
  expect audit.judge_warnings(:sealed, Warnings { ..due, flagged: 1 }) == :warnings_wrong
  expect audit.judge_warnings(:void, due) == :warnings_wrong
  expect audit.judge_warnings(:void, Warnings {}) is none

  audit.reading_arrives(aft, -1h)
  expect audit.judge_warnings(:sealed, due) == :warnings_wrong
  expect audit.judge_warnings(:sealed, Warnings { ..due, flagged: 1 }) is none
}

fn Audit.accepts_plain_seal(self) -> Bool {
  is_accepted = @judge_warnings(:sealed, Warnings {}) is none
  expect is_accepted != (@judge_warnings(:sealed, Warnings { out_of_touch: [fore] }) is none)
  is_accepted
}

test "a device is in touch from a timely reply, until a restart or a round that finds it old" {
  reply = Report { ..clock_report(fore, 0s), news: answer_report(fore, final: 0).news }
  var audit = Audit.new(1)
  audit.note_request()
  var late = copy audit
  expect late.arrives(reply, scan_count: 0, at: 30s) is none and not late.accepts_plain_seal()

  expect audit.arrives(reply, scan_count: 0, at: 29999ms) is none
  audit.note_round(start + 29999ms)
  expect audit.accepts_plain_seal()
  if each(true, false) { audit.note_round(start + 30s) } else { audit.note_coordinator_restart() }
  expect not audit.accepts_plain_seal()
}

test "a confirmation is the truth, until a later crossing's scan arrives" {
  var audit = asked()
  audit.note_confirmation(["ann"], :ashore, start)
  expect audit.judge_presence("ann", :flagged) == :needless_flag
  expect audit.scan_arrives(1, :boarding) is none
  expect audit.judge_presence("ann", :aboard) == :wrong_side
  expect audit.judge_presence("ann", each(:ashore, :flagged)) is none

  audit.note_crossing("ann", :boarding, fore, start)
  expect audit.scan_arrives(2, :boarding) is none
  expect audit.judge_presence("ann", :ashore) == :wrong_side
  expect audit.judge_presence("ann", :aboard) is none
}

test "a scan is a reason to doubt a confirmation only within 5 seconds of it" {
  (at, is_close) = each((-5001ms, false), (-5s, true), (5s, true), (5001ms, false))
  var audit = asked()
  audit.note_confirmation(["ann"], :ashore, start + at)
  expect audit.scan_arrives(1, :boarding) is none
  expect (audit.judge_presence("ann", :flagged) is none) == is_close
}

test "a scan that's set aside is no reason for a flag, even if it arrives afterward" {
  var audit = asked()
  audit.note_crossing("ann", :boarding, fore, start)
  expect audit.scan_arrives(2, :boarding) is none
  audit.note_confirmation(["ann"], :ashore, start)
  expect audit.scan_arrives(1, :boarding) is none
  expect audit.judge_presence("ann", :flagged) == :needless_flag
}

test "someone found ashore has to be warned of, and someone found aboard has to void the seal" {
  var audit = asked()
  audit.answer_arrives(1, final: 1)
  expect audit.scan_arrives(1, :boarding) is none
  audit.note_confirmation(["ann"], :aboard, start)
  audit.note_confirmation(["ann", "zed", "ann"], :ashore, start)
  expect audit.judge_seal(:sealed) is none
  due = Warnings { later_leavings: 1, out_of_touch: [fore] }
  expect audit.judge_warnings(:sealed, due) is none
  expect audit.judge_warnings(:sealed, Warnings { ..due, later_leavings: each(0, 2) })
    == :warnings_wrong

  audit.note_confirmation([each("ann", "bo")], :aboard, start)
  expect audit.judge_seal(:sealed) == :boarding_missed
  expect audit.judge_seal(:void) is none
  audit.note_request()
  expect audit.judge_seal(:pending) is none
}

test "after a retraction only the scans are the truth, even those that were set aside" {
  var audit = asked()
  audit.note_crossing("bo", :boarding, fore, start)
  expect audit.scan_arrives(2, :boarding, "bo") is none
  audit.note_confirmation(["ann", "bo"], :ashore, start)
  audit.note_confirmation(["cy", "zed"], :aboard, start)
  expect audit.scan_arrives(1, :boarding) is none
  audit.note_retraction(["ann", "bo", "zed"])

  person = each("ann", "bo", "cy", "zed")
  shown = each(Presence.all)
  truth: Presence = if person == "zed" { :ashore } else { :aboard }
  expect (audit.judge_presence(person, shown) is none) == (shown == truth)
}

test "a retraction has to bring back a flag, and take off just that person's later leavings" {
  var audit = after_crossings([(fore, :boarding, 0s), (aft, :leaving, 0s)])
  audit.note_confirmation(["ann", "bo"], :aboard, start)
  audit.note_request()
  audit.answer_arrives(1, final: 1)
  audit.answer_arrives(1, final: 1, from: aft)
  audit.note_confirmation(["ann", "bo"], :ashore, start)
  audit.note_retraction(["ann", "ann"])
  due = Warnings { flagged: 1, later_leavings: 1, out_of_touch: [fore, aft] }
  expect audit.judge_seal(:sealed) is none and audit.judge_warnings(:sealed, due) is none
  expect audit.judge_warnings(:sealed, Warnings { ..due, flagged: 0 }) == :warnings_wrong
  expect audit.judge_warnings(:sealed, Warnings { ..due, later_leavings: each(0, 2) })
    == :warnings_wrong
}

test "someone counts as one later leaving, and stays one through a retraction if it was scanned" {
  var audit = asked()
  for _ in 0..2 { audit.note_crossing("ann", :leaving, fore, start) }
  expect audit.scan_arrives(1, :boarding) is none
  audit.note_confirmation(["ann"], :ashore, start)
  answer_at = each(2..=3)  // The scans may overtake it.
  for number in 2..=3 {
    expect audit.scan_arrives(number, :leaving) is none
    if number == answer_at { audit.answer_arrives(1, final: 1) }
  }

  if each(false, true) { audit.note_retraction(["ann"]) }
  later_leavings = each(0..=3)
  expect (audit.judge_warnings(:sealed, Warnings { later_leavings, out_of_touch: [fore] }) is none)
    == (later_leavings == 1)
}

test "a retraction takes off no later leaving that was counted under an earlier request" {
  var audit = Audit.new(1)
  audit.note_confirmation(["ann", "bo"], :aboard, start)
  audit.note_request()
  audit.note_confirmation(["ann"], :ashore, start)
  audit.note_request()
  audit.answer_arrives(2, final: 0)
  audit.note_confirmation(["bo"], :ashore, start)
  audit.note_retraction(["ann"])
  expect audit.judge_warnings(:sealed, Warnings { later_leavings: 1, out_of_touch: [fore] }) is none
}

test "a seal has to warn of just those whom a retraction moved while it stood" {
  var audit = asked()
  expect audit.scan_arrives(1, :boarding) is none
  audit.note_confirmation(["bo", "cy"], :aboard, start)
  audit.note_request()
  audit.note_retraction(["cy"])
  audit.answer_arrives(2, final: 1)

  // Ann goes back aboard, and Bo stays ashore.
  audit.note_confirmation(["ann", "bo"], :ashore, start)
  audit.note_retraction(["ann", "bo", "bo", "zed"])
  moved_by_retraction = each(0..=3)
  expect (audit.judge_warnings(:sealed, Warnings { moved_by_retraction, out_of_touch: [fore] })
      is none)
    == (moved_by_retraction == 1)

  audit.note_request()
  audit.answer_arrives(3, final: 1)
  expect audit.judge_warnings(:sealed, Warnings { out_of_touch: [fore] }) is none
}

test "someone who was unlisted by a retraction can void the seal, and no retraction may revive it" {
  var audit = Audit.new(1)
  audit.note_confirmation(["zed"], :aboard, start)
  audit.note_request()
  audit.answer_arrives(1, final: 0)
  audit.note_retraction(["zed"])
  audit.note_confirmation(["zed"], :ashore, start)
  expect audit.judge_warnings(:sealed, Warnings { moved_by_retraction: 1, out_of_touch: [fore] })
    is none

  audit.note_retraction(["zed"])
  audit.note_confirmation(["zed"], :aboard, start)
  expect audit.judge_seal(:void) is none
  audit.note_retraction(["zed"])
  expect audit.judge_seal(:void) is none and audit.judge_seal(:sealed) == :revived
}
