// Watches a simulation from outside, where the truth is known, and judges what the coordinator
// shows against the rules in NOTES.md. It keeps its own records and calls none of the nodes' code.
import ./audit/history { History }
import ./audit/roster { Confirmation, Roster }
import ./coordinator { Seal }
import ./manifest { Presence, Side }
import ./network { Postmark }
import ./protocol { Answer, Direction, Gangway, Person, Report, Scan }
import ./watch { Warnings }

pub table Breach  | description: Str {
  sealed_early    | "the seal was granted with an answer or a scan missing"
  boarding_missed | "the seal wasn't void after a later boarding was known"
  revived         | "a void seal came back"
  wrong_side      | "someone was shown on the wrong side of the gangway"
  needless_flag   | "someone was flagged, though their scans showed which side they were on"
  scan_changed    | "a scan arrived that isn't the one which was made"
  answer_changed  | "a device gave two final numbers for one request"
  clock_missed    | "a clock was trusted after a report had proved it wrong"
  clock_blamed    | "a clock was distrusted with no proof that it was wrong"
  seal_withheld   | "there was no seal, though nothing stood in its way"
  warnings_wrong  | "a warning was missing, needless or miscounted"
}

pub type Audit {
  histories: List<History>,  // one for each gangway
  roster: Roster,
  crossing_count: Int = 0,
  confirmation_count: Int = 0,
  was_void: Bool = false,  // since the latest request
  last_round: Moment = Moment.epoch(),
}

pub fn Audit.new(gangway_count: Size) -> Audit {
  Audit { histories: List.filled(gangway_count, History.new()), roster: Roster.new(gangway_count) }
}

pub fn Audit.note_crossing(
  edit self,
  person: Person,
  direction: Direction,
  gangway: Gangway,
  clock: Moment,
) {
  @crossing_count += 1
  @histories[gangway].note_crossing(person, direction, clock, order: @crossing_count)
}

// `error` is how far this gangway's clock is from ship's time.
pub fn Audit.note_clock(edit self, gangway: Gangway, error: Duration) {
  @histories[gangway].note_clock(error)
}

// The device was running when its clock was moved by this much, and didn't crash before saving.
pub fn Audit.note_noticed_change(edit self, gangway: Gangway, change: Duration) {
  @histories[gangway].note_noticed_change(change)
}

// For a report that this gangway's device sends now.
pub fn Audit.postmark(self, gangway: Gangway) -> Postmark { @histories[gangway].postmark() }

pub fn Audit.note_request(edit self) {
  @roster.note_request()
  @was_void = false
  for edit history in @histories { history.note_request() }
}

// The coordinator has saved this, and it's taken as the truth.
pub fn Audit.note_confirmation(edit self, people: [Person], side: Side, now: Moment) {
  @confirmation_count += 1
  confirmation = Confirmation {
    side,
    at: now,
    number: @confirmation_count,
    crossings_before: @crossing_count,
  }

  for person in people { @roster.note_confirmation(person, confirmation) }
}

// The coordinator has saved this, so only these people's scans tell where they are. A seal that had
// to be void still has to be.
pub fn Audit.note_retraction(edit self, people: [Person]) {
  is_sealed = not @must_be_void() and @is_complete()
  for person in people { @roster.note_retraction(person, is_sealed) }
}

pub fn Audit.note_round(edit self, now: Moment) { @last_round = now }

pub fn Audit.note_coordinator_restart(edit self) {
  for edit history in @histories { history.note_coordinator_restart() }
}

// A changed answer would make a later boarding pass for an earlier one, if the first were lost.
pub fn Audit.note_sending(edit self, report: Report) -> Breach? {
  :answer(answer) = report.news else return none
  first = @histories[report.gangway].note_answer_sent(answer)
  if answer.final == first { none } else { :answer_changed }
}

// A report has arrived once it's too late for the coordinator to lose it by crashing.
pub fn Audit.note_arrival(edit self, report: Report, postmark: Postmark, now: Moment) -> Breach? {
  gangway = report.gangway
  if @histories[gangway].is_clock_given_away(report, postmark, now) {
    @roster.note_caught_clock(gangway)
  }

  @histories[gangway].note_contact(report, postmark, now)
  match report.news {
    :scan(scan) => return @note_scan(gangway, scan)
    :answer(answer) => @note_answer(gangway, answer)
    :nothing => {}
  }

  none
}

fn Audit.note_scan(edit self, gangway: Gangway, scan: Scan) -> Breach? {
  edit history = @histories[gangway]
  if not history.was_made(scan) { return :scan_changed }
  if not history.note_arrived(scan.number, next_confirmation: @confirmation_count + 1) {
    return none
  }

  is_set_aside = @roster.confirmation_of(scan.person) is some(confirmed)
    and history.is_set_aside(scan.number, confirmed.number)
  @roster.note_scan(gangway, history.crossings[scan.number - 1], is_set_aside)
  if history.final is some(final) and scan.number > final { @roster.note_later_scan(scan.person) }
  none
}

fn Audit.note_answer(edit self, gangway: Gangway, answer: Answer) {
  edit history = @histories[gangway]
  if answer.request != @roster.request or history.final is not none { return }
  history.note_final(answer.final)

  // These people's scans overtook the answer.
  for person in history.people_scanned_after(answer.final) { @roster.note_later_scan(person) }
}

pub fn Audit.judge_clock(self, gangway: Gangway, is_distrusted: Bool) -> Breach? {
  is_caught = @roster.is_clock_caught[gangway]
  if not is_distrusted {
    return if is_caught { :clock_missed } else { none }
  }

  if is_caught and @histories[gangway].was_clock_wrong { none } else { :clock_blamed }
}

pub fn Audit.judge_seal(edit self, seal: Seal) -> Breach? {
  must_be_void = @must_be_void()
  if seal is :void {
    @was_void = true
    return if must_be_void { none } else { :seal_withheld }
  }

  if @was_void { return :revived }
  if must_be_void { return :boarding_missed }

  is_complete = @is_complete()
  if (seal is :sealed) == is_complete { return none }
  if is_complete { :seal_withheld } else { :sealed_early }
}

fn Audit.must_be_void(self) -> Bool {
  @roster.was_anyone_found_aboard or @histories.any(history => history.has_told_of_later_boarding())
}

fn Audit.is_complete(self) -> Bool { @histories.all(history => history.is_complete()) }

// This supposes that `seal` is right.
pub fn Audit.judge_warnings(self, seal: Seal, shown: Warnings) -> Breach? {
  if seal is not :sealed {
    return if shown == Warnings {} { none } else { :warnings_wrong }
  }

  var out_of_touch = List<Gangway>()
  for gangway, history in @histories {
    if history.final is none { return :sealed_early }
    if not history.is_in_touch(@last_round) { out_of_touch.push(gangway) }
  }

  is_right = shown.flagged == @roster.counts.in_doubt
    and shown.later_leavings == @roster.counts.later_leavings
    and shown.moved_by_retraction == @roster.counts.moved_by_retraction
    and shown.out_of_touch == out_of_touch
  if is_right { none } else { :warnings_wrong }
}

pub fn Audit.judge_presence(self, person: Person, shown: Presence) -> Breach? {
  if shown is :flagged {
    if @roster.is_in_doubt(person) { return none }
    return if @roster.has(person) { :needless_flag } else { :wrong_side }
  }

  if (shown is :aboard) == @roster.is_aboard(person) { none } else { :wrong_side }
}

pub fn Audit.people(self) -> List<Person> { @roster.people() }
