// Watches a simulation from outside, where the truth is known, and judges what the coordinator
// shows against the rules in NOTES.md. It keeps its own records and calls none of the nodes' code.
import ./audit/history { Crossing, History, tolerance }
import ./coordinator { Seal }
import ./manifest { Presence }
import ./network { Postmark }
import ./protocol { Answer, Direction, Gangway, Person, Report, Scan }
import ./watch { Warnings }

pub table Breach  | description: Str {
  sealed_early    | "the seal was granted with an answer or a scan missing"
  boarding_missed | "the seal wasn't void after a later boarding was known"
  revived         | "a void seal came back"
  wrong_side      | "someone was shown on the wrong side of the gangway"
  needless_flag   | "someone was flagged, though their scans showed which side they were on"
  scan_changed    | "a scan arrived that isn't the one which was made"
  answer_changed  | "a device gave two final numbers for one request"
  clock_missed    | "a clock was trusted after a report had proved it wrong"
  clock_blamed    | "a clock was distrusted with no proof that it was wrong"
  seal_withheld   | "there was no seal, though nothing stood in its way"
  warnings_wrong  | "a warning was missing, needless or miscounted"
}

// One person's crossings at one gangway, of those whose scans have arrived.
data Visits { gangway: Gangway, last: Crossing, highest_clock: Moment }

data Confirmation {
  direction: Direction,
  at: Moment,
  number: Int,            // among all confirmations, from 1
  crossings_before: Int,  // at all gangways
}

pub type Audit {
  histories: List<History>,
  crossing_count: Int = 0,
  visits: Map<Person, List<Visits>> = Map(),      // without the scans that are set aside
  all_visits: Map<Person, List<Visits>> = Map(),  // with them
  confirmation_count: Int = 0,
  confirmations: Map<Person, Confirmation> = Map(),  // each person's latest
  request_count: Int = 0,
  was_anyone_found_aboard: Bool = false,  // since the latest request
  found_ashore: Set<Person> = Set(),  // likewise, unless that's been retracted
  later_leavers: Set<Person> = Set(),  // those, and everyone with a later scan that has arrived
  moved_by_retraction: Set<Person> = Set(),  // under the latest request's seal
  was_void: Bool = false,
  people_in_doubt: Set<Person> = Set(),
  last_round: Moment = Moment.epoch(),
}

pub fn Audit.new(gangway_count: Size) -> Audit {
  Audit { histories: List.filled(gangway_count, History.new()) }
}

pub fn Audit.note_crossing(
  edit self,
  person: Person,
  direction: Direction,
  gangway: Gangway,
  clock: Moment,
) {
  @crossing_count += 1
  @histories[gangway].note_crossing(person, direction, clock, order: @crossing_count)
}

// `error` is how far this gangway's clock is from ship's time.
pub fn Audit.note_clock(edit self, gangway: Gangway, error: Duration) {
  @histories[gangway].note_clock(error)
}

// The device was running when its clock was moved by this much, and didn't crash before saving.
pub fn Audit.note_noticed_change(edit self, gangway: Gangway, change: Duration) {
  @histories[gangway].note_noticed_change(change)
}

// For a report that this gangway's device sends now.
pub fn Audit.postmark(self, gangway: Gangway) -> Postmark { @histories[gangway].postmark() }

pub fn Audit.note_request(edit self) {
  @request_count += 1
  @was_void = false
  @was_anyone_found_aboard = false
  @found_ashore.clear()
  @later_leavers.clear()
  @moved_by_retraction.clear()
  for edit history in @histories { history.note_request() }
}

// The coordinator has saved this, and it's taken as the truth.
pub fn Audit.note_confirmation(edit self, people: [Person], direction: Direction, now: Moment) {
  @confirmation_count += 1
  for person in Set.of(people) {
    if @request_count > 0 and not @may_end_with(person, direction) {
      if direction is :boarding {
        @was_anyone_found_aboard = true
      } else {
        @found_ashore.add(person)
        @review_leaving(person)
      }
    }

    @confirmations[person] = Confirmation {
      direction,
      at: now,
      number: @confirmation_count,
      crossings_before: @crossing_count,
    }

    @visits[person] = []
    @people_in_doubt.swap_remove(person)
  }
}

// The coordinator has saved this, so only these people's scans tell where they are. A seal that had
// to be void still has to be.
pub fn Audit.note_retraction(edit self, people: [Person]) {
  is_sealed = not @must_be_void() and @is_complete()
  for person in people {
    had_later_leaving = @later_leavers.has(person)
    was_aboard = not @may_end_with(person, :leaving)
    was_ashore = not @may_end_with(person, :boarding)

    @confirmations.swap_remove(person)
    @found_ashore.swap_remove(person)
    @review_leaving(person)
    @visits[person] = @all_visits.get(person) else []
    @review_doubt(person)

    // Someone who comes off the later leavings is judged as having been aboard.
    is_taken_off = had_later_leaving and not @later_leavers.has(person)
    has_moved = if was_aboard or is_taken_off {
      not @may_end_with(person, :boarding)
    } else {
      was_ashore and not @may_end_with(person, :leaving)
    }

    if is_sealed and has_moved { @moved_by_retraction.add(person) }
  }
}

pub fn Audit.note_round(edit self, now: Moment) { @last_round = now }

pub fn Audit.note_coordinator_restart(edit self) {
  for edit history in @histories { history.note_coordinator_restart() }
}

// A changed answer would make a later boarding pass for an earlier one, if the first were lost.
pub fn Audit.note_sending(edit self, report: Report) -> Breach? {
  :answer(answer) = report.news else return none
  first = @histories[report.gangway].note_answer_sent(answer)
  if answer.final == first { none } else { :answer_changed }
}

// A report has arrived once it's too late for the coordinator to lose it by crashing.
pub fn Audit.note_arrival(edit self, report: Report, postmark: Postmark, now: Moment) -> Breach? {
  gangway = report.gangway
  if @histories[gangway].is_clock_given_away(report, postmark, now) { @catch_clock(gangway) }
  @histories[gangway].note_contact(report, postmark, now)
  match report.news {
    :scan(scan) => return @note_scan(gangway, scan)
    :answer(answer) => @note_answer(gangway, answer)
    :nothing => {}
  }

  none
}

fn Audit.note_scan(edit self, gangway: Gangway, scan: Scan) -> Breach? {
  edit history = @histories[gangway]
  if not history.was_made(scan) { return :scan_changed }
  if not history.note_arrived(scan.number, next_confirmation: @confirmation_count + 1) {
    return none
  }

  crossing = history.crossings[scan.number - 1]
  add_visit(edit @all_visits.get_or_insert(scan.person, []), gangway, crossing)
  is_set_aside = @confirmations.get(scan.person) is some(confirmed)
    and history.is_set_aside(scan.number, confirmed.number)
  @review_leaving(scan.person)
  if is_set_aside { return none }
  add_visit(edit @visits.get_or_insert(scan.person, []), gangway, crossing)
  @review_doubt(scan.person)
  none
}

fn Audit.note_answer(edit self, gangway: Gangway, answer: Answer) {
  edit history = @histories[gangway]
  if answer.request != @request_count or history.final is not none { return }
  history.note_final(answer.final)

  // These people's scans overtook the answer.
  for person in history.people_scanned_after(answer.final) { @review_leaving(person) }
}

fn Audit.catch_clock(edit self, gangway: Gangway) {
  if @histories[gangway].is_clock_caught { return }
  @histories[gangway].is_clock_caught = true
  for person in @people() { @review_doubt(person) }
}

fn Audit.review_doubt(edit self, person: Person) {
  if @is_in_doubt(person) {
    @people_in_doubt.add(person)
  } else {
    @people_in_doubt.swap_remove(person)
  }
}

fn Audit.review_leaving(edit self, person: Person) {
  if @found_ashore.has(person) or @has_later_scan(person) {
    @later_leavers.add(person)
  } else {
    @later_leavers.swap_remove(person)
  }
}

// Under a seal it's a leaving, since a boarding would have voided that.
fn Audit.has_later_scan(self, person: Person) -> Bool {
  visits = @all_visits.get(person) else return false
  visits.any(here => @histories[here.gangway].final is some(final) and here.last.number > final)
}

fn add_visit(edit visits: List<Visits>, gangway: Gangway, crossing: Crossing) {
  edit here = visits.first_where(known => known.gangway == gangway)
    else return visits.push(Visits { gangway, last: crossing, highest_clock: crossing.clock })

  if crossing.order > here.last.order { here.last = crossing }
  here.highest_clock = max(here.highest_clock, crossing.clock)
}

pub fn Audit.judge_clock(self, gangway: Gangway, is_distrusted: Bool) -> Breach? {
  history = @histories[gangway]
  if not is_distrusted {
    return if history.is_clock_caught { :clock_missed } else { none }
  }

  if history.is_clock_caught and history.was_clock_wrong { none } else { :clock_blamed }
}

pub fn Audit.judge_seal(edit self, seal: Seal) -> Breach? {
  must_be_void = @must_be_void()
  if seal is :void {
    @was_void = true
    return if must_be_void { none } else { :seal_withheld }
  }

  if @was_void { return :revived }
  if must_be_void { return :boarding_missed }

  is_complete = @is_complete()
  if (seal is :sealed) == is_complete { return none }
  if is_complete { :seal_withheld } else { :sealed_early }
}

fn Audit.must_be_void(self) -> Bool {
  @was_anyone_found_aboard or @histories.any(history => history.has_told_of_later_boarding())
}

fn Audit.is_complete(self) -> Bool { @histories.all(history => history.is_complete()) }

// This supposes that `seal` is right.
pub fn Audit.judge_warnings(self, seal: Seal, shown: Warnings) -> Breach? {
  if seal is not :sealed {
    return if shown == Warnings {} { none } else { :warnings_wrong }
  }

  var out_of_touch = List<Gangway>()
  for gangway, history in @histories {
    if history.final is none { return :sealed_early }
    if not history.is_in_touch(@last_round) { out_of_touch.push(gangway) }
  }

  is_right = shown.flagged == @people_in_doubt.size
    and shown.later_leavings == @later_leavers.size
    and shown.moved_by_retraction == @moved_by_retraction.size
    and shown.out_of_touch == out_of_touch
  if is_right { none } else { :warnings_wrong }
}

// Someone is judged by the truly last of their confirmations and their scans that have arrived.
pub fn Audit.judge_presence(self, person: Person, shown: Presence) -> Breach? {
  visits = @visits.get(person) else return if shown is :ashore { none } else { :wrong_side }
  if shown is :flagged {
    return if @is_in_doubt(person) { none } else { :needless_flag }
  }

  last = visits.max_by(here => here.last.order)?.last
  is_aboard = if @confirmations.get(person) is some(confirmed)
      and (last?.order else 0) <= confirmed.crossings_before {
    confirmed.direction == :boarding
  } else {
    last?.direction == :boarding
  }

  if (shown is :aboard) == is_aboard { none } else { :wrong_side }
}

fn Audit.is_in_doubt(self, person: Person) -> Bool {
  @may_end_with(person, :boarding) and @may_end_with(person, :leaving)
}

// Whether someone may be on the side that this direction leads to, going only by what the
// coordinator can know.
fn Audit.may_end_with(self, person: Person, direction: Direction) -> Bool {
  visits = @visits.get(person) else return direction is :leaving
  confirmation = @confirmations.get(person)
  if confirmation is none and visits.is_empty() { return direction is :leaving }
  if confirmation is some(confirmed)
      and confirmed.direction == direction
      and visits.all(there => @may_be_over_by(there, confirmed.at)) {
    return true
  }

  visits.any(here => {
    if here.last.direction != direction { return false }
    if @histories[here.gangway].is_clock_caught { return true }
    latest = here.last.clock + tolerance
    if confirmation is some(confirmed) and latest < confirmed.at { return false }
    visits.all(there => there.gangway == here.gangway or @may_be_over_by(there, latest))
  })
}

// Whether all of these crossings may have happened by this moment of ship's time.
fn Audit.may_be_over_by(self, visits: Visits, moment: Moment) -> Bool {
  @histories[visits.gangway].is_clock_caught or visits.highest_clock - tolerance <= moment
}

pub fn Audit.people(self) -> List<Person> { @visits.keys() }
