// What the audit knows of one gangway: what really happened there, and how much of that has reached
// the coordinator.
import ../network { Postmark }
import ../protocol { Answer, Direction, Person, Report, Scan }

// These are from NOTES.md, and are kept apart from the nodes' own constants.
pub const tolerance = 5s
const stale_age = 30s

pub data Crossing {
  person: Person,
  direction: Direction,
  clock: Moment,
  order: Int,          // its true place among the crossings at all gangways
  last_boarding: Int,  // the number of this gangway's last boarding, up to and including this
}

pub type History {
  // Scans
  pub readonly crossings: List<Crossing> = [],
  unarrived: Set<Int> = Set(),
  arrived_up_to: Int = 0,  // with none missing
  // For each scan up to the highest that has arrived, the first confirmation that can set it aside.
  set_aside_from: List<Int> = [],

  // Answers
  count_when_asked: Int = 0,
  pub readonly final: Int? = none,     // for the latest request, once that has arrived
  finals_sent: Map<Int, Int> = Map(),  // by request

  // The clock
  highest_clock: Moment? = none,  // of these crossings
  set_back_at: Int? = none,       // the first of them that was impossibly far behind that
  pub readonly was_clock_wrong: Bool = false,
  has_jumped: Bool = false,  // in a change that the device noticed

  // Contact
  heard_up_to: Int = 0,  // how many scans had been made when the newest report to arrive was sent
  // When the newest poll was sent whose reply came in time, since the coordinator last started.
  newest_timely_poll: Moment? = none,
}

pub fn History.new() -> History { History {} }

pub fn History.postmark(self) -> Postmark {
  Postmark { scan_count: @crossings.size, is_after_jump: @has_jumped }
}

// Scans

pub fn History.note_crossing(
  edit self,
  person: Person,
  direction: Direction,
  clock: Moment,
  order: Int,
) {
  number = @crossings.size + 1
  last_boarding = if direction is :boarding { number } else { @last_boarding_by(number - 1) }
  @crossings.push(Crossing { person, direction, clock, order, last_boarding })
  @unarrived.add(number)

  highest = @highest_clock else clock
  if clock + tolerance < highest - tolerance { @set_back_at = @set_back_at else number }
  @highest_clock = max(highest, clock)
}

fn History.last_boarding_by(self, number: Int) -> Int {
  if number == 0 { 0 } else { @crossings[number - 1].last_boarding }
}

pub fn History.was_made(self, scan: Scan) -> Bool {
  made = @crossings.get(scan.number - 1) else return false
  scan.person == made.person and scan.direction == made.direction and scan.clock == made.clock
}

// Returns whether this is the first time that the scan has arrived.
pub fn History.note_arrived(edit self, number: Int, next_confirmation: Int) -> Bool {
  if not @unarrived.swap_remove(number) { return false }
  while @arrived_up_to < @crossings.size and not @unarrived.has(@arrived_up_to + 1) {
    @arrived_up_to += 1
  }

  // A confirmation sets aside its people's scans up to the highest number that has arrived. That
  // number never falls, so once it has reached a scan, every confirmation from the next on covers
  // that scan, and none that came before does.
  @set_aside_from.grow_to(number, next_confirmation)
  true
}

// For a scan that has arrived, and a confirmation of its person.
pub fn History.is_set_aside(self, number: Int, confirmation: Int) -> Bool {
  confirmation >= @set_aside_from[number - 1]
}

// Answers

pub fn History.note_request(edit self) {
  @count_when_asked = @crossings.size
  @final = none
}

// Returns the final number that the device first sent for this answer's request.
pub fn History.note_answer_sent(edit self, answer: Answer) -> Int {
  @finals_sent.get_or_insert(answer.request, answer.final)
}

pub fn History.note_final(edit self, final: Int) { @final = final }

// Lists the person of each scan above this number that has arrived.
pub fn History.people_scanned_after(self, number: Int) -> List<Person> {
  var people = List<Person>()
  for at in number..@crossings.size {
    if not @unarrived.has(at + 1) { people.push(@crossings[at].person) }
  }

  people
}

// A final number that leaves out a scan from before the officer asked doesn't count as an answer.
pub fn History.is_complete(self) -> Bool {
  final = @final else return false
  @count_when_asked <= final <= @arrived_up_to
}

// This goes by when the reports were sent, and not by what they say, so it counts for any report.
pub fn History.has_told_of_later_boarding(self) -> Bool {
  @final is some(final) and @last_boarding_by(@heard_up_to) > final
}

// The clock

pub fn History.note_clock(edit self, error: Duration) {
  if not (-tolerance <= error <= tolerance) { @was_clock_wrong = true }
}

pub fn History.note_noticed_change(edit self, change: Duration) {
  if not (-10s <= change <= 10s) { @has_jumped = true }
}

// Whether a report that arrives now proves that this gangway's clock has been wrong.
pub fn History.is_clock_given_away(self, report: Report, postmark: Postmark, now: Moment) -> Bool {
  is_after_set_back = @set_back_at is some(number) and number <= postmark.scan_count
  postmark.is_after_jump or is_after_set_back or not is_plausible(report, now)
}

// Whether a clock that's within tolerance could have written a report that arrives now.
fn is_plausible(report: Report, now: Moment) -> Bool {
  if report.news is :scan(scan) and scan.clock > now + tolerance { return false }
  reading = report.reading else return true
  reading.poll_sent_at - tolerance <= reading.clock <= now + tolerance
}

// Contact

pub fn History.note_contact(edit self, report: Report, postmark: Postmark, now: Moment) {
  @heard_up_to = max(@heard_up_to, postmark.scan_count)
  if report.reading?.poll_sent_at is some(sent_at) and now < sent_at + stale_age {
    @newest_timely_poll = max(@newest_timely_poll else sent_at, sent_at)
  }
}

pub fn History.note_coordinator_restart(edit self) { @newest_timely_poll = none }

pub fn History.is_in_touch(self, last_round: Moment) -> Bool {
  @newest_timely_poll is some(sent_at) and last_round - sent_at < stale_age
}
