// The rules for the device at one gangway. It needs no connection to scan.
//
// To survive a crash, whatever runs a device adds each event that `must_save` to a journal on disk,
// before it sends the reports or lets the person through. `recover` replays that journal.
import ./protocol {
  Answer, ClockReading, Direction, Gangway, News, Person, Poll, Report, Scan, clock_tolerance,
}

// A long backlog is sent a part at a time, so that it doesn't flood a link that has just come back.
pub const scans_per_reply = 100

pub type Device {
  pub readonly gangway: Gangway,
  pub readonly scans: List<Scan> = [],
  pub readonly answer: Answer? = none,  // to the newest request that it has heard of
  last_boarding: Size = 0,
  highest_clock: Moment? = none,  // of its scans
  clock_went_back: Bool = false,
  pub readonly clock_jumped: Bool = false,
}
  // Scans are numbered in sequence, with no gaps.
  claim every at, scan in @scans { scan.number == at + 1 and scan.gangway == @gangway }
  claim is_last_boarding(@last_boarding, @scans)
  claim if @answer is some(answer) { answer.final <= @scans.size }
  claim if @highest_clock is some(highest) {
    @scans.all(scan => scan.clock <= highest) and @scans.any(scan => scan.clock == highest)
  } else {
    @scans.is_empty()
  }
  claim @clock_went_back == times_go_back(@scans)

// Whether this is the number of the last boarding among a device's scans, or 0 if there's none.
pub spec fn is_last_boarding(number: Int, scans: [Scan]) -> Bool {
  0 <= number <= scans.size
    and (number == 0 or scans[number - 1].direction == :boarding)
    and every at in number..scans.size { scans[at].direction == :leaving }
}

// Whether a device's scans go back in time by more than a clock that's within 5 seconds could.
pub spec fn times_go_back(scans: [Scan]) -> Bool {
  any later in 0..scans.size {
    any earlier in 0..later { scans[earlier].clock - scans[later].clock > 10s }
  }
}

pub fn Device.new(gangway: Gangway) -> Device {
  claim result.gangway == gangway and result.scans.is_empty() and result.answer is none
  claim not result.clock_jumped

  Device { gangway }
}

// Whether a report says just what this device has done.
pub spec fn Device.stands_by(self, report: Report) -> Bool {
  report.gangway == @gangway
    and is_last_boarding(report.last_boarding, @scans)
    and report.clock_went_back == times_go_back(@scans)
    and report.clock_jumped == @clock_jumped
    and match report.news {
      :scan(scan) => @scans.get(scan.number - 1) == scan
      :answer(answer) => @answer == answer
      :nothing => true
    }
}

fn Device.scan(edit self, person: Person, direction: Direction, clock: Moment) -> Report {
  // The scan is added to the others, and doesn't change a final number that's been given.
  claim result.news is :scan(scan)
    and scan.person == person
    and scan.direction == direction
    and scan.clock == clock
    and @scans == old @scans + [scan]

  claim @answer == old @answer and @gangway == old @gangway and @clock_jumped == old @clock_jumped
  claim @stands_by(result)

  made = Scan { gangway: @gangway, number: @scans.size + 1, person, direction, clock }
  @scans.push(made)
  if direction is :boarding { @last_boarding = made.number }

  highest = @highest_clock else clock
  if highest - clock > clock_tolerance * 2 { @clock_went_back = true }
  @highest_clock = max(highest, clock)
  @report(:scan(made))
}

// Whether the poll brings a request that's newer than any which this device has answered.
fn Device.has_new_request(self, poll: Poll) -> Bool {
  request = poll.request else return false
  answer = @answer else return true
  request > answer.request
}

// Replies with the device's answer, if it has been asked, and the first scans that haven't arrived.
// There's always some reply, so that the coordinator can check the device's clock.
fn Device.reply(edit self, poll: Poll, clock: Moment) -> List<Report> {
  // A new request's final number covers every scan so far, and no repeated or late poll changes it.
  claim if poll.request is some(request)
      and (old @answer is none or (old @answer is some(last) and last.request < request)) {
    @answer == Answer { request, final: @scans.size }
  } else {
    @answer == old @answer
  }

  claim @scans == old @scans and @gangway == old @gangway and @clock_jumped == old @clock_jumped
  claim every report in result {
    @stands_by(report) and report.reading == ClockReading { poll_sent_at: poll.sent_at, clock }
  }

  if @has_new_request(poll) and poll.request is some(request) {
    @answer = Answer { request, final: @scans.size }
  }

  reading = ClockReading { poll_sent_at: poll.sent_at, clock }
  var reports = List<Report>()
  if @answer is some(answer) { reports.push(@report(:answer(answer), reading)) }
  for at in poll.received..min(poll.received + scans_per_reply, @scans.size) {
    reports.push(@report(:scan(@scans[at]), reading))
  }

  if reports.is_empty() { reports.push(@report(:nothing, reading)) }
  reports
}

fn Device.report(self, news: News, reading: ClockReading? = none) -> Report {
  Report {
    gangway: @gangway,
    last_boarding: @last_boarding,
    news,
    reading,
    clock_went_back: @clock_went_back,
    clock_jumped: @clock_jumped,
  }
}

// No change this large could both start and end within the tolerance.
fn is_jump(change: Duration) -> Bool { change.abs() > clock_tolerance * 2 }

pub type Event =
  | crossed(person: Person, direction: Direction, clock: Moment)
  | polled(poll: Poll, clock: Moment)
  | clock_moved(by: Duration)

pub fn Device.must_save(self, event: Event) -> Bool {
  match event {
    :crossed(_, _, _) => true
    :polled(poll, _) => @has_new_request(poll)
    :clock_moved(by) => is_jump(by) and not @clock_jumped
  }
}

// Returns the reports to send.
pub fn Device.handle(edit self, event: Event) -> List<Report> {
  // An event that isn't saved leaves nothing for a crash to lose.
  claim (old self).must_save(event) or identical(self, old self)

  // A jump is one change of more than 10 seconds, either way, and it's never forgotten.
  claim @clock_jumped
    == (old @clock_jumped or (event is :clock_moved(by) and (by < -10s or by > 10s)))
  claim if event is :clock_moved(_) { result.is_empty() }

  match event {
    :crossed(person, direction, clock) => [@scan(person, direction, clock)]
    :polled(poll, clock) => @reply(poll, clock)
    :clock_moved(by) => {
      if is_jump(by) { @clock_jumped = true }
      []
    }
  }
}

// The reports aren't sent again. The next poll asks for any that are needed.
pub fn Device.recover(gangway: Gangway, journal: [Event]) -> Device {
  claim identical(replayed(gangway, journal), result)

  var device = Device.new(gangway)
  for at, event in journal {
    invariant identical(replayed(gangway, journal[..at]), device)

    _ = device.handle(event)
  }

  device
}

// What a new device is like once it has handled these events.
pub spec fn replayed(gangway: Gangway, events: [Event]) -> Device? {
  last = events.last() else return Device.new(gangway)
  (try replayed(gangway, events[..events.size - 1])).after(last)
}

// This is `handle` in a form that a claim can call. To a proof, it's none if `handle` panics.
pub fn Device.after(self, event: Event) -> Device? {
  var next = copy self
  _ = next.handle(event)
  next
}
