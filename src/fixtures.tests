// The gangways and reports that several modules' tests share. Times count from `start`.
import ./protocol {
  Answer, ClockReading, Direction, Gangway, Report, RequestNumber, Scan, ScanNumber,
}

pub const start = Moment.epoch()
pub const fore = 0
pub const aft = 1

pub type ForeOrAft = Int where fore <= it <= aft

pub fn empty_report(gangway: Gangway) -> Report {
  Report { gangway, last_boarding: 0, news: :nothing }
}

// A scan that's sent unasked. It tells of no boarding but its own.
pub fn scan_report(
  gangway: Gangway,
  number: ScanNumber,
  direction: Direction,
  clock: Duration = 0s,
  person: Str = "ann",
) -> Report {
  Report {
    gangway,
    last_boarding: if direction is :boarding { number } else { 0 },
    news: :scan(Scan { gangway, number, person, direction, clock: start + clock }),
  }
}

pub fn answer_report(gangway: Gangway, final: Size, request: RequestNumber = 1) -> Report {
  Report { ..empty_report(gangway), news: :answer(Answer { request, final }) }
}

// A reply to a poll, with nothing in it but a reading of the clock.
pub fn clock_report(gangway: Gangway, clock: Duration, poll_sent: Duration = 0s) -> Report {
  reading = ClockReading { poll_sent_at: start + poll_sent, clock: start + clock }
  Report { ..empty_report(gangway), reading }
}
