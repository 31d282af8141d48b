// What the devices and the coordinator say to each other.
//
// A device reports each scan as it's made. The coordinator also polls every device regularly, and
// the reply repeats whatever is still needed. So any message may be lost, delayed or repeated.

// A gangway's position in the ship's list of them. Each gangway has one device.
pub type Gangway = Size
pub type Person = Text
pub type Direction = boarding | leaving

// Each device numbers its own scans 1, 2, 3 and so on.
pub type ScanNumber = Size where it >= 1

pub data Scan {
  gangway: Gangway,
  number: ScanNumber,
  person: Person,
  direction: Direction,
  clock: Moment,  // what the device's own clock said
}

// How far a device's clock may be from ship's time, in either direction.
pub const clock_tolerance = 5s

// The claims spell the tolerance out, so that they notice a change to the constant.
pub spec fn is_on_time(clock: Moment, ships_time: Moment) -> Bool {
  -5s <= clock - ships_time <= 5s
}

// The officer's requests for a seal are numbered from 1, so that a late answer to one of them can't
// be taken for an answer to the next.
pub type RequestNumber = Size where it >= 1

// From the coordinator to a device.
pub data Poll {
  request: RequestNumber?,  // the officer's latest request
  received: Size,           // all of the device's scans up to this number have arrived
  sent_at: Moment,          // by the coordinator's clock, which is ship's time
}

// A device's final scan number for a request, which is 0 if it had made no scans.
pub data Answer { request: RequestNumber, final: Size }

// From a device to the coordinator.
pub data Report {
  gangway: Gangway,
  // The number of the device's latest boarding, or 0. It's in every report so that a boarding voids
  // a seal as soon as anything sent after it arrives, even if its own scan was lost.
  last_boarding: Size,
  news: News,
  reading: ClockReading? = none,  // in a reply to a poll
  // Whether the times of the device's scans have ever gone back by more than the tolerance allows.
  // A clock may be wrong only while the device is disconnected, where no poll can see it.
  clock_went_back: Bool = false,
  // Whether the device ever noticed a change to its clock that was too large for the tolerance.
  clock_jumped: Bool = false,
}

pub type News = scan(Scan) | answer(Answer) | nothing

// What the device's clock said when a poll arrived.
pub data ClockReading { poll_sent_at: Moment, clock: Moment }
