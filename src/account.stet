// What the coordinator knows of one device.
import ./protocol { News, Report, RequestNumber, Scan }

pub type Account {
  pub readonly scans: Map<Int, Scan> = Map(),  // those that have arrived, by number
  pub readonly received: Size = 0,             // how many of them come before the first gap
  pub readonly highest: Size = 0,              // the highest of their numbers
  pub readonly last_boarding: Size = 0,        // the latest that any report has told of
  pub readonly final: Size? = none,            // the answer to the current request
}
  claim every number in 1..=@received { @scans.has(number) }
  claim not @scans.has(@received + 1)
  claim every number, _ in @scans { number <= @highest }
  claim every number, scan in @scans {
    scan.number == number and (scan.direction == :leaving or number <= @last_boarding)
  }

pub fn Account.new() -> Account {
  claim result.scans.is_empty() and result.last_boarding == 0 and result.final is none

  Account {}
}

// Whether the device has answered, and every scan up to its final number has arrived.
pub fn Account.is_complete(self) -> Bool {
  claim result == (@final is some(final) and every number in 1..=final { @scans.has(number) })

  @final is some(final) and final <= @received
}

pub fn Account.has_later_boarding(self) -> Bool { @final is some(final) and @last_boarding > final }

// Whether `receive` would learn anything from this report.
pub fn Account.is_news(self, report: Report, request: RequestNumber?) -> Bool {
  boarding_told_by(report) > @last_boarding or @lacks(report.news, request)
}

// Whether this is a scan, or the answer to this request, that hasn't arrived before.
pub fn Account.lacks(self, news: News, request: RequestNumber?) -> Bool {
  match news {
    :scan(scan) => not @scans.has(scan.number)
    :answer(answer) => @final is none and request == answer.request
    :nothing => false
  }
}

// Takes in a report from this account's device, while `request` is the officer's latest.
pub fn Account.receive(edit self, report: Report, request: RequestNumber?) {
  // Only an answer to this request counts, and nothing replaces it.
  claim if old @final is none and report.news is :answer(answer) and request == answer.request {
    @final == answer.final
  } else {
    @final == old @final
  }

  // A scan is kept the first time that it arrives, and nothing else is added or lost.
  claim every number: Int {
    if report.news is :scan(scan) and scan.number == number and not (old @scans).has(number) {
      @scans.get(number) == scan
    } else {
      @scans.get(number) == (old @scans).get(number)
    }
  }

  claim @last_boarding == max(old @last_boarding, boarding_told_by(report))

  @last_boarding = max(@last_boarding, boarding_told_by(report))
  match report.news {
    :scan(scan) => if not @scans.has(scan.number) {
      @scans[scan.number] = scan
      @highest = max(@highest, scan.number)
      while @scans.has(@received + 1) { @received += 1 }
    }
    :answer(answer) => if @final is none and request == answer.request { @final = answer.final }
    :nothing => {}
  }
}

// The number of the latest boarding that a report shows to have happened, or 0.
pub fn boarding_told_by(report: Report) -> Size {
  if report.news is :scan(scan) and scan.direction is :boarding {
    max(scan.number, report.last_boarding)
  } else {
    report.last_boarding
  }
}

pub fn Account.forget_answer(edit self) {
  claim @final is none and identical(@scans, old @scans) and @last_boarding == old @last_boarding

  @final = none
}
