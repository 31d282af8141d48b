// What the coordinator knows of one device.
import ./protocol { Person, Report, RequestNumber, Scan }

pub type Account {
  pub readonly scans: Map<Int, Scan> = Map(),  // those that have arrived, by number
  pub readonly received: Size = 0,             // how many of them come before the first gap
  highest: Size = 0,                           // the highest of their numbers
  pub readonly last_boarding: Size = 0,        // the latest that any report has told of
  pub readonly final: Size? = none,            // the answer to the current request
}
  claim every number in 1..=@received { @scans.has(number) }
  claim not @scans.has(@received + 1)
  claim every number, _ in @scans { number <= @highest }
  claim every number, scan in @scans {
    scan.number == number and (scan.direction == :leaving or number <= @last_boarding)
  }

pub fn Account.new() -> Account {
  claim result.scans.is_empty() and result.last_boarding == 0 and result.final is none

  Account {}
}

// Whether the device has answered, and every scan up to its final number has arrived.
pub fn Account.is_complete(self) -> Bool {
  claim result == (@final is some(final) and every number in 1..=final { @scans.has(number) })

  @final is some(final) and final <= @received
}

pub fn Account.has_later_boarding(self) -> Bool { @final is some(final) and @last_boarding > final }

// Whether a scan has arrived of this person leaving after the device gave its final number.
pub spec fn Account.has_later_leaving(self, person: Person) -> Bool {
  @final is some(final) and any number, scan in @scans {
    number > final and scan.direction == :leaving and scan.person == person
  }
}

// Whether `receive` would learn anything from this report.
pub fn Account.is_news(self, report: Report, request: RequestNumber?) -> Bool {
  boarding_told_by(report) > @last_boarding or match report.news {
    :scan(scan) => not @scans.has(scan.number)
    :answer(answer) => @final is none and request == answer.request
    :nothing => false
  }
}

// Takes in a report from this account's device, while `request` is the officer's latest.
// Returns the people whose later leavings this brings to light.
pub fn Account.receive(edit self, report: Report, request: RequestNumber?) -> List<Person> {
  // Only an answer to this request counts, and nothing replaces it.
  claim if old @final is none and report.news is :answer(answer) and request == answer.request {
    @final == answer.final
  } else {
    @final == old @final
  }

  // A scan is kept the first time that it arrives, and nothing else is added or lost.
  claim every number: Int {
    if report.news is :scan(scan) and scan.number == number and not (old @scans).has(number) {
      @scans.get(number) == scan
    } else {
      @scans.get(number) == (old @scans).get(number)
    }
  }

  claim @last_boarding == max(old @last_boarding, boarding_told_by(report))
  claim every person: Person {
    @has_later_leaving(person) == ((old self).has_later_leaving(person) or result.has(person))
  }

  @last_boarding = max(@last_boarding, boarding_told_by(report))
  match report.news {
    :scan(scan) => if not @scans.has(scan.number) {
      @scans[scan.number] = scan
      @highest = max(@highest, scan.number)
      while @scans.has(@received + 1) { @received += 1 }
      if @final is some(final) and scan.number > final and scan.direction is :leaving {
        return [scan.person]
      }
    }
    :answer(answer) => if @final is none and request == answer.request {
      @final = answer.final
      return @leavers_after(answer.final)  // Their scans overtook the answer.
    }
    :nothing => {}
  }

  []
}

// This goes by number, so that a request doesn't take a pass over every scan.
fn Account.leavers_after(self, final: Size) -> List<Person> {
  claim every person: Person {
    result.has(person) == @has_leaving_in(person, final, @highest)
  }

  var leavers = List<Person>()
  for before in final..@highest {
    if @scans.get(before + 1) is some(scan) and scan.direction is :leaving {
      leavers.push(scan.person)
    }
  }

  leavers
}

spec fn Account.has_leaving_in(self, person: Person, above: Int, up_to: Int) -> Bool {
  any number, scan in @scans {
    above < number <= up_to and scan.direction == :leaving and scan.person == person
  }
}

// The number of the latest boarding that a report shows to have happened, or 0.
pub fn boarding_told_by(report: Report) -> Size {
  if report.news is :scan(scan) and scan.direction is :boarding {
    max(scan.number, report.last_boarding)
  } else {
    report.last_boarding
  }
}

pub fn Account.forget_answer(edit self) {
  claim @final is none and identical(@scans, old @scans) and @last_boarding == old @last_boarding

  @final = none
}
