// Proves that the two nodes' rules fit together, over any network at all. The program doesn't run
// this.
//
// A `Link` is the coordinator, any one device, and every message that has passed between them. Any
// of those may be delivered at any time, as often as the network likes or never. Reports from the
// other gangways may say anything.
import ./coordinator { Coordinator }
import ./device { Device }
import ./protocol { Answer, Direction, Gangway, Person, Poll, Report }

pub type Link {
  coordinator: Coordinator,
  device: Device,
  polls: List<Poll> = [],
  reports: List<Report> = [],
  scans_when_asked: Size = 0,  // how many the device had really made when the officer last asked
}
  claim @device.gangway < @coordinator.accounts.size and @scans_when_asked <= @device.scans.size
  claim every poll in @polls { (poll.request else 0) <= (@coordinator.request else 0) }
  claim if @device.answer is some(answer) {
    is_fresh_or_old(answer, @coordinator, @scans_when_asked)
  }
  claim every report in @reports {
    report.gangway == @device.gangway and match report.news {
      :scan(scan) => @device.scans.get(scan.number - 1) == scan
      :answer(answer) => is_fresh_or_old(answer, @coordinator, @scans_when_asked)
      :nothing => true
    }
  }

  // The coordinator holds only scans that the device made, under the numbers that it gave them.
  claim every number, scan in @coordinator.accounts[@device.gangway].scans {
    @device.scans.get(number - 1) == scan
  }

  claim if @coordinator.accounts[@device.gangway].final is some(final) {
    final >= @scans_when_asked
  }

// An answer either is to an earlier request, or covers every scan from before the current one.
spec fn is_fresh_or_old(answer: Answer, coordinator: Coordinator, scans_when_asked: Int) -> Bool {
  current = coordinator.request else 0
  answer.request < current or (answer.request == current and answer.final >= scans_when_asked)
}

// A sealed manifest has every scan that was made before the officer asked.
pub proof fn nothing_is_left_out(link: Link) {
  require link.coordinator.seal() == :sealed

  claim every at in 0..link.scans_when_asked {
    link.coordinator.manifest.recorded.has(link.device.scans[at])
  }

  // Each such scan is within the final number, so it has arrived, and what arrives is recorded.
  account = link.coordinator.accounts[link.device.gangway]
  prove every at in 0..link.scans_when_asked {
    link.coordinator.manifest.recorded.has(link.device.scans[at])
  } by {
    prove account.scans.has(at + 1)
  }
}

pub fn Link.new(gangway_count: Size, gangway: Gangway) -> Link {
  require gangway < gangway_count

  Link { coordinator: Coordinator.new(gangway_count), device: Device.new(gangway) }
}

pub fn Link.cross(edit self, person: Person, direction: Direction, clock: Moment) {
  @reports.append(@device.handle(:crossed(person, direction, clock)))
}

pub fn Link.ask_for_seal(edit self) {
  @coordinator.handle(:seal_asked)
  @scans_when_asked = @device.scans.size
}

pub fn Link.send_poll(edit self, now: Moment) {
  @polls.push(@coordinator.poll(@device.gangway, now))
}

pub fn Link.deliver_poll(edit self, at: Size, clock: Moment) {
  require at < @polls.size

  @reports.append(@device.handle(:polled(@polls[at], clock)))
}

pub fn Link.deliver_report(edit self, at: Size, now: Moment) {
  require at < @reports.size

  @coordinator.handle(:arrived(@reports[at], now))
}

pub fn Link.deliver_from_elsewhere(edit self, report: Report, now: Moment) {
  require report.gangway != @device.gangway and report.gangway < @coordinator.accounts.size

  @coordinator.handle(:arrived(report, now))
}
