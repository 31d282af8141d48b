// Proves that the two nodes' rules fit together, over any network at all and through any crashes.
// The program doesn't run this.
//
// A `Link` is the coordinator, any one device, and every message that has passed between them. Any
// of those may be delivered at any time, as often as the network likes or never. Reports from the
// other gangways may say anything. Either machine may crash at any point, and restart or not.
import ./coordinator { Coordinator }
import ./machine { CoordinatorMachine, CrashPoint, DeviceMachine }
import ./protocol { Answer, Direction, Gangway, Person, Poll, Report, Scan }

pub type Link {
  coordinator: CoordinatorMachine,
  device: DeviceMachine,
  polls: List<Poll> = [],
  reports: List<Report> = [],
  // How many scans the device had really made when the officer last asked.
  scans_when_asked: ProofOnly<Size> = proof_only(0),
}
  claim @device.state.gangway == @device.gangway
  claim @device.gangway < @coordinator.state.accounts.size
  claim @scans_when_asked <= @device.state.scans.size
  claim every poll in @polls { (poll.request else 0) <= (@coordinator.state.request else 0) }
  claim if @device.state.answer is some(answer) {
    is_fresh_or_old(answer, @coordinator.state, @scans_when_asked)
  }
  claim every report in @reports {
    report.gangway == @device.gangway and match report.news {
      :scan(scan) => @device.state.scans.get(scan.number - 1) == scan
      :answer(answer) => is_fresh_or_old(answer, @coordinator.state, @scans_when_asked)
      :nothing => true
    }
  }

  // The coordinator holds only scans that the device made, under the numbers that it gave them.
  claim every number, scan in @coordinator.state.accounts[@device.gangway].scans {
    @device.state.scans.get(number - 1) == scan
  }

  claim if @coordinator.state.accounts[@device.gangway].final is some(final) {
    final >= @scans_when_asked
  }

// An answer either is to an earlier request, or covers every scan from before the current one.
spec fn is_fresh_or_old(answer: Answer, coordinator: Coordinator, scans_when_asked: Int) -> Bool {
  current = coordinator.request else 0
  answer.request < current or (answer.request == current and answer.final >= scans_when_asked)
}

// A sealed manifest has every scan that was made before the officer asked.
pub proof fn nothing_is_left_out(link: Link) {
  require link.coordinator.state.seal() == :sealed

  claim every at in 0..link.scans_when_asked {
    link.coordinator.state.manifest.recorded.has(link.device.state.scans[at])
  }

  // Each such scan is within the final number, so it has arrived, and what arrives is recorded.
  account = link.coordinator.state.accounts[link.device.gangway]
  prove every at in 0..link.scans_when_asked {
    link.coordinator.state.manifest.recorded.has(link.device.state.scans[at])
  } by {
    prove account.scans.has(at + 1)
  }
}

pub fn Link.new(gangway_count: Size, gangway: Gangway) -> Link {
  require gangway < gangway_count

  Link { coordinator: CoordinatorMachine.new(gangway_count), device: DeviceMachine.new(gangway) }
}

pub fn Link.cross(edit self, person: Person, direction: Direction, clock: Moment) {
  @reports.append(@device.handle(:crossed(person, direction, clock)).1)
}

pub fn Link.ask_for_seal(edit self) {
  if @coordinator.handle(:seal_asked).took_effect {
    @scans_when_asked = proof_only(@device.state.scans.size)
  }
}

pub fn Link.send_poll(edit self, now: Moment) {
  running = @coordinator.memory else return
  @polls.push(running.poll(@device.gangway, now))
}

pub fn Link.deliver_poll(edit self, at: Size, clock: Moment) {
  require at < @polls.size

  @reports.append(@device.handle(:polled(@polls[at], clock)).1)
}

pub fn Link.deliver_report(edit self, at: Size, now: Moment) {
  require at < @reports.size

  _ = @coordinator.handle(:arrived(@reports[at], now))
}

pub fn Link.deliver_from_elsewhere(edit self, report: Report, now: Moment) {
  require report.gangway != @device.gangway

  _ = @coordinator.handle(:arrived(report, now))
}

pub fn Link.crash_device(edit self, point: CrashPoint) { _ = @device.crash(point) }

pub fn Link.restart_device(edit self) { @device.restart() }

pub fn Link.crash_coordinator(edit self, point: CrashPoint) { _ = @coordinator.crash(point) }

pub fn Link.restart_coordinator(edit self) { @coordinator.restart() }
