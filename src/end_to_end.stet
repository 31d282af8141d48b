// Proves that the two nodes' rules fit together, over any network at all and through any crashes.
// The program doesn't run this.
//
// A `Link` is the coordinator, any one device, and every message that has passed between them. Any
// of those may be delivered at any time, as often as the network likes or never. Reports from the
// other gangways may say anything. Either machine may crash at any point, and restart or not.
import ./coordinator { Coordinator }
import ./machine { CoordinatorMachine, CrashPoint, DeviceMachine }
import ./manifest { Side }
import ./protocol { Answer, Direction, Gangway, Person, Poll, Report, Scan }

data Sent { report: Report, scans_when_sent: Size, is_after_jump: Bool }

pub type Link {
  coordinator: CoordinatorMachine,
  device: DeviceMachine,
  polls: List<Poll> = [],
  reports: List<Sent> = [],

  // What really happened, whatever the nodes believe.
  scan_count: Size = 0,
  scans_when_asked: Size = 0,  // how many had been made when the officer last asked
  heard_up_to: Size = 0,  // and when the newest report that has arrived was sent
  newest_answered: Size = 0,  // the newest request whose answer has arrived, or 0
  scans_before_jump: Size? = none,  // once the device has noticed its clock move by more than 10 s
  has_heard_after_jump: Bool = false,  // whether a report that it sent after that has arrived
}
  claim @device.state.gangway == @device.gangway
  claim @device.gangway < @coordinator.state.accounts.size
  claim @device.state.scans.size == @scan_count
  claim @scans_when_asked <= @scan_count and @heard_up_to <= @scan_count
  claim every poll in @polls { (poll.request else 0) <= (@coordinator.state.request else 0) }
  claim if @device.state.answer is some(answer) {
    is_fresh_or_old(answer, @coordinator.state, @scans_when_asked)
  }
  claim every sent in @reports {
    sent.report.gangway == @device.gangway and match sent.report.news {
      :scan(scan) =>
        @device.state.scans.get(scan.number - 1) == scan and scan.number <= sent.scans_when_sent
      :answer(answer) => is_fresh_or_old(answer, @coordinator.state, @scans_when_asked)
      :nothing => true
    }
  }

  // The device gives only one final number for the current request.
  claim every sent in @reports {
    if sent.report.news is :answer(answer) and @coordinator.state.request == answer.request {
      @device.state.answer == answer
    }
  }

  // Each report tells of the last boarding before it was sent, and the coordinator keeps the
  // newest.
  claim every sent in @reports {
    is_last_boarding_by(sent.scans_when_sent, sent.report.last_boarding, @device.state.scans)
  }
  claim is_last_boarding_by(
    @heard_up_to,
    @coordinator.state.accounts[@device.gangway].last_boarding,
    @device.state.scans,
  )

  // The coordinator holds only scans that the device made, under the numbers that it gave them.
  claim every number, scan in @coordinator.state.accounts[@device.gangway].scans {
    @device.state.scans.get(number - 1) == scan
  }

  // It holds the device's own answer to the current request, as soon as that has arrived.
  claim @newest_answered <= (@coordinator.state.request else 0)
  claim if @coordinator.state.accounts[@device.gangway].final is some(final) {
    @device.state.answer is some(answer)
      and answer.final == final
      and @coordinator.state.request == answer.request
      and @newest_answered == answer.request
  } else {
    @coordinator.state.request is none or @newest_answered < (@coordinator.state.request else 0)
  }

  // The device keeps a jump through any crash, and tells of it in every later report.
  claim @device.state.clock_jumped == (@scans_before_jump is not none)
  claim every sent in @reports {
    sent.report.clock_jumped == sent.is_after_jump
      and if @scans_before_jump is some(count) and sent.scans_when_sent > count {
        sent.is_after_jump
      }
  }

  // Once any report has arrived that was sent after a jump, that clock is never trusted again.
  claim if @has_heard_after_jump {
    @coordinator.state.manifest.wrong_clocks.has(@device.gangway)
  }

  // So nobody is put on either side by the time of a scan that was made after a jump.
  claim every number, _ in @coordinator.state.accounts[@device.gangway].scans {
    if @scans_before_jump is some(count) and number > count {
      @coordinator.state.manifest.wrong_clocks.has(@device.gangway)
    }
  }

  // A void seal stays void until the officer asks again, whatever is confirmed, is retracted or
  // arrives, and whoever crashes.
  claim every method {
    if (old @coordinator).state.seal() == :void
        and @coordinator.state.request == (old @coordinator).state.request {
      @coordinator.state.seal() == :void
    }
  }

  // Likewise, someone who was moved by retraction goes on counting.
  claim every method {
    if @coordinator.state.request == (old @coordinator).state.request {
      every person in (old @coordinator).state.changes.moved_by_retraction {
        @coordinator.state.changes.moved_by_retraction.has(person)
      }
    }
  }

// Whether this is the number of the last boarding among the first `count` scans, or 0 if none is.
spec fn is_last_boarding_by(count: Int, number: Int, scans: [Scan]) -> Bool {
  0 <= number <= count <= scans.size
    and (number == 0 or scans[number - 1].direction == :boarding)
    and every at in number..count { scans[at].direction == :leaving }
}

// An answer either is to an earlier request, or covers every scan from before the current one.
spec fn is_fresh_or_old(answer: Answer, coordinator: Coordinator, scans_when_asked: Int) -> Bool {
  current = coordinator.request else 0
  answer.request < current or (answer.request == current and answer.final >= scans_when_asked)
}

// A sealed manifest has every scan that was made before the officer asked.
pub proof fn nothing_is_left_out(link: Link) {
  require link.coordinator.state.seal() == :sealed

  claim every at in 0..link.scans_when_asked {
    link.coordinator.state.manifest.recorded.has(link.device.state.scans[at])
  }

  // Each such scan is within the final number, so it has arrived, and what arrives is recorded.
  account = link.coordinator.state.accounts[link.device.gangway]
  prove every at in 0..link.scans_when_asked {
    link.coordinator.state.manifest.recorded.has(link.device.state.scans[at])
  } by {
    prove account.scans.has(at + 1)
  }
}

// Whether the device had a boarding after its final number for the current request, and some report
// that it sent after that has arrived. That may be any scan, an answer or an empty reply.
spec fn Link.has_heard_after_later_boarding(self) -> Bool {
  @device.state.answer is some(answer)
    and @coordinator.state.request == answer.request
    and any at in answer.final..@heard_up_to { @device.state.scans[at].direction == :boarding }
}

// From then on the manifest isn't sealed. Only the device's answer says which boardings are later
// ones, so if that has been overtaken, the seal is shown as void once it arrives too.
pub proof fn later_boarding_voids(link: Link) {
  require link.has_heard_after_later_boarding()

  claim link.coordinator.state.seal() != :sealed
  claim if link.newest_answered == (link.coordinator.state.request else 0) {
    link.coordinator.state.seal() == :void
  }
}

// Nothing else makes a device void the seal.
pub proof fn only_later_boarding_voids(link: Link) {
  require link.coordinator.state.accounts[link.device.gangway].has_later_boarding()

  claim link.has_heard_after_later_boarding()
}

pub fn Link.new(gangway_count: Size, gangway: Gangway) -> Link {
  require gangway < gangway_count

  Link { coordinator: CoordinatorMachine.new(gangway_count), device: DeviceMachine.new(gangway) }
}

pub fn Link.cross(edit self, person: Person, direction: Direction, clock: Moment) {
  (outcome, reports) = @device.handle(:crossed(person, direction, clock))
  if outcome.took_effect { @scan_count += 1 }
  @reports.append(reports.map(report => Sent {
    report,
    scans_when_sent: @scan_count,
    is_after_jump: @scans_before_jump is not none,
  }))
}

pub fn Link.move_clock(edit self, by: Duration) {
  (outcome, _) = @device.handle(:clock_moved(by))
  if outcome.took_effect and (by < -10s or by > 10s) {
    @scans_before_jump = @scans_before_jump else @scan_count
  }
}

pub fn Link.ask_for_seal(edit self) {
  if @coordinator.handle(:seal_asked).took_effect { @scans_when_asked = @scan_count }
}

pub fn Link.confirm(edit self, people: [Person], side: Side, now: Moment) {
  _ = @coordinator.handle(:confirmed(people, side, now))
}

pub fn Link.retract(edit self, people: [Person]) { _ = @coordinator.handle(:retracted(people)) }

pub fn Link.send_poll(edit self, now: Moment) {
  running = @coordinator.memory else return
  @polls.push(running.poll(@device.gangway, now))
}

pub fn Link.deliver_poll(edit self, at: Size, clock: Moment) {
  require at < @polls.size

  (_, reports) = @device.handle(:polled(@polls[at], clock))
  @reports.append(reports.map(report => Sent {
    report,
    scans_when_sent: @scan_count,
    is_after_jump: @scans_before_jump is not none,
  }))
}

pub fn Link.deliver_report(edit self, at: Size, now: Moment) {
  require at < @reports.size

  // A report has arrived once it's too late for the coordinator to lose it by crashing.
  sent = @reports[at]
  if not @coordinator.handle(:arrived(sent.report, now)).took_effect { return }
  @heard_up_to = max(@heard_up_to, sent.scans_when_sent)
  if sent.is_after_jump { @has_heard_after_jump = true }
  if sent.report.news is :answer(answer) {
    @newest_answered = max(@newest_answered, answer.request)
  }
}

pub fn Link.deliver_from_elsewhere(edit self, report: Report, now: Moment) {
  require report.gangway != @device.gangway

  _ = @coordinator.handle(:arrived(report, now))
}

pub fn Link.crash_device(edit self, point: CrashPoint) { _ = @device.crash(point) }

pub fn Link.restart_device(edit self) { @device.restart() }

pub fn Link.crash_coordinator(edit self, point: CrashPoint) { _ = @coordinator.crash(point) }

pub fn Link.restart_coordinator(edit self) { @coordinator.restart() }
