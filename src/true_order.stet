// Proves that the manifest agrees with the order in which people really crossed. The program
// doesn't run this.
//
// A `World` is the coordinator, every device and every message, with ship's time and the true list
// of crossings, which no node can see. Any message may be delivered at any time after it's sent, as
// often as the network likes or never. Any machine may crash, and a clock may say anything.
import ./device { times_go_back }
import ./machine { CoordinatorMachine, CrashPoint, DeviceMachine }
import ./manifest { Manifest, Presence, Side, arrival_order_is_ignored, side_of }
import ./protocol { Direction, Gangway, Person, Poll, Report, Scan, is_on_time }

data Crossing { scan: Scan, ships_time: Moment }

// Where the officer found someone, and how many crossings there had been by then.
data Finding { side: Side, ships_time: Moment, crossings_before: Size }

pub type World {
  coordinator: CoordinatorMachine,
  devices: List<DeviceMachine>,
  polls: List<Poll> = [],
  reports: List<Report> = [],

  // What really happened, whatever the nodes believe.
  now: Moment,
  crossings: List<Crossing> = [],          // at all gangways, in their true order
  findings: Map<Person, Finding> = Map(),  // each person's latest that's saved and not retracted
  // The gangways whose clocks were out of tolerance at some scan, poll or change.
  ever_wrong: ProofOnly<List<Gangway>> = proof_only([]),
}
  claim every gangway, machine in @devices { machine.state.gangway == gangway }
  claim every crossing in @crossings {
    crossing.ships_time <= @now
      and crossing.scan.gangway < @devices.size
      and @devices[crossing.scan.gangway].state.scans.get(crossing.scan.number - 1) == crossing.scan
      and (is_on_time(crossing.scan.clock, crossing.ships_time)
        or @ever_wrong.has(crossing.scan.gangway))
  }

  // Ship's time and each device's numbers follow the true order.
  claim every later in 0..@crossings.size {
    every earlier in 0..later { may_precede(@crossings[earlier], @crossings[later]) }
  }

  // Every scan that's on a device, in a report or in the manifest is of a real crossing.
  claim every machine in @devices {
    every scan in machine.state.scans { is_real(scan, @crossings) }
  }
  claim every report in @reports {
    if report.news is :scan(scan) { scan.gangway == report.gangway and is_real(scan, @crossings) }
  }
  claim every scan in @coordinator.state.manifest.recorded { is_real(scan, @crossings) }

  // The manifest has the latest confirmation of everyone who was named in one, whoever has crashed.
  // It has none whose retraction was saved.
  claim every person: Person {
    if @findings.get(person) is some(found) {
      @coordinator.state.manifest.is_confirmed(person, found.side)
        and @coordinator.state.manifest.confirmations[person].at == found.ships_time
    } else {
      not @coordinator.state.manifest.confirmations.has(person)
    }
  }

  // Ship's time follows the true order there too, and no later crossing is ever set aside.
  claim every _, found in @findings {
    found.ships_time <= @now and found.crossings_before <= @crossings.size
  }
  claim every at, crossing in @crossings {
    if @findings.get(crossing.scan.person) is some(found) {
      if at < found.crossings_before {
        crossing.ships_time <= found.ships_time
      } else {
        crossing.ships_time >= found.ships_time
          and @coordinator.state.manifest.counts(crossing.scan)
      }
    }
  }

  // A scan that went back in time says so in its report, and gets its clock distrusted.
  claim every report in @reports {
    if report.news is :scan(scan) and is_set_back(scan, @crossings) { report.clock_went_back }
  }
  claim every scan in @coordinator.state.manifest.recorded {
    if is_set_back(scan, @crossings) { @coordinator.state.manifest.wrong_clocks.has(scan.gangway) }
  }

  // A clock that has always been within tolerance is never distrusted.
  claim every gangway, machine in @devices {
    if machine.state.clock_jumped { @ever_wrong.has(gangway) }
  }
  claim every report in @reports {
    if report.clock_jumped or report.clock_went_back { @ever_wrong.has(report.gangway) }
  }
  claim every poll in @polls { poll.sent_at <= @now }
  claim every report in @reports {
    if report.reading is some(reading) and not @ever_wrong.has(report.gangway) {
      reading.clock - @now <= 5s and reading.poll_sent_at - reading.clock <= 5s
    }
  }
  claim every gangway: Gangway {
    if @coordinator.state.manifest.wrong_clocks.has(gangway) { @ever_wrong.has(gangway) }
  }

spec fn may_precede(earlier: Crossing, later: Crossing) -> Bool {
  earlier.ships_time <= later.ships_time
    and (earlier.scan.gangway != later.scan.gangway or earlier.scan.number < later.scan.number)
}

spec fn is_real(scan: Scan, crossings: [Crossing]) -> Bool {
  any crossing in crossings { crossing.scan == scan }
}

spec fn is_set_back(scan: Scan, crossings: [Crossing]) -> Bool {
  any earlier in crossings {
    earlier.scan.gangway == scan.gangway
      and earlier.scan.number < scan.number
      and earlier.scan.clock - scan.clock > 10s
  }
}

spec fn World.has_arrived(self, crossing: Crossing, person: Person) -> Bool {
  crossing.scan.person == person and @coordinator.state.manifest.recorded.has(crossing.scan)
}

// Whether this is truly the last of the person's crossings whose scans have arrived, and they
// haven't been confirmed since.
spec fn World.is_last(self, last: Int, person: Person) -> Bool {
  0 <= last < @crossings.size
    and @has_arrived(@crossings[last], person)
    and every at in last + 1..@crossings.size { not @has_arrived(@crossings[at], person) }
    and (@findings.get(person)?.crossings_before else 0) <= last
}

// Whether the person's confirmation truly came after all their crossings whose scans have arrived.
spec fn World.was_confirmed_last(self, person: Person) -> Bool {
  @findings.get(person) is some(found) and every at in found.crossings_before..@crossings.size {
    not @has_arrived(@crossings[at], person)
  }
}

spec fn side_after(crossing: Crossing) -> Presence { side_of(crossing.scan.direction) }

// Nobody is shown on the wrong side, as long as each clock that scanned them was within 5 seconds
// of ship's time, or has been caught.
pub proof fn nobody_is_on_the_wrong_side(world: World, person: Person, last: Int) {
  require world.is_last(last, person)
  require every crossing in world.crossings {
    if world.has_arrived(crossing, person) {
      is_on_time(crossing.scan.clock, crossing.ships_time)
        or world.coordinator.state.manifest.wrong_clocks.has(crossing.scan.gangway)
    }
  }

  claim world.coordinator.state.manifest.presence(person) == side_after(world.crossings[last])
    or world.coordinator.state.manifest.presence(person) == :flagged

  prove world.coordinator.state.manifest.is_possibly_last(world.crossings[last].scan)
}

// The same goes for someone who was confirmed last, however late their older scans arrive.
pub proof fn no_older_scan_overturns_a_confirmation(world: World, person: Person) {
  require world.was_confirmed_last(person)
  require every crossing in world.crossings {
    if world.has_arrived(crossing, person) {
      is_on_time(crossing.scan.clock, crossing.ships_time)
        or world.coordinator.state.manifest.wrong_clocks.has(crossing.scan.gangway)
    }
  }

  claim world.coordinator.state.manifest.presence(person) == world.findings[person].side
    or world.coordinator.state.manifest.presence(person) == :flagged
}

// Someone whose confirmations have been retracted is shown just as they are by a manifest that has
// the same scans and caught clocks, and no confirmations at all.
pub proof fn scans_alone_decide(world: World, person: Person, unconfirmed: Manifest) {
  require not world.findings.has(person) and unconfirmed.confirmations.is_empty()
  require every scan in world.coordinator.state.manifest.recorded { unconfirmed.recorded.has(scan) }
  require every scan in unconfirmed.recorded { world.coordinator.state.manifest.recorded.has(scan) }
  require world.coordinator.state.manifest.wrong_clocks == unconfirmed.wrong_clocks

  claim world.coordinator.state.manifest.presence(person) == unconfirmed.presence(person)

  arrival_order_is_ignored(world.coordinator.state.manifest, unconfirmed, person)
}

// While the clocks keep within tolerance, nobody is flagged who took more than 20 seconds to get
// from any other gangway to their last one, and more than 10 from their confirmation.
pub proof fn no_hurry_no_flag(world: World, person: Person, last: Int) {
  require world.is_last(last, person) and world.ever_wrong.is_empty()
  require if world.findings.get(person) is some(found) {
    world.crossings[last].ships_time - found.ships_time > 10s
  }

  require every crossing in world.crossings {
    if world.has_arrived(crossing, person)
        and crossing.scan.gangway != world.crossings[last].scan.gangway {
      world.crossings[last].ships_time - crossing.ships_time > 20s
    }
  }

  claim world.coordinator.state.manifest.presence(person) == side_after(world.crossings[last])

  prove world.coordinator.state.manifest.is_clearly_last(world.crossings[last].scan)
}

// A gangway's times can't go back by more than 10 seconds unless its clock was wrong. No such scan
// is ever in the manifest with its clock still trusted, even if the earlier scan hasn't arrived.
pub proof fn set_back_clock_is_caught(world: World, earlier: Int, later: Int) {
  require 0 <= earlier < later < world.crossings.size
  require world.crossings[earlier].scan.gangway == world.crossings[later].scan.gangway
  require world.crossings[earlier].scan.clock - world.crossings[later].scan.clock > 10s
  require world.coordinator.state.manifest.recorded.has(world.crossings[later].scan)

  claim world.coordinator.state.manifest.wrong_clocks.has(world.crossings[later].scan.gangway)
}

proof fn only_wrong_clocks_go_back(world: World, gangway: Gangway) {
  require gangway < world.devices.size

  claim if times_go_back(world.devices[gangway].state.scans) { world.ever_wrong.has(gangway) }
}

// The manifest's claims about flags suppose this.
pub proof fn numbers_are_unique(world: World) {
  claim world.coordinator.state.manifest.has_unique_numbers()
}

pub fn World.new(gangway_count: Size, now: Moment) -> World {
  World {
    coordinator: CoordinatorMachine.new(gangway_count),
    devices: List.filled_by(gangway_count, gangway => DeviceMachine.new(gangway)),
    now,
  }
}

pub fn World.wait_until(edit self, end: Moment) { @now = max(@now, end) }

pub fn World.cross(
  edit self,
  person: Person,
  direction: Direction,
  gangway: Gangway,
  clock: Moment,
) {
  require gangway < @devices.size

  number = (@devices[gangway].memory else return).scans.size + 1
  @note_clock(gangway, clock)
  (outcome, reports) = @devices[gangway].handle(:crossed(person, direction, clock))
  if outcome.took_effect {
    scan = Scan { gangway, number, person, direction, clock }
    @crossings.push(Crossing { scan, ships_time: @now })
  }

  proof only_wrong_clocks_go_back(self, gangway)
  @reports.append(reports)
}

pub fn World.move_clock(edit self, gangway: Gangway, from: Moment, to: Moment) {
  require gangway < @devices.size

  @note_clock(gangway, from)
  @note_clock(gangway, to)
  _ = @devices[gangway].handle(:clock_moved(to - from))
}

pub fn World.ask_for_seal(edit self) { _ = @coordinator.handle(:seal_asked) }

pub fn World.confirm(edit self, people: [Person], side: Side) {
  if not @coordinator.handle(:confirmed(people, side, @now)).took_effect { return }
  found = Finding { side, ships_time: @now, crossings_before: @crossings.size }
  put_all(edit @findings, people, found)
}

fn put_all(edit findings: Map<Person, Finding>, people: [Person], found: Finding) {
  claim every person: Person {
    findings.get(person) == if people.has(person) { found } else { (old findings).get(person) }
  }

  for named in people { findings[named] = found }
}

pub fn World.retract(edit self, people: [Person]) {
  if @coordinator.handle(:retracted(people)).took_effect { remove_all(edit @findings, people) }
}

fn remove_all(edit findings: Map<Person, Finding>, people: [Person]) {
  claim every person: Person {
    findings.get(person) == if people.has(person) { none } else { (old findings).get(person) }
  }

  for named in people { findings.swap_remove(named) }
}

pub fn World.send_poll(edit self, gangway: Gangway) {
  running = @coordinator.memory else return
  @polls.push(running.poll(gangway, @now))
}

pub fn World.deliver_poll(edit self, at: Size, gangway: Gangway, clock: Moment) {
  require at < @polls.size and gangway < @devices.size

  @note_clock(gangway, clock)
  @reports.append(@devices[gangway].handle(:polled(@polls[at], clock)).1)
}

pub fn World.deliver_report(edit self, at: Size) {
  require at < @reports.size

  _ = @coordinator.handle(:arrived(@reports[at], @now))
}

pub fn World.crash_device(edit self, gangway: Gangway, point: CrashPoint) {
  _ = @devices[gangway].crash(point)
}

pub fn World.restart_device(edit self, gangway: Gangway) { @devices[gangway].restart() }

pub fn World.crash_coordinator(edit self, point: CrashPoint) { _ = @coordinator.crash(point) }

pub fn World.restart_coordinator(edit self) { @coordinator.restart() }

fn World.note_clock(edit self, gangway: Gangway, clock: Moment) {
  @ever_wrong =
    proof_only(if is_on_time(clock, @now) { @ever_wrong } else { @ever_wrong + [gangway] })
}
