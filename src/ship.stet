// A simulated ship, which runs the devices and the coordinator, carries their messages over the
// simulated network, and crashes them when it's told to. Time passes only in a `wait`.
// An audit judges the coordinator after every event.
import ./audit { Audit, Breach }
import ./coordinator { Coordinator, Seal }
import ./device { Device }
import ./network { Faults, Link, Message, Network, Span }
import ./protocol { Direction, Gangway, Person }

pub const poll_interval = 5s

pub type Node = coordinator | device(Gangway)

// The last two strike when the node next has something to save.
pub type CrashPoint = now | before_saving | before_sending

pub type Step =
  | cross(Person, Direction, Gangway)
  | ask_for_seal
  | wait(Span)
  | set_faults(Faults)
  | set_link(Gangway, Link)
  | release(Gangway)
  | set_clock(Gangway, offset: Duration)
  | crash(Node, CrashPoint)
  | restart(Node)

// What someone watching would see.
pub type Notice =
  | seal_became(Seal)
  | crashed(Node)
  | not_scanned(Person, Gangway)
  | not_asked
  | breached(Breach)

// The computer that a node runs on. A crash empties its memory, and leaves its journal.
type Machine<Rules, Event> {
  memory: Rules?,
  journal: List<Event> = [],
  planned_crash: CrashPoint? = none,
}

// What became of an event: whether it took effect, and whether the node lived to send anything.
type Outcome = lost | saved_unsent | handled

pub type Ship {
  pub readonly now: Moment = Moment.epoch(),
  pub readonly network: Network,
  pub readonly breaches: List<Breach> = [],
  audit: Audit,
  coordinator: Machine<Coordinator, coordinator.Event>,
  devices: List<Machine<Device, device.Event>>,
  clock_offsets: List<Duration>,
  next_poll: Moment = Moment.epoch() + poll_interval,
  shown_seal: Seal = :unasked,
  notices: List<(Moment, Notice)> = [],
}

pub fn Ship.new(gangway_count: Size, seed: Int) -> Ship {
  Ship {
    network: Network.new(gangway_count, seed),
    audit: Audit.new(gangway_count),
    coordinator: Machine { memory: Coordinator.new(gangway_count) },
    devices: List.filled_by(gangway_count, gangway => Machine { memory: Device.new(gangway) }),
    clock_offsets: List.filled(gangway_count, 0s),
  }
}

// Returns none while the coordinator is down.
pub fn Ship.running_coordinator(self) -> read Coordinator? { @coordinator.memory }

// Takes one step, and returns what happened and when.
pub fn Ship.run(edit self, step: Step) -> List<(Moment, Notice)> {
  match step {
    :cross(person, direction, gangway) => @cross(person, direction, gangway)
    :ask_for_seal => @ask_for_seal()
    :wait(span) => @wait_until(@now + span)
    :set_faults(faults) => @network.faults = faults
    :set_link(gangway, link) => @network.links[gangway] = link
    :release(gangway) => @network.release(gangway, @now)
    :set_clock(gangway, offset) => @clock_offsets[gangway] = offset
    :crash(node, point) => @crash(node, point)
    :restart(node) => @restart(node)
  }

  replace(edit @notices, [])
}

// Nobody crosses without a saved scan.
fn Ship.cross(edit self, person: Person, direction: Direction, gangway: Gangway) {
  if @tell_device(gangway, :crossed(person, direction, @clock(gangway))) is :lost {
    @notice(:not_scanned(person, gangway))
  } else {
    @audit.note_crossing(person, direction, gangway)
  }
}

fn Ship.clock(self, gangway: Gangway) -> Moment { @now + @clock_offsets[gangway] }

fn Ship.ask_for_seal(edit self) {
  if @tell_coordinator(:seal_asked) is :lost { return @notice(:not_asked) }
  @send_polls()
}

fn Ship.wait_until(edit self, end: Moment) {
  while @next_poll <= end {
    @deliver_until(@next_poll)
    @send_polls()
    @next_poll += poll_interval
  }

  @deliver_until(end)
}

fn Ship.deliver_until(edit self, end: Moment) {
  while @network.next_arrival(end) is some((at, message)) {
    @now = at
    _ = match message {
      :poll(gangway, poll) => @tell_device(gangway, :polled(poll, @clock(gangway)))
      :report(report) => @tell_coordinator(:arrived(report, @now))
    }
  }

  @now = end
}

fn Ship.send_polls(edit self) {
  running = @coordinator.memory else return
  for gangway in 0..@devices.size {
    @network.send(:poll(gangway, running.poll(gangway, @now)), @now)
  }
}

fn Ship.tell_device(edit self, gangway: Gangway, event: device.Event) -> Outcome {
  edit machine = @devices[gangway]
  edit running = machine.memory else return :lost
  outcome = if running.must_save(event) {
    save(edit machine.journal, event, machine.planned_crash)
  } else {
    :handled
  }

  if outcome is :handled {
    for report in running.handle(event) { @network.send(:report(report), @now) }
  } else {
    @crash(:device(gangway), :now)
  }

  outcome
}

fn Ship.tell_coordinator(edit self, event: coordinator.Event) -> Outcome {
  edit running = @coordinator.memory else return :lost
  outcome = if running.must_save(event) {
    save(edit @coordinator.journal, event, @coordinator.planned_crash)
  } else {
    :handled
  }

  if outcome is :handled { running.handle(event) } else { @crash(:coordinator, :now) }

  if outcome is not :lost { @observe(event) }
  outcome
}

fn Ship.observe(edit self, event: coordinator.Event) {
  match event {
    :seal_asked => @audit.note_request()
    :arrived(report, _) => {
      @record(@audit.note_arrival(report))
      if report.news is :scan(scan) { @judge_presence(scan.person) }
    }
  }

  @show_seal(even_if_unchanged: event is :seal_asked)
}

// An entry is saved whole or not at all.
fn save<Event>(edit journal: List<Event>, take event: Event, crash: CrashPoint?) -> Outcome {
  if crash == :before_saving { return :lost }
  journal.push(event)
  if crash == :before_sending { :saved_unsent } else { :handled }
}

fn Ship.crash(edit self, node: Node, point: CrashPoint) {
  has_crashed = match node {
    :coordinator => @coordinator.crash(point)
    :device(gangway) => @devices[gangway].crash(point)
  }

  if has_crashed { @notice(:crashed(node)) }
}

// Returns whether this stopped the machine.
fn Machine.crash(edit self, point: CrashPoint) -> Bool {
  if point is :now { return @memory.take() is not none }
  @planned_crash = point
  false
}

// A node that's running is rebooted. Either way, it has only its journal to go on.
fn Ship.restart(edit self, node: Node) {
  match node {
    :coordinator => {
      @coordinator.boot(Coordinator.recover(@devices.size, @coordinator.journal))
      @show_seal()
      for person in @audit.people() { @judge_presence(person) }
    }
    :device(gangway) => @devices[gangway].boot(Device.recover(gangway, @devices[gangway].journal))
  }
}

fn Machine.boot(edit self, take recovered: Rules) {
  @memory = recovered
  @planned_crash = none
}

fn Ship.show_seal(edit self, even_if_unchanged: Bool = false) {
  seal = (@coordinator.memory else return).seal()
  if seal != @shown_seal or even_if_unchanged { @notice(:seal_became(seal)) }
  @shown_seal = seal
  @record(@audit.judge_seal(seal))
}

fn Ship.judge_presence(edit self, person: Person) {
  shown = (@coordinator.memory else return).manifest.presence(person)
  @record(@audit.judge_presence(person, shown))
}

// Each kind of breach is noticed only the first time.
fn Ship.record(edit self, verdict: Breach?) {
  breach = verdict else return
  if @breaches.has(breach) { return }
  @breaches.push(breach)
  @notice(:breached(breach))
}

fn Ship.notice(edit self, notice: Notice) { @notices.push((@now, notice)) }
