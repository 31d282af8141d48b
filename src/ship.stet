// A simulated ship, which runs the devices and the coordinator, carries their messages over the
// simulated network, and crashes them when it's told to. Time passes only in a `wait`.
// An audit judges the coordinator after every event.
import ./audit { Audit, Breach }
import ./coordinator { Coordinator, Seal }
import ./device
import ./machine { CoordinatorMachine, CrashPoint, DeviceMachine }
import ./manifest { Manifest, Presence, Side }
import ./network { Faults, Link, Message, Network, Postmark, Span }
import ./protocol { Direction, Gangway, Person, Report }
import ./watch { Warnings }

pub const poll_interval = 5s

pub type Node = coordinator | device(Gangway)

pub type Step =
  | cross(Person, Direction, Gangway)
  | ask_for_seal
  | confirm(List<Person>, Side)
  | retract(List<Person>)
  | wait(Span)
  | set_faults(Faults)
  | set_link(Gangway, Link)
  | release(Gangway)
  | set_clock(Gangway, offset: Duration)
  | crash(Node, CrashPoint)
  | restart(Node)

// What someone watching would see.
pub type Notice =
  | seal_became(Seal, Warnings)
  | warnings_became(Warnings)  // under the same seal
  | crashed(Node)
  | not_scanned(Person, Gangway)
  | not_asked
  | newly_listed(Person)  // by a confirmation
  | not_confirmed
  | retracted(Person, Presence)  // where they're shown now
  | nothing_to_retract(Person)
  | not_retracted
  | breached(Breach)

pub type Ship {
  pub readonly now: Moment = Moment.epoch(),
  pub readonly network: Network,
  pub readonly breaches: List<Breach> = [],
  audit: Audit,
  coordinator: CoordinatorMachine,
  devices: List<DeviceMachine>,
  clock_offsets: List<Duration>,
  next_poll: Moment = Moment.epoch() + poll_interval,
  shown_seal: Seal = :unasked,
  shown_warnings: Warnings = Warnings {},
  notices: List<(Moment, Notice)> = [],
}

pub fn Ship.new(gangway_count: Size, seed: Int) -> Ship {
  Ship {
    network: Network.new(gangway_count, seed),
    audit: Audit.new(gangway_count),
    coordinator: CoordinatorMachine.new(gangway_count),
    devices: List.filled_by(gangway_count, gangway => DeviceMachine.new(gangway)),
    clock_offsets: List.filled(gangway_count, 0s),
  }
}

// Returns none while the coordinator is down.
pub fn Ship.running_coordinator(self) -> read Coordinator? { @coordinator.memory }

pub fn Ship.status(self) -> (Seal, Warnings)? { @coordinator.status() }

// Takes one step, and returns what happened and when.
pub fn Ship.run(edit self, step: Step) -> List<(Moment, Notice)> {
  match step {
    :cross(person, direction, gangway) => @cross(person, direction, gangway)
    :ask_for_seal => @ask_for_seal()
    :confirm(people, side) => @confirm(people, side)
    :retract(people) => @retract(people)
    :wait(span) => @wait_until(@now + span)
    :set_faults(faults) => @network.faults = faults
    :set_link(gangway, link) => @network.links[gangway] = link
    :release(gangway) => @network.release(gangway, @now)
    :set_clock(gangway, offset) => @set_clock(gangway, offset)
    :crash(node, point) => @crash(node, point)
    :restart(node) => @restart(node)
  }

  replace(edit @notices, [])
}

// Nobody crosses without a saved scan.
fn Ship.cross(edit self, person: Person, direction: Direction, gangway: Gangway) {
  if not @tell_device(gangway, :crossed(person, direction, @clock(gangway))) {
    @notice(:not_scanned(person, gangway))
  }
}

fn Ship.clock(self, gangway: Gangway) -> Moment { @now + @clock_offsets[gangway] }

// The clock changes even if its device is down, or crashes before it has saved that.
fn Ship.set_clock(edit self, gangway: Gangway, offset: Duration) {
  change = offset - replace(edit @clock_offsets[gangway], offset)
  @audit.note_clock(gangway, error: offset)
  if @tell_device(gangway, :clock_moved(change)) { @audit.note_noticed_change(gangway, change) }
}

fn Ship.ask_for_seal(edit self) {
  if not @tell_coordinator(:seal_asked) { return @notice(:not_asked) }
  @audit.note_request()
  @show_seal(even_if_unchanged: true)
  @send_polls()
}

fn Ship.confirm(edit self, people: [Person], side: Side) {
  before = @coordinator.memory else return @notice(:not_confirmed)
  unlisted = once_each(people.filter(person => not before.manifest.is_listed(person)))
  if not @tell_coordinator(:confirmed(people, side, @now)) { return @notice(:not_confirmed) }
  @audit.note_confirmation(people, side, @now)
  @reply_to_officer(people, _ => unlisted.map(person => Notice.newly_listed(person)))
}

fn Ship.retract(edit self, people: [Person]) {
  before = @coordinator.memory else return @notice(:not_retracted)
  confirmed = Set.of(people.filter(person => before.manifest.confirmations.has(person)))
  if not @tell_coordinator(:retracted(people)) { return @notice(:not_retracted) }
  @audit.note_retraction(people)
  @reply_to_officer(people, manifest => once_each(people).map(person => {
    if confirmed.has(person) {
      Notice.retracted(person, manifest.presence(person))
    } else {
      Notice.nothing_to_retract(person)
    }
  }))
}

// The coordinator has saved what the officer said of these people. It gives the lines that `reply`
// makes from the new manifest, and then the seal's, unless it crashed just after saving.
fn Ship.reply_to_officer(edit self, people: [Person], reply: fn(Manifest) -> List<Notice>) {
  running = @coordinator.memory else return
  notices = reply(running.manifest)
  for notice in notices { @notice(notice) }
  for person in people { @judge_presence(person) }
  @show_seal()
}

// Leaves out repeats. The officer's lines come in the order that the names were first given, and
// that's the order in which a Set keeps them.
fn once_each(people: [Person]) -> List<Person> { Set.of(people).keys() }

expect once_each(["zed", "ann", "zed", "bo"]) == ["zed", "ann", "bo"]

fn Ship.wait_until(edit self, end: Moment) {
  while @next_poll <= end {
    @deliver_until(@next_poll)
    @coordinator.note_round(@now)
    @audit.note_round(@now)
    @show_seal()
    @send_polls()
    @next_poll += poll_interval
  }

  @deliver_until(end)
}

fn Ship.deliver_until(edit self, end: Moment) {
  while @network.next_arrival(end) is some((at, message)) {
    @now = at
    match message {
      :poll(gangway, poll) => _ = @tell_device(gangway, :polled(poll, @clock(gangway)))
      :report(report, postmark) => @deliver_report(report, postmark)
    }
  }

  @now = end
}

fn Ship.send_polls(edit self) {
  running = @coordinator.memory else return
  for gangway in 0..@devices.size {
    @network.send(:poll(gangway, running.poll(gangway, @now)), @now)
  }
}

fn Ship.deliver_report(edit self, report: Report, postmark: Postmark) {
  if not @tell_coordinator(:arrived(report, @now)) { return }
  @record(@audit.note_arrival(report, postmark, @now))
  @judge_clock(report.gangway)
  if report.news is :scan(scan) { @judge_presence(scan.person) }
  @show_seal()
}

// Returns whether the event took effect.
fn Ship.tell_device(edit self, gangway: Gangway, event: device.Event) -> Bool {
  (outcome, reports) = @devices[gangway].handle(event)
  if outcome.has_crashed { @notice(:crashed(:device(gangway))) }
  if outcome.took_effect and event is :crossed(person, direction, clock) {
    @audit.note_crossing(person, direction, gangway, clock)
  }

  for report in take reports {
    @record(@audit.note_sending(report))
    @network.send(:report(report, @audit.postmark(gangway)), @now)
  }

  outcome.took_effect
}

// Returns whether the event took effect.
fn Ship.tell_coordinator(edit self, event: coordinator.Event) -> Bool {
  outcome = @coordinator.handle(event)
  if outcome.has_crashed { @notice(:crashed(:coordinator)) }
  outcome.took_effect
}

fn Ship.crash(edit self, node: Node, point: CrashPoint) {
  has_crashed = match node {
    :coordinator => @coordinator.crash(point)
    :device(gangway) => @devices[gangway].crash(point)
  }

  if has_crashed { @notice(:crashed(node)) }
}

// A node that's running is rebooted. Either way, it has only its journal to go on.
fn Ship.restart(edit self, node: Node) {
  match node {
    :coordinator => {
      @coordinator.restart()
      @audit.note_coordinator_restart()
      @show_seal()
      for gangway in 0..@devices.size { @judge_clock(gangway) }
      for person in @audit.people() { @judge_presence(person) }
    }
    :device(gangway) => @devices[gangway].restart()
  }
}

fn Ship.show_seal(edit self, even_if_unchanged: Bool = false) {
  (seal, warnings) = @status() else return
  if seal != @shown_seal or even_if_unchanged {
    @notice(:seal_became(seal, warnings))
  } else if warnings != @shown_warnings {
    @notice(:warnings_became(warnings))
  }

  @shown_seal = seal
  @shown_warnings = warnings
  @record(@audit.judge_seal(seal) else @audit.judge_warnings(seal, warnings))
}

fn Ship.judge_clock(edit self, gangway: Gangway) {
  is_distrusted = (@coordinator.memory else return).manifest.wrong_clocks.has(gangway)
  @record(@audit.judge_clock(gangway, is_distrusted))
}

fn Ship.judge_presence(edit self, person: Person) {
  shown = (@coordinator.memory else return).manifest.presence(person)
  @record(@audit.judge_presence(person, shown))
}

// Each kind of breach is noticed only the first time.
fn Ship.record(edit self, verdict: Breach?) {
  breach = verdict else return
  if @breaches.has(breach) { return }
  @breaches.push(breach)
  @notice(:breached(breach))
}

fn Ship.notice(edit self, notice: Notice) { @notices.push((@now, notice)) }
