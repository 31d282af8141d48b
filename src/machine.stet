// The computers that the nodes run on. A crash empties a machine's memory, and leaves its journal.
//
// Each machine's `state` is what its node was like after the last event that took effect. It's only
// for proofs, which show that the journal always leads back to it.
import ./contact { is_fresh_reply }
import ./coordinator { Coordinator, Seal }
import ./device { Device }
import ./protocol { Gangway, Person, Report }
import ./watch { Warnings, Watch }

// The last two strike when the node next has something to save.
pub type CrashPoint = now | before_saving | before_sending

// What became of an event.
pub table Outcome | took_effect: Bool | has_crashed: Bool {
  was_down        | false             | false
  unsaved         | false             | true
  saved_unsent    | true              | true
  handled         | true              | false
}

pub type DeviceMachine {
  pub readonly gangway: Gangway,
  pub readonly memory: Device?,
  pub readonly state: ProofOnly<Device>,
  journal: List<device.Event> = [],
  planned_crash: CrashPoint? = none,
}
  claim identical(device.replayed(@gangway, @journal), @state)
  claim if @memory is some(running) { identical(running, @state) }

pub fn DeviceMachine.new(gangway: Gangway) -> DeviceMachine {
  running = Device.new(gangway)
  DeviceMachine { gangway, memory: running, state: proof_only(running) }
}

// Also returns the reports to send.
pub fn DeviceMachine.handle(edit self, event: device.Event) -> (Outcome, List<Report>) {
  claim identical(@state, if result.0.took_effect { (old @state).after(event) } else { old @state })
  claim if old @memory is not none and old @planned_crash is none { result.0 == :handled }

  // Nothing is sent that a restart would take back.
  claim every report in result.1 { @state.stands_by(report) }

  edit running = @memory else return (:was_down, [])
  outcome = if running.must_save(event) {
    save(edit @journal, event, @planned_crash)
  } else {
    :handled
  }

  reports: List<Report> = if outcome.took_effect { running.handle(event) } else { [] }
  @state = proof_only(running)
  if not outcome.has_crashed { return (outcome, reports) }
  @memory = none
  (outcome, [])
}

// Returns whether this stopped the machine.
pub fn DeviceMachine.crash(edit self, point: CrashPoint) -> Bool {
  claim identical(@state, old @state)

  if point is :now { return @memory.take() is not none }
  @planned_crash = point
  false
}

pub fn DeviceMachine.restart(edit self) {
  // The device comes back exactly as it was, with every scan and with its answer.
  claim identical(@memory, old @state) and identical(@state, old @state)

  @memory = Device.recover(@gangway, @journal)
  @planned_crash = none
}

pub type CoordinatorMachine {
  gangway_count: Size,
  pub readonly memory: Coordinator?,
  pub readonly state: ProofOnly<Coordinator>,
  pub readonly watch: Watch,  // in memory too, so a restart makes it anew
  journal: List<coordinator.Event> = [],
  planned_crash: CrashPoint? = none,
}
  claim identical(coordinator.replayed(@gangway_count, @journal), @state)
  claim if @memory is some(running) { @watch.is_up_to_date(running) }
  claim if @memory is some(running) { identical(running, @state) }

pub fn CoordinatorMachine.new(gangway_count: Size) -> CoordinatorMachine {
  claim every contact in result.watch.contacts { not contact.is_in_touch }

  running = Coordinator.new(gangway_count)
  CoordinatorMachine {
    gangway_count,
    memory: running,
    state: proof_only(running),
    watch: Watch.new(running),
  }
}

pub fn CoordinatorMachine.handle(edit self, event: coordinator.Event) -> Outcome {
  claim identical(@state, if result.took_effect { (old @state).after(event) } else { old @state })
  claim if old @memory is not none and old @planned_crash is none { result == :handled }

  // A device comes into touch when a fresh reply of its own arrives, and by no other event.
  claim @watch.contacts.size == (old @watch).contacts.size
  claim every gangway, contact in @watch.contacts {
    contact.is_in_touch
      == ((old @watch).contacts[gangway].is_in_touch
        or (result.took_effect
          and event is :arrived(report, at)
          and report.gangway == gangway
          and is_fresh_reply(report, at)))
  }

  // Its contact keeps the poll of each of its replies, and no other.
  claim every gangway, contact in @watch.contacts {
    if result.took_effect
        and event is :arrived(report, _)
        and report.gangway == gangway
        and report.reading is some(reading) {
      contact.polls == (old @watch).contacts[gangway].polls + [reading.poll_sent_at]
    } else {
      contact.polls == (old @watch).contacts[gangway].polls
    }
  }

  edit running = @memory else return :was_down
  outcome = if running.must_save(event) {
    save(edit @journal, event, @planned_crash)
  } else {
    :handled
  }

  if outcome.took_effect {
    running.handle(event)
    @watch.note(event, running)
  }

  @state = proof_only(running)
  if outcome.has_crashed { @memory = none }
  outcome
}

// It's time for a regular round of polls.
pub fn CoordinatorMachine.note_round(edit self, now: Moment) {
  claim identical(@state, old @state) and @watch.contacts.size == (old @watch).contacts.size
  claim every gangway, contact in @watch.contacts {
    contact.is_in_touch
      == ((old @watch).contacts[gangway].is_in_touch
        and contact.polls.any(sent_at => now - sent_at < 30s))
  }

  @watch.note_round(now)
}

// Returns the seal and the warnings that go with it, or none while the machine is down.
pub fn CoordinatorMachine.status(self) -> (Seal, Warnings)? {
  // Warnings never hold up, void or revive a seal, and the other states have none.
  claim (result is none) == (@memory is none)
  claim if result is some((seal, warnings)) {
    seal == @state.seal() and (seal == :sealed or warnings == Warnings {})
  }

  claim if result is some((:sealed, warnings)) {
    (warnings.flagged > 0) == any person: Person { @state.manifest.presence(person) == :flagged }
  }

  claim if result is some((:sealed, warnings)) {
    every gangway, contact in @watch.contacts {
      warnings.out_of_touch.has(gangway) == not contact.is_in_touch
    }
  }

  // A seal with no warnings hides no flag, no later scan and no device that's out of touch.
  claim if result is some((:sealed, warnings)) and warnings == Warnings {} {
    every person: Person { @state.manifest.presence(person) != :flagged }
      and every gangway, account in @state.accounts {
        @watch.contacts[gangway].is_in_touch
          and account.final is some(final)
          and every number, _ in account.scans { number <= final }
      }
  }

  // Each person counts once among the later leavings, and once among those moved by retraction.
  claim if result is some((:sealed, warnings)) {
    warnings.later_leavings == @state.changes.later_leavings.people.size
      and warnings.moved_by_retraction == @state.changes.moved_by_retraction.size
  }

  @watch.status(try @memory)
}

// Returns whether this stopped the machine.
pub fn CoordinatorMachine.crash(edit self, point: CrashPoint) -> Bool {
  claim identical(@state, old @state) and identical(@watch, old @watch)

  if point is :now { return @memory.take() is not none }
  @planned_crash = point
  false
}

pub fn CoordinatorMachine.restart(edit self) {
  // The coordinator comes back exactly as it was, with its seal, manifest and distrusted clocks.
  claim identical(@memory, old @state) and identical(@state, old @state)
  claim every contact in @watch.contacts { not contact.is_in_touch }

  running = Coordinator.recover(@gangway_count, @journal)
  @watch = Watch.new(running)
  @memory = running
  @planned_crash = none
}

// An entry is saved whole or not at all.
fn save<Event>(edit journal: List<Event>, take event: Event, crash: CrashPoint?) -> Outcome {
  if crash == :before_saving { return :unsaved }
  journal.push(event)
  if crash == :before_sending { :saved_unsent } else { :handled }
}
