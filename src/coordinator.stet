// The rules for the coordinator, which keeps the manifest and grants the seal.
//
// To survive a crash, whatever runs it adds each event that `must_save` to a journal on disk,
// before it sends another poll or shows the seal. `recover` replays that journal.
import ./account { Account }
import ./changes { Changes }
import ./clock_check { shows_wrong_clock }
import ./later_leavings { has_later_leaving }
import ./manifest { Manifest, Side }
import ./protocol { Gangway, Person, Poll, Report, RequestNumber }

pub type Seal = unasked | pending | sealed | void

pub type Coordinator {
  pub readonly accounts: List<Account>,  // one for each gangway
  pub readonly request: RequestNumber? = none,
  pub readonly manifest: Manifest = Manifest.new(),
  pub readonly changes: Changes = Changes.new(),  // since the officer's latest request
}
  // Every scan that has arrived is in the manifest.
  claim every account in @accounts {
    every _, scan in account.scans { @manifest.recorded.has(scan) }
  }

  claim @request is not none or every account in @accounts { account.final is none }
  claim @request is not none
    or (@changes.found_aboard.is_empty() and @changes.later_leavings.people.is_empty())

  // Everyone counts whose later leaving's scan has arrived, whether before or after the answer.
  claim every person: Person {
    (@changes.later_leavings.people.get(person) == :scan)
      == any account in @accounts { has_later_leaving(account, person) }
  }

  // No later leaving is counted for a confirmation that has been retracted.
  claim every person, evidence in @changes.later_leavings.people {
    evidence == :scan or @manifest.confirmations.has(person)
  }

pub fn Coordinator.new(gangway_count: Size) -> Coordinator {
  claim result.accounts.size == gangway_count and result.seal() == :unasked

  Coordinator { accounts: List.filled(gangway_count, Account.new()) }
}

// The seal isn't stored, but worked out from facts that only grow until the next request. That's
// why the order in which reports arrive can't matter, and why none of them can revive it.
pub fn Coordinator.seal(self) -> Seal {
  // It's sealed exactly when every device has answered, every scan up to its final number has
  // arrived, and no later boarding is known.
  claim (result == :sealed)
    == (@request is not none and @changes.found_aboard.is_empty() and every account in @accounts {
      account.final is some(final)
        and account.last_boarding <= final
        and every number in 1..=final { account.scans.has(number) }
    })

  claim (result == :void)
    == (not @changes.found_aboard.is_empty() or any account in @accounts {
      account.final is some(final) and account.last_boarding > final
    })

  // The ship never sails on a seal that leaves out a boarding whose scan has arrived.
  claim if result == :sealed {
    every account in @accounts {
      every _, scan in account.scans {
        scan.direction == :leaving or (account.final is some(final) and scan.number <= final)
      }
    }
  }

  if @request is none { return :unasked }
  if not @changes.found_aboard.is_empty() { return :void }
  if @accounts.any(account => account.has_later_boarding()) { return :void }
  if @accounts.all(account => account.is_complete()) { :sealed } else { :pending }
}

// The officer asks for a seal. This replaces any earlier request, and any seal granted for it.
fn Coordinator.ask_for_seal(edit self) {
  claim @request is some(number) and number == (old @request else 0) + 1
  claim every account in @accounts { account.final is none }
  claim @changes.found_aboard.is_empty()
    and @changes.later_leavings.people.is_empty()
    and @changes.moved_by_retraction.is_empty()
  claim @accounts.size == old @accounts.size and identical(@manifest, old @manifest)
  claim every gangway, account in @accounts {
    identical(account.scans, (old @accounts)[gangway].scans)
      and account.last_boarding == (old @accounts)[gangway].last_boarding
  }

  @request = (@request else 0) + 1
  for edit account in @accounts { account.forget_answer() }
  @changes = Changes.new()
}

// The officer says where these people are.
fn Coordinator.confirm_all(edit self, people: [Person], side: Side, at: Moment) {
  claim identical(@accounts, old @accounts) and @request == old @request
  claim @manifest.recorded == (old @manifest).recorded
  claim identical(@manifest.wrong_clocks, (old @manifest).wrong_clocks)

  // Everyone named is shown on that side, and nobody else moves.
  claim every person: Person {
    @manifest.presence(person)
      == if people.has(person) { side } else { (old @manifest).presence(person) }
  }

  claim every person: Person {
    if people.has(person) {
      @manifest.is_confirmed(person, side) and @manifest.confirmations[person].at == at
    } else {
      identical(@manifest.confirmations.get(person), (old @manifest).confirmations.get(person))
    }
  }

  // After a request, those found aboard are just the ones who had been shown ashore.
  claim every person: Person {
    @changes.found_aboard.has(person)
      == ((old @changes.found_aboard).has(person)
        or (@request is not none
          and side == :aboard
          and people.has(person)
          and (old @manifest).presence(person) == :ashore))
  }

  // And those who had been shown aboard and are confirmed ashore join the later leavings.
  claim every person: Person {
    @changes.later_leavings.people.has(person)
      == ((old @changes.later_leavings.people).has(person)
        or (@request is not none
          and side == :ashore
          and people.has(person)
          and (old @manifest).presence(person) == :aboard))
  }

  for done, named in people {
    invariant every person: Person {
      @manifest.presence(person)
        == if people[..done].has(person) { side } else { (old @manifest).presence(person) }
    }

    invariant every person: Person {
      @changes.found_aboard.has(person)
        == ((old @changes.found_aboard).has(person)
          or (@request is not none
            and side == :aboard
            and people[..done].has(person)
            and (old @manifest).presence(person) == :ashore))
    }

    // Earlier names move nobody else, so each person is judged by where they were shown at first.
    invariant every person: Person {
      @changes.later_leavings.people.has(person)
        == ((old @changes.later_leavings.people).has(person)
          or (@request is not none
            and side == :ashore
            and people[..done].has(person)
            and (old @manifest).presence(person) == :aboard))
    }

    @confirm(named, side, at)
  }
}

// The person is then shown on that side, so a repeated name counts once.
fn Coordinator.confirm(edit self, person: Person, side: Side, at: Moment) {
  // After a request, it's a later leaving just if it moves them from aboard to ashore. That's put
  // down to them, and to nobody else.
  claim every other: Person {
    @changes.later_leavings.people.has(other)
      == ((old @changes.later_leavings.people).has(other)
        or (other == person
          and @request is not none
          and (old @manifest).presence(person) == :aboard
          and @manifest.presence(person) == :ashore))
  }

  if @request is not none {
    @changes.note_confirmation(person, shown: @manifest.presence(person), found: side)
  }

  @manifest.confirm(person, side, at)
}

// The officer takes back every confirmation of these people.
fn Coordinator.retract_all(edit self, people: [Person]) {
  claim identical(@accounts, old @accounts) and @request == old @request
  claim identical(@changes.found_aboard, old @changes.found_aboard)
  claim @manifest.recorded == (old @manifest).recorded
  claim identical(@manifest.wrong_clocks, (old @manifest).wrong_clocks)

  // Everyone named loses their confirmations, and comes off the later leavings unless one of their
  // scans is one. Nobody else loses either, or moves.
  claim every person: Person {
    if people.has(person) {
      not @manifest.confirmations.has(person)
        and @changes.later_leavings.people.has(person)
          == ((old @changes.later_leavings.people).get(person) == :scan)
    } else {
      identical(@manifest.confirmations.get(person), (old @manifest).confirmations.get(person))
        and @changes.later_leavings.people.get(person)
          == (old @changes.later_leavings.people).get(person)
        and @manifest.presence(person) == (old @manifest).presence(person)
    }
  }

  // Under a seal, just those who change sides count as moved.
  claim every person: Person {
    @changes.moved_by_retraction.has(person)
      == ((old @changes.moved_by_retraction).has(person)
        or ((old self).seal() == :sealed and changes_sides(person, old self, self)))
  }

  // No retraction changes the seal, so one pass over the gangways does for all of the names.
  is_sealed = @seal() is :sealed
  for done, named in people {
    invariant every person: Person {
      @changes.moved_by_retraction.has(person)
        == ((old @changes.moved_by_retraction).has(person)
          or (is_sealed and changes_sides(person, old self, self)))
    }

    invariant every person: Person {
      if people[..done].has(person) {
        not @manifest.confirmations.has(person)
      } else {
        identical(@manifest.confirmations.get(person), (old @manifest).confirmations.get(person))
          and @changes.later_leavings.people.get(person)
            == (old @changes.later_leavings.people).get(person)
          and @manifest.presence(person) == (old @manifest).presence(person)
      }
    }

    if not @manifest.confirmations.has(named) { continue }
    before = @manifest.presence(named)
    @manifest.retract(named)
    @changes.note_retraction(named, before, @manifest, is_sealed)
  }
}

// Someone who comes off the later leavings is judged as having been aboard.
spec fn changes_sides(person: Person, before: Coordinator, after: Coordinator) -> Bool {
  is_taken_off = before.changes.later_leavings.people.has(person)
    and not after.changes.later_leavings.people.has(person)
  if is_taken_off or before.manifest.presence(person) == :aboard {
    after.manifest.presence(person) == :ashore
  } else {
    before.manifest.presence(person) == :ashore and after.manifest.presence(person) == :aboard
  }
}

fn Coordinator.receive(edit self, report: Report) {
  require report.gangway < @accounts.size

  // No report revives a void seal, and only a void ends a granted one.
  claim if (old self).seal() == :void { @seal() == :void }
  claim if (old self).seal() == :sealed { @seal() is :sealed | :void }

  // A later boarding voids the seal as soon as its scan, or any report sent after it, arrives.
  claim if @accounts[report.gangway].final is some(final) {
    if report.last_boarding > final
        or (report.news is :scan(scan) and scan.direction == :boarding and scan.number > final) {
      @seal() == :void
    }
  }

  // A device counts as having answered only by its own answer to the current request.
  claim @request == old @request and @accounts.size == old @accounts.size
  claim every gangway, account in @accounts {
    account.final == (old @accounts)[gangway].final
      or (gangway == report.gangway
        and report.news is :answer(answer)
        and @request == answer.request
        and account.final == answer.final)
  }

  // A scan goes into the manifest once, when it first arrives, and nothing else does.
  claim if report.news is :scan(scan)
      and not (old @accounts)[report.gangway].scans.has(scan.number) {
    @manifest.recorded == old @manifest.recorded + [scan]
  } else {
    @manifest.recorded == old @manifest.recorded
  }

  // A report takes nobody off the later leavings, and adds someone only by a scan.
  claim every person: Person {
    @changes.later_leavings.people.get(person) == (old @changes.later_leavings.people).get(person)
      or @changes.later_leavings.people.get(person) == :scan
  }

  claim identical(@changes.found_aboard, old @changes.found_aboard)
  claim identical(@manifest.confirmations, (old @manifest).confirmations)
  claim identical(@manifest.wrong_clocks, (old @manifest).wrong_clocks)
  claim every person: Person {
    is_scan_of(report, person) or @manifest.presence(person) == (old @manifest).presence(person)
  }

  edit account = @accounts[report.gangway]
  if not account.is_news(report, @request) { return }
  is_first_arrival = account.lacks(report.news, @request)
  account.receive(report, @request)
  if not is_first_arrival { return }
  if report.news is :scan(scan) { @manifest.record(scan) }
  @changes.note_news(report.news, account)
}

pub spec fn is_scan_of(report: Report, person: Person) -> Bool {
  report.news is :scan(scan) and scan.person == person
}

pub fn Coordinator.poll(self, gangway: Gangway, now: Moment) -> Poll {
  require gangway < @accounts.size

  Poll { request: @request, received: @accounts[gangway].received, sent_at: now }
}

pub type Event =
  | seal_asked
  | confirmed(people: List<Person>, side: Side, at: Moment)
  | retracted(people: List<Person>)
  | arrived(report: Report, at: Moment)

pub fn Coordinator.must_save(self, event: Event) -> Bool {
  match event {
    :seal_asked | :confirmed(_, _, _) | :retracted(_) => true
    :arrived(report, at) => @accounts[report.gangway].is_news(report, @request)
      or (shows_wrong_clock(report, at) and not @manifest.wrong_clocks.has(report.gangway))
  }
}

pub fn Coordinator.handle(edit self, event: Event) {
  // An event that isn't saved leaves nothing for a crash to lose.
  claim (old self).must_save(event) or identical(self, old self)

  // Only the officer can end a void.
  claim if (old self).seal() == :void and event is not :seal_asked { @seal() == :void }

  // A retraction is no crossing. It leaves the seal as it was, and adds no later leaving.
  claim if event is :retracted(_) {
    @seal() == (old self).seal() and every person, _ in @changes.later_leavings.people {
      (old @changes.later_leavings.people).has(person)
    }
  }

  // Under a seal, no retraction changes the headcount unnoticed, unless it undoes a later leaving.
  claim if event is :retracted(_) and (old self).seal() == :sealed {
    every person: Person {
      @changes.moved_by_retraction.has(person)
        or match ((old @manifest).presence(person), @manifest.presence(person)) {
          (:aboard, :ashore) => false
          (:ashore, :aboard) => (old @changes.later_leavings.people).has(person)
            and not @changes.later_leavings.people.has(person)
          else => true
        }
    }
  }

  // Nothing else counts anyone as moved, and only a request clears that count.
  claim match event {
    :seal_asked => @changes.moved_by_retraction.is_empty()
    :retracted(_) => every person in old @changes.moved_by_retraction {
      @changes.moved_by_retraction.has(person)
    }
    else => identical(@changes.moved_by_retraction, old @changes.moved_by_retraction)
  }

  // A device's account gains a scan only from that device's report of it.
  claim @accounts.size == old @accounts.size
  claim every gangway, account in @accounts {
    every number, scan in account.scans {
      (old @accounts)[gangway].scans.get(number) == scan
        or (event is :arrived(report, _)
          and report.gangway == gangway
          and report.news == :scan(scan))
    }
  }

  // A clock is distrusted from the first report that shows it to be wrong, and for good.
  claim every gangway: Gangway {
    @manifest.wrong_clocks.has(gangway)
      == ((old @manifest).wrong_clocks.has(gangway)
        or (event is :arrived(report, at)
          and report.gangway == gangway
          and shows_wrong_clock(report, at)))
  }

  // Someone's presence is changed only by a scan, a confirmation or a retraction of their own, or
  // by a clock that's newly caught.
  claim if event is :seal_asked { identical(@manifest, old @manifest) }
  claim if event is :confirmed(people, side, _) {
    every person: Person {
      @manifest.presence(person)
        == if people.has(person) { side } else { (old @manifest).presence(person) }
    }
  }

  claim if event is :retracted(people) {
    every person: Person {
      people.has(person) or @manifest.presence(person) == (old @manifest).presence(person)
    }
  }

  claim if event is :arrived(report, _)
      and @manifest.wrong_clocks.size == (old @manifest).wrong_clocks.size {
    every person: Person {
      is_scan_of(report, person) or @manifest.presence(person) == (old @manifest).presence(person)
    }
  }

  match event {
    :seal_asked => @ask_for_seal()
    :confirmed(people, side, at) => @confirm_all(people, side, at)
    :retracted(people) => @retract_all(people)
    :arrived(report, at) => {
      @receive(report)
      if shows_wrong_clock(report, at) { @manifest.distrust_clock(report.gangway) }
    }
  }
}

pub fn Coordinator.recover(gangway_count: Size, journal: [Event]) -> Coordinator {
  claim identical(replayed(gangway_count, journal), result)

  var coordinator = Coordinator.new(gangway_count)
  for at, event in journal {
    invariant identical(replayed(gangway_count, journal[..at]), coordinator)

    coordinator.handle(event)
  }

  coordinator
}

// What a new coordinator is like once it has handled these events.
pub spec fn replayed(gangway_count: Size, events: [Event]) -> Coordinator? {
  last = events.last() else return fresh(gangway_count)
  (try replayed(gangway_count, events[..events.size - 1])).after(last)
}

// These are `new` and `handle` in a form that a claim can call. To a proof, they're none where
// those would panic.
fn fresh(gangway_count: Size) -> Coordinator? { Coordinator.new(gangway_count) }

pub fn Coordinator.after(self, event: Event) -> Coordinator? {
  var next = copy self
  next.handle(event)
  next
}
