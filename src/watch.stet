// The rules for the warnings that go with a seal. They never hold one up, void it or revive it.
//
// The coordinator keeps its watch only in memory, so nothing here is ever saved.
import ./contact { Contact }
import ./coordinator { Coordinator, Event, Seal, is_scan_of }
import ./manifest { Manifest }
import ./protocol { Gangway, Person }

pub data Warnings {
  flagged: Size = 0,
  later_leavings: Size = 0,
  moved_by_retraction: Size = 0,
  out_of_touch: List<Gangway> = [],
}

pub type Watch {
  pub readonly contacts: List<Contact>,  // one for each gangway

  // This is kept up to date so that a large manifest isn't gone through after every report.
  flagged: Set<Person>,
  wrong_clock_count: Size,  // when everyone's flag was last worked out
}

pub spec fn Watch.is_up_to_date(self, coordinator: Coordinator) -> Bool {
  @contacts.size == coordinator.accounts.size
    and @wrong_clock_count == coordinator.manifest.wrong_clocks.size
    and every person: Person {
      @flagged.has(person) == (coordinator.manifest.presence(person) == :flagged)
    }
}

// For a coordinator that has just started or restarted.
pub fn Watch.new(coordinator: Coordinator) -> Watch {
  claim result.is_up_to_date(coordinator)
  claim every contact in result.contacts { not contact.is_in_touch }

  Watch {
    contacts: List.filled(coordinator.accounts.size, Contact.new()),
    flagged: Set.of(coordinator.manifest.people(:flagged)),
    wrong_clock_count: coordinator.manifest.wrong_clocks.size,
  }
}

// The coordinator has just handled this event.
pub fn Watch.note(edit self, event: Event, coordinator: Coordinator) {
  // Everyone's flag is brought up to date if a clock is newly caught, and otherwise just the flags
  // of those whom the event is about.
  claim @wrong_clock_count == coordinator.manifest.wrong_clocks.size
  claim every person: Person {
    if @wrong_clock_count != old @wrong_clock_count or is_about(event, person) {
      @flagged.has(person) == (coordinator.manifest.presence(person) == :flagged)
    } else {
      @flagged.has(person) == (old @flagged).has(person)
    }
  }

  if event is :arrived(report, at) { @contacts[report.gangway].note_report(report, at) }

  manifest = coordinator.manifest
  if manifest.wrong_clocks.size != @wrong_clock_count {
    @flagged = Set.of(manifest.people(:flagged))
    @wrong_clock_count = manifest.wrong_clocks.size
    return
  }

  match event {
    :seal_asked => {}
    :confirmed(people, _, _) | :retracted(people) => review_all(edit @flagged, people, manifest)
    :arrived(report, _) => if report.news is :scan(scan) {
      review(edit @flagged, scan.person, manifest)
    }
  }
}

spec fn is_about(event: Event, person: Person) -> Bool {
  match event {
    :seal_asked => false
    :confirmed(people, _, _) | :retracted(people) => people.has(person)
    :arrived(report, _) => is_scan_of(report, person)
  }
}

fn review(edit flagged: Set<Person>, person: Person, manifest: Manifest) {
  if manifest.presence(person) is :flagged {
    flagged.add(person)
  } else {
    flagged.swap_remove(person)
  }
}

fn review_all(edit flagged: Set<Person>, people: [Person], manifest: Manifest) {
  claim every person: Person {
    flagged.has(person)
      == if people.has(person) {
        manifest.presence(person) == :flagged
      } else {
        (old flagged).has(person)
      }
  }

  for named in people { review(edit flagged, named, manifest) }
}

pub fn Watch.note_round(edit self, now: Moment) {
  for edit contact in @contacts { contact.note_round(now) }
}

// Returns the seal and its warnings. Only a seal that stands has any.
pub fn Watch.status(self, coordinator: Coordinator) -> (Seal, Warnings) {
  claim result.0 == coordinator.seal() and (result.0 == :sealed or result.1 == Warnings {})
  claim if result.0 == :sealed { result.1.flagged == @flagged.size }
  claim if @is_up_to_date(coordinator) and result.1.flagged > 0 {
    any person in @flagged.keys() { coordinator.manifest.presence(person) == :flagged }
  }

  claim if result.0 == :sealed and result.1.later_leavings == 0 {
    every account in coordinator.accounts {
      account.final is some(final) and every number, _ in account.scans { number <= final }
    }
  }

  seal = coordinator.seal()
  if seal is not :sealed { return (seal, Warnings {}) }

  var out_of_touch = List<Gangway>()
  for gangway, contact in @contacts {
    if not contact.is_in_touch { out_of_touch.push(gangway) }
  }

  warnings = Warnings {
    flagged: @flagged.size,
    later_leavings: coordinator.changes.later_leavings.people.size,
    moved_by_retraction: coordinator.changes.moved_by_retraction.size,
    out_of_touch,
  }

  (seal, warnings)
}
