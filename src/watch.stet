// The rules for the warnings that go with a seal. They never hold one up, void it or revive it.
//
// The coordinator keeps its watch only in memory, so nothing here is ever saved.
import ./coordinator { Coordinator, Event }
import ./protocol { Person }

pub data Warnings { flagged: Size = 0, later_leavings: Size = 0 }

pub type Watch {
  // This is kept up to date so that a large manifest isn't gone through after every report.
  flagged: Set<Person>,
  wrong_clock_count: Size,  // when everyone's flag was last worked out
}

// For a coordinator that has just started or restarted.
pub fn Watch.new(coordinator: Coordinator) -> Watch {
  Watch {
    flagged: Set.of(coordinator.manifest.people(:flagged)),
    wrong_clock_count: coordinator.manifest.wrong_clocks.size,
  }
}

// The coordinator has just handled this event.
pub fn Watch.note(edit self, event: Event, coordinator: Coordinator) {
  :arrived(report, _) = event else return
  manifest = coordinator.manifest
  if manifest.wrong_clocks.size != @wrong_clock_count {
    @flagged = Set.of(manifest.people(:flagged))
    @wrong_clock_count = manifest.wrong_clocks.size
  } else if report.news is :scan(scan) {
    if manifest.presence(scan.person) is :flagged {
      @flagged.add(scan.person)
    } else {
      @flagged.swap_remove(scan.person)
    }
  }
}

// Only a seal that stands has warnings.
pub fn Watch.warnings(self, coordinator: Coordinator) -> Warnings {
  if coordinator.seal() is not :sealed { return Warnings {} }
  Warnings {
    flagged: @flagged.size,
    later_leavings: coordinator.accounts.sum(account => account.later_scan_count()),
  }
}
