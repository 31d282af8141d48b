// Merges scans from every gangway into the list of who is aboard.
//
// A person is where their last scan put them. One gangway's scans are ordered by their numbers, and
// different gangways' by their clocks, where those are far enough apart to be sure and neither
// has been caught telling the wrong time.
import ./protocol { Direction, Gangway, Person, Scan, clock_tolerance }

pub type Presence = aboard | ashore | flagged

pub type Manifest {
  // Each gangway's last scan of each person. Its earlier ones can't be the last of all.
  latest: Map<Person, Map<Gangway, Scan>> = Map(),
  pub readonly wrong_clocks: Set<Gangway> = Set(),
  pub readonly recorded: ProofOnly<List<Scan>> = proof_only([]),
}
  claim every scan in @recorded {
    kept_scan(@latest, scan.person, scan.gangway) is some(kept) and kept.number >= scan.number
  }

  claim every person: Person, gangway: Gangway {
    if kept_scan(@latest, person, gangway) is some(kept) {
      kept.person == person and kept.gangway == gangway and @recorded.has(kept)
    }
  }

spec fn kept_scan(
  latest: Map<Person, Map<Gangway, Scan>>,
  person: Person,
  gangway: Gangway,
) -> Scan? {
  if latest.has(person) and latest[person].has(gangway) { latest[person][gangway] } else { none }
}

pub fn Manifest.new() -> Manifest {
  claim result.recorded.is_empty() and result.wrong_clocks.is_empty()

  Manifest {}
}

// Scans may be recorded in any order, and any number of times.
pub fn Manifest.record(edit self, scan: Scan) {
  claim @recorded == old @recorded + [scan] and identical(@wrong_clocks, old @wrong_clocks)

  edit scans = @latest.get_or_insert(scan.person, Map())
  is_newer = if scans.get(scan.gangway) is some(kept) { kept.number < scan.number } else { true }
  if is_newer { scans[scan.gangway] = scan }
  @recorded = proof_only(@recorded + [scan])
}

// There's no telling when a clock went wrong, so this covers all of its scans, before and after.
pub fn Manifest.distrust_clock(edit self, gangway: Gangway) {
  claim @recorded == old @recorded and @wrong_clocks.has(gangway)

  @wrong_clocks.add(gangway)
}

// Whether `last` may really have been its person's last scan, for all that the recorded scans show.
// Two clocks that are each within 5 seconds of ship's time can differ by 10.
pub spec fn Manifest.may_be_last(self, last: Scan) -> Bool {
  every other in @recorded {
    if other.person == last.person and other != last {
      if other.gangway == last.gangway {
        other.number < last.number
      } else {
        other.clock - last.clock <= 10s
          or @wrong_clocks.has(other.gangway)
          or @wrong_clocks.has(last.gangway)
      }
    }
  }
}

pub fn Manifest.presence(self, person: Person) -> Presence {
  // Nobody is shown on the wrong side, whichever of their scans was really the last.
  claim every last in @recorded {
    if last.person == person and @may_be_last(last) {
      result != if last.direction is :boarding { Presence.ashore } else { Presence.aboard }
    }
  }

  // Nobody is flagged if one of their scans is clearly after all of the others.
  claim every last in @recorded {
    if last.person == person and @is_clearly_last(last) {
      result == if last.direction is :boarding { Presence.aboard } else { Presence.ashore }
    }
  }

  // Nobody is listed who wasn't scanned aboard.
  claim result == :ashore
    or any scan in @recorded { scan.person == person and scan.direction == :boarding }

  scans = @latest.get(person) else return :ashore
  if not @may_end_with(scans, :boarding) { return :ashore }
  if @may_end_with(scans, :leaving) { :flagged } else { :aboard }
}

pub spec fn Manifest.is_clearly_last(self, last: Scan) -> Bool {
  every other in @recorded {
    if other.person == last.person and other != last {
      if other.gangway == last.gangway {
        other.number < last.number
      } else {
        last.clock - other.clock > 10s
          and not @wrong_clocks.has(other.gangway)
          and not @wrong_clocks.has(last.gangway)
      }
    }
  }
}

// Whether one person's last scan of all may have been in this direction.
fn Manifest.may_end_with(self, scans: Map<Gangway, Scan>, direction: Direction) -> Bool {
  scans.any((_, scan) => {
    scan.direction == direction and not scans.any((_, other) => @is_clearly_before(scan, other))
  })
}

fn Manifest.is_clearly_before(self, first: Scan, second: Scan) -> Bool {
  second.clock - first.clock > clock_tolerance * 2
    and not @wrong_clocks.has(first.gangway)
    and not @wrong_clocks.has(second.gangway)
}

// Lists the people who have been scanned and have this presence, sorted by name.
pub fn Manifest.people(self, presence: Presence) -> List<Person> {
  claim every person in result { @presence(person) == presence }
  claim every scan in @recorded {
    if @presence(scan.person) == presence { result.has(scan.person) }
  }

  @latest.keys().filter(person => @presence(person) == presence).sorted()
}
