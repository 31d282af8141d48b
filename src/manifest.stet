// Merges scans from every gangway into the list of who is aboard.
//
// A person is where their last scan put them. One gangway's scans are ordered by their numbers, and
// different gangways' by their clocks, where those are far enough apart to be sure and neither
// has been caught telling the wrong time. The officer's latest confirmation of them sets aside the
// scans that are known to have come before it, and is ordered among the others by ship's time.
// A retraction takes the confirmation away, and those scans count again.
import ./protocol { Direction, Gangway, Person, Scan, clock_tolerance }

pub type Presence = aboard | ashore | flagged
pub type Side = Presence where it is not :flagged

pub spec fn side_of(direction: Direction) -> Side {
  if direction is :boarding { :aboard } else { :ashore }
}

// What matters of one person's scans at one gangway.
data Sighting {
  last: Scan,  // the earlier ones can't be their last of all
  standing: Standing,
  latest_clock_of_all: Moment,  // set aside or not, for a retraction to go back to
}

// Scans are set aside from the lowest number up, so if any of a sighting's count, its last does.
// The latest clock of those that count is an earlier scan's, if the clock has been set back since.
type Standing = all_set_aside | counts(latest_clock: Moment)

// The highest number to have arrived from each gangway. A muster's confirmations share one copy.
type HighestNumbers = Frozen<Map<Gangway, Size>>

// The officer found someone on this side.
pub data Confirmation { side: Side, at: Moment, arrived: HighestNumbers }

// A device numbers its scans in order, so such a scan was made before this, even if it comes later.
fn Confirmation.sets_aside(self, scan: Scan) -> Bool {
  @arrived.value.get(scan.gangway) is some(highest) and scan.number <= highest
}

spec fn is_within(scan: Scan, numbers: HighestNumbers) -> Bool {
  numbers.value.has(scan.gangway) and scan.number <= numbers.value[scan.gangway]
}

spec fn is_set_aside(scan: Scan, confirmations: Map<Person, Confirmation>) -> Bool {
  confirmations.has(scan.person) and is_within(scan, confirmations[scan.person].arrived)
}

pub type Manifest {
  sightings: Map<Person, Map<Gangway, Sighting>> = Map(),
  pub readonly confirmations: Map<Person, Confirmation> = Map(),  // each person's latest
  arrived: HighestNumbers = Frozen.of(Map()),
  pub readonly wrong_clocks: Set<Gangway> = Set(),
  pub readonly recorded: ProofOnly<List<Scan>> = proof_only([]),
}
  claim every scan in @recorded {
    sighting_of(@sightings, scan.person, scan.gangway) is some(kept)
      and kept.last.number >= scan.number
      and kept.latest_clock_of_all >= scan.clock
      and (is_set_aside(scan, @confirmations)
        or (kept.standing is :counts(latest) and latest >= scan.clock))
  }

  claim every person: Person, gangway: Gangway {
    if sighting_of(@sightings, person, gangway) is some(kept) {
      kept.last.person == person and kept.last.gangway == gangway and @recorded.has(kept.last)
    }
  }

  claim every person: Person, gangway: Gangway {
    if sighting_of(@sightings, person, gangway) is some(kept) and kept.standing is :counts(latest) {
      any scan in @recorded {
        scan.person == person
          and scan.gangway == gangway
          and scan.clock == latest
          and not is_set_aside(scan, @confirmations)
      }
    }
  }

  claim every person: Person, gangway: Gangway {
    if sighting_of(@sightings, person, gangway) is some(kept) {
      any scan in @recorded {
        scan.person == person and scan.gangway == gangway and scan.clock == kept.latest_clock_of_all
      }
    }
  }

  claim every scan in @recorded { is_within(scan, @arrived) }
  claim every gangway, highest in @arrived.value {
    any scan in @recorded { scan.gangway == gangway and scan.number == highest }
  }

  claim every person, _ in @confirmations { @sightings.has(person) }
  claim every person, sightings in @sightings {
    @confirmations.has(person) or not sightings.is_empty()
  }

  // So a later confirmation sets aside all that an earlier one did.
  claim every scan: Scan {
    if is_set_aside(scan, @confirmations) { is_within(scan, @arrived) }
  }

spec fn sighting_of(
  sightings: Map<Person, Map<Gangway, Sighting>>,
  person: Person,
  gangway: Gangway,
) -> Sighting? {
  if sightings.has(person) and sightings[person].has(gangway) {
    sightings[person][gangway]
  } else {
    none
  }
}

pub fn Manifest.new() -> Manifest {
  claim result.recorded.is_empty() and result.wrong_clocks.is_empty()
  claim result.confirmations.is_empty()

  Manifest {}
}

// Scans may be recorded in any order, and any number of times.
pub fn Manifest.record(edit self, scan: Scan) {
  claim @recorded == old @recorded + [scan] and identical(@wrong_clocks, old @wrong_clocks)
  claim identical(@confirmations, old @confirmations)
  claim every other: Person {
    if other != scan.person { @presence(other) == (old self).presence(other) }
  } by {
    only_own_scans_count(self, old self, other)
  }

  counts = not (@confirmations.get(scan.person) is some(confirmed) and confirmed.sets_aside(scan))
  edit sightings = @sightings.get_or_insert(scan.person, Map())
  if edit sightings.get(scan.gangway) is some(kept) {
    if kept.last.number < scan.number { kept.last = scan }
    kept.latest_clock_of_all = max(kept.latest_clock_of_all, scan.clock)
    if counts {
      kept.standing = match kept.standing {
        :all_set_aside => :counts(scan.clock)
        :counts(latest) => :counts(max(latest, scan.clock))
      }
    }
  } else {
    sightings[scan.gangway] = Sighting {
      last: scan,
      standing: if counts { :counts(scan.clock) } else { :all_set_aside },
      latest_clock_of_all: scan.clock,
    }
  }

  if scan.number > (@arrived.value.get(scan.gangway) else 0) {
    @arrived.edit_value(highest => { highest[scan.gangway] = scan.number })
  }

  @recorded = proof_only(@recorded + [scan])
}

// The officer says where someone is at this moment of ship's time.
pub fn Manifest.confirm(edit self, person: Person, side: Side, at: Moment) {
  claim @recorded == old @recorded and identical(@wrong_clocks, old @wrong_clocks)
  claim @is_confirmed(person, side) and @confirmations[person].at == at
  claim every other: Person {
    other == person or identical(@confirmations.get(other), (old @confirmations).get(other))
  }

  // It sets aside each of their scans, arrived or not, that's numbered no higher than anyone's that
  // has arrived from the same gangway, and no other.
  claim every scan: Scan {
    if scan.person == person {
      @counts(scan)
        == every other in @recorded { other.gangway != scan.gangway or other.number < scan.number }
    }
  }

  // They're shown on that side, and nobody else moves.
  claim @presence(person) == side
  claim every other: Person {
    if other != person { @presence(other) == (old self).presence(other) }
  } by {
    only_own_scans_count(self, old self, other)
  }

  @confirmations[person] = Confirmation { side, at, arrived: @arrived }
  set_aside(edit @sightings.get_or_insert(person, Map()))
}

fn set_aside(edit sightings: Map<Gangway, Sighting>) {
  claim every gangway: Gangway { sightings.has(gangway) == (old sightings).has(gangway) }
  claim every gangway, kept in sightings {
    kept == Sighting { ..(old sightings)[gangway], standing: :all_set_aside }
  }

  for _, edit kept in sightings { kept.standing = :all_set_aside }
}

// The officer takes back every confirmation of someone.
pub fn Manifest.retract(edit self, person: Person) {
  claim @recorded == old @recorded and identical(@wrong_clocks, old @wrong_clocks)
  claim not @confirmations.has(person)
  claim every other: Person {
    other == person or identical(@confirmations.get(other), (old @confirmations).get(other))
  }

  claim every other: Person {
    if other != person { @presence(other) == (old self).presence(other) }
  } by {
    only_own_scans_count(self, old self, other)
  }

  @confirmations.swap_remove(person)
  edit sightings = @sightings.get(person) else return
  if sightings.is_empty() { @sightings.swap_remove(person) } else { bring_back(edit sightings) }
}

fn bring_back(edit sightings: Map<Gangway, Sighting>) {
  claim every gangway: Gangway { sightings.has(gangway) == (old sightings).has(gangway) }
  claim every gangway, kept in sightings {
    kept == Sighting { ..(old sightings)[gangway], standing: :counts(kept.latest_clock_of_all) }
  }

  for _, edit kept in sightings { kept.standing = :counts(kept.latest_clock_of_all) }
}

proof fn only_own_scans_count(a: Manifest, b: Manifest, person: Person) {
  claim if identical(a.sightings.get(person), b.sightings.get(person))
      and identical(a.confirmations.get(person), b.confirmations.get(person))
      and identical(a.wrong_clocks, b.wrong_clocks) {
    a.presence(person) == b.presence(person)
  } by {
    prove every side: Side { a.scans_allow(person, side) == b.scans_allow(person, side) }
  }
}

// There's no telling when a clock went wrong, so this covers all of its scans, before and after.
pub fn Manifest.distrust_clock(edit self, gangway: Gangway) {
  claim @recorded == old @recorded and @wrong_clocks.has(gangway)
  claim identical(self, old self) or @wrong_clocks.size > old @wrong_clocks.size

  @wrong_clocks.add(gangway)
}

// The claims about where someone is shown are stated in these terms.

// No device gives two scans the same number.
pub spec fn Manifest.has_unique_numbers(self) -> Bool {
  every a in @recorded {
    every b in @recorded {
      if a.gangway == b.gangway and a.number == b.number { a == b }
    }
  }
}

pub spec fn Manifest.is_confirmed(self, person: Person, side: Side) -> Bool {
  @confirmations.has(person) and @confirmations[person].side == side
}

pub spec fn Manifest.counts(self, scan: Scan) -> Bool { not is_set_aside(scan, @confirmations) }

// Whether `last` may really have come after its person's other scans and their confirmation, for
// all that's recorded. Two clocks that are each within 5 seconds of ship's time can differ by 10.
pub spec fn Manifest.is_possibly_last(self, last: Scan) -> Bool {
  if not @counts(last) { return false }
  if @confirmations.get(last.person) is some(confirmed)
      and confirmed.at - last.clock > 5s
      and not @wrong_clocks.has(last.gangway) {
    return false
  }

  every other in @recorded {
    if other.person == last.person and other != last and @counts(other) {
      if other.gangway == last.gangway {
        other.number < last.number
      } else {
        other.clock - last.clock <= 10s
          or @wrong_clocks.has(other.gangway)
          or @wrong_clocks.has(last.gangway)
      }
    }
  }
}

// Whether `last` must have come after them all, if the trusted clocks are within tolerance.
pub spec fn Manifest.is_clearly_last(self, last: Scan) -> Bool {
  if not @counts(last) { return false }
  if @confirmations.get(last.person) is some(confirmed)
      and (last.clock - confirmed.at <= 5s or @wrong_clocks.has(last.gangway)) {
    return false
  }

  every other in @recorded {
    if other.person == last.person and other != last and @counts(other) {
      if other.gangway == last.gangway {
        other.number < last.number
      } else {
        last.clock - other.clock > 10s
          and not @wrong_clocks.has(other.gangway)
          and not @wrong_clocks.has(last.gangway)
      }
    }
  }
}

// Whether a scan or a confirmation that may have been this person's last puts them on this side.
pub spec fn Manifest.evidence_allows(self, person: Person, side: Side) -> Bool {
  @scans_allow_spec(person, side)
    or (@is_confirmed(person, side) and @confirmation_may_hold_spec(person))
}

pub spec fn is_verdict(presence: Presence, may_be_aboard: Bool, may_be_ashore: Bool) -> Bool {
  match presence {
    :aboard => may_be_aboard and not may_be_ashore
    :ashore => not may_be_aboard
    :flagged => may_be_aboard and may_be_ashore
  }
}

pub fn Manifest.presence(self, person: Person) -> Presence {
  // Nobody is shown on the wrong side, whichever of their scans was really the last.
  claim every last in @recorded {
    if last.person == person and @is_possibly_last(last) {
      result != if last.direction is :boarding { Presence.ashore } else { Presence.aboard }
    }
  }

  // Nor if it was their confirmation.
  claim every side: Side {
    if @is_confirmed(person, side) and @confirmation_may_hold_spec(person) {
      result == side or result == :flagged
    }
  }

  // A confirmation stands while each of their scans is set aside or clearly before it.
  claim if @confirmations.get(person) is some(confirmed) and every scan in @recorded {
    if scan.person == person and @counts(scan) {
      confirmed.at - scan.clock > 5s and not @wrong_clocks.has(scan.gangway)
    }
  } {
    result == confirmed.side
  }

  // Nobody is flagged if one of their scans is clearly after all of the others.
  claim every last in @recorded {
    if last.person == person and @is_clearly_last(last) {
      result == if last.direction is :boarding { Presence.aboard } else { Presence.ashore }
    }
  }

  // Nobody is listed who wasn't scanned or confirmed aboard.
  claim result == :ashore
    or @is_confirmed(person, :aboard)
    or any scan in @recorded { scan.person == person and scan.direction == :boarding }

  // Someone is flagged exactly when the scans and the confirmation that may have been their last
  // disagree. If the clocks leave none of those, one of them is wrong, and the confirmation and
  // each gangway's last scan count.
  claim if @has_unique_numbers() {
    if @evidence_allows(person, :aboard) or @evidence_allows(person, :ashore) {
      is_verdict(result, @evidence_allows(person, :aboard), @evidence_allows(person, :ashore))
    } else {
      is_verdict(
        result,
        @is_confirmed(person, :aboard) or @some_gangway_says_spec(person, :aboard),
        @is_confirmed(person, :ashore) or @some_gangway_says_spec(person, :ashore),
      )
    }
  }

  confirmed = @confirmations.get(person)?.side
  if confirmed != :aboard and not @some_gangway_says(person, :aboard) { return :ashore }
  if confirmed != :ashore and not @some_gangway_says(person, :ashore) { return :aboard }

  standing = if @confirmation_may_hold(person) { confirmed } else { none }
  may_be_aboard = standing == :aboard or @scans_allow(person, :aboard)
  may_be_ashore = standing == :ashore or @scans_allow(person, :ashore)
  if may_be_aboard == may_be_ashore { return :flagged }
  if may_be_aboard { :aboard } else { :ashore }
}

// Neither the order in which scans arrive nor their repeats make any difference, even to a flag.
pub proof fn arrival_order_is_ignored(a: Manifest, b: Manifest, person: Person) {
  require every scan in a.recorded { b.recorded.has(scan) }
  require every scan in b.recorded { a.recorded.has(scan) }
  require a.wrong_clocks == b.wrong_clocks and a.has_unique_numbers()
  require identical(a.confirmations.get(person), b.confirmations.get(person))

  claim a.presence(person) == b.presence(person)

  prove b.has_unique_numbers()
  prove every side: Side {
    a.evidence_allows(person, side) == b.evidence_allows(person, side)
  }

  prove every side: Side {
    a.some_gangway_says_spec(person, side) == b.some_gangway_says_spec(person, side)
  }
}

// `presence` asks three questions. Each comes straight after its spec, whose name ends in `_spec`.
// A spec goes through every recorded scan, while the code has only the sightings to go on.

// Whether this person's last scan at some gangway puts them on this side, and isn't set aside.
pub spec fn Manifest.some_gangway_says_spec(self, person: Person, side: Side) -> Bool {
  any last in @recorded {
    last.person == person
      and side_of(last.direction) == side
      and @counts(last)
      and every other in @recorded {
        if other.person == person and other.gangway == last.gangway { other.number <= last.number }
      }
  }
}

fn Manifest.some_gangway_says(self, person: Person, side: Side) -> Bool {
  claim if result { @some_gangway_says_spec(person, side) }
  claim if @has_unique_numbers() and @some_gangway_says_spec(person, side) { result }
  claim if @scans_allow_spec(person, side) { result }

  sightings = @sightings.get(person) else return false
  sightings.any((_, kept) => kept.says(side))
}

fn Sighting.says(self, side: Side) -> Bool {
  @standing is :counts(_) and (@last.direction is :boarding) == (side is :aboard)
}

// Whether a scan that puts this person on this side may have come after all else that's known.
pub spec fn Manifest.scans_allow_spec(self, person: Person, side: Side) -> Bool {
  any last in @recorded {
    last.person == person and side_of(last.direction) == side and @is_possibly_last(last)
  }
}

fn Manifest.scans_allow(self, person: Person, side: Side) -> Bool {
  claim if @scans_allow_spec(person, side) { result }
  claim if @has_unique_numbers() and result { @scans_allow_spec(person, side) }
  claim every last in @recorded {
    if last.person == person and @is_clearly_last(last) {
      result == (side_of(last.direction) == side)
    }
  }

  claim if result and @confirmations.get(person) is some(confirmed) {
    any scan in @recorded {
      scan.person == person
        and @counts(scan)
        and (confirmed.at - scan.clock <= 5s or @wrong_clocks.has(scan.gangway))
    }
  }

  sightings = @sightings.get(person) else return false

  // A scan that's clearly last is its gangway's last, and rules out every other gangway's.
  prove every _, kept in sightings { kept.standing is :all_set_aside or @counts(kept.last) }
  prove every last in @recorded {
    if last.person == person and @is_clearly_last(last) {
      sightings.get(last.gangway) is some(own)
        and own.last == last
        and every gangway, kept in sightings {
          gangway == last.gangway
            or kept.standing is :all_set_aside
            or @is_clearly_before(kept.last, own)
        }
    }
  }

  confirmed_at = @confirmations.get(person)?.at

  // A gangway's last scan may be the last of all, if nothing is clearly after it.
  prove every _, kept in sightings {
    if @has_unique_numbers()
        and kept.standing is :counts(_)
        and not @is_clearly_before_confirmation(kept.last, confirmed_at)
        and not sightings.any((_, other) => @is_clearly_before(kept.last, other)) {
      @is_possibly_last(kept.last)
    }
  }

  sightings.any((_, kept) => {
    kept.says(side)
      and not @is_clearly_before_confirmation(kept.last, confirmed_at)
      and not sightings.any((_, other) => @is_clearly_before(kept.last, other))
  })
}

fn Manifest.is_clearly_before_confirmation(self, scan: Scan, confirmed_at: Moment?) -> Bool {
  confirmed_at is some(at)
    and at - scan.clock > clock_tolerance
    and not @wrong_clocks.has(scan.gangway)
}

fn Manifest.is_clearly_before(self, scan: Scan, other: Sighting) -> Bool {
  scan.gangway != other.last.gangway
    and other.standing is :counts(latest)
    and latest - scan.clock > clock_tolerance * 2
    and not @wrong_clocks.has(scan.gangway)
    and not @wrong_clocks.has(other.last.gangway)
}

// Whether the person has a confirmation that may really have come after all of their scans.
pub spec fn Manifest.confirmation_may_hold_spec(self, person: Person) -> Bool {
  @confirmations.has(person) and every scan in @recorded {
    if scan.person == person and @counts(scan) {
      scan.clock - @confirmations[person].at <= 5s or @wrong_clocks.has(scan.gangway)
    }
  }
}

fn Manifest.confirmation_may_hold(self, person: Person) -> Bool {
  claim result == @confirmation_may_hold_spec(person)

  confirmed = @confirmations.get(person) else return false
  sightings = @sightings.get(person) else return true
  not sightings.any((gangway, kept) => {
    kept.standing is :counts(latest)
      and latest - confirmed.at > clock_tolerance
      and not @wrong_clocks.has(gangway)
  })
}

pub fn Manifest.is_listed(self, person: Person) -> Bool {
  claim result == (@confirmations.has(person) or any scan in @recorded { scan.person == person })

  @sightings.has(person)
}

// Lists the people who have been scanned or confirmed and have this presence, sorted by name.
pub fn Manifest.people(self, presence: Presence) -> List<Person> {
  claim every person in result { @presence(person) == presence }
  claim every scan in @recorded {
    if @presence(scan.person) == presence { result.has(scan.person) }
  }

  claim every person, _ in @confirmations {
    if @presence(person) == presence { result.has(person) }
  }

  // Nobody else is listed, so a misspelled name goes once it's retracted.
  claim every person in result {
    @confirmations.has(person) or any scan in @recorded { scan.person == person }
  } by {
    sightings_are_of_scans(self, person)
  }

  // The headcount is the size of this list, so nobody is in it twice.
  claim every person in result { result.count(listed => listed == person) == 1 }

  found = @sightings.keys().filter(person => @presence(person) == presence)
  prove every person in found { found.count(listed => listed == person) == 1 }
  found.sorted()
}

proof fn sightings_are_of_scans(manifest: Manifest, person: Person) {
  claim if manifest.sightings.has(person) and not manifest.sightings[person].is_empty() {
    any scan in manifest.recorded { scan.person == person }
  }
}

// Lists this person's highest-numbered scan at each gangway that has one, set aside or not.
pub fn Manifest.last_scans(self, person: Person) -> List<Scan> {
  sightings = @sightings.get(person) else return []
  sightings.map((_, kept) => kept.last).sorted_by(scan => scan.gangway)
}
