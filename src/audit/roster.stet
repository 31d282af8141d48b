// What the audit knows of each person, and how many people each warning has to count.
import ./history { Crossing, tolerance }
import ../manifest { Side }
import ../protocol { Gangway, Person }

pub data Confirmation {
  side: Side,
  at: Moment,
  number: Int,            // among all confirmations, from 1
  crossings_before: Int,  // at all gangways
}

// One person's crossings at one gangway, of those whose scans have arrived.
data Visits { gangway: Gangway, last: Crossing, highest_clock: Moment }

// What has happened to someone since one of the officer's requests.
data SinceRequest {
  request: Int = 0,
  has_later_scan: Bool = false,   // under a seal it's a leaving, since a boarding would void that
  is_found_ashore: Bool = false,  // by a confirmation that hasn't been retracted
  is_moved_by_retraction: Bool = false,
}

// All that's known of one person.
data Dossier {
  visits: List<Visits> = [],           // without the scans that are set aside
  all_visits: List<Visits> = [],       // with them
  confirmation: Confirmation? = none,  // their latest
  since: SinceRequest = SinceRequest {},
  is_in_doubt: Bool = false,  // as `Roster.update` last worked it out
}

pub data Counts { in_doubt: Int = 0, later_leavings: Int = 0, moved_by_retraction: Int = 0 }

pub type Roster {
  dossiers: Map<Person, Dossier> = Map(),
  pub readonly is_clock_caught: List<Bool>,  // for each gangway, by a report that has arrived
  pub readonly request: Int = 0,  // the officer's latest, or 0
  pub readonly was_anyone_found_aboard: Bool = false,  // since then
  pub readonly counts: Counts = Counts {},  // kept so that no event takes a pass over everyone
}

pub fn Roster.new(gangway_count: Size) -> Roster {
  Roster { is_clock_caught: List.filled(gangway_count, false) }
}

// Every change to a dossier is made through this, so the counts can't fall out of step.
fn Roster.update(edit self, person: Person, change: fn(edit Dossier)) {
  edit dossier = @dossiers.get_or_insert_by(person, () => Dossier {})
  if dossier.since.request != @request { dossier.since = SinceRequest { request: @request } }

  @counts.add(dossier, times: -1)
  change(edit dossier)
  dossier.is_in_doubt =
    dossier.may_be_on(:aboard, @is_clock_caught) and dossier.may_be_on(:ashore, @is_clock_caught)
  @counts.add(dossier, times: 1)
}

fn Counts.add(edit self, dossier: Dossier, times: Int) {
  if dossier.is_in_doubt { @in_doubt += times }
  if dossier.since.has_later_scan or dossier.since.is_found_ashore { @later_leavings += times }
  if dossier.since.is_moved_by_retraction { @moved_by_retraction += times }
}

// Each dossier forgets the earlier request when it's next updated.
pub fn Roster.note_request(edit self) {
  @request += 1
  @was_anyone_found_aboard = false
  @counts = Counts { in_doubt: @counts.in_doubt }
}

pub fn Roster.note_caught_clock(edit self, gangway: Gangway) {
  if @is_clock_caught[gangway] { return }
  @is_clock_caught[gangway] = true

  // Nobody's scans have changed, but anyone may now be in doubt.
  for person in @people() {
    @update(person, (edit _dossier) => {})
  }
}

// This crossing's scan has arrived for the first time.
pub fn Roster.note_scan(edit self, gangway: Gangway, crossing: Crossing, is_set_aside: Bool) {
  @update(crossing.person, (edit dossier) => {
    add_visit(edit dossier.all_visits, gangway, crossing)
    if not is_set_aside { add_visit(edit dossier.visits, gangway, crossing) }
  })
}

fn add_visit(edit visits: List<Visits>, gangway: Gangway, crossing: Crossing) {
  edit here = visits.first_where(known => known.gangway == gangway)
    else return visits.push(Visits { gangway, last: crossing, highest_clock: crossing.clock })

  if crossing.order > here.last.order { here.last = crossing }
  here.highest_clock = max(here.highest_clock, crossing.clock)
}

// One of their scans that has arrived is above its device's final number.
pub fn Roster.note_later_scan(edit self, person: Person) {
  @update(person, (edit dossier) => { dossier.since.has_later_scan = true })
}

pub fn Roster.note_confirmation(edit self, person: Person, confirmation: Confirmation) {
  has_changed_sides = @request > 0 and not @may_be_on(person, confirmation.side)
  if has_changed_sides and confirmation.side is :aboard { @was_anyone_found_aboard = true }
  @update(person, (edit dossier) => {
    dossier.confirmation = confirmation
    dossier.visits.clear()  // It sets aside every scan that has arrived.
    if has_changed_sides and confirmation.side is :ashore { dossier.since.is_found_ashore = true }
  })
}

pub fn Roster.note_retraction(edit self, person: Person, is_sealed: Bool) {
  was_aboard = not @may_be_on(person, :ashore)
  was_ashore = not @may_be_on(person, :aboard)
  leavings_before = @counts.later_leavings
  @update(person, (edit dossier) => {
    dossier.confirmation = none
    dossier.visits = dossier.all_visits
    dossier.since.is_found_ashore = false
  })

  // Someone who comes off the later leavings is judged as having been aboard.
  is_taken_off = @counts.later_leavings < leavings_before
  has_moved = if was_aboard or is_taken_off {
    not @may_be_on(person, :aboard)
  } else {
    was_ashore and not @may_be_on(person, :ashore)
  }

  if is_sealed and has_moved {
    @update(person, (edit dossier) => { dossier.since.is_moved_by_retraction = true })
  }
}

pub fn Roster.people(self) -> List<Person> { @dossiers.keys() }

pub fn Roster.has(self, person: Person) -> Bool { @dossiers.has(person) }

pub fn Roster.confirmation_of(self, person: Person) -> Confirmation? {
  (try @dossiers.get(person)).confirmation
}

pub fn Roster.is_in_doubt(self, person: Person) -> Bool {
  @dossiers.get(person) is some(dossier) and dossier.is_in_doubt
}

// This goes by the truly last of their confirmations and their scans that have arrived.
pub fn Roster.is_aboard(self, person: Person) -> Bool {
  dossier = @dossiers.get(person) else return false
  last = dossier.visits.max_by(here => here.last.order)?.last
  if dossier.confirmation is some(confirmed)
      and (last?.order else 0) <= confirmed.crossings_before {
    confirmed.side == :aboard
  } else {
    last?.direction == :boarding
  }
}

fn Roster.may_be_on(self, person: Person, side: Side) -> Bool {
  dossier = @dossiers.get(person) else return side is :ashore
  dossier.may_be_on(side, @is_clock_caught)
}

// Whether they may be on this side, going only by what the coordinator can know.
fn Dossier.may_be_on(self, side: Side, is_clock_caught: [Bool]) -> Bool {
  if @confirmation is none and @visits.is_empty() { return side is :ashore }
  if @confirmation is some(confirmed)
      and confirmed.side == side
      and @visits.all(there => there.may_be_over_by(confirmed.at, is_clock_caught)) {
    return true
  }

  @visits.any(here => {
    if (here.last.direction is :boarding) != (side is :aboard) { return false }
    if is_clock_caught[here.gangway] { return true }
    latest = here.last.clock + tolerance
    if @confirmation is some(confirmed) and latest < confirmed.at { return false }
    @visits.all(
      there => there.gangway == here.gangway or there.may_be_over_by(latest, is_clock_caught)
    )
  })
}

// Whether all of these crossings may have happened by this moment of ship's time.
fn Visits.may_be_over_by(self, moment: Moment, is_clock_caught: [Bool]) -> Bool {
  is_clock_caught[@gangway] or @highest_clock - tolerance <= moment
}
