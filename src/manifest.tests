import random
import ./fixtures { ForeOrAft, aft, fore }
import ./protocol { ScanNumber }

fn scan_of_ann(gangway: Gangway, number: ScanNumber, direction: Direction, at: Duration) -> Scan {
  Scan { gangway, number, person: "ann", direction, clock: Moment.epoch() + at }
}

// Returns where Ann is after these scans, which has to be the same if they arrive backward.
fn ann_after(scans: [Scan]) -> Presence {
  var forward = Manifest.new(), backward = Manifest.new()
  for scan in scans { forward.record(scan) }
  for scan in reverse scans { backward.record(scan) }
  expect forward.presence("ann") == backward.presence("ann")
  forward.presence("ann")
}

test "someone who was never scanned is ashore" { expect ann_after([]) == :ashore }

test "boarding at one gangway and leaving by another" {
  on = scan_of_ann(fore, 1, :boarding, 0s)
  off = scan_of_ann(aft, 1, :leaving, 1m)
  expect ann_after([on]) == :aboard
  expect ann_after([off]) == :ashore
  expect ann_after([on, off]) == :ashore
  expect ann_after([on, off, scan_of_ann(fore, 2, :boarding, 2m)]) == :aboard
}

test "a double scan isn't taken for a second boarding" {
  twice = [scan_of_ann(fore, 1, :boarding, 0s), scan_of_ann(fore, 2, :boarding, 1s)]
  expect ann_after(twice + [scan_of_ann(aft, 1, :leaving, 1m)]) == :ashore
}

test "scans that are too close to order are flagged only if they disagree" {
  on = scan_of_ann(fore, 1, :boarding, 0s)
  expect ann_after([on, scan_of_ann(aft, 1, :leaving, each(0s, 10s))]) == :flagged
  expect ann_after([on, scan_of_ann(aft, 1, :leaving, 10001ms)]) == :ashore
  expect ann_after([on, scan_of_ann(aft, 1, :boarding, 0s)]) == :aboard
}

test "a later scan clears a flag" {
  tie = [scan_of_ann(fore, 1, :boarding, 0s), scan_of_ann(aft, 1, :leaving, 0s)]
  expect ann_after(tie + [scan_of_ann(fore, 2, :boarding, 1m)]) == :aboard
}

test "at one gangway the numbers decide, even if its clock went backward" {
  scans = [scan_of_ann(fore, 1, :boarding, 1h), scan_of_ann(fore, 2, :leaving, 0s)]
  expect ann_after(scans) == :ashore
}

// Both clocks can be within tolerance here: Ann boards at 5s, and is scanned aft at 6s and 7s.
test "a scan that's clearly before an earlier scan at another gangway wasn't the last" {
  expect ann_after([
    scan_of_ann(fore, 1, :boarding, 0s),
    scan_of_ann(aft, 1, :leaving, 11s),
    scan_of_ann(aft, 2, :leaving, 2s),
  ]) == :ashore
}

test "if the clocks leave no scan that could be last, the gangways have to agree" {
  backward = [scan_of_ann(fore, 1, :leaving, 2h), scan_of_ann(fore, 2, :boarding, 0s)]
  expect ann_after(backward + [scan_of_ann(aft, 1, :leaving, 1h)]) == :flagged
  expect ann_after(backward + [scan_of_ann(aft, 1, :boarding, 1h)]) == :aboard
}

test "a wrong clock orders nothing, and a scan at its own gangway clears the flag" {
  var manifest = Manifest.new()
  manifest.record(scan_of_ann(fore, 1, :boarding, 0s))
  manifest.record(scan_of_ann(aft, 1, :leaving, each(-1h, 1h)))
  manifest.distrust_clock(aft)
  expect manifest.presence("ann") == :flagged
  manifest.record(scan_of_ann(aft, 2, :boarding, 0s))
  expect manifest.presence("ann") == :aboard
}

test "people are listed once each, by name" {
  var manifest = Manifest.new()
  for at, person in ["cy", "ann", "bo", "ann"] {
    manifest.record(Scan { ..scan_of_ann(fore, at + 1, :boarding, 0s), person })
  }

  expect manifest.people(:aboard) == ["ann", "bo", "cy"]
  expect manifest.people(:flagged).is_empty()
}

data Crossing {
  gangway: Int where 0 <= it <= 2,
  direction: Direction,
  seconds_later: Int where 0 <= it <= 30,
  clock_error: Int where -5 <= it <= 5,
}

test "Ann is where she really is or flagged, however her scans arrive" (
  crossings: List<Crossing>,
  seed: Int,
) {
  var scans = List<Scan>(), now = 0, truth = Presence.ashore, is_clear = true
  for crossing in crossings {
    now += crossing.seconds_later
    number = scans.count(scan => scan.gangway == crossing.gangway) + 1
    clock = Duration.from_seconds(now + crossing.clock_error)
    scans.push(scan_of_ann(crossing.gangway, number, crossing.direction, clock))
    truth = if crossing.direction is :boarding { :aboard } else { :ashore }
    is_clear = crossing.seconds_later > 20
  }

  var arrivals = scans + scans, rng = random.new(seed)
  rng.shuffle(edit arrivals)
  shown = ann_after(arrivals)
  expect shown == ann_after(scans)
  expect shown == truth or (shown == :flagged and not is_clear)
}

// Ann is confirmed aboard at 1m, between these two lots of arrivals. Returns where she is then,
// which has to be the same if the second lot arrives backward.
fn confirmed_ann(before: [Scan], after: [Scan], wrong_clock: Gangway? = none) -> Presence {
  var forward = Manifest.new()
  for scan in before { forward.record(scan) }
  if wrong_clock is some(gangway) { forward.distrust_clock(gangway) }
  forward.confirm("ann", :aboard, Moment.epoch() + 1m)
  expect forward.presence("ann") == :aboard and forward.people(:aboard).has("ann")

  var backward = copy forward
  for scan in after { forward.record(scan) }
  for scan in reverse after { backward.record(scan) }
  expect forward.presence("ann") == backward.presence("ann")
  forward.presence("ann")
}

test "a confirmation sets aside scans up to anyone's highest number, whatever their clocks say" {
  bo = Scan { ..scan_of_ann(aft, 2, :boarding, 0s), person: "bo" }
  off = scan_of_ann(aft, 1, :leaving, each(0s, 1m, 1h))
  expect confirmed_ann([off], [off]) == :aboard
  expect confirmed_ann([bo], [off], wrong_clock: each(fore, aft)) == :aboard
  expect confirmed_ann([bo], [off, scan_of_ann(aft, 3, :leaving, 1h)]) == :ashore
  expect confirmed_ann([bo], [off, scan_of_ann(fore, 1, :leaving, 1h)]) == :ashore
}

test "another scan is ordered against a confirmation by a trusted clock that's over 5 seconds off" {
  (at, shown) = each(
    (54999ms, Presence.aboard),
    (55s, Presence.flagged),
    (65s, Presence.flagged),
    (65001ms, Presence.ashore),
  )
  expect confirmed_ann([], [scan_of_ann(aft, 1, :leaving, at)]) == shown
  expect confirmed_ann([], [scan_of_ann(aft, 1, :leaving, at)], wrong_clock: aft) == :flagged
  expect confirmed_ann([], [scan_of_ann(aft, 1, :boarding, at)], each(fore, aft)) == :aboard
}

test "the time of a scan that's set aside orders nothing" {
  aside = scan_of_ann(aft, 1, :leaving, 1h)
  expect confirmed_ann([aside], [aside, scan_of_ann(aft, 2, :leaving, 1m)]) == :flagged
  later = [scan_of_ann(aft, 2, :boarding, 2m), scan_of_ann(fore, 1, :leaving, 3m)]
  expect confirmed_ann([aside], later) == :ashore
}

test "a scan is after a confirmation if an earlier one at its gangway clearly is" {
  scans = [scan_of_ann(aft, 1, :boarding, 66s), scan_of_ann(aft, 2, :leaving, 58s)]
  expect confirmed_ann([], scans) == :ashore
}

test "only the latest confirmation counts" {
  var manifest = Manifest.new()
  manifest.confirm("ann", :aboard, Moment.epoch())
  manifest.confirm("ann", :ashore, Moment.epoch())
  expect manifest.people(:ashore) == ["ann"] and manifest.people(:aboard).is_empty()
}

test "a retraction unlists someone who has no scan" {
  var manifest = Manifest.new()
  for person in ["anne", "bo"] { manifest.confirm(person, :aboard, Moment.epoch()) }
  for person in ["anne", "zed"] { manifest.retract(person) }
  expect manifest.people(:aboard) == ["bo"] and manifest.people(:ashore).is_empty()
}

test "a retraction brings back the time of a scan that wasn't the last at its gangway" {
  scans = [
    scan_of_ann(aft, 2, :leaving, 2s),
    scan_of_ann(aft, 1, :leaving, 11s),
    scan_of_ann(fore, 1, :boarding, 0s),
  ]
  arrived = each(0..=3)
  var manifest = Manifest.new()
  for scan in scans[..arrived] { manifest.record(scan) }
  manifest.confirm("ann", :aboard, Moment.epoch() + 1m)
  for scan in scans[arrived..] { manifest.record(scan) }
  expect manifest.presence("ann") == :aboard
  manifest.retract("ann")
  expect manifest.presence("ann") == :ashore
}

type Second = Int where 0 <= it <= 30
type OneToFive = Int where 1 <= it <= 5

type Change = scan(ForeOrAft, OneToFive, Direction, Second) | confirm(Side, Second) | retract

test "after a retraction, it's as though Ann had never been confirmed" (
  changes: List<Change>,
  wrong_clock: ForeOrAft?,
) {
  var manifest = Manifest.new()
  if wrong_clock is some(gangway) { manifest.distrust_clock(gangway) }
  var unconfirmed = copy manifest, is_confirmed = false
  for change in changes + [Change.retract] {
    match change {
      :scan(gangway, number, direction, second) => {
        scan = scan_of_ann(gangway, number, direction, second * 1s)
        manifest.record(scan)
        unconfirmed.record(scan)
      }
      :confirm(side, second) => {
        manifest.confirm("ann", side, Moment.epoch() + second * 1s)
        is_confirmed = true
      }
      :retract => {
        manifest.retract("ann")
        is_confirmed = false
      }
    }

    if is_confirmed { continue }
    expect Presence.all.all(presence => manifest.people(presence) == unconfirmed.people(presence))
    expect manifest.last_scans("ann") == unconfirmed.last_scans("ann")
    expect manifest.confirmations.is_empty()
  }
}
