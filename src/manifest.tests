import random
import ./protocol { ScanNumber }

const fore = 0
const aft = 1

fn scan_of_ann(gangway: Gangway, number: ScanNumber, direction: Direction, at: Duration) -> Scan {
  Scan { gangway, number, person: "ann", direction, clock: Moment.epoch() + at }
}

// Returns where Ann is after these scans, which has to be the same if they arrive backward.
fn ann_after(scans: [Scan]) -> Presence {
  var forward = Manifest.new(), backward = Manifest.new()
  for scan in scans { forward.record(scan) }
  for scan in reverse scans { backward.record(scan) }
  expect forward.presence("ann") == backward.presence("ann")
  forward.presence("ann")
}

test "someone who was never scanned is ashore" { expect ann_after([]) == :ashore }

test "boarding at one gangway and leaving by another" {
  on = scan_of_ann(fore, 1, :boarding, 0s)
  off = scan_of_ann(aft, 1, :leaving, 1m)
  expect ann_after([on]) == :aboard
  expect ann_after([off]) == :ashore
  expect ann_after([on, off]) == :ashore
  expect ann_after([on, off, scan_of_ann(fore, 2, :boarding, 2m)]) == :aboard
}

test "a double scan isn't taken for a second boarding" {
  twice = [scan_of_ann(fore, 1, :boarding, 0s), scan_of_ann(fore, 2, :boarding, 1s)]
  expect ann_after(twice + [scan_of_ann(aft, 1, :leaving, 1m)]) == :ashore
}

test "scans that are too close to order are flagged only if they disagree" {
  on = scan_of_ann(fore, 1, :boarding, 0s)
  expect ann_after([on, scan_of_ann(aft, 1, :leaving, each(0s, 10s))]) == :flagged
  expect ann_after([on, scan_of_ann(aft, 1, :leaving, 10001ms)]) == :ashore
  expect ann_after([on, scan_of_ann(aft, 1, :boarding, 0s)]) == :aboard
}

test "a later scan clears a flag" {
  tie = [scan_of_ann(fore, 1, :boarding, 0s), scan_of_ann(aft, 1, :leaving, 0s)]
  expect ann_after(tie + [scan_of_ann(fore, 2, :boarding, 1m)]) == :aboard
}

test "at one gangway the numbers decide, even if its clock went backward" {
  scans = [scan_of_ann(fore, 1, :boarding, 1h), scan_of_ann(fore, 2, :leaving, 0s)]
  expect ann_after(scans) == :ashore
}

// Both clocks can be within tolerance here: Ann boards at 5s, and is scanned aft at 6s and 7s.
test "a scan that's clearly before an earlier scan at another gangway wasn't the last" {
  expect ann_after([
    scan_of_ann(fore, 1, :boarding, 0s),
    scan_of_ann(aft, 1, :leaving, 11s),
    scan_of_ann(aft, 2, :leaving, 2s),
  ]) == :ashore
}

test "if the clocks leave no scan that could be last, the gangways have to agree" {
  backward = [scan_of_ann(fore, 1, :leaving, 2h), scan_of_ann(fore, 2, :boarding, 0s)]
  expect ann_after(backward + [scan_of_ann(aft, 1, :leaving, 1h)]) == :flagged
  expect ann_after(backward + [scan_of_ann(aft, 1, :boarding, 1h)]) == :aboard
}

test "a wrong clock orders nothing, and a scan at its own gangway clears the flag" {
  var manifest = Manifest.new()
  manifest.record(scan_of_ann(fore, 1, :boarding, 0s))
  manifest.record(scan_of_ann(aft, 1, :leaving, each(-1h, 1h)))
  manifest.distrust_clock(aft)
  expect manifest.presence("ann") == :flagged
  manifest.record(scan_of_ann(aft, 2, :boarding, 0s))
  expect manifest.presence("ann") == :aboard
}

test "people are listed once each, by name" {
  var manifest = Manifest.new()
  for at, person in ["cy", "ann", "bo", "ann"] {
    manifest.record(Scan { ..scan_of_ann(fore, at + 1, :boarding, 0s), person })
  }

  expect manifest.people(:aboard) == ["ann", "bo", "cy"]
  expect manifest.people(:flagged).is_empty()
}

data Crossing {
  gangway: Int where 0 <= it <= 2,
  direction: Direction,
  seconds_later: Int where 0 <= it <= 30,
  clock_error: Int where -5 <= it <= 5,
}

test "Ann is where she really is or flagged, however her scans arrive" (
  crossings: List<Crossing>,
  seed: Int,
) {
  var scans = List<Scan>(), now = 0, truth = Presence.ashore, is_clear = true
  for crossing in crossings {
    now += crossing.seconds_later
    number = scans.count(scan => scan.gangway == crossing.gangway) + 1
    clock = Duration.from_seconds(now + crossing.clock_error)
    scans.push(scan_of_ann(crossing.gangway, number, crossing.direction, clock))
    truth = if crossing.direction is :boarding { :aboard } else { :ashore }
    is_clear = crossing.seconds_later > 20
  }

  var arrivals = scans + scans, rng = random.new(seed)
  rng.shuffle(edit arrivals)
  shown = ann_after(arrivals)
  expect shown == ann_after(scans)
  expect shown == truth or (shown == :flagged and not is_clear)
}
