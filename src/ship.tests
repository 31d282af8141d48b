import ./fixtures { ForeOrAft, aft, fore }

const plain = Warnings {}

fn Ship.notices_from(edit self, steps: [Step]) -> List<Notice> {
  var notices = List<Notice>()
  for step in steps {
    for (_, notice) in @run(step) { notices.push(notice) }
  }

  notices
}

fn Ship.presence(self, person: Person) -> Presence {
  (@running_coordinator() else panic("the coordinator is down")).manifest.presence(person)
}

const restarted: Notice = :warnings_became(Warnings { out_of_touch: [fore, aft] })

fn sealed_ship() -> Ship {
  var ship = Ship.new(2, seed: 1)
  expect ship.notices_from([:cross("ann", :boarding, fore), :ask_for_seal, :wait(1s)])
    == [:seal_became(:pending, plain), :seal_became(:sealed, plain)]
  ship
}

test "a disconnected device goes on scanning, and holds up the seal until it's back" {
  var ship = Ship.new(2, seed: 1)
  expect ship.notices_from([
    :set_link(fore, :disconnected),
    :cross("ann", :boarding, fore),
    :cross("bo", :boarding, fore),
    :wait(1m),
    :cross("ann", :leaving, aft),
    :ask_for_seal,
    :wait(1h),
  ]) == [:seal_became(:pending, plain)]

  expect ship.notices_from([:set_link(fore, :connected), :wait(10s)])
    == [:seal_became(:sealed, plain)]
  expect ship.presence("ann") == :ashore and ship.presence("bo") == :aboard
}

test "a void outlasts a crash of the coordinator, even one just after it was saved" {
  var ship = sealed_ship()
  expect ship.notices_from([
    :crash(:coordinator, :before_sending),
    :cross("bo", :boarding, aft),
    :wait(1s),
    :set_link(aft, :disconnected),
    :restart(:coordinator),
  ]) == [:crashed(:coordinator), :seal_became(:void, plain)]
}

test "a boarding that the coordinator crashed before saving is sent again" {
  var ship = sealed_ship()
  steps: List<Step> = [
    :crash(:coordinator, :before_saving),
    :cross("bo", :boarding, aft),
    :wait(1s),
  ]
  expect ship.notices_from(steps + [:restart(:coordinator)]) == [:crashed(:coordinator), restarted]
  expect ship.notices_from([:wait(10s)])
    == [:warnings_became(Warnings { out_of_touch: [aft] }), :seal_became(:void, plain)]
}

test "a boarding that a device saved just before it crashed still voids the seal" {
  var ship = sealed_ship()
  expect ship.notices_from([
    :crash(:device(aft), :before_sending),
    :cross("bo", :boarding, aft),
    :restart(:device(aft)),
    :wait(10s),
  ]) == [:crashed(:device(aft)), :seal_became(:void, plain)]
  expect ship.presence("bo") == :aboard
}

test "a boarding after an answer that was lost is still a later one when the device restarts" {
  var ship = Ship.new(2, seed: 1)
  expect ship.notices_from([
    :set_link(aft, :holding),
    :ask_for_seal,
    :wait(1s),
    :cross("bo", :boarding, aft),
    :restart(:device(aft)),
    :set_link(aft, :connected),
    :wait(10s),
  ]) == [:seal_became(:pending, plain), :seal_became(:void, plain)]
}

test "nobody crosses at a device that can't save the scan" {
  var ship = sealed_ship()
  expect ship.notices_from([
    :crash(:device(aft), each(:now, :before_saving)),
    :cross("bo", :boarding, aft),
    :restart(:device(aft)),
    :wait(10s),
  ]) == [:crashed(:device(aft)), :not_scanned("bo", aft)]
  expect ship.presence("bo") == :ashore
}

test "a clock that was caught, and then corrected, is still distrusted after a crash" {
  var ship = sealed_ship()
  expect ship.notices_from([
    :set_clock(aft, each(-1h, -10s)),  // The device notices only the first, and a poll sees both.
    :crash(:coordinator, :before_sending),
    :wait(10s),
    :cross("ann", :leaving, aft),
    :set_clock(aft, 0s),
    :restart(:coordinator),
    :wait(10s),
  ])
    == [
      :crashed(:coordinator),
      restarted,
      :warnings_became(Warnings { flagged: 1, later_leavings: 1, out_of_touch: [fore, aft] }),
      :warnings_became(Warnings { flagged: 1, later_leavings: 1, out_of_touch: [aft] }),
      :warnings_became(Warnings { flagged: 1, later_leavings: 1 }),
    ]
  expect ship.presence("ann") == :flagged
}

test "a jump goes unnoticed just if the device was down, or crashed before saving it" {
  point = each(CrashPoint.all)
  var ship = sealed_ship()
  expect ship.notices_from([
    :crash(:device(aft), point),
    :set_clock(aft, 1h),
    :set_clock(aft, 0s),
    :restart(:device(aft)),
    :wait(10s),
  ]) == [:crashed(:device(aft))]
  expect ship.running_coordinator()?.manifest.wrong_clocks.has(aft) == (point is :before_sending)
}

test "a seal that's void or pending has no warnings" {
  (step, seal) =
    each((Step.cross("bo", :boarding, fore), Seal.void), (Step.ask_for_seal, Seal.pending))
  var ship = sealed_ship()
  expect ship.notices_from([:cross("ann", :leaving, aft), :wait(1s)])
    == [:warnings_became(Warnings { flagged: 1, later_leavings: 1 })]
  expect ship.notices_from([:set_link(aft, :disconnected), step, :wait(1m)])
    == [:seal_became(seal, plain)]
}

test "a device goes out of touch only at a regular round" {
  var ship = Ship.new(2, seed: 1)
  _ = ship.notices_from([:wait(1s), :ask_for_seal, :wait(1s), :set_link(aft, :holding), :wait(31s)])

  // Aft's newest reply is to a poll that's 32 seconds old.
  expect ship.status() == (Seal.sealed, plain)
  expect ship.run(:wait(1m))
    == [(Moment.epoch() + 35s, Notice.warnings_became(Warnings { out_of_touch: [aft] }))]
}

test "a reply to a poll from before a restart puts a device in touch, and needn't be saved" {
  var ship = sealed_ship()
  expect ship.notices_from([
    :set_link(aft, :holding),
    :wait(5s),
    :restart(:coordinator),
    :crash(:coordinator, :before_saving),
    :release(aft),
    :wait(1s),
  ]) == [restarted, :warnings_became(Warnings { out_of_touch: [fore] })]
}

test "a coordinator that's down can't be asked" {
  var ship = sealed_ship()
  expect ship.notices_from([:crash(:coordinator, :now), :ask_for_seal, :restart(:coordinator)])
    == [:crashed(:coordinator), :not_asked, restarted]
}

test "a backlog of many replies gets through a bad network" {
  var ship = Ship.new(2, seed: 1)
  _ = ship.notices_from([:set_link(fore, :disconnected)])
  _ = ship.notices_from(List.filled_by(350, at => Step.cross("p{at}", :boarding, fore)))
  expect ship.notices_from([
    :set_link(fore, :connected),
    :set_faults(Faults { loss: 50, repeat: 20, delay: 20s }),
    :ask_for_seal,
    :wait(30m),
  ]).filter(notice => notice is not :warnings_became(_))
    == [:seal_became(:pending, plain), :seal_became(:sealed, plain)]
  expect every at in 0..350 { ship.presence("p{at}") == :aboard }
}

// A voyage spends little of its time under a seal. These keep two people busy around one.
type Name = ann | bo

type Happening =
  | leave(Name, ForeOrAft)
  | confirm(Name, Side)
  | retract(List<Name>)
  | ask
  | wait(is_long: Bool)
  | link(ForeOrAft, Link)
  | release(ForeOrAft)
  | crash(CrashPoint)
  | restart

table Start | steps: List<Step> {
  unlisted  | []
  scanned   | [:cross("ann", :boarding, fore), :cross("bo", :boarding, aft)]
  confirmed | [:cross("ann", :boarding, fore), :wait(1s), :confirm(["ann"], :ashore), :confirm(["bo"], :aboard)]
  flagged   | [:cross("ann", :boarding, fore), :cross("ann", :leaving, aft), :cross("bo", :boarding, aft)]
}

fn steps_around_a_seal(start: Start, happenings: [Happening]) -> List<Step> {
  var steps: List<Step> = start.steps + [:ask_for_seal, :wait(1s)]
  for happening in happenings {
    steps.push(match happening {
      :leave(name, gangway) => :cross(name.name, :leaving, gangway)
      :confirm(name, side) => :confirm([name.name], side)
      :retract(names) => :retract(names.map(name => "{name.name}"))
      :ask => :ask_for_seal
      :wait(is_long) => :wait(if is_long { 11s } else { 10ms })
      :link(gangway, link) => :set_link(gangway, link)
      :release(gangway) => :release(gangway)
      :crash(point) => :crash(:coordinator, point)
      :restart => :restart(:coordinator)
    })
  }

  steps + [:restart(:coordinator), :wait(11s)]
}

test "whatever happens around a seal, the audit agrees with its warnings" (
  start: Start,
  happenings: List<Happening>,
) {
  var ship = Ship.new(2, seed: 1)
  for step in steps_around_a_seal(start, happenings) {
    _ = ship.run(step)
    expect ship.breaches.is_empty()
    expect (ship.status()?.1.later_leavings else 0) <= Name.all.size
  }
}

// A flag is a warning too, and the officer may clear it to either side.
test "nobody changes sides between one plain seal and the next, unless they're flagged meanwhile" (
  start: Start,
  happenings: List<Happening>,
) {
  var ship = Ship.new(2, seed: 1), sides = Map<Name, Presence>()
  for step in steps_around_a_seal(start, happenings) {
    _ = ship.run(step)
    if step is :ask_for_seal { sides.clear() }
    status = ship.status() else continue
    for name in Name.all {
      shown = ship.presence(name.name)
      if shown is :flagged { sides.swap_remove(name) }
      if status == (Seal.sealed, plain) { expect sides.get_or_insert(name, shown) == shown }
    }
  }
}
