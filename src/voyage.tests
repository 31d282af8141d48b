import ./coordinator
import ./network { Percent }
import ./transcript
import ./watch { Warnings }

type Few = u32 where 1 <= it <= 4

// Plays a voyage, and returns the ship as it ends. `take_step` has to run each step, and can look
// at the ship or meddle with it before and after.
fn play(plan: Plan, seed: Int, take_step: fn(edit Ship, Step)) -> Ship {
  var ship = Ship.new(plan.gangways, seed)
  for command in make_up(plan, seed).commands {
    if command is :step(step) { take_step(edit ship, step) }
  }

  ship
}

// Plays long voyages with few people, which have to keep every rule.
fn play_busy_voyages(count: Int, take_step: fn(edit Ship, Step)) {
  plan = Plan { gangways: 3, people: 5, crossings: 200, faults: Faults { loss: 20, delay: 10s } }
  for seed in 1..=count { expect play(plan, seed, take_step).breaches.is_empty() }
}

test "no voyage breaks a rule" (
  seed: Int,
  gangways: Few,
  people: Few,
  crossings: u8,
  loss: Percent,
  repeat: Percent,
  delay_seconds: u8,
) {
  faults = Faults { loss, repeat, delay: Duration.from_seconds(delay_seconds) }
  var totals = Totals {}
  totals.add_voyage(Plan { gangways, people, crossings: crossings / 4, faults }, seed)
  expect totals.breaches.is_empty()
}

test "voyages meet every kind of trouble, and get seals in the middle of it" {
  faults = Faults { loss: 20, repeat: 10, delay: 10s }
  var totals = Totals {}
  for seed in 1..=20 {
    totals.add_voyage(Plan { gangways: 3, people: 5, crossings: 200, faults }, seed)
  }

  expect totals.breaches.is_empty()
  expect totals.lost > 0 and totals.repeated > 0 and totals.crashes > 100
  expect 2 < totals.caught_clocks < totals.voyages
  expect totals.granted > 2 * totals.voyages and totals.voided > 100
  expect 0 < totals.flagged < totals.people / 2
}

test "a voyage ends with every wrong clock distrusted, and no other" (seed: Int) {
  faults = Faults { loss: 20, repeat: 10, delay: 1m }
  plan = Plan { gangways: 2, people: 2, crossings: 50, faults }
  var wrong = Set<Gangway>()
  ended = play(plan, seed, (edit ship, step) => {
    _ = ship.run(step)
    if step is :set_clock(gangway, error) and not (-5s <= error <= 5s) { wrong.add(gangway) }
  })

  expect ended.running_coordinator()?.manifest.wrong_clocks == wrong
}

// A voyage lets nobody cross by a wrong clock until it's been caught, and this does.
test "a clock that goes wrong at any moment misleads only until it's caught" (seed: Int) {
  is_unnoticed = each(false, true)  // whether its device is down when it changes
  faults = Faults { loss: 30, repeat: 10, delay: 20s }
  plan = Plan { gangways: 3, people: 3, crossings: 60, faults }
  var rng = random.stream(seed, 2)
  var errors = List.filled(3, 0s), misleading = Set<Gangway>()
  ended = play(plan, seed, (edit ship, step) => {
    if step is :set_clock(gangway, error) { errors[gangway] = error }
    if step is :cross(_, _, gangway) {
      if rng.below(10) == 0 {
        errors[gangway] = rng.between(-60, 60) * 1s
        if is_unnoticed { _ = ship.run(:crash(:device(gangway), :now)) }
        _ = ship.run(:set_clock(gangway, errors[gangway]))
        if is_unnoticed { _ = ship.run(:restart(:device(gangway))) }
      }

      if not (-5s <= errors[gangway] <= 5s) { misleading.add(gangway) }
    }

    if ship.running_coordinator() is some(running) {
      misleading = misleading.difference(running.manifest.wrong_clocks)
    }

    for (_, notice) in ship.run(step) {
      if notice is :breached(breach) { expect breach == :wrong_side and not misleading.is_empty() }
    }
  })

  expect ended.running_coordinator()?.seal() == :sealed
}

test "a summary names the seed of each broken rule" {
  summary = Totals { breaches: [(7, :revived)] }.summary()
  expect summary.ends_with("\nRULE BROKEN with --seed 7: a void seal came back\n")
}

test "a voyage's script reads back as the same voyage" (seed: Int, faults: Faults) {
  made = make_up(Plan { gangways: 3, people: 5, crossings: 100, faults }, seed)
  expect script.parse(made.source()) == made
}

// The audit judges each of these, so this shows that it has them to judge.
test "voyages meet every kind of warning" {
  var changes = List<Warnings>()
  play_busy_voyages(60, (edit ship, step) => {
    for (_, notice) in ship.run(step) {
      if notice is :warnings_became(warnings) { changes.push(warnings) }
    }
  })

  expect changes.has(Warnings {})
  expect changes.any(warnings => warnings.flagged > 0)
  expect changes.any(warnings => warnings.later_leavings > 0)
  expect changes.any(warnings => warnings.moved_by_retraction > 0)
  expect changes.any(warnings => not warnings.out_of_touch.is_empty())
}

test "voyages confirm people wherever they're shown, whatever the state of the seal" {
  var kinds = Set<(coordinator.Seal, manifest.Presence, Side)>(), refused = 0
  play_busy_voyages(30, (edit ship, step) => {
    if step is :confirm(people, side)
        and ship.running_coordinator() is some(running)
        and running.request is not none {
      for person in people {
        kinds.add((running.seal(), running.manifest.presence(person), side))
      }
    }

    refused += ship.run(step).count(((_, notice)) => notice is :not_confirmed)
  })

  expect kinds.size == 3 * 3 * 2 and refused > 0
}

test "voyages retract confirmations with every outcome, whatever the state of the seal" {
  var kinds = Set<(coordinator.Seal, manifest.Presence)>(), needless = 0, refused = 0
  play_busy_voyages(30, (edit ship, step) => {
    for (_, notice) in ship.run(step) {
      match notice {
        :retracted(_, shown) => if ship.status() is some((seal, _)) and seal is not :unasked {
          kinds.add((seal, shown))
        }
        :nothing_to_retract(_) => needless += 1
        :not_retracted => refused += 1
        else => {}
      }
    }
  })

  expect kinds.size == 3 * 3 and needless > 0 and refused > 0
}

test "a retraction shows people as a ship with no confirmations does, and moves nobody else" (
  seed: Int,
) {
  faults = Faults { loss: 30, repeat: 10, delay: 20s }
  everyone: List<Person> = ["p1", "p2", "p3"]
  plan = Plan { gangways: 3, people: 3, crossings: 60, faults }
  var twin = Ship.new(3, seed)
  _ = play(plan, seed, (edit ship, step) => {
    shown_before = everyone.map(person => ship.running_coordinator()?.manifest.presence(person))
    _ = ship.run(step)

    // The twin saves an event in place of each confirmation, so that the same crashes strike it.
    _ = twin.run(if step is :confirm(_, _) { :retract(["nobody"]) } else { step })
    :retract(people) = step else return
    running = ship.running_coordinator() else return
    for at, person in everyone {
      by_scans = twin.running_coordinator()?.manifest.presence(person)
      expect running.manifest.presence(person)
        == if people.has(person) { by_scans } else { shown_before[at] }
    }
  })
}

fn everyone_listed(ship: Ship) -> List<Person>? {
  running = try ship.running_coordinator()
  manifest.Presence.all.flat_map(presence => running.manifest.people(presence))
}

test "the officer is told of just the names that a confirmation adds to the manifest" (
  seed: Int,
  people: Few,
) {
  faults = Faults { loss: 30, repeat: 10, delay: 20s }
  plan = Plan { gangways: 2, people: people * 3, crossings: 40, faults }
  var added = List<Person>()
  _ = play(plan, seed, (edit ship, step) => {
    listed_before = everyone_listed(ship)
    _ = ship.run(step)
    :confirm(named, _) = step else return
    (some(before), some(after)) = (listed_before, everyone_listed(ship)) else return
    added.append(
      Set.of(named).keys().filter(person => after.has(person) and not before.has(person))
    )
  })

  told = transcript.play(make_up(plan, seed)).text
    .lines()
    .filter(line => line.ends_with(" is new to the manifest"))
  expect told.map(line => "{line.words().list()[1]}") == added
}
