import ./coordinator
import ./network { Percent }
import ./transcript
import ./watch { Warnings }

type Few = u32 where 1 <= it <= 4

test "no voyage breaks a rule" (
  seed: Int,
  gangways: Few,
  people: Few,
  crossings: u8,
  loss: Percent,
  repeat: Percent,
  delay_seconds: u8,
) {
  faults = Faults { loss, repeat, delay: Duration.from_seconds(delay_seconds) }
  var totals = Totals {}
  totals.add_voyage(Plan { gangways, people, crossings: crossings / 4, faults }, seed)
  expect totals.breaches.is_empty()
}

test "voyages meet every kind of trouble, and get seals in the middle of it" {
  faults = Faults { loss: 20, repeat: 10, delay: 10s }
  var totals = Totals {}
  for seed in 1..=20 {
    totals.add_voyage(Plan { gangways: 3, people: 5, crossings: 200, faults }, seed)
  }

  expect totals.breaches.is_empty()
  expect totals.lost > 0 and totals.repeated > 0 and totals.crashes > 100
  expect 2 < totals.caught_clocks < totals.voyages
  expect totals.granted > 2 * totals.voyages and totals.voided > 100
  expect 0 < totals.flagged < totals.people / 2
}

test "a voyage ends with every wrong clock distrusted, and no other" (seed: Int) {
  faults = Faults { loss: 20, repeat: 10, delay: 1m }
  var ship = Ship.new(2, seed), wrong = Set<Gangway>()
  for command in make_up(Plan { gangways: 2, people: 2, crossings: 50, faults }, seed).commands {
    :step(step) = command else continue
    _ = ship.run(step)
    if step is :set_clock(gangway, error) and not (-5s <= error <= 5s) { wrong.add(gangway) }
  }

  expect ship.running_coordinator()?.manifest.wrong_clocks == wrong
}

// A voyage lets nobody cross by a wrong clock until it's been caught, and this does.
test "a clock that goes wrong at any moment misleads only until it's caught" (seed: Int) {
  is_unnoticed = each(false, true)  // whether its device is down when it changes
  faults = Faults { loss: 30, repeat: 10, delay: 20s }
  var ship = Ship.new(3, seed), rng = random.stream(seed, 2)
  var errors = List.filled(3, 0s), misleading = Set<Gangway>()
  for command in make_up(Plan { gangways: 3, people: 3, crossings: 60, faults }, seed).commands {
    :step(step) = command else continue
    if step is :set_clock(gangway, error) { errors[gangway] = error }
    if step is :cross(_, _, gangway) {
      if rng.below(10) == 0 {
        errors[gangway] = rng.between(-60, 60) * 1s
        if is_unnoticed { _ = ship.run(:crash(:device(gangway), :now)) }
        _ = ship.run(:set_clock(gangway, errors[gangway]))
        if is_unnoticed { _ = ship.run(:restart(:device(gangway))) }
      }

      if not (-5s <= errors[gangway] <= 5s) { misleading.add(gangway) }
    }

    if ship.running_coordinator() is some(running) {
      misleading = misleading.difference(running.manifest.wrong_clocks)
    }

    for (_, notice) in ship.run(step) {
      if notice is :breached(breach) { expect breach == :wrong_side and not misleading.is_empty() }
    }
  }

  expect ship.running_coordinator()?.seal() == :sealed
}

test "a summary names the seed of each broken rule" {
  summary = Totals { breaches: [(7, :revived)] }.summary()
  expect summary.ends_with("\nRULE BROKEN with --seed 7: a void seal came back\n")
}

test "a voyage's script reads back as the same voyage" (seed: Int, faults: Faults) {
  made = make_up(Plan { gangways: 3, people: 5, crossings: 100, faults }, seed)
  expect script.parse(made.source()) == made
}

// The audit judges each of these, so this shows that it has them to judge.
test "voyages meet every kind of warning" {
  plan = Plan { gangways: 3, people: 5, crossings: 200, faults: Faults { loss: 20, delay: 10s } }
  var changes = List<Warnings>()
  for seed in 1..=60 {
    var ship = Ship.new(plan.gangways, seed)
    for command in make_up(plan, seed).commands {
      :step(step) = command else continue
      for (_, notice) in ship.run(step) {
        if notice is :warnings_became(warnings) { changes.push(warnings) }
      }
    }

    expect ship.breaches.is_empty()
  }

  expect changes.has(Warnings {})
  expect changes.any(warnings => warnings.flagged > 0)
  expect changes.any(warnings => warnings.later_leavings > 0)
  expect changes.any(warnings => warnings.moved_by_retraction > 0)
  expect changes.any(warnings => not warnings.out_of_touch.is_empty())
}

test "voyages confirm people wherever they're shown, whatever the state of the seal" {
  plan = Plan { gangways: 3, people: 5, crossings: 200, faults: Faults { loss: 20, delay: 10s } }
  var kinds = Set<(coordinator.Seal, manifest.Presence, Side)>(), refused = 0
  for seed in 1..=30 {
    var ship = Ship.new(plan.gangways, seed)
    for command in make_up(plan, seed).commands {
      :step(step) = command else continue
      if step is :confirm(people, side)
          and ship.running_coordinator() is some(running)
          and running.request is not none {
        for person in people {
          kinds.add((running.seal(), running.manifest.presence(person), side))
        }
      }

      refused += ship.run(step).count(((_, notice)) => notice is :not_confirmed)
    }

    expect ship.breaches.is_empty()
  }

  expect kinds.size == 3 * 3 * 2 and refused > 0
}

test "voyages retract confirmations with every outcome, whatever the state of the seal" {
  plan = Plan { gangways: 3, people: 5, crossings: 200, faults: Faults { loss: 20, delay: 10s } }
  var kinds = Set<(coordinator.Seal, manifest.Presence)>(), needless = 0, refused = 0
  for seed in 1..=30 {
    var ship = Ship.new(plan.gangways, seed)
    for command in make_up(plan, seed).commands {
      :step(step) = command else continue
      for (_, notice) in ship.run(step) {
        match notice {
          :retracted(_, shown) => if ship.status() is some((seal, _)) and seal is not :unasked {
            kinds.add((seal, shown))
          }
          :nothing_to_retract(_) => needless += 1
          :not_retracted => refused += 1
          else => {}
        }
      }
    }

    expect ship.breaches.is_empty()
  }

  expect kinds.size == 3 * 3 and needless > 0 and refused > 0
}

test "a retraction shows people as a ship with no confirmations does, and moves nobody else" (
  seed: Int,
) {
  faults = Faults { loss: 30, repeat: 10, delay: 20s }
  everyone: List<Person> = ["p1", "p2", "p3"]
  var ship = Ship.new(3, seed), twin = Ship.new(3, seed)
  for command in make_up(Plan { gangways: 3, people: 3, crossings: 60, faults }, seed).commands {
    :step(step) = command else continue
    shown_before = everyone.map(person => ship.running_coordinator()?.manifest.presence(person))
    _ = ship.run(step)

    // The twin saves an event in place of each confirmation, so that the same crashes strike it.
    _ = twin.run(if step is :confirm(_, _) { :retract(["nobody"]) } else { step })
    :retract(people) = step else continue
    running = ship.running_coordinator() else continue
    for at, person in everyone {
      by_scans = twin.running_coordinator()?.manifest.presence(person)
      expect running.manifest.presence(person)
        == if people.has(person) { by_scans } else { shown_before[at] }
    }
  }
}

fn everyone_listed(ship: Ship) -> List<Person>? {
  running = try ship.running_coordinator()
  manifest.Presence.all.flat_map(presence => running.manifest.people(presence))
}

test "the officer is told of just the names that a confirmation adds to the manifest" (
  seed: Int,
  people: Few,
) {
  faults = Faults { loss: 30, repeat: 10, delay: 20s }
  made = make_up(Plan { gangways: 2, people: people * 3, crossings: 40, faults }, seed)
  var ship = Ship.new(2, seed), added = List<Person>()
  for command in made.commands {
    :step(step) = command else continue
    listed_before = everyone_listed(ship)
    _ = ship.run(step)
    :confirm(named, _) = step else continue
    (some(before), some(after)) = (listed_before, everyone_listed(ship)) else continue
    added.append(
      Set.of(named).keys().filter(person => after.has(person) and not before.has(person))
    )
  }

  told =
    transcript.play(made).text.lines().filter(line => line.ends_with(" is new to the manifest"))
  expect told.map(line => "{line.words().list()[1]}") == added
}
