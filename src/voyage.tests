import ./network { Percent }

type Few = u32 where 1 <= it <= 4

test "no voyage breaks a rule" (
  seed: Int,
  gangways: Few,
  people: Few,
  crossings: u8,
  loss: Percent,
  repeat: Percent,
  delay_seconds: u8,
) {
  faults = Faults { loss, repeat, delay: Duration.from_seconds(delay_seconds) }
  var totals = Totals {}
  totals.add_voyage(Plan { gangways, people, crossings: crossings / 4, faults }, seed)
  expect totals.breaches.is_empty()
}

test "voyages meet every kind of trouble, and get seals in the middle of it" {
  faults = Faults { loss: 20, repeat: 10, delay: 10s }
  var totals = Totals {}
  for seed in 1..=20 {
    totals.add_voyage(Plan { gangways: 3, people: 5, crossings: 200, faults }, seed)
  }

  expect totals.breaches.is_empty()
  expect totals.lost > 0 and totals.repeated > 0 and totals.crashes > 100
  expect totals.granted > 2 * totals.voyages and totals.voided > 100
  expect 0 < totals.flagged < totals.people / 2
}

test "no clock that's within tolerance is distrusted" (seed: Int) {
  faults = Faults { loss: 20, repeat: 10, delay: 1m }
  var ship = Ship.new(2, seed)
  for command in make_up(Plan { gangways: 2, people: 2, crossings: 50, faults }, seed).commands {
    if command is :step(step) { _ = ship.run(step) }
  }

  expect ship.running_coordinator()?.manifest.wrong_clocks.size == 0
}

test "a summary names the seed of each broken rule" {
  summary = Totals { breaches: [(7, :revived)] }.summary()
  expect summary.ends_with("\nRULE BROKEN with --seed 7: a void seal came back\n")
}

test "a voyage's script reads back as the same voyage" (seed: Int, faults: Faults) {
  made = make_up(Plan { gangways: 3, people: 5, crossings: 100, faults }, seed)
  expect script.parse(made.source()) == made
}
