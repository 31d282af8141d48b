// The proofs would also hold of a World in which nothing could happen, so this shows that it runs.
test "a world carries scans through crashes to the manifest" {
  start = Moment.epoch()
  var world = World.new(2, start)
  world.crash_device(0, :before_sending)
  world.cross("ann", :boarding, 0, clock: start)
  world.wait_until(start + 1m)
  world.cross("ann", :leaving, 1, clock: start + 1m)
  world.restart_device(0)
  world.send_poll(0)
  world.deliver_poll(0, gangway: 0, clock: start + 1m)

  world.deliver_report(1)
  expect world.coordinator.memory?.manifest.presence("ann") == :aboard
  world.crash_coordinator(:before_sending)
  world.deliver_report(0)
  world.restart_coordinator()
  expect world.coordinator.memory?.manifest.presence("ann") == :ashore
  expect world.crossings.size == 2
}

test "a world carries a confirmation through a crash, and a later crossing past it" {
  start = Moment.epoch()
  var world = World.new(1, start)
  world.crash_coordinator(:before_sending)
  world.confirm(["ann", "bo"], :aboard)
  world.restart_coordinator()
  world.wait_until(start + 1m)
  world.cross("ann", :leaving, 0, clock: start + 1m)
  world.deliver_report(0)
  expect world.coordinator.memory?.manifest.presence("ann") == :ashore
  expect world.coordinator.memory?.manifest.presence("bo") == :aboard and world.findings.size == 2
}

test "a world carries a retraction through a crash" {
  start = Moment.epoch()
  var world = World.new(1, start)
  world.cross("ann", :boarding, 0, clock: start)
  world.deliver_report(0)
  world.confirm(["ann", "bo"], :ashore)
  world.crash_coordinator(:before_sending)
  world.retract(["ann"])
  world.restart_coordinator()
  expect world.coordinator.memory?.manifest.presence("ann") == :aboard
  expect world.findings.keys() == ["bo"]
}
