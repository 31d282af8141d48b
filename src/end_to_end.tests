// The proofs would also hold of a Link in which nothing could happen, so this shows that it runs.
test "a link gets a seal and voids it, through crashes" {
  now = Moment.epoch()
  var link = Link.new(1, gangway: 0)
  link.ask_for_seal()
  link.send_poll(now)
  link.deliver_poll(0, now)
  link.deliver_report(0, now)
  expect link.coordinator.memory?.seal() == :sealed

  // The boarding's own scan is never sent.
  link.crash_device(:before_sending)
  link.cross("ann", :boarding, now)
  link.restart_device()
  link.deliver_poll(0, now)
  link.crash_coordinator(:before_sending)
  link.deliver_report(1, now)
  link.restart_coordinator()
  expect link.reports[1].report.news is :answer(_) and link.heard_up_to == 1
  expect link.coordinator.memory?.seal() == :void
}

test "a link hears of a jump, through a crash" {
  now = Moment.epoch()
  var link = Link.new(1, gangway: 0)
  link.crash_device(:before_sending)
  link.move_clock(-1m)
  link.restart_device()
  link.cross("ann", :boarding, now)
  link.deliver_report(0, now)
  expect link.has_heard_after_jump and link.coordinator.memory?.manifest.wrong_clocks.has(0) == true
}

test "a link's request is voided by a confirmation, through a crash" {
  var link = Link.new(1, gangway: 0)
  link.ask_for_seal()
  link.crash_coordinator(:before_sending)
  link.confirm(["ann"], :aboard, Moment.epoch())
  link.restart_coordinator()
  expect link.coordinator.memory?.seal() == :void
}

test "a link's request stays void through a retraction and a crash" {
  var link = Link.new(1, gangway: 0)
  link.ask_for_seal()
  link.confirm(["ann"], :aboard, Moment.epoch())
  link.crash_coordinator(:before_sending)
  link.retract(["ann"])
  link.restart_coordinator()
  expect link.coordinator.memory?.manifest.presence("ann") == :ashore
  expect link.coordinator.memory?.seal() == :void
}
