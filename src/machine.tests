import ./protocol { Answer, Poll }

const now = Moment.epoch()
const boarding: device.Event = :crossed("ann", :boarding, now)
const first_request: device.Event = :polled(Poll { request: 1, received: 0, sent_at: now }, now)

test "a device that restarts repeats its final number, though someone has boarded since" {
  var machine = DeviceMachine.new(0)
  _ = machine.handle(first_request)
  _ = machine.handle(boarding)
  expect machine.crash(:now)
  machine.restart()
  (_, reports) = machine.handle(first_request)
  expect reports[0].news == :answer(Answer { request: 1, final: 0 })
}

test "a device that crashes sends nothing, and keeps just what it saved" {
  (point, outcome, scan_count) = each(
    (CrashPoint.now, Outcome.was_down, 0),
    (CrashPoint.before_saving, Outcome.unsaved, 0),
    (CrashPoint.before_sending, Outcome.saved_unsent, 1),
  )
  var machine = DeviceMachine.new(0)
  _ = machine.crash(point)
  expect machine.handle(boarding) == (outcome, List<Report>()) and machine.memory is none
  machine.restart()
  expect machine.memory?.scans.size == scan_count
  expect machine.handle(boarding).0 == :handled
}

test "a coordinator that crashes keeps a request just if it was saved" {
  (point, seal) = each(
    (CrashPoint.before_saving, coordinator.Seal.unasked),
    (CrashPoint.before_sending, coordinator.Seal.pending),
  )
  var machine = CoordinatorMachine.new(1)
  _ = machine.crash(point)
  expect machine.handle(:seal_asked).has_crashed and machine.memory is none
  machine.restart()
  expect machine.memory?.seal() == seal
}

test "a coordinator that crashes keeps all of a retraction or none of it" {
  point = each(CrashPoint.all)
  var machine = CoordinatorMachine.new(1)
  _ = machine.handle(:confirmed(["ann", "bo", "cy"], :aboard, now))
  _ = machine.crash(point)
  _ = machine.handle(:retracted(["ann", "cy"]))
  expect machine.memory is none
  machine.restart()
  aboard: List<Person> = if point is :before_sending { ["bo"] } else { ["ann", "bo", "cy"] }
  expect machine.memory?.manifest.people(:aboard) == aboard
}

test "a retraction is saved even if it takes nothing back" {
  var machine = CoordinatorMachine.new(1)
  _ = machine.crash(:before_sending)
  expect machine.handle(:retracted(["zed"])) == :saved_unsent
}
