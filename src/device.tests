fn device_after(directions: [Direction]) -> Device {
  var device = Device.new(2)
  for direction in directions { _ = device.scan("ann", direction, Moment.epoch()) }
  device
}

fn Device.poll(edit self, request: Size?, received: Size = 0) -> List<Report> {
  poll = Poll { request: request.map(number => number), received, sent_at: Moment.epoch() }
  @reply(poll, Moment.epoch() + 1s)
}

fn scan_numbers(reports: [Report]) -> List<Int> {
  reports.filter_map(report => if report.news is :scan(scan) { Int(scan.number) } else { none })
}

fn answers(reports: [Report]) -> List<Answer> {
  reports.filter_map(report => if report.news is :answer(answer) { answer } else { none })
}

test "a poll brings the scans that haven't arrived" {
  var device = device_after([:boarding, :leaving, :boarding])
  expect scan_numbers(device.poll(none, received: 0)) == [1, 2, 3]
  expect scan_numbers(device.poll(none, received: 2)) == [3]
  expect scan_numbers(device.poll(none, received: 3)).is_empty()
  expect answers(device.poll(none)).is_empty()
}

test "a long backlog is sent a part at a time" {
  var device = device_after(List.filled(250, Direction.boarding))
  expect scan_numbers(device.poll(none, received: 100)) == List.filled_by(100, at => at + 101)
  expect scan_numbers(device.poll(none, received: 200)).size == 50
}

test "a device with no scans answers 0" {
  var device = device_after([])
  expect answers(device.poll(1)) == [Answer { request: 1, final: 0 }]
}

test "a final number is given once for each request" {
  var device = device_after([:boarding])
  expect answers(device.poll(1)) == [Answer { request: 1, final: 1 }]

  _ = device.scan("bo", :boarding, Moment.epoch())
  expect answers(device.poll(1)) == [Answer { request: 1, final: 1 }]
  expect answers(device.poll(3)) == [Answer { request: 3, final: 2 }]

  _ = device.scan("cy", :boarding, Moment.epoch())
  expect answers(device.poll(2)) == [Answer { request: 3, final: 2 }]
}

test "every report tells of the last boarding" {
  var device = device_after([:boarding, :boarding])
  expect device.scan("ann", :leaving, Moment.epoch()).last_boarding == 2
  expect device.poll(1).all(report => report.last_boarding == 2)
}

test "every poll gets a reply, with a reading of the clock" {
  var device = device_after(List.filled(each(0, 2), Direction.boarding))
  reports = device.poll(each(none, 1))
  reading = ClockReading { poll_sent_at: Moment.epoch(), clock: Moment.epoch() + 1s }
  expect not reports.is_empty() and reports.all(report => report.reading == reading)
}

test "once its scans have gone back by more than 10 seconds, every report says so" {
  (last, went_back) = each((0s, false), (-1ms, true))
  var device = Device.new(2)
  reports = [10s, 5s, last, 1h].map(time => device.scan("ann", :boarding, Moment.epoch() + time))
  expect reports.map(report => report.clock_went_back) == [false, false, went_back, went_back]
  expect device.poll(1).all(report => report.clock_went_back == went_back)
}

test "only the first jump has to be saved, and it sends nothing, but every later report says so" {
  (change, jumped) = each((-10001ms, true), (-10s, false), (10s, false), (10001ms, true))
  var device = device_after([:boarding])
  expect device.must_save(:clock_moved(change)) == jumped
  expect device.handle(:clock_moved(change)).is_empty()
  expect not device.must_save(:clock_moved(-change))
  expect device.handle(:clock_moved(-change)).is_empty()
  expect device.scan("ann", :leaving, Moment.epoch()).clock_jumped == jumped
  expect device.poll(1).all(report => report.clock_jumped == jumped)
}

test "a device that crashes comes back as it was" (events: List<Event>) {
  var device = Device.new(2), journal = List<Event>()
  for event in events {
    if device.must_save(event) { journal.push(event) }
    _ = device.handle(event)
    expect Device.recover(2, journal) == device
  }
}
