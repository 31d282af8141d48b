import ./fixtures { answer_report }

// Sends reports that are numbered from 0, all at the start of time.
fn Network.send_numbered(edit self, count: Size) {
  for final in 0..count {
    report = answer_report(0, final)
    @send(:report(report, Postmark { scan_count: final, is_after_jump: false }), Moment.epoch())
  }
}

fn Network.numbers_by(edit self, deadline: Duration) -> List<Int> {
  var numbers = List<Int>()
  while @next_arrival(Moment.epoch() + deadline) is some((_, message)) {
    if message is :report(report, _) and report.news is :answer(answer) {
      numbers.push(answer.final)
    }
  }

  numbers
}

fn arrivals_with(faults: Faults, count: Size) -> List<Int> {
  var network = Network.new(1, seed: 1)
  network.faults = faults
  network.send_numbered(count)
  network.numbers_by(faults.delay + shortest_trip)
}

test "without faults, messages arrive once and in order" {
  var network = Network.new(1, seed: 1)
  network.send_numbered(3)
  expect network.numbers_by(9ms).is_empty()
  expect network.numbers_by(10ms) == [0, 1, 2]
}

test "messages are lost" {
  expect arrivals_with(Faults { loss: 100 }, 3).is_empty()
  expect 650 < arrivals_with(Faults { loss: 30 }, 1000).size < 750
}

test "messages are repeated" {
  expect arrivals_with(Faults { repeat: 100 }, 2) == [0, 0, 1, 1]
}

test "delays reorder messages" {
  numbers = arrivals_with(Faults { delay: 1m }, 20)
  expect not numbers.is_sorted()
  expect numbers.sorted() == List.filled_by(20, at => at)
}

test "a disconnected link loses everything" {
  var network = Network.new(1, seed: 1)
  network.links[0] = :disconnected
  network.send_numbered(3)
  expect network.numbers_by(1h).is_empty()
  expect network.traffic == Traffic { sent: 3, lost: 3 }
}

test "held reports arrive backward, once they're released" {
  var network = Network.new(1, seed: 1)
  network.links[0] = :holding
  network.send_numbered(3)
  expect network.numbers_by(1h).is_empty()
  network.release(0, Moment.epoch())
  expect network.numbers_by(1h) == [2, 1, 0]
}
