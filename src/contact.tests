import ./protocol { ClockReading, Scan }

const start = Moment.epoch()

// The device's own clock is far out, which makes no difference.
fn Contact.reply_arrives(edit self, poll_sent: Duration, at: Duration) {
  reading = ClockReading { poll_sent_at: start + poll_sent, clock: start + 1h }
  @note_report(Report { gangway: 0, last_boarding: 0, news: :nothing, reading }, start + at)
}

test "a reply puts a device in touch just if its poll is less than 30 seconds old" {
  (age, is_fresh) = each((0s, true), (29999ms, true), (30s, false), (1h, false))
  var contact = Contact.new()
  contact.reply_arrives(poll_sent: 0s, at: age)
  expect contact.is_in_touch == is_fresh
}

test "a scan that was sent unasked doesn't put a device in touch" {
  scan = Scan { gangway: 0, number: 1, person: "ann", direction: :leaving, clock: start }
  var contact = Contact.new()
  contact.note_report(Report { gangway: 0, last_boarding: 0, news: :scan(scan) }, start)
  expect not contact.is_in_touch
}

test "a device stays in touch until a round finds its newest poll 30 seconds old" {
  var contact = Contact.new()
  contact.reply_arrives(poll_sent: 10s, at: 11s)
  contact.reply_arrives(poll_sent: 5s, at: each(12s, 39s))
  contact.note_round(start + 39999ms)
  expect contact.is_in_touch
  contact.note_round(start + 40s)
  expect not contact.is_in_touch
}
