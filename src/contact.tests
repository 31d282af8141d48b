import ./fixtures { clock_report, fore, scan_report, start }

// The device's own clock is far out, which makes no difference.
fn Contact.reply_arrives(edit self, poll_sent: Duration, at: Duration) {
  @note_report(clock_report(fore, 1h, poll_sent), start + at)
}

test "a reply puts a device in touch just if its poll is less than 30 seconds old" {
  (age, is_fresh) = each((0s, true), (29999ms, true), (30s, false), (1h, false))
  var contact = Contact.new()
  contact.reply_arrives(poll_sent: 0s, at: age)
  expect contact.is_in_touch == is_fresh
}

test "a scan that was sent unasked doesn't put a device in touch" {
  var contact = Contact.new()
  contact.note_report(scan_report(fore, 1, :leaving), start)
  expect not contact.is_in_touch
}

test "a device stays in touch until a round finds its newest poll 30 seconds old" {
  var contact = Contact.new()
  contact.reply_arrives(poll_sent: 10s, at: 11s)
  contact.reply_arrives(poll_sent: 5s, at: each(12s, 39s))
  contact.note_round(start + 39999ms)
  expect contact.is_in_touch
  contact.note_round(start + 40s)
  expect not contact.is_in_touch
}
