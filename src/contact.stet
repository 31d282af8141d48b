// Whether one device is in touch with the coordinator.
import ./protocol { Report }

// A reply to a poll that's this old no longer shows that its device can be heard from.
const stale_age = 30s

pub type Contact {
  pub readonly is_in_touch: Bool = false,
  newest_poll: Moment? = none,  // when it was sent, of those that are known to have been replied to
}

pub fn Contact.new() -> Contact { Contact {} }

// A report from this device has arrived. Only a reply to a poll has a reading.
pub fn Contact.note_report(edit self, report: Report, now: Moment) {
  sent_at = (report.reading else return).poll_sent_at
  @newest_poll = max(@newest_poll else sent_at, sent_at)
  if now - sent_at < stale_age { @is_in_touch = true }
}

// It's time for a regular round of polls.
pub fn Contact.note_round(edit self, now: Moment) {
  if @newest_poll is some(sent_at) and now - sent_at >= stale_age { @is_in_touch = false }
}
