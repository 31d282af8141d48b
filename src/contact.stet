// Whether one device is in touch with the coordinator.
import ./protocol { Report }

// A reply to a poll that's this old no longer shows that its device can be heard from.
const stale_age = 30s

pub type Contact {
  pub readonly is_in_touch: Bool = false,
  newest_poll: Moment? = none,  // when it was sent, of those that are known to have been replied to
  pub readonly polls: ProofOnly<List<Moment>> = proof_only([]),  // when each of those was sent
}
  claim if @newest_poll is some(newest) {
    @polls.has(newest) and @polls.all(sent_at => sent_at <= newest)
  } else {
    @polls.is_empty() and not @is_in_touch
  }

pub fn Contact.new() -> Contact {
  claim not result.is_in_touch and result.polls.is_empty()

  Contact {}
}

pub spec fn is_fresh_reply(report: Report, now: Moment) -> Bool {
  report.reading is some(reading) and now - reading.poll_sent_at < 30s
}

// A report from this device has arrived. Only a reply to a poll has a reading.
pub fn Contact.note_report(edit self, report: Report, now: Moment) {
  // A fresh reply puts the device in touch, and no other report does. None takes it out of touch.
  claim @is_in_touch == (old @is_in_touch or is_fresh_reply(report, now))
  claim @polls
    == if report.reading is some(reading) {
      old @polls + [reading.poll_sent_at]
    } else {
      old @polls
    }

  sent_at = (report.reading else return).poll_sent_at
  @newest_poll = max(@newest_poll else sent_at, sent_at)
  @polls = proof_only(@polls + [sent_at])
  if now - sent_at < stale_age { @is_in_touch = true }
}

// It's time for a regular round of polls.
pub fn Contact.note_round(edit self, now: Moment) {
  // It goes out of touch exactly when every poll that it has replied to is 30 seconds old or more.
  claim @is_in_touch == (old @is_in_touch and @polls.any(sent_at => now - sent_at < 30s))
  claim @polls == old @polls

  if @newest_poll is some(sent_at) and now - sent_at >= stale_age { @is_in_touch = false }
}
