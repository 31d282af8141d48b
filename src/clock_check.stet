// How the coordinator catches a device's clock that's out of tolerance.
import ./protocol { Report, clock_tolerance, is_on_time }

// Whether a report that arrives at this time proves that its device's clock is out of tolerance.
// However slow the network is, a reply is written after its poll is sent and before it arrives.
pub fn shows_wrong_clock(report: Report, now: Moment) -> Bool {
  // A clock is blamed exactly when it jumped or went back, or no delay could explain its scan or
  // its reading.
  claim if (report.reading?.poll_sent_at else now) <= now {
    result
      == (report.clock_jumped
        or report.clock_went_back
        or not (scan_is_explained(report, now) and reading_is_explained(report, now)))
  }

  // If any time explains a scan, the nearest possible one does.
  prove if report.news is :scan(scan) and scan.clock - now <= 5s {
    is_on_time(scan.clock, min(scan.clock, now))
  }

  if report.clock_jumped or report.clock_went_back { return true }
  if report.news is :scan(scan) and scan.clock - now > clock_tolerance { return true }
  reading = report.reading else return false
  reading.clock - now > clock_tolerance or reading.poll_sent_at - reading.clock > clock_tolerance
}

spec fn scan_is_explained(report: Report, now: Moment) -> Bool {
  :scan(scan) = report.news else return true
  any made_at: Moment { made_at <= now and is_on_time(scan.clock, made_at) }
}

spec fn reading_is_explained(report: Report, now: Moment) -> Bool {
  reading = report.reading else return true
  any read_at: Moment {
    reading.poll_sent_at <= read_at <= now and is_on_time(reading.clock, read_at)
  }
}
