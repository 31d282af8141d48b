# Notes

## Open questions
- **Can the devices' clocks be relied on?** Scans at different gangways are ordered by them, and
  each is taken to be within 5 seconds of ship's time until it's caught. Say that Ann boards fore,
  and a minute later leaves aft, whose device is disconnected and 2 minutes slow. If that clock is
  corrected before it reconnects, and it has no recent scan to contradict it, the sealed manifest
  shows her aboard, with no flag. The alternative is also to count her boardings against her
  leavings, and flag her if the two methods disagree. That would flag many double scans too.
- **Should a seal lapse when a device goes quiet?** A device that has answered can be disconnected,
  and go on boarding people. The spec voids the seal only once that's known, so it stands for as
  long as the link is down, with no warning. The alternative is to warn after a few missed polls.
  Until then, the officer should ask again once the gangways are closed.
- **Should a caught clock be forgiven?** One that's 6 seconds off for one poll is distrusted for all
  of its scans, before and after. That flags everyone whose last scan there disagrees with their
  last at another gangway, such as all who left aft and came back fore. A standing seal stands, and
  only `show` tells of the flags. The alternative is to trust scans from between two good readings.
- **Should someone leaving void the seal?** The spec names only boardings. So the seal stands, and
  the manifest takes that person off as soon as the scan arrives.
- **Should a flagged person hold up the seal?** The spec's conditions are about scans, so it's
  granted, and the flags are shown with it. The officer has to read both.
- **What if a later boarding is known before the seal is granted?** That request is void too, and
  the officer has to ask again. It's never granted, not even for a moment.

## Rules that must always hold
1. The manifest isn't sealed until every device has answered this request, and every scan up to its
   final number has arrived.
2. Once the coordinator knows of a boarding after a device's final number, the seal is void. Any
   report that the device sent after that boarding makes it known.
3. A void seal stays void, whatever arrives late and whoever crashes. Only a new request from the
   officer can lead to a new seal.
4. Nobody is shown on the wrong side of the gangway. They're where their last scan put them,
   whichever scan arrived first, or flagged if there's no telling which was last.
5. No scan is lost, renumbered or counted twice, and no final number is changed, whatever happens to
   messages and nodes.
6. When boarding has stopped and every node can be reached, the officer gets a seal.

Rule 4 relies on the clocks, as README.md says under "What's assumed".

## Other rules
- Everyone starts ashore. Someone whose only scan is a leaving is ashore, and isn't flagged.
- Being scanned the same way twice is allowed, and counts once. After a seal, a repeated boarding
  voids it like any other.
- A flag is cleared by scanning that person again, more than 10 seconds later by the clocks. If a
  wrong clock is involved, the gangways' last scans of that person have to be made to agree.
- Only a person's own scans are compared to tell which was their last.
- A clock that's been caught isn't trusted again, even if it's corrected.
- Asking for a seal again withdraws the one that stands, until the new one is granted.
- The set of gangways is fixed. A device that never comes back blocks the seal, with no override.
- Nobody crosses at a device that's down. A scan that was saved counts as a crossing, even if the
  device crashed before sending it.
- A request made while the coordinator is down is refused, and isn't queued.
- Names are compared byte for byte, so `Ann` and `ann` are two people, and so are two encodings of
  the same accented name.
- A script with a mistake in any line plays nothing.
