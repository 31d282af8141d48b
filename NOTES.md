# Notes

## Rules that must always hold
1. The manifest isn't sealed until every device has answered this request, and every scan up to its
   final number has arrived.
2. Once the coordinator knows of a boarding after a device's final number, the seal is void. Any
   report that the device sent after that boarding makes it known.
3. A void seal stays void, whatever is confirmed, is retracted or arrives late, and whoever crashes.
   That goes for one that a confirmation voided too. Only a new request from the officer can lead to
   a new seal.
4. Nobody is shown on the wrong side of the gangway. They're where the truly last of their
   confirmations and arrived scans put them, whichever scan arrived first, or flagged if there's no
   telling which was last. A delayed older scan never puts them on the other side, and a
   confirmation never hides a later crossing.
5. No scan is lost, renumbered or counted twice, and no final number is changed, whatever happens to
   messages and nodes.
6. When boarding has stopped and every node can be reached, the officer gets a seal.
7. Once any report has arrived that a device sent after saving a jump of its clock, that clock is
   never trusted again. A clock that has always been within 5 seconds of ship's time is never
   distrusted.
8. A plain `SEALED` is shown only when nobody is flagged, no later scan has arrived, every device is
   in touch, and no retraction under this request's seal has taken someone from aboard to ashore, or
   from ashore to aboard other than by undoing their later leaving. That holds whoever crashes. A
   reply to a poll that's 30 seconds old or more never puts a device back in touch.
9. Straight after a confirmation, everyone named is shown on that side.
10. Straight after a retraction, everyone named is shown just where their arrived scans alone would
    put them, and nobody else has moved.
11. No crash loses a saved confirmation or retraction, or keeps part of one. So none brings back a
    confirmation whose retraction was saved.
12. Nobody counts more than once among the later leavings, and everyone who has one counts.
13. A script with a mistake in any line, such as a lone carriage return, plays nothing.

Rule 4 relies on the clocks, as README.md says under "What's assumed". It leaves out confirmations
that have been retracted.

## Other rules
**Who is aboard**
- Everyone starts ashore. Someone whose only scan is a leaving is ashore, and isn't flagged.
- Only a person's own scans are compared to tell which was their last. Their boardings aren't
  counted against their leavings, so being scanned the same way twice is allowed, and counts once.
- A flag is cleared by confirming that person, or by scanning them again, more than 10 seconds later
  by the clocks. If a wrong clock is involved, scans clear it only once each gangway's last scan of
  that person that isn't set aside agrees with the others, and with any confirmation that may have
  been last.
- A clock that's been caught is distrusted for its earlier scans too.
- Someone who leaves after the seal is shown ashore as soon as their scans put them there, with no
  new request.
- Names are compared byte for byte, so `Ann` and `ann` are two people, and so are two encodings of
  the same accented name.

**The seal**
- Asking for a seal again withdraws the one that stands, until the new one is granted.
- A later boarding voids the seal even if that person was already aboard.
- A later boarding that's known before the seal is granted voids that request. It's never granted,
  not even for a moment.
- The set of gangways is fixed. A device that never comes back blocks the seal, with no override.
- Any poll's reply can put a device in touch, even if the poll went out when the officer asked, or
  before the coordinator restarted.

**Confirmations and retractions**
- Setting a scan aside changes only where its person is shown. The seal still waits for it, and if
  it's above its device's final number, it still voids the seal or counts as a later leaving.
- What a confirmation does to the seal goes by where people are shown at that moment, and no scan
  that arrives afterward undoes it. So it voids the seal even if the person's boarding was on its
  way.
- A confirmation's lines for new names come in the order given, before any changed seal line.
- A retraction that's made while the seal is pending counts nobody as moved, even once it's granted.
- Being flagged doesn't keep someone from counting as moved, if the retraction takes them off the
  later leavings and leaves them ashore.
- After the confirmation that voided a seal is retracted, `show` goes on giving the reason, as in
  `found aboard after the request: zed`, even if zed is no longer on the manifest.

**Crashes**
- Nobody crosses at a device that's down. A scan that was saved counts as a crossing, even if the
  device crashed before sending it.
- A request, a confirmation or a retraction made while the coordinator is down is refused, and isn't
  queued.
- Every confirmation and retraction is saved, even one that changes nothing, so a planned crash
  strikes there. If it was saved just before a crash, its names get no lines, and any changed seal
  line is printed at the restart.
- A clock's first jump is an event that its device has to save, so a planned crash strikes there,
  even if the clock was caught before. The clock changes whether or not the device saves that.

**The command**
- A number in a warning has no commas, as in `1000 later leavings`.
- `simulate` counts a seal once, however often its warnings change.
- Nothing has a limit but the number of gangways in `simulate`.
- A bad script's error names the first line with a mistake, and lines are counted by line feeds.
