# Reviews

## 2027-01-06, at 6fecc09
No bug was found.

### What was tried
- 30,000 random scripts, compared line by line with a separate model of README.md, NOTES.md and the
  tickets. They mixed scans, seals, confirmations, retractions, held reports, wrong clocks and every
  kind of crash, with waits at the edges of the 5, 10 and 30 second rules. No line differed.
- 15,000 more with lost, repeated and delayed messages, judged by the program's own audit. Of all
  45,000, only scripts with a clock out of tolerance broke a rule, and only by a wrong side (1 below).
- Odd text and files: a byte order mark, CRLF, names in other alphabets, `#` in a name, an empty
  script, a folder, a full disk, and clocks centuries off.
- `simulate` at the edges of its options, and 200 of its scripts piped into `run`.
- Size: 100,000 names in one `confirm` and one `retract` take 0.5 s. The slow cases were all far
  from a real ship's: 7 s for a week with 10,000 later leavings stuck at one of 8 gangways, and 10 s
  for a voyage of 2,000 crossings at 1000 gangways.

### Known gaps, for the owner to decide
README.md or NOTES.md names each of these, and each could hurt a user. The worst is first. A `;`
stands for a new line of the script.

1. **An uncaught clock puts someone on the wrong side, under a plain `SEALED`.** Ann is aboard, but
   this shows `aboard (0)` and `ashore (1): ann`. Only the audit notices, with exit 1, and a real
   ship has no audit. Changing the clock while its device is down has the same effect. Should
   small changes add up to a jump, and should a restart cast doubt on a clock?

       gangways fore aft; disconnect aft; wait 1m; clock aft -10s; clock aft -20s
       leave ann fore; wait 5s; board ann aft; clock aft -10s; clock aft 0s
       connect aft; seal; wait 1m; show

2. **A retraction changes the headcount under a plain `SEALED`.** This is sealed with nobody aboard,
   and ends with `aboard (1): ann`. It prints `ann is aboard`, but no new seal line, whereas
   `confirm aboard ann` would have voided the seal. Should the seal warn of it?

       gangways fore; board ann fore; wait 1s; confirm ashore ann; seal; wait 1s; retract ann; show

3. **A plain `SEALED` outlasts a cut link by up to 35 seconds.** Bo is aboard, but this shows
   `manifest, SEALED` and `aboard (0)`. The warning comes a second later. Is that soon enough?

       gangways fore; seal; wait 1s; disconnect fore; board bo fore; wait 28s; show

4. **One leaving can count twice.** Only Ann left, but this ends with `SEALED, but 2 later leavings`,
   so the officer may look for a second person.

       gangways fore; board ann fore; seal; wait 1s; leave ann fore; confirm ashore ann; wait 1s

5. **A seal stays void after the confirmation that voided it is retracted.** This shows
   `found aboard after the request: zed` above `aboard (0)`. It errs on the safe side, and it's the
   open question in NOTES.md.

       gangways fore; seal; wait 1s; confirm aboard zed; retract zed; show
