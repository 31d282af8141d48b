# Reviews

## 2027-01-06, at 6fecc09
No bug was found.

### What was tried
- 30,000 random scripts, compared line by line with a separate model of README.md, NOTES.md and the
  tickets. They mixed scans, seals, confirmations, retractions, held reports, wrong clocks and every
  kind of crash, with waits at the edges of the 5, 10 and 30 second rules. No line differed.
- 15,000 more with lost, repeated and delayed messages, judged by the program's own audit. Of all
  45,000, only scripts with a clock out of tolerance broke a rule, and only by a wrong side (1 below).
- Odd text and files: a byte order mark, CRLF, names in other alphabets, `#` in a name, an empty
  script, a folder, a full disk, and clocks centuries off.
- `simulate` at the edges of its options, and 200 of its scripts piped into `run`.
- Size: 100,000 names in one `confirm` and one `retract` take 0.5 s. The slow cases were all far
  from a real ship's: 7 s for a week with 10,000 later leavings stuck at one of 8 gangways, and 10 s
  for a voyage of 2,000 crossings at 1000 gangways.

### Known gaps, for the owner to decide
README.md or NOTES.md names each of these, and each could hurt a user. The worst is first. A `;`
stands for a new line of the script.

1. **An uncaught clock puts someone on the wrong side, under a plain `SEALED`.** Ann is aboard, but
   this shows `aboard (0)` and `ashore (1): ann`. Only the audit notices, with exit 1, and a real
   ship has no audit. Changing the clock while its device is down has the same effect. Should
   small changes add up to a jump, and should a restart cast doubt on a clock?

       gangways fore aft; disconnect aft; wait 1m; clock aft -10s; clock aft -20s
       leave ann fore; wait 5s; board ann aft; clock aft -10s; clock aft 0s
       connect aft; seal; wait 1m; show

2. **A retraction changes the headcount under a plain `SEALED`.** This is sealed with nobody aboard,
   and ends with `aboard (1): ann`. It prints `ann is aboard`, but no new seal line, whereas
   `confirm aboard ann` would have voided the seal. Should the seal warn of it?

       gangways fore; board ann fore; wait 1s; confirm ashore ann; seal; wait 1s; retract ann; show

3. **A plain `SEALED` outlasts a cut link by up to 35 seconds.** Bo is aboard, but this shows
   `manifest, SEALED` and `aboard (0)`. The warning comes a second later. Is that soon enough?

       gangways fore; seal; wait 1s; disconnect fore; board bo fore; wait 28s; show

4. **One leaving can count twice.** Only Ann left, but this ends with `SEALED, but 2 later leavings`,
   so the officer may look for a second person.

       gangways fore; board ann fore; seal; wait 1s; leave ann fore; confirm ashore ann; wait 1s

5. **A seal stays void after the confirmation that voided it is retracted.** This shows
   `found aboard after the request: zed` above `aboard (0)`. It errs on the safe side, and it's the
   open question in NOTES.md.

       gangways fore; seal; wait 1s; confirm aboard zed; retract zed; show

## 2027-01-06, at f6ae691
No bug was found. This review looked where the one above didn't, and its five gaps are still open.

### What was tried
- Pairs of random scripts that have to agree, 10,000 of each kind, with network faults and with
  waits and clocks a microsecond either side of each limit. No pair differed.
  - A `wait`, and the same wait cut in two.
  - `show` and `trace` with and without a restart of the coordinator, apart from who is in touch.
  - Retracting everyone, and never having confirmed anyone, apart from a seal that stays void.
  - Today's program, and builds from before `retract` and before `confirm`, on scripts without those.
- 20,000 such scripts with a calm ending, which all got a seal. The only rule ever broken was a
  wrong side with a clock out of tolerance (1 above).
- 60,000 voyages over 1,500 mixes of `simulate`'s options, with delays from 1 µs to a year. Every rule
  held. For one voyage of each mix, the summary's crashes, clocks, seals and people matched `run`.
- Files: links, a slow pipe, closed input and output, a script given twice, the program's output as
  its input, and a script cut short at every byte.
- Text: 28 ways to write a time, the largest clock error and delay, names that are commands, and
  names with joiners, invisible characters or no-break spaces.
- Size: 7,000 people going off and on daily at 8 gangways take 1.3 s for 14 days, and 12 s for 120.
  Releasing a day's held reports of 7,000 later leavings takes 12 s. See also 10 below.

### More gaps, for the owner to decide
README.md or NOTES.md allows 6 to 8, and says nothing of 9 and 10.

6. **Two people with one name count as one.** Two Lees board and one leaves, and this shows a plain
   `SEALED` with `aboard (0)`. Should README.md say that a name has to be unique, like a card number?

       gangways fore; board lee fore; board lee fore; wait 1m; leave lee fore; seal; wait 1s; show

7. **A misspelled confirmation prints nothing.** The officer means that Ann has gone ashore, but the
   plain `SEALED` stands with her aboard, and only `show` reveals `anne`. A stray comma or no-break
   space does the same, and the space can't be seen in `show`. Should a new name get a line?

       gangways fore; board ann fore; seal; wait 1s; confirm ashore anne; show

8. **One broken device blocks the seal for good,** even if it never scanned anyone. The spec asks
   for this. Does the officer need a way to take a gangway out of service?

       gangways fore aft; crash aft; seal; wait 24h; show

9. **A carriage return by itself counts as a space.** So a script with only those for line ends is
   one long `gangways` line. It's refused if a word repeats, as in nearly any real script, but this
   one prints nothing and exits with 0. CRLF is fine. Should a lone one be refused?

       printf 'gangways fore\rseal\rshow\r' | tmp/main run

10. **Long delays make a run slow.** Scans are sent again at every poll until they arrive. With 30%
    loss, the 14 days above take 3 s at a delay of 2 minutes, 10 s at 10 minutes, and 73 s at an
    hour. That's far from a real ship's network, but README.md's timings don't mention it. This
    sends 618,974 messages, against 33,358 at the default delay:

        tmp/main simulate --voyages 1 --crossings 3000 --delay 1h
