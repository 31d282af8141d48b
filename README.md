# gangway

A ship's officer needs to know who is aboard before sailing. A device at each gangway, or boarding
ramp, scans people on and off, and keeps working while it's disconnected. A coordinator merges their
scans into the *manifest*, which is the list of who is aboard and who has gone ashore.

When boarding is over, the officer asks for a *seal*, which says that the manifest is complete. It's
granted only when every device has answered and all of its scans so far have arrived. If anyone
boards after that, the seal is void, and the officer has to ask again.

This program has the rules that the devices and the coordinator follow, and plays them on a
simulated ship, where messages can be lost, delayed or repeated, and any of them can crash.

## A first script
In this script Ann boards, the officer gets a seal, and then Bo boards late. Save it as first.txt.

```
gangways fore aft
board ann fore
seal
wait 1s
show
board bo aft
wait 1s
show
```

Build the program with `stet build`, and play the script with `tmp/main run first.txt`. It prints:

```
[0s] seal pending
[20ms] SEALED
[1s] manifest, SEALED
  aboard (1): ann
[1.01s] seal VOID
[2s] manifest, seal VOID
  aft had a boarding after its final number, 0
  aboard (2): ann bo
```

The times are simulated. Each device answers the officer with its *final number*, which is how many
scans it has made. The one at aft answered 0, so Bo's scan voids the seal as soon as it arrives.

Someone is *flagged* when there's no telling whether they're aboard. Had Ann left by aft within 10
seconds of boarding at fore, the two devices' clocks couldn't have shown which came last. The seal
would then read `SEALED, but 1 flagged`, and the officer could look for her and confirm where she
is.

## Random voyages
The program can also make up scripts that are full of faults, which it calls voyages.

    tmp/main simulate                               # plays 100 voyages, and checks the rules
    tmp/main simulate --loss 60 --delay 2m          # --help lists the options
    tmp/main simulate --seed 7 --script | tmp/main run   # follows one voyage

For both `run` and `simulate`, the exit code is 0 if the rules held, 1 if one was broken, 2 for a
bad script or option, and 3 if the output couldn't be written. NOTES.md lists the rules.

## How far to trust it
It's proved that no seal is granted with an answer or an earlier scan missing, and that a void seal
never comes back. It's also proved that nobody is shown on the wrong side by the scans that have
arrived, so long as each clock is within 5 seconds of ship's time or has been caught. It's only
tested that the officer gets a seal in the end, and so are the simulation and most of the printing.
"What's proved", "What's only tested" and "What's assumed" below say this in full.

## The protocol
The devices and the coordinator are the *nodes*. The coordinator's messages are *polls*, and a
device's are *reports*.

- **Scans.** A device numbers each scan, saves it and sends it. Every 5 seconds the coordinator
  polls each device with how far it has got, and the device sends what comes next.
- **Sealing.** The officer's requests are numbered, and polls carry the latest. A device answers
  each request with one final scan number, and repeats that answer. The manifest is sealed when
  every device has answered this request and every scan up to its final number has arrived.
- **Voiding.** Every report carries the number of its device's last boarding. Once that's above the
  device's final number, the seal is void, and the officer has to ask again. It's void too once
  someone who is shown ashore, or isn't listed, is confirmed aboard after the request.
- **Who is aboard.** People are where their last scan put them. One gangway's scans are ordered by
  their numbers. Different gangways' are ordered by their clocks, if those are more than 10 seconds
  apart and neither has been caught more than 5 seconds off ship's time. If the scans that may have
  been someone's last disagree, that person is flagged.
- **Confirmations.** The officer can say where people are, even against the scans. A person's latest
  confirmation sets aside each scan of theirs that's numbered no higher than any that had by then
  arrived from its gangway. Their other scans are before or after it by their clocks, if those are
  trusted and more than 5 seconds from its time. If the scans and the confirmation that may have
  been last disagree, the person is flagged.
- **Retractions.** The officer can take back all of a person's confirmations. They're then where
  their scans put them, even those that were set aside, and aren't listed if none has arrived.
  They come off the later leavings, unless one of their arrived scans is one. A retraction is no
  crossing. A seal that a confirmation voided stays void, and the officer has to ask again.
- **Wrong clocks.** A clock is caught by a time that no delay could explain, by its own scans going
  back in time by more than 10 seconds, or by a jump: one change of more than 10 seconds, either
  way, while its device is running. The device tells of those last two in every report from then on.
- **Warnings.** A seal that stands has up to four kinds of warning, in this order:
  `SEALED, but 1 flagged, 2 later leavings, 1 moved by retraction, aft out of touch`. The line is
  printed again whenever it changes.
- **Later leavings.** One is a scan that has arrived above its device's final number, or someone who
  was shown aboard being confirmed ashore after the request. Each person counts once, however many
  they have.
- **Moved by retraction.** Someone counts if, while the seal stands, a retraction moves them from
  aboard to ashore or the reverse. Not being listed is ashore, and a move to or from flagged doesn't
  count. Someone whom it takes off the later leavings is judged as having been aboard, so going back
  aboard doesn't count, and staying ashore does. Each person counts once, until the next request.
- **In touch.** A device is in touch once a reply arrives to a poll that's less than 30 seconds old.
  It goes out of touch at the first 5-second round of polls at which every poll that it's known to
  have replied to is 30 seconds old or more, and whenever the coordinator starts or restarts.
- **Crashes.** A node saves each event that changes it before it sends anything. A crash wipes its
  memory, and it restarts from that journal. Only who is in touch isn't saved.

## Scripts
A script has a command on each line, and a word that begins with `#` starts a comment. Lines end
with LF or CRLF, and any other carriage return is a mistake, even in a comment. Time passes only in
`wait`, so nothing arrives until then. A NODE is a gangway or `coordinator`. There's a longer script
in examples/late-boarding.txt.

A name is one word. **Each name must belong to one person alone, like a card number.** Two people
with one name count as one, and the scans can't tell them apart. If two Lees board and one leaves,
the manifest shows nobody aboard, under a plain `SEALED`, while the other Lee is still on the ship.

| Command | What happens |
|-|-|
| `gangways fore aft` | Names the gangways. This comes first. |
| `seed 7` | Decides which messages the faults strike. If it's given, it comes next. |
| `board ann fore`, `leave ann aft` | Someone is scanned on or off. |
| `seal` | The officer asks for a seal. |
| `confirm aboard ann bo`, `confirm ashore cy` | The officer says where one or more people are now. Prints `cy is new to the manifest` for each name that had no confirmation and no arrived scan, since it may be misspelled. |
| `retract ann bo` | Takes back every confirmation of one or more people. Prints where each is shown now, or that they had none. |
| `wait 30s` | Time passes. A message takes 10 ms, plus any delay. |
| `show` | Prints the manifest, the seal, and its warnings or what stands in its way. |
| `trace ann` | Prints where someone is shown, their highest-numbered scan from each gangway, and their latest confirmation. |
| `network loss 30 repeat 10 delay 20s` | Sets the percentages lost and repeated, and the longest delay. |
| `disconnect fore`, `connect fore` | Messages sent to or from a device are lost, or get through again. |
| `hold fore` | Reports that it sends before its next `connect` or `disconnect` are kept back. |
| `release fore` | The reports that were kept back arrive, newest first. |
| `clock aft -3s` | Sets how far a device's clock is from ship's time. A running device notices the change. |
| `crash NODE` | It stops now. |
| `crash NODE before saving`, `crash NODE before sending` | It stops at that point of the next event that it has to save. |
| `restart NODE` | It starts again from its journal. A crash that hasn't struck yet is called off. |

## Limits
- The headcount can differ between two plain `SEALED` lines of one request, if someone was flagged
  in between. For example, a retraction flags them, and the officer confirms them on the other side.
- A comment runs to the next line feed, even past a form feed or U+2028, which some editors show as
  a line break.
- Long delays make a run slow. A voyage of 3,000 crossings takes about 0.1 s by default, and nearly
  a second with `--delay 1h`.
- A run's time grows with the length of its waits, at about 2 seconds for a year.
- Held reports take memory, about 400 MB a day for a device with a long backlog.
- Each restart replays a whole journal, so a random voyage's time grows with the square of its
  crossings. It's about 2 seconds for 10,000, and 20 for 40,000.
- Each report takes a pass over the gangways, so a voyage with 1000 of them, which is the most that
  `simulate` takes, needs about a second.

## What's proved
These hold however messages are lost, delayed or repeated, and whenever either kind of node crashes.

A scanned boarding or leaving is *later* if its device had already answered the request. Someone who
boards after the officer asks, but before that device answers, is in the seal and doesn't void it. A
report hasn't *arrived* if the coordinator was down, or crashed before saving it. A retracted
confirmation doesn't count toward where anyone is shown.

**Crashes** (src/machine.stet)
- A node that restarts is exactly as it was after the last event that it saved, apart from who is
  in touch. A device keeps its scans, its final number and its clock's jump. The coordinator keeps a
  void, the clocks that it has caught, and the whole of each confirmation and retraction.
- A device sends nothing that a restart would take back.

**The seal** (src/end_to_end.stet, and the nodes' own claims)
- The manifest is sealed exactly when every device has answered the current request, every scan up
  to its final number has arrived, no later boarding is known, and no confirmation has voided it.
- A sealed manifest has every scan that was made before the officer asked. It may lack a later
  boarding that the coordinator hasn't heard of.
- Once any report that a device sent after a later boarding has arrived, the manifest isn't sealed.
  The seal is void as soon as that device's answer has arrived too, and a device voids it in no
  other way.
- After a request, a confirmation voids the seal exactly when it puts aboard someone who was shown
  ashore or wasn't listed. It's a later leaving exactly when it puts ashore someone who was shown
  aboard.
- A void seal stays void until the officer asks again, whatever is confirmed or retracted.
- A retraction never grants, voids or revives a seal, even if it changes the headcount.
- A device numbers its scans without gaps, and gives one final number for the current request. The
  coordinator takes in each scan once, and only scans that were really made.

**Warnings** (src/coordinator.stet, src/machine.stet, src/contact.stet and src/transcript.stet)
- A plain `SEALED` means that the seal stands, nobody is flagged, no later scan has arrived, no
  confirmation still counts as a later leaving, nobody has been moved by retraction, and every
  device is in touch.
- Everyone who has a later leaving counts once, and nobody else does, even if a scan overtakes its
  device's answer. A retraction takes off just those named who have no arrived scan that's one.
- Someone counts as moved by retraction exactly when "The protocol" says so, and then counts once
  until the next request. So a retraction that takes someone from aboard to ashore under a seal, or
  from ashore to aboard other than by undoing their later leaving, rules out a plain `SEALED`.
- Warnings make no difference to the seal, and only a seal that stands has any.
- A device comes into touch exactly when its reply arrives to a poll that's less than 30 seconds
  old.
- It goes out of touch exactly at a round at which every poll that it's known to have replied to is
  30 seconds old or more, or when the coordinator restarts. It starts out of touch.

Those last two go by the poll's time as a report gives it. It's only tested that a poll carries the
time when it was sent, and that a scan which is sent unasked can't pass for a reply.

**Who is aboard** (src/true_order.stet, src/manifest.stet and src/coordinator.stet)
- People are shown where the truly last of their confirmations and arrived scans put them, or are
  flagged. That's provided each of those scans was made by a clock that was within 5 seconds of
  ship's time, or that has been caught.
- Straight after a confirmation, everyone named is shown on that side, and nobody else has moved.
- Straight after a retraction, everyone named is shown just where their arrived scans alone would
  put them, and nobody else has moved. No crash brings back a confirmation whose retraction was
  saved.
- A confirmation sets aside just the scans that "The protocol" says it does, and never one that was
  really made after it, whatever the clocks say.
- Someone is flagged exactly when the scans and the confirmation that may have been their last
  disagree. If the clocks rule out every one, then the confirmation and each gangway's last scan
  that isn't set aside are all taken as possibly last.
- While no clock has been out of tolerance, nobody is flagged whose last scan to have arrived was
  really made more than 20 seconds after their scans at other gangways, and more than 10 after any
  confirmation.
- The order in which scans arrive makes no difference to where anyone is shown, unless it changes
  which clocks are caught or which scans a confirmation sets aside.
- Everyone who was confirmed or whose scan has arrived is listed, and counted, exactly once. Nobody
  else is.

**Clocks** (src/clock_check.stet, src/coordinator.stet, src/device.stet, src/end_to_end.stet and
src/true_order.stet)
- A clock is distrusted, for good, exactly when a report arrives with a time that no delay could
  explain, or was sent after that device had saved a jump, or after its scans had gone back by more
  than 10 seconds.
- A scan that went back that far, or was made after a saved jump, is never in the manifest with its
  clock still trusted.
- A clock that has always been within tolerance is never distrusted.

**Scripts** (src/script.stet)
- No script with a lone carriage return is accepted.

### Where the proofs stop
They say what can't go wrong, and not that a message ever gets through. They cover calls that
return, so they don't rule out a panic or running out of memory. The two end-to-end proofs run the
simulation's own nodes and machines, but over a network that may do anything, in place of
src/ship.stet and src/network.stet.

## What's only tested
- The officer gets a seal once boarding has stopped and the nodes can be reached.
- A clock that stays wrong is caught once the network is calm.
- A warning gives the right number of flagged people, and its numbers are printed correctly.
- A round of polls comes every 5 seconds, and each change to a warning is printed.
- A running device is told of each change to its clock.
- A `trace` lists the right scans, and a `confirm` or a `retract` prints the right lines.
- A script with CRLF is accepted, and an error names the right line.

The simulation, the audit, the rest of how scripts are read, and printing are only tested too.

## What's checked as it runs
Every run is audited by code that knows what really happened, and takes confirmations as the truth
until they're retracted. It objects to a seal or a void that's early, late or taken back, a changed
scan or final number, someone on the wrong side, a needless flag, a clock that's wrongly trusted or
distrusted, and a warning that's missing, needless or miscounted. Unless it changes a seal or its
warning, it doesn't object to a missing flag if the side that's shown is the true one.

About a third of random voyages put a clock out of tolerance. Nobody crosses until a calm spell has
made sure that it's caught, so any wrong side there is the nodes' fault. A script needn't wait, and
then `run` reports a wrong side even if an uncaught clock is to blame.

## What's assumed
A crash leaves a node's disk intact, and each journal entry is saved whole or not at all. Messages
aren't forged or corrupted. The coordinator's clock is ship's time, and never jumps. Someone whose
last crossing wasn't scanned is shown where their last scan or confirmation put them. The officer is
taken to be right, so a misspelled name is listed as one more person until it's retracted. No two
people share a name.

A plain `SEALED` tells only of what has arrived. It can stand for up to 35 seconds after a device is
cut off, and people may be crossing there.

**A wrong clock that hasn't been caught can put someone on the wrong side, with no flag, even on a
sealed manifest that says a plain `SEALED`.** A device doesn't notice a change that's made while
it's down, one that it loses by crashing before saving, or changes of 10 seconds or less, however
many add up. A clock that goes wrong and comes right only in those ways may never be caught, if its
scans don't go back in time, and either no poll sees it or its error is smaller than the network's
delays.

## Where the code is
Everything is in src/, apart from two scripts in test/ that run the built program.

| Files | What they hold |
|-|-|
| protocol, device | The messages, and a device's rules. |
| coordinator, account, manifest, clock_check | The seal, what has arrived, who is aboard, and which clocks are wrong. |
| changes, later_leavings, watch, contact | What has changed since the request, and the warnings. |
| machine | Saving, crashing and restarting. |
| ship, network, voyage | The simulation. |
| audit, audit/ | The audit. |
| end_to_end, true_order | The two end-to-end proofs. |
| main, script, transcript | The command. Only main does any input or output. |
| scenes/ | Tests of the whole command, with a file for each subject. |

The audit, the spec functions and the end-to-end proofs look like copies of the rules in places, and
have their own constants. They're kept apart on purpose, so that one slip can't change both.
