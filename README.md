# gangway

Rules for gangway devices that scan people on and off a ship, and for a coordinator that merges
their scans into one manifest and seals it. They run in a simulation, where messages are lost,
delayed and repeated, and any node can crash.

    stet build                                      # writes tmp/main
    tmp/main run examples/late-boarding.txt         # plays a script, and prints what happens
    tmp/main simulate                               # plays 100 random voyages, and checks the rules
    tmp/main simulate --loss 60 --delay 2m          # --help lists the options
    tmp/main simulate --seed 7 --script | tmp/main run   # follows one voyage

The exit code is 0 if the rules held, 1 if one was broken, 2 for a bad script or option, and 3 if
the output couldn't be written. NOTES.md has the rules, and the open questions about the spec.

## The protocol
- **Scans.** A device numbers each scan, saves it and sends it. Every 5 seconds the coordinator
  polls each device with how far it has got, and the device sends what comes next.
- **Sealing.** The officer's requests are numbered, and polls carry the latest. A device answers
  each request with one final scan number, and repeats that answer. The manifest is sealed when
  every device has answered this request and every scan up to its final number has arrived.
- **Voiding.** Every report carries the number of its device's last boarding. Once that's above the
  device's final number, the seal is void, and the officer has to ask again.
- **Who is aboard.** People are where their last scan put them. One gangway's scans are ordered by
  their numbers. Different gangways' are ordered by their clocks, if those are more than 10 seconds
  apart and neither has been caught more than 5 seconds off ship's time. If the scans that may have
  been someone's last disagree, that person is flagged.
- **Crashes.** A node saves each event that changes it before it sends anything. A crash wipes its
  memory, and it restarts from that journal.

The rules are in src/protocol, device, coordinator, account and manifest, and do no input or output.

## Scripts
A script has a command on each line, and `#` starts a comment. A name is one word. Time passes only
in `wait`, so nothing arrives until then. A NODE is a gangway or `coordinator`.

| Command | What happens |
|-|-|
| `gangways fore aft` | Names the gangways. This comes first. |
| `seed 7` | Decides which messages the faults strike. If it's given, it comes next. |
| `board ann fore`, `leave ann aft` | Someone is scanned on or off. |
| `seal` | The officer asks for a seal. |
| `wait 30s` | Time passes. A message takes 10 ms, plus any delay. |
| `show` | Prints the manifest, the seal and what stands in its way. |
| `network loss 30 repeat 10 delay 20s` | Sets the percentages lost and repeated, and the longest delay. |
| `disconnect fore`, `connect fore` | Messages sent to or from a device are lost, or get through again. |
| `hold fore` | The device's reports are kept back, until its next `connect` or `disconnect`. |
| `release fore` | The reports that were kept back arrive, newest first. |
| `clock aft -3s` | Sets how far a device's clock is from ship's time. |
| `crash NODE` | It stops now. |
| `crash NODE before saving`, `crash NODE before sending` | It stops at that point of the next event that it has to save. |
| `restart NODE` | It starts again from its journal. |

## What's proved
- The manifest is sealed exactly when every device has answered the current request, every scan up
  to its final number has arrived, and no later boarding is known.
- A sealed manifest has every scan that was made before the officer asked, however messages are
  lost, delayed or repeated (src/end_to_end.stet).
- A later boarding voids the seal when its scan, or any report that tells of it, arrives. No report
  revives a void seal.
- A device numbers its scans without gaps, every report tells of its last boarding, and a repeated
  or late poll doesn't change a final number. The coordinator takes in each scan once.
- Nobody is shown on the opposite side from the last of their scans that have arrived, provided
  that the clocks are within 5 seconds of ship's time or have been caught. Nobody is flagged if one
  of their scans is clearly after all of the others.
- An event that a node doesn't save doesn't change it.

Those proofs are about nodes that keep running. These are only tested:
- that a node comes back from its journal as it was, and so that the rules hold through crashes
- that the officer gets a seal once boarding has stopped and the nodes can be reached
- that flags don't depend on the order of arrival, and that wrong clocks are caught
- the simulation, scripts and printing

Every run is also audited as it goes, by code that knows what really happened.

## What's assumed
A crash leaves a node's disk intact, and each journal entry is saved whole or not at all. Messages
aren't forged or corrupted. Someone whose last crossing wasn't scanned is shown where their last
scan put them. A clock that's out of tolerance is caught only when a report proves it, so until then
it can put someone on the wrong side. That goes unnoticed for good if the clock is corrected first,
or if its error is smaller than the network's delays.
