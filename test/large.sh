#!/bin/sh
# Runs the built program, $PROGRAM, at the size of the largest cruise ships.
set -eu

# 10,000 people go on, off and on again by different gangways, all of them disconnected. Then the
# scans come in over a bad network, and the coordinator crashes in the middle.
awk 'BEGIN {
  print "gangways g0 g1 g2 g3 g4 g5 g6 g7"
  for (g = 0; g < 8; g++) print "disconnect g" g
  for (trip = 0; trip < 3; trip++) {
    for (p = 0; p < 10000; p++) print (trip == 1 ? "leave" : "board"), "p" p, "g" (p + trip) % 8
    print "wait 1h"
  }
  print "network loss 30 repeat 20 delay 30s"
  for (g = 0; g < 8; g++) print "connect g" g
  print "seal\nwait 10m\ncrash coordinator before sending\nwait 1m\nrestart coordinator\nwait 2h\nshow"
}' > script
"$PROGRAM" run script > out
grep -q 'coordinator crashed' out
grep -q 'manifest, SEALED' out
grep -q 'aboard (10000)' out

# They all leave under a seal, too soon to be sure of, and each one changes its warnings.
awk 'BEGIN {
  print "gangways fore aft"
  for (p = 0; p < 10000; p++) print "board p" p, "fore"
  print "seal\nwait 1s"
  for (p = 0; p < 10000; p++) print "leave p" p, "aft"
  print "wait 1s\ndisconnect aft\nwait 24h\nshow"
}' > script
"$PROGRAM" run script > out
grep -q 'manifest, SEALED, but 10000 flagged, 10000 later leavings, aft out of touch$' out

# 30,000 leavings under a seal, two for each person, overtake their device's answer or follow it.
for link in hold connect; do
  awk -v link=$link 'BEGIN {
    print "gangways fore"
    for (p = 0; p < 15000; p++) print "board p" p, "fore"
    print "wait 1s\n" link " fore\nseal\nwait 1s\nconnect fore"
    for (p = 0; p < 30000; p++) print "leave p" p % 15000, "fore"
    print "wait 5s\nshow"
  }' > script
  timeout 1 "$PROGRAM" run script > out
  grep -q 'manifest, SEALED, but 15000 later leavings$' out
done

# A wrong clock flags 3,000 people, and a muster under the seal clears them, one name to a line.
awk 'BEGIN {
  print "gangways fore aft"
  for (p = 0; p < 3000; p++) print "leave p" p, "aft"
  print "wait 1m"
  for (p = 0; p < 3000; p++) print "board p" p, "fore"
  print "clock aft 7s\nwait 1m\nclock aft 0s\nseal\nwait 1s"
  for (p = 0; p < 3000; p++) print "confirm aboard p" p "\ntrace p" p
  print "show"
}' > script
timeout 1 "$PROGRAM" run script > out
grep -q '] SEALED, but 3000 flagged$' out
grep -q 'manifest, SEALED$' out
grep -q 'aboard (3000)' out

# Under a seal, 3,000 confirmations are retracted, one name to a line. A third of them had cleared a
# flag, and the rest had counted as later leavings, half of those by people with no scan, who
# stay ashore.
awk 'BEGIN {
  print "gangways fore aft"
  for (p = 0; p < 2000; p++) print "board p" p, "fore"
  for (p = 0; p < 1000; p++) print "leave p" p, "aft"
  for (p = 2000; p < 3000; p++) print "confirm aboard p" p
  print "wait 1m\nseal\nwait 1s"
  for (p = 0; p < 3000; p++) print "confirm ashore p" p
  print "show"
  for (p = 0; p < 3000; p++) print "retract p" p
  print "show"
}' > script
timeout 1 "$PROGRAM" run script > out
grep -q 'manifest, SEALED, but 2000 later leavings$' out
test "$(tail -n 3 out | cut -d : -f 1)" = '[1m1s] manifest, SEALED, but 1000 flagged, 1000 moved by retraction
  aboard (1000)
  flagged (1000)'

"$PROGRAM" simulate --voyages 5000 > out
grep -q 'Every rule held' out
"$PROGRAM" simulate --voyages 1 --gangways 8 --people 3000 --crossings 10000 > out
grep -q 'Every rule held' out
"$PROGRAM" simulate --voyages 1 --gangways 1000 > out
grep -q 'Every rule held' out
