# Ann boards at one gangway and leaves by the other, and Cy boards after the seal.
gangways fore aft

disconnect fore
board ann fore
board bo fore
wait 1m
leave ann aft  # This arrives long before her boarding does.
seal
wait 10s
show

hold fore  # Its replies get stuck in the network.
wait 10s
connect fore
wait 10s
show

board cy aft
wait 1s
crash coordinator
restart coordinator
release fore  # Those replies would have completed the seal, but can't revive it.
wait 10s
show

seal
wait 1s
show
