// Tests of granting and voiding the seal, and what `show` says stands in its way.
import server/scenarios
import ../main { expect_transcript }

test "an empty ship can be sealed" with scenarios {
  expect_transcript(
    """
      gangways fore
      seal
      wait 1s
      show
      """,
    """
      [0s] seal pending
      [20ms] SEALED
      [1s] manifest, SEALED
        aboard (0)
      """,
  )
}

test "the officer is told how many scans are missing" with scenarios {
  boardings = List.filled(102, "board ann fore").join("\n")
  expect_transcript(
    """
      gangways fore
      disconnect fore
      {boardings}
      connect fore
      seal
      wait 1s
      show
      """,
    """
      [0s] seal pending
      [1s] manifest, seal pending
        fore has 2 scans still to arrive
        aboard (1): ann
      """,
  )
}

test "nodes that are down say so" with scenarios {
  expect_transcript(
    """
      gangways fore
      crash fore
      board ann fore
      crash coordinator
      seal
      show
      """,
    """
      [0s] fore crashed
      [0s] ann can't cross, since fore is down
      [0s] coordinator crashed
      [0s] no seal can be requested, since the coordinator is down
      [0s] no manifest, since the coordinator is down
      """,
  )
}

test "a later boarding that overtakes the answer voids the request when the answer arrives"
    with scenarios {
  expect_transcript(
    """
      gangways fore aft
      hold aft
      seal
      wait 1s
      connect aft
      board ann aft
      wait 1s
      show
      release aft
      wait 1s
      show
      seal
      wait 1s
      """,
    """
      [0s] seal pending
      [2s] manifest, seal pending
        aft hasn't answered
        aboard (1): ann
      [2.01s] seal VOID
      [3s] manifest, seal VOID
        aft had a boarding after its final number, 0
        aboard (1): ann
      [3s] seal pending
      [3.02s] SEALED
      """,
  )
}

test "a device that's down holds up the seal, and a crash keeps just the scans that were saved"
    with scenarios {
  expect_transcript(
    """
      gangways fore aft
      crash aft before saving
      board ann aft
      crash fore before sending
      board bo fore
      restart fore
      crash coordinator
      seal
      show
      restart coordinator
      seal
      wait 1h
      show
      restart aft
      wait 6s
      show
      """,
    """
      [0s] aft crashed
      [0s] ann can't cross, since aft is down
      [0s] fore crashed
      [0s] coordinator crashed
      [0s] no seal can be requested, since the coordinator is down
      [0s] no manifest, since the coordinator is down
      [0s] seal pending
      [1h0m0s] manifest, seal pending
        aft hasn't answered
        aboard (1): bo
      [1h0m0.02s] SEALED
      [1h0m6s] manifest, SEALED
        aboard (1): bo
      """,
  )
}

test "the seal waits for all of a long backlog, and repeats count once" with scenarios {
  boardings = List.filled(101, "board ann fore").join("\n")
  expect_transcript(
    """
      gangways fore
      network loss 100 repeat 0 delay 0s
      {boardings}
      leave ann fore
      network loss 0 repeat 100 delay 0s
      seal
      wait 1s
      show
      wait 5s
      show
      trace ann
      """,
    """
      [0s] seal pending
      [1s] manifest, seal pending
        fore has 2 scans still to arrive
        aboard (1): ann
      [5.02s] SEALED
      [6s] manifest, SEALED
        aboard (0)
        ashore (1): ann
      [6s] ann is ashore
        left fore, scan 102, clock 0s
      """,
  )
}
