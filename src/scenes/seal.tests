// Tests of granting and voiding the seal, and what `show` says stands in its way.
import server/scenarios
import ../main { expect_transcript }

test "an empty ship can be sealed" with scenarios {
  expect_transcript(
    """
      gangways fore
      seal
      wait 1s
      show
      """,
    """
      [0s] seal pending
      [20ms] SEALED
      [1s] manifest, SEALED
        aboard (0)
      """,
  )
}

test "the officer is told how many scans are missing" with scenarios {
  boardings = List.filled(102, "board ann fore").join("\n")
  expect_transcript(
    """
      gangways fore
      disconnect fore
      {boardings}
      connect fore
      seal
      wait 1s
      show
      """,
    """
      [0s] seal pending
      [1s] manifest, seal pending
        fore has 2 scans still to arrive
        aboard (1): ann
      """,
  )
}

test "nodes that are down say so" with scenarios {
  expect_transcript(
    """
      gangways fore
      crash fore
      board ann fore
      crash coordinator
      seal
      show
      """,
    """
      [0s] fore crashed
      [0s] ann can't cross, since fore is down
      [0s] coordinator crashed
      [0s] no seal can be requested, since the coordinator is down
      [0s] no manifest, since the coordinator is down
      """,
  )
}
