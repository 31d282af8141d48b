// Tests of what `trace` prints.
import server/scenarios
import ../main { expect_transcript }

test "a trace shows why someone is flagged, and a confirmation clears the flag" with scenarios {
  expect_transcript(
    """
      gangways fore aft
      board ann fore
      board bo aft
      board cy fore
      wait 1m
      leave ann aft
      leave bo fore
      wait 1m
      board ann fore
      clock aft 7s
      wait 10s
      clock aft 0s
      seal
      wait 1s
      trace ann
      confirm aboard ann cy ann
      wait 1s
      confirm ashore bo
      trace bo
      trace zed
      show
      """,
    """
      [2m10s] seal pending
      [2m10.02s] SEALED, but 2 flagged
      [2m11s] ann is flagged
        boarded fore, scan 4, clock 2m0s
        left aft, scan 2, wrong clock 1m0s
      [2m11s] SEALED, but 1 flagged
      [2m12s] SEALED
      [2m12s] bo is ashore
        left fore, scan 3, clock 1m0s
        boarded aft, scan 1, wrong clock 0s
        confirmed ashore at 2m12s
      [2m12s] zed is ashore
      [2m12s] manifest, SEALED
        aft has a wrong clock
        aboard (2): ann cy
        ashore (1): bo
      """,
  )
}

test "a trace goes by the order of the gangways, and can show a time before the start"
    with scenarios {
  expect_transcript(
    """
      gangways fore aft
      clock aft -1500ms
      board ann aft
      wait 1m
      leave ann fore
      wait 1s
      trace ann
      """,
    """
      [1m1s] ann is ashore
        left fore, scan 1, clock 1m0s
        boarded aft, scan 1, clock -1.5s
      """,
  )
}
