// Tests of how a wrong clock is caught, and who is flagged for it.
import server/scenarios
import ../main { expect_transcript }

test "a wrong clock leads to a flag, and not to a wrong answer" with scenarios {
  clock = "clock aft {each("-1h", "1h", "30000y", "-30000y")}"
  expect_transcript(
    """
      gangways fore aft
      {clock}
      board ann fore
      wait 1m
      leave ann aft
      wait 1s
      show
      """,
    """
      [1m1s] manifest, no seal requested
        aft has a wrong clock
        aboard (0)
        flagged (1): ann
      """,
  )
}

// No poll sees the wrong time, and the scans arrive too late for theirs to look wrong.
test "a clock that was wrong only while disconnected is given away by its scans" with scenarios {
  offline = each(
    """
      board bo aft
      board ann fore
      wait 1m
      clock aft -50y
      leave ann aft
      clock aft 0s
      """,
    """
      clock aft 10m
      board ann aft
      clock aft 0s
      wait 1m
      board bo aft
      leave ann fore
      """,
    // No one change here is large enough for the device to notice.
    """
      wait 1m
      board bo aft
      board ann fore
      clock aft -8s
      clock aft -16s
      leave ann aft
      clock aft -8s
      clock aft 0s
      """,
  )
  expect_transcript(
    """
      gangways fore aft
      disconnect aft
      {offline}
      wait 1h
      connect aft
      seal
      wait 1s
      show
      """,
    """
      [1h1m0s] seal pending
      [1h1m0.02s] SEALED, but 1 flagged
      [1h1m1s] manifest, SEALED, but 1 flagged
        aft has a wrong clock
        aboard (1): bo
        flagged (1): ann
      """,
  )
}

test "a running device notices a change of more than 10 seconds, and tells of it when polled"
    with scenarios {
  expect_transcript(
    """
      gangways fore mid aft low
      clock fore -5s
      clock fore 5s
      clock mid -5s
      clock mid 5001ms
      clock mid 0s
      crash aft
      clock aft 1m
      clock aft 0s
      restart aft
      crash low before sending
      clock low 1m
      clock low 0s
      restart low
      wait 1s
      show
      wait 5s
      show
      """,
    """
      [0s] aft crashed
      [0s] low crashed
      [1s] manifest, no seal requested
        aboard (0)
      [6s] manifest, no seal requested
        mid has a wrong clock
        low has a wrong clock
        aboard (0)
      """,
  )
}

// In these two, no poll sees the wrong time, and no scan goes back.
test "someone who left by a clock that jumped isn't shown aboard" with scenarios {
  expect_transcript(
    """
      gangways fore aft
      wait 10m
      disconnect aft
      clock aft -2m
      board ann fore
      wait 1m
      leave ann aft
      clock aft 0s
      connect aft
      wait 1m
      seal
      wait 1s
      show
      """,
    """
      [12m0s] seal pending
      [12m0.02s] SEALED, but 1 flagged
      [12m1s] manifest, SEALED, but 1 flagged
        aft has a wrong clock
        aboard (0)
        flagged (1): ann
      """,
  )
}

test "someone who came back after leaving by a clock that jumped isn't shown ashore"
    with scenarios {
  expect_transcript(
    """
      gangways fore aft
      board ann fore
      wait 1m
      disconnect aft
      clock aft 1h
      leave ann aft
      clock aft 0s
      wait 10m
      board ann fore
      crash aft
      restart aft
      wait 1h
      connect aft
      seal
      wait 1s
      show
      """,
    """
      [11m0s] aft crashed
      [1h11m0s] seal pending
      [1h11m0.02s] SEALED, but 1 flagged
      [1h11m1s] manifest, SEALED, but 1 flagged
        aft has a wrong clock
        aboard (0)
        flagged (1): ann
      """,
  )
}

test "a clock that's caught flags only those scanned since their confirmation" with scenarios {
  expect_transcript(
    """
      gangways fore aft
      board ann fore
      wait 1m
      leave ann aft
      wait 1m
      confirm aboard ann bo
      wait 1m
      leave bo aft
      seal
      wait 1s
      show
      clock aft 1m
      wait 5s
      show
      """,
    """
      [2m0s] bo is new to the manifest
      [3m0s] seal pending
      [3m0.02s] SEALED
      [3m1s] manifest, SEALED
        aboard (1): ann
        ashore (1): bo
      [3m5.02s] SEALED, but 1 flagged
      [3m6s] manifest, SEALED, but 1 flagged
        aft has a wrong clock
        aboard (1): ann
        flagged (1): bo
      """,
  )
}

test "two gangways' scans are ordered only by clocks that are more than 10 seconds apart"
    with scenarios {
  expect_transcript(
    """
      gangways fore aft
      disconnect fore
      board ann fore
      board bo fore
      board cy fore
      wait 10s
      leave ann aft
      wait 1ms
      leave bo aft
      wait 999ms
      show
      connect fore
      seal
      wait 1s
      show
      """,
    """
      [11s] manifest, no seal requested
        aboard (0)
        ashore (2): ann bo
      [11s] seal pending
      [11.02s] SEALED, but 1 flagged
      [12s] manifest, SEALED, but 1 flagged
        aboard (1): cy
        ashore (1): bo
        flagged (1): ann
      """,
  )
}

test "a clock that changed while its device was down misleads until a poll catches it"
    with scenarios {
  expect_transcript(
    """
      gangways fore aft
      board ann fore
      wait 1s
      crash aft
      clock aft -1h
      restart aft
      leave ann aft
      wait 1s
      show
      wait 4s
      show
      """,
    """
      [1s] aft crashed
      [1.01s] RULE BROKEN: someone was shown on the wrong side of the gangway
      [2s] manifest, no seal requested
        aboard (1): ann
      [6s] manifest, no seal requested
        aft has a wrong clock
        aboard (0)
        flagged (1): ann
      """,
    exit_code: 1,
  )
}
