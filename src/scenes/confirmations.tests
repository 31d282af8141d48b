// Tests of what a confirmation does to the manifest and the seal, and what it prints.
import server/scenarios
import ../main { expect_transcript }

test "scans that arrive after a confirmation are ordered against it by their clocks"
    with scenarios {
  expect_transcript(
    """
      gangways fore aft
      disconnect aft
      wait 54999ms
      leave ann aft
      wait 1ms
      leave bo aft
      board eve aft
      wait 5s
      confirm aboard ann bo cy di eve
      wait 5s
      leave cy aft
      wait 1ms
      leave di aft
      wait 999ms
      show
      connect aft
      wait 5s
      show
      trace di
      """,
    """
      [1m0s] ann is new to the manifest
      [1m0s] bo is new to the manifest
      [1m0s] cy is new to the manifest
      [1m0s] di is new to the manifest
      [1m0s] eve is new to the manifest
      [1m6s] manifest, no seal requested
        aboard (5): ann bo cy di eve
      [1m11s] manifest, no seal requested
        aboard (2): ann eve
        ashore (1): di
        flagged (2): bo cy
      [1m11s] di is ashore
        left aft, scan 5, clock 1m5.001s
        confirmed aboard at 1m0s
      """,
  )
}

test "a confirmation sets aside a held scan that a later one has overtaken" with scenarios {
  expect_transcript(
    """
      gangways fore aft
      wait 1m
      clock aft 1h
      hold aft
      leave ann aft
      connect aft
      board bo aft
      hold aft
      leave cy aft
      wait 1s
      confirm aboard ann cy
      release aft
      connect aft
      wait 1s
      show
      trace ann
      confirm aboard cy
      wait 1m
      leave bo aft
      wait 1s
      show
      """,
    """
      [1m1s] ann is new to the manifest
      [1m1s] cy is new to the manifest
      [1m2s] manifest, no seal requested
        aft has a wrong clock
        aboard (2): ann bo
        flagged (1): cy
      [1m2s] ann is aboard
        left aft, scan 1, wrong clock 1h1m0s
        confirmed aboard at 1m1s
      [2m3s] manifest, no seal requested
        aft has a wrong clock
        aboard (2): ann cy
        ashore (1): bo
      """,
  )
}

test "people found aboard void the seal, and are listed until the next request" with scenarios {
  expect_transcript(
    """
      gangways fore aft
      board ann fore
      board bo fore
      wait 1m
      leave bo aft
      seal
      wait 1s
      confirm aboard zed ann bo
      confirm ashore zed
      crash coordinator
      restart coordinator
      board cy aft
      clock fore 1m
      wait 10s
      show
      seal
      wait 1s
      show
      """,
    """
      [1m0s] seal pending
      [1m0.02s] SEALED
      [1m1s] zed is new to the manifest
      [1m1s] seal VOID
      [1m1s] coordinator crashed
      [1m11s] manifest, seal VOID
        aft had a boarding after its final number, 1
        found aboard after the request: bo zed
        fore has a wrong clock
        aboard (3): ann bo cy
        ashore (1): zed
      [1m11s] seal pending
      [1m11.02s] SEALED
      [1m12s] manifest, SEALED
        fore has a wrong clock
        aboard (3): ann bo cy
        ashore (1): zed
      """,
  )
}

test "a boarding that's set aside still voids the seal" with scenarios {
  expect_transcript(
    """
      gangways fore
      seal
      wait 1s
      board ann fore
      wait 1s
      confirm ashore ann
      show
      """,
    """
      [0s] seal pending
      [20ms] SEALED
      [1.01s] seal VOID
      [2s] manifest, seal VOID
        fore had a boarding after its final number, 0
        aboard (0)
        ashore (1): ann
      """,
  )
}

test "a misspelled confirmation says that the name is new" with scenarios {
  expect_transcript(
    """
      gangways fore
      board ann fore
      seal
      wait 1s
      confirm ashore anne
      """,
    """
      [0s] seal pending
      [20ms] SEALED
      [1s] anne is new to the manifest
      """,
  )
}

test "each new name gets one line before the seal's, unless the coordinator crashes"
    with scenarios {
  expect_transcript(
    """
      gangways fore aft
      board ann fore
      disconnect aft
      board bo aft
      wait 1s
      confirm aboard bo ann
      connect aft
      seal
      wait 1s
      confirm ashore zed anne ann zed
      confirm ashore anne
      retract anne
      confirm ashore anne
      crash coordinator before sending
      confirm ashore cy
      restart coordinator
      wait 4s
      show
      """,
    """
      [1s] bo is new to the manifest
      [1s] seal pending
      [1.02s] SEALED
      [2s] zed is new to the manifest
      [2s] anne is new to the manifest
      [2s] SEALED, but 1 later leaving
      [2s] anne is ashore
      [2s] anne is new to the manifest
      [2s] coordinator crashed
      [2s] SEALED, but 1 later leaving, fore out of touch, aft out of touch
      [5.02s] SEALED, but 1 later leaving, aft out of touch
      [5.02s] SEALED, but 1 later leaving
      [6s] manifest, SEALED, but 1 later leaving
        aboard (1): bo
        ashore (4): ann anne cy zed
      """,
  )
}

test "a crash keeps all of a confirmation or none of it" with scenarios {
  expect_transcript(
    """
      gangways fore aft
      board ann fore
      leave ann aft
      board bo fore
      leave bo aft
      wait 1s
      crash coordinator before saving
      confirm aboard ann bo
      confirm ashore cy
      trace ann
      restart coordinator
      show
      crash coordinator before sending
      confirm aboard ann bo
      wait 1s
      restart coordinator
      show
      trace bo
      """,
    """
      [1s] coordinator crashed
      [1s] nobody can be confirmed, since the coordinator is down
      [1s] nobody can be confirmed, since the coordinator is down
      [1s] no manifest, since the coordinator is down
      [1s] manifest, no seal requested
        aboard (0)
        flagged (2): ann bo
      [1s] coordinator crashed
      [2s] manifest, no seal requested
        aboard (2): ann bo
      [2s] bo is aboard
        boarded fore, scan 2, clock 0s
        left aft, scan 2, clock 0s
        confirmed aboard at 1s
      """,
  )
}

test "a confirmation that was saved just before a crash voids the seal" with scenarios {
  expect_transcript(
    """
      gangways fore
      seal
      wait 1s
      crash coordinator before sending
      confirm aboard ann
      wait 1s
      restart coordinator
      """,
    """
      [0s] seal pending
      [20ms] SEALED
      [1s] coordinator crashed
      [2s] seal VOID
      """,
  )
}
