// Tests of what a retraction takes back, and who counts as moved by one.
import server/scenarios
import ../main { expect_transcript }

test "a retraction takes back every confirmation, and a scan that was set aside counts again"
    with scenarios {
  expect_transcript(
    """
      gangways fore aft
      board ann fore
      wait 61s
      hold aft
      leave ann aft
      connect aft
      board bo aft
      wait 1s
      confirm aboard ann
      wait 1s
      confirm aboard ann
      release aft
      wait 1s
      trace ann
      retract ann
      trace ann
      show
      """,
    """
      [1m4s] ann is aboard
        boarded fore, scan 1, clock 0s
        left aft, scan 1, clock 1m1s
        confirmed aboard at 1m3s
      [1m4s] ann is ashore
      [1m4s] ann is ashore
        boarded fore, scan 1, clock 0s
        left aft, scan 1, clock 1m1s
      [1m4s] manifest, no seal requested
        aboard (1): bo
        ashore (1): ann
      """,
  )
}

test "a retraction unlists a misspelled name, and gives each name one line" with scenarios {
  expect_transcript(
    """
      gangways fore aft
      board ann fore
      wait 1s
      confirm aboard anne bo
      show
      retract zed anne ann anne
      show
      trace anne
      retract anne
      seal
      wait 1s
      show
      """,
    """
      [1s] anne is new to the manifest
      [1s] bo is new to the manifest
      [1s] manifest, no seal requested
        aboard (3): ann anne bo
      [1s] zed has no confirmation
      [1s] anne is ashore
      [1s] ann has no confirmation
      [1s] manifest, no seal requested
        aboard (2): ann bo
      [1s] anne is ashore
      [1s] anne has no confirmation
      [1s] seal pending
      [1.02s] SEALED
      [2s] manifest, SEALED
        aboard (2): ann bo
      """,
  )
}

test "a retraction brings back a flag, which can be cleared again" with scenarios {
  expect_transcript(
    """
      gangways fore aft
      board ann fore
      leave ann aft
      board bo fore
      leave bo aft
      seal
      wait 1s
      confirm aboard ann bo
      wait 1s
      retract bo zed
      trace bo
      show
      wait 1s
      confirm ashore bo
      show
      """,
    """
      [0s] seal pending
      [20ms] SEALED, but 2 flagged
      [1s] SEALED
      [2s] bo is flagged
      [2s] zed has no confirmation
      [2s] SEALED, but 1 flagged
      [2s] bo is flagged
        boarded fore, scan 2, clock 0s
        left aft, scan 2, clock 0s
      [2s] manifest, SEALED, but 1 flagged
        aboard (1): ann
        flagged (1): bo
      [3s] SEALED
      [3s] manifest, SEALED
        aboard (1): ann
        ashore (1): bo
      """,
  )
}

test "a seal stays void when the confirmation that voided it is retracted" with scenarios {
  expect_transcript(
    """
      gangways fore
      seal
      wait 1s
      confirm aboard zed
      retract zed
      restart coordinator
      wait 9s
      show
      seal
      wait 1s
      show
      """,
    """
      [0s] seal pending
      [20ms] SEALED
      [1s] zed is new to the manifest
      [1s] seal VOID
      [1s] zed is ashore
      [10s] manifest, seal VOID
        found aboard after the request: zed
        aboard (0)
      [10s] seal pending
      [10.02s] SEALED
      [11s] manifest, SEALED
        aboard (0)
      """,
  )
}

test "a crash keeps all of a retraction or none of it" with scenarios {
  expect_transcript(
    """
      gangways fore aft
      board ann fore
      leave ann aft
      wait 1s
      confirm aboard ann bo
      seal
      wait 1s
      crash coordinator before saving
      retract zed
      retract ann bo
      restart coordinator
      show
      crash coordinator before sending
      retract ann bo
      wait 1s
      restart coordinator
      wait 3s
      show
      """,
    """
      [1s] bo is new to the manifest
      [1s] seal pending
      [1.02s] SEALED
      [2s] coordinator crashed
      [2s] nothing can be retracted, since the coordinator is down
      [2s] nothing can be retracted, since the coordinator is down
      [2s] SEALED, but fore out of touch, aft out of touch
      [2s] manifest, SEALED, but fore out of touch, aft out of touch
        aboard (2): ann bo
      [2s] coordinator crashed
      [3s] SEALED, but 1 flagged, 1 moved by retraction, fore out of touch, aft out of touch
      [5.02s] SEALED, but 1 flagged, 1 moved by retraction, aft out of touch
      [5.02s] SEALED, but 1 flagged, 1 moved by retraction
      [6s] manifest, SEALED, but 1 flagged, 1 moved by retraction
        aboard (0)
        flagged (1): ann
      """,
  )
}

test "a retraction that changes the headcount is warned of until the next request" with scenarios {
  expect_transcript(
    """
      gangways fore
      board ann fore
      wait 1s
      confirm ashore ann
      seal
      wait 1s
      retract ann
      show
      seal
      wait 1s
      show
      """,
    """
      [1s] seal pending
      [1.02s] SEALED
      [2s] ann is aboard
      [2s] SEALED, but 1 moved by retraction
      [2s] manifest, SEALED, but 1 moved by retraction
        aboard (1): ann
      [2s] seal pending
      [2.02s] SEALED
      [3s] manifest, SEALED
        aboard (1): ann
      """,
  )
}

test "someone who is moved by retraction counts once, through a crash, and only under a seal"
    with scenarios {
  expect_transcript(
    """
      gangways fore
      board ann fore
      board bo fore
      wait 1s
      confirm ashore ann bo
      seal
      retract bo
      wait 1s
      crash coordinator before sending
      retract ann
      restart coordinator
      wait 4s
      confirm ashore ann
      retract ann
      show
      """,
    """
      [1s] seal pending
      [1s] bo is aboard
      [1.02s] SEALED
      [2s] coordinator crashed
      [2s] SEALED, but 1 moved by retraction, fore out of touch
      [5.02s] SEALED, but 1 moved by retraction
      [6s] SEALED, but 1 later leaving, 1 moved by retraction
      [6s] ann is aboard
      [6s] SEALED, but 1 moved by retraction
      [6s] manifest, SEALED, but 1 moved by retraction
        aboard (2): ann bo
      """,
  )
}

// Ann's leaving at aft is a later one, but her boarding comes before fore has answered.
test "going back aboard counts as a move if a scan keeps the later leaving" with scenarios {
  expect_transcript(
    """
      gangways fore aft
      disconnect fore
      seal
      wait 1s
      leave ann aft
      wait 1m
      board ann fore
      connect fore
      wait 5s
      confirm ashore ann
      retract ann
      """,
    """
      [0s] seal pending
      [1m5.02s] SEALED, but 1 later leaving
      [1m6s] ann is aboard
      [1m6s] SEALED, but 1 later leaving, 1 moved by retraction
      """,
  )
}

test "the headcount can differ between two plain seals, by way of a flag" with scenarios {
  expect_transcript(
    """
      gangways fore aft
      board ann fore
      leave ann aft
      wait 1s
      confirm aboard ann
      seal
      wait 1s
      show
      retract ann
      confirm ashore ann
      show
      """,
    """
      [1s] seal pending
      [1.02s] SEALED
      [2s] manifest, SEALED
        aboard (1): ann
      [2s] ann is flagged
      [2s] SEALED, but 1 flagged
      [2s] SEALED
      [2s] manifest, SEALED
        aboard (0)
        ashore (1): ann
      """,
  )
}
