// Tests of who counts among the later leavings.
import server/scenarios
import ../main { expect_transcript }

test "someone found ashore is a later leaving, even before the seal is granted" with scenarios {
  expect_transcript(
    """
      gangways fore aft
      board ann fore
      board bo fore
      confirm aboard cy
      wait 1m
      seal
      confirm ashore ann ann
      wait 1s
      confirm ashore ann di
      leave cy aft
      wait 1s
      show
      seal
      wait 1s
      disconnect aft
      seal
      wait 1s
      confirm aboard ann
      show
      """,
    """
      [0s] cy is new to the manifest
      [1m0s] seal pending
      [1m0.02s] SEALED, but 1 later leaving
      [1m1s] di is new to the manifest
      [1m1.01s] SEALED, but 2 later leavings
      [1m2s] manifest, SEALED, but 2 later leavings
        aboard (1): bo
        ashore (3): ann cy di
      [1m2s] seal pending
      [1m2.02s] SEALED
      [1m3s] seal pending
      [1m4s] seal VOID
      [1m4s] manifest, seal VOID
        aft hasn't answered
        found aboard after the request: ann
        aboard (2): ann bo
        ashore (2): cy di
      """,
  )
}

test "a leaving that's confirmed before its scan arrives counts once" with scenarios {
  expect_transcript(
    """
      gangways fore
      board ann fore
      seal
      wait 1s
      leave ann fore
      confirm ashore ann
      wait 1s
      """,
    """
      [0s] seal pending
      [20ms] SEALED
      [1s] SEALED, but 1 later leaving
      """,
  )
}

test "later leavings count people, and a retraction leaves on one who was scanned" with scenarios {
  expect_transcript(
    """
      gangways fore aft
      board ann fore
      board bo fore
      wait 1m
      seal
      wait 1s
      leave ann fore
      confirm ashore ann
      wait 1s
      leave ann aft
      leave ann aft
      wait 1s
      retract ann
      leave bo aft
      wait 1s
      show
      """,
    """
      [1m0s] seal pending
      [1m0.02s] SEALED
      [1m1s] SEALED, but 1 later leaving
      [1m3s] ann is ashore
      [1m3.01s] SEALED, but 2 later leavings
      [1m4s] manifest, SEALED, but 2 later leavings
        aboard (0)
        ashore (2): ann bo
      """,
  )
}

test "a retraction takes off a later leaving that was confirmed, but not a scanned one"
    with scenarios {
  expect_transcript(
    """
      gangways fore aft
      board ann fore
      board bo fore
      board cy fore
      wait 1m
      seal
      wait 1s
      confirm ashore ann bo cy
      leave bo aft
      wait 1s
      retract ann bo
      show
      retract cy
      """,
    """
      [1m0s] seal pending
      [1m0.02s] SEALED
      [1m1s] SEALED, but 3 later leavings
      [1m2s] ann is aboard
      [1m2s] bo is ashore
      [1m2s] SEALED, but 2 later leavings
      [1m2s] manifest, SEALED, but 2 later leavings
        aboard (1): ann
        ashore (2): bo cy
      [1m2s] cy is aboard
      [1m2s] SEALED, but 1 later leaving
      """,
  )
}

test "a retraction takes off only the later leavings of the latest request" with scenarios {
  expect_transcript(
    """
      gangways fore aft
      board ann fore
      board bo fore
      board cy fore
      confirm aboard zed
      wait 1m
      seal
      wait 1s
      confirm ashore ann
      seal
      confirm ashore bo cy
      retract bo
      wait 1s
      retract ann zed
      show
      """,
    """
      [0s] zed is new to the manifest
      [1m0s] seal pending
      [1m0.02s] SEALED
      [1m1s] SEALED, but 1 later leaving
      [1m1s] seal pending
      [1m1s] bo is aboard
      [1m1.02s] SEALED, but 1 later leaving
      [1m2s] ann is aboard
      [1m2s] zed is ashore
      [1m2s] SEALED, but 1 later leaving, 2 moved by retraction
      [1m2s] manifest, SEALED, but 1 later leaving, 2 moved by retraction
        aboard (2): ann bo
        ashore (1): cy
      """,
  )
}
