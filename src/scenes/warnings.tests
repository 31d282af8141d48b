// Tests of a seal's warnings: how they're printed, and who is in touch.
import server/scenarios { run_command }
import ../main { expect_transcript, with_tool }

test "a flag is shown with the seal" with scenarios {
  expect_transcript(
    """
      gangways fore aft
      board ann fore
      leave ann aft
      seal
      wait 1s
      show
      """,
    """
      [0s] seal pending
      [20ms] SEALED, but 1 flagged
      [1s] manifest, SEALED, but 1 flagged
        aboard (0)
        flagged (1): ann
      """,
  )
}

test "a seal is printed again whenever its flags or later leavings change" with scenarios {
  expect_transcript(
    """
      gangways fore aft
      board ann fore
      board bo fore
      board cy fore
      wait 5s
      leave ann aft
      seal
      wait 20s
      leave bo aft
      wait 1s
      leave ann fore
      wait 1s
      show
      seal
      wait 1s
      show
      """,
    """
      [5s] seal pending
      [5.02s] SEALED, but 1 flagged
      [25.01s] SEALED, but 1 flagged, 1 later leaving
      [26.01s] SEALED, but 2 later leavings
      [27s] manifest, SEALED, but 2 later leavings
        aboard (1): cy
        ashore (2): ann bo
      [27s] seal pending
      [27.02s] SEALED
      [28s] manifest, SEALED
        aboard (1): cy
        ashore (2): ann bo
      """,
  )
}

test "all four warnings come in order, and a move to flagged isn't one by retraction"
    with scenarios {
  expect_transcript(
    """
      gangways fore aft
      board ann fore
      board bo fore
      board cy fore
      leave cy aft
      board di fore
      wait 1m
      confirm aboard zed cy di
      seal
      wait 1s
      confirm ashore ann zed
      retract ann di
      retract zed cy
      leave bo aft
      wait 1s
      crash coordinator
      restart coordinator
      wait 4s
      show
      """,
    """
      [1m0s] zed is new to the manifest
      [1m0s] seal pending
      [1m0.02s] SEALED
      [1m1s] SEALED, but 2 later leavings
      [1m1s] ann is aboard
      [1m1s] di is aboard
      [1m1s] SEALED, but 1 later leaving
      [1m1s] zed is ashore
      [1m1s] cy is flagged
      [1m1s] SEALED, but 1 flagged, 1 moved by retraction
      [1m1.01s] SEALED, but 1 flagged, 1 later leaving, 1 moved by retraction
      [1m2s] coordinator crashed
      [1m2s] SEALED, but 1 flagged, 1 later leaving, 1 moved by retraction, fore out of touch, aft out of touch
      [1m5.02s] SEALED, but 1 flagged, 1 later leaving, 1 moved by retraction, aft out of touch
      [1m5.02s] SEALED, but 1 flagged, 1 later leaving, 1 moved by retraction
      [1m6s] manifest, SEALED, but 1 flagged, 1 later leaving, 1 moved by retraction
        aboard (2): ann di
        ashore (1): bo
        flagged (1): cy
      """,
  )
}

test "a large count in a warning is written in plain digits" with scenarios {
  leavings = List.filled_by(1000, at => "leave p{at} fore").join("\n")
  script = """
    gangways fore
    seal
    wait 1s
    {leavings}
    wait 1s
    """
  with_tool(() => {
    expect run_command("run", input: script).stdout
      .ends_with("[1.01s] SEALED, but 1000 later leavings\n")
  })
}

test "a device that's cut off goes out of touch, and can still void the seal" with scenarios {
  expect_transcript(
    """
      gangways fore aft
      board ann fore
      seal
      wait 6s
      disconnect aft
      board bo aft
      wait 28s
      show
      wait 1s
      show
      wait 1m
      connect aft
      wait 6s
      show
      """,
    """
      [0s] seal pending
      [20ms] SEALED
      [34s] manifest, SEALED
        aboard (1): ann
      [35s] SEALED, but aft out of touch
      [35s] manifest, SEALED, but aft out of touch
        aboard (1): ann
      [1m40.02s] seal VOID
      [1m41s] manifest, seal VOID
        aft had a boarding after its final number, 0
        aboard (2): ann bo
      """,
  )
}

test "old replies and a scan that was sent unasked don't put a device back in touch"
    with scenarios {
  expect_transcript(
    """
      gangways fore aft
      board ann aft
      seal
      wait 1s
      hold aft
      wait 10s
      disconnect aft
      wait 30s
      release aft
      wait 1s
      connect aft
      leave ann aft
      wait 1s
      show
      wait 3s
      show
      """,
    """
      [0s] seal pending
      [20ms] SEALED
      [30s] SEALED, but aft out of touch
      [42.01s] SEALED, but 1 later leaving, aft out of touch
      [43s] manifest, SEALED, but 1 later leaving, aft out of touch
        aboard (0)
        ashore (1): ann
      [45.02s] SEALED, but 1 later leaving
      [46s] manifest, SEALED, but 1 later leaving
        aboard (0)
        ashore (1): ann
      """,
  )
}

test "a restart puts every device out of touch, and a caught clock can flag someone under a seal"
    with scenarios {
  expect_transcript(
    """
      gangways fore aft
      board ann fore
      wait 1m
      leave ann aft
      seal
      wait 1s
      crash coordinator
      wait 1s
      restart coordinator
      wait 4s
      clock aft 6s
      wait 5s
      show
      """,
    """
      [1m0s] seal pending
      [1m0.02s] SEALED
      [1m1s] coordinator crashed
      [1m2s] SEALED, but fore out of touch, aft out of touch
      [1m5.02s] SEALED, but aft out of touch
      [1m5.02s] SEALED
      [1m10.02s] SEALED, but 1 flagged
      [1m11s] manifest, SEALED, but 1 flagged
        aft has a wrong clock
        aboard (0)
        flagged (1): ann
      """,
  )
}
