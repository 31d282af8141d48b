// Tests of `simulate` and its options.
import server/scenarios { CommandResult, run_command }
import ../main { with_tool }

test "random voyages keep the rules, and a seed repeats them" with scenarios {
  with_tool(() => {
    first = run_command("simulate --voyages 2 --seed 5")
    expect first.exit_code == 0 and first.stdout.starts_with("voyages:  2\n")
    expect first.stdout.ends_with("Every rule held, and every voyage ended with a seal.\n")
    expect run_command("simulate --voyages 2 --seed 5") == first
    expect run_command("simulate --voyages 2 --seed 6") != first
  })
}

test "a voyage can be printed and played again" with scenarios {
  with_tool(() => {
    played = run_command("run", input: run_command("simulate --seed 5 --script").stdout)
    expect played.exit_code == 0 and played.stdout.contains("manifest, SEALED")

    // A seal is printed again when its warnings change, but it's granted only once.
    lines =
      played.stdout.lines().filter(line => line.contains("] SEALED") or line.contains("] seal "))
    var granted = 0
    for at in 1..lines.size {
      if lines[at].contains("SEALED") and not lines[at - 1].contains("SEALED") { granted += 1 }
    }

    expect 0 < granted < played.stdout.count("] SEALED")
    expect run_command("simulate --seed 5 --voyages 1").stdout
      .contains("seals:    {granted} granted")
  })
}

test "an option that's out of range is refused" with scenarios {
  option = each(
    "--gangways 0",
    "--gangways 9000000000000000000",
    "--people 0",
    "--voyages 0",
    "--loss 101",
    "--delay=-1s",
  )
  with_tool(() => { expect run_command("simulate {option}").exit_code == 2 })
}

test "a voyage can have 1000 gangways, and no more" with scenarios {
  with_tool(() => {
    refused = run_command("simulate --gangways 1001 --script")
    expect refused.exit_code == 2 and refused.stdout == "" and refused.stderr.contains("gangways")
    expect run_command("simulate --gangways 1000 --script").stdout.contains(" g1000\n")
  })
}

test "a seed always gives the same summary" with scenarios {
  summary = """
    voyages:  3
    scans:    544
    messages: 8907 sent, 1776 lost, 601 repeated
    crashes:  35
    clocks:   2 caught out of tolerance
    seals:    21 granted, 41 seals or requests voided
    people:   60 on the last manifests, 17 flagged
    Every rule held, and every voyage ended with a seal.

    """
  with_tool(() => {
    expect run_command("simulate --voyages 3 --seed 7") == CommandResult { stdout: summary }
  })
}
