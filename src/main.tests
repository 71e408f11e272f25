// These tests run the real main on a simulated machine.
import server/scenarios { CommandResult, run_command }

fn with_tool(scene: fn()) { scenarios.run(main, autostart: false, files: [], scene) }

// Expects that the script runs to its end, and that the last thing it prints is `ending`.
fn expect_ending(commands: Str, ending: Str) {
  with_tool(() => {
    ran = run_command("", input: commands.replace("; ", "\n"))
    expect (ran.exit_code, ran.stderr) == (0, "")
    expect ran.stdout.last_bytes(ending.size + 1) == "{ending}\n"
  })
}

test "a write is replicated, and a minority's stays uncertain" with scenarios {
  expect_ending(
    "servers a b c; wait; at b write tea; wait; crash b c; at a write rum; at b write x; log a",
    """
      > at b write x
        Refused: b is down.
      > log a
        entry 1  term 0  (voters: a b c)  committed
        entry 2  term 1  (a was elected)  committed
        entry 3  term 1  tea              committed
        entry 4  term 1  rum              uncertain
      """,
  )
}

test "status lists each server" with scenarios {
  expect_ending(
    "servers a b c d; wait; crash d; isolate c; wait; at c write tea; status",
    """
        Refused: c can't reach a leader.
      > status
        server  state          term  entries  committed  voters
        a       leader         1     2        2          a b c d
        b       follower       1     2        2          a b c d
        c       seeking votes  1     2        2          a b c d
        d       down           1     2        2          a b c d
      """,
  )
}

test "voters can be added and removed, one change at a time" with scenarios {
  expect_ending(
    "servers a b c; wait; at b voters a b f; at a voters a",
    "  a starts the change.\n> at a voters a\n  Refused: a membership change is still under way.",
  )
  expect_ending(
    "servers a b c; wait; at b voters a b f; wait; log f",
    """
        entry 3  term 1  (voters: a b c -> a b f)  committed
        entry 4  term 1  (voters: a b f)           committed
      """,
  )
}

test "a mistake stops the script, and says where" with scenarios {
  with_tool(() => {
    expect run_command("", input: "# Hello\nservers a b\ncrash z\nstatus\n") == CommandResult {
      exit_code: 1,
      stdout: "# Hello\n> servers a b\n",
      stderr: "salvage: line 3: there's no server named z\n",
    }

    expect run_command("", input: "wait").stderr
      == "salvage: line 1: begin with 'servers NAME...'\n"
    expect run_command("", input: "servers a b\nservers c").exit_code == 1
    expect run_command("--loss 101").exit_code == 2
    expect run_command("x")
      == CommandResult { exit_code: 2, stderr: "salvage: \"x\": no such file or folder\n" }
  })
}

test "control characters in cargo don't reach the terminal" with scenarios {
  with_tool(() => {
    shown = run_command("", input: "servers a\nwait\nat a write \u{1b}[2Jtea\nlog a").stdout
    expect shown.count("[2Jtea") == 2 and not shown.contains("\u{1b}")
  })
}
