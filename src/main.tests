// These tests run the real main on a simulated machine.
import server/scenarios { CommandResult, run_command, write_file }

const readme: Str = embed "../README.md"
const examples: [(Str, Str)] = embed "../examples/"
const example_outputs: [(Str, Str)] = embed "../test/expected/"
const transcripts: [(Str, Str)] = embed "../test/transcripts/"
const drill: Str = embed "../test/options/drill.txt"
const drill_output: Str = embed "../test/options/drill-output.txt"

fn with_tool(scene: fn()) { scenarios.run(main, autostart: false, files: [], scene) }

// Expects that the script runs to its end, and that the last thing it prints is `ending`.
fn expect_ending(commands: Str, ending: Str) {
  with_tool(() => {
    ran = run_command("", input: commands.replace("; ", "\n"))
    expect (ran.exit_code, ran.stderr) == (0, "")
    expect ran.stdout.last_bytes(ending.size + 1) == "{ending}\n"
  })
}

// Expects that the script runs to its end, and prints these pieces in this order.
fn expect_story(commands: Str, pieces: [Str], options: Str = "") {
  with_tool(() => {
    ran = run_command(options, input: commands.replace("; ", "\n"))
    expect (ran.exit_code, ran.stderr) == (0, "")
    var rest = ran.stdout[..]
    for piece in pieces {
      expect rest.contains(piece)
      rest = rest.cut_text(piece).1 else ""
    }
  })
}

fn contents_of(files: [(Str, Str)], name: Str) -> Str {
  files.first_where(file => file.0 == name)?.1 else panic("there's no file named {name}")
}

// Beginnings that several scripts share

// Only a and b are left, with the tea committed and the rum uncertain.
const flooded = "servers a b c d e; wait; at a write tea; wait; crash c d e; at a write rum; wait"
const recovered = "{flooded}; plan; approve 1; wait 200"

// Only a, b and c have the tea, and they haven't heard that d and e have replaced their cluster.
const split = "servers a b c d e; wait; isolate a b c; at a write tea; wait; plan; approve 1"
const tea_stranded = "{split}; wait 200; heal; wait"

// Plan 1 is on offer for d and e, and e missed the tea.
const tea_only_on_d =
  "servers a b c d e; wait; isolate e; at a write tea; wait; crash a b c; heal; plan"

const restore_tea = "restore cluster 0 entry 3 term 1"

// Only a's report for plan 1 has the tea, and f and g have replaced its cluster.
const tea_reported =
  "servers a b c d e f g; wait; crash b c d e f g; at a write tea; plan; crash a; wait; "
    + "restart f g; plan; approve 2; wait 200"

// Then g takes a copy that f never gets, and a hands in a log without the original.
const tea_copied = "{tea_reported}; isolate a b c d e; crash f; at g {restore_tea}"
const tea_overwritten = "{tea_copied}; restart b c d e; wait; restart a; wait; heal; wait"

// Whole runs

test "each example prints its transcript" with scenarios {
  name = each(examples.map(file => file.0))
  with_tool(() => {
    expect run_command("", input: contents_of(examples, name))
      == CommandResult { stdout: contents_of(example_outputs, name) }
  })
}

test "README.md shows just what its example prints" {
  var shown = "", is_in_block = false
  for line in readme.lines() {
    if line.starts_with("```") {
      is_in_block = line == "```text"
    } else if is_in_block {
      shown.add("{line}\n")
    }
  }

  expect shown == contents_of(example_outputs, "tea.txt")
}

test "each transcript is what its own commands print" with scenarios {
  transcript = contents_of(transcripts, each(transcripts.map(file => file.0)))
  commands = transcript.lines().filter_map(line => line.strip_prefix("> ")).join("\n")
  with_tool(() => {
    expect run_command("", input: commands) == CommandResult { stdout: transcript }
  })
}

test "a script file runs with its options, and keeps its comments and blank lines" with scenarios {
  with_tool(() => {
    write_file("drill.txt", drill)
    expect run_command("drill.txt --seed 7 --loss 10") == CommandResult { stdout: drill_output }
  })
}

// Mistakes and odd text

test "a wrong option or a missing file runs nothing" with scenarios {
  with_tool(() => {
    expect run_command("--loss 101").exit_code == 2
    expect run_command("missing.txt") == CommandResult {
      exit_code: 2,
      stderr: "salvage: \"missing.txt\": no such file or folder\n",
    }
  })
}

test "a mistake stops the script, and says where" with scenarios {
  with_tool(() => {
    expect run_command("", input: "# Hello\nservers a b\ncrash z\nstatus\n") == CommandResult {
      exit_code: 1,
      stdout: "# Hello\n> servers a b\n",
      stderr: "salvage: line 3: there's no server named z\n",
    }

    expect run_command("", input: "wait").stderr
      == "salvage: line 1: begin with 'servers NAME...'\n"
    expect run_command("", input: "servers a b\nservers c").exit_code == 1
  })
}

test "a malformed restore or an unknown server is a mistake, before any refusal" with scenarios {
  request = each("stranded", "restore", "restore cluster 0 entry 3 term 1")
  with_tool(() => {
    expect run_command("", input: "servers a\ncrash coordinator\nat z {request}").stderr
      == "salvage: line 3: there's no server named z\n"
    expect run_command(
      "",
      input: "servers a b c\nat a stranded\nat a restore cluster 0 entry 3\nwait\n",
    )
      == CommandResult {
        exit_code: 1,
        stdout: "> servers a b c\n> at a stranded\n  Refused: a can't reach a leader.\n",
        stderr: "salvage: line 3: can't understand 'at a restore cluster 0 entry 3'\n",
      }
  })
}

test "writing off an unknown server is a mistake, before any refusal" with scenarios {
  with_tool(() => {
    expect run_command("", input: "servers a b c\nwrite off a zed\nwait\n") == CommandResult {
      exit_code: 1,
      stdout: "> servers a b c\n",
      stderr: "salvage: line 2: there's no server named zed\n",
    }

    expect run_command("", input: "servers a\ncrash coordinator\nwrite off z").stderr
      == "salvage: line 3: there's no server named z\n"
  })
}

test "control characters in cargo don't reach the terminal" with scenarios {
  with_tool(() => {
    shown = run_command("", input: "servers a\nwait\nat a write \u{1b}[2Jtea\nlog a").stdout
    expect shown.count("[2Jtea") == 2 and not shown.contains("\u{1b}")
  })
}

test "a tab in cargo is replaced, and long cargo is printed whole but out of line" with scenarios {
  long = "x".repeat(101)
  expect_ending(
    "servers a; wait; at a write tea\tchest; at a write {long}; log a",
    """
      > servers a
      > wait
        [0] a leads cluster 0 in term 1
        [5] a commits entry 2 in cluster 0
      > at a write tea\u{fffd}chest
        a takes it as entry 3.
      > at a write {long}
        a takes it as entry 4.
      > log a
        entry 1  term 0  (voters: a)      committed
        entry 2  term 1  (a was elected)  committed
        entry 3  term 1  tea\u{fffd}chest        uncertain
        entry 4  term 1  {long}  uncertain
      """,
  )
}

// A cluster before any recovery

test "a write is replicated, and a minority's stays uncertain" with scenarios {
  expect_ending(
    "servers a b c; wait; at b write tea; wait; crash b c; at a write rum; at b write x; log a",
    """
      > at b write x
        Refused: b is down.
      > log a
        entry 1  term 0  (voters: a b c)  committed
        entry 2  term 1  (a was elected)  committed
        entry 3  term 1  tea              committed
        entry 4  term 1  rum              uncertain
      """,
  )
}

test "a leader that was replaced doesn't announce a commit of the cargo that it lost"
    with scenarios {
  expect_story("servers a b c; wait; isolate a; at a write tea; wait; heal; wait; log a", [
    "a takes it as entry 3.",
    "c commits entry 3 in cluster 0",
    "> heal\n> wait\n> log a",
    "entry 3  term 2  (c was elected)  committed",
  ])
}

test "status lists each server" with scenarios {
  expect_ending(
    "servers a b c d; wait; crash d; isolate c; wait; at c write tea; status",
    """
        Refused: c can't reach a leader.
      > status
        server  state          cluster  term  entries  committed  voters
        a       leader         0        1     2        2          a b c d
        b       follower       0        1     2        2          a b c d
        c       seeking votes  0        1     2        2          a b c d
        d       down           0        1     2        2          a b c d
      """,
  )
}

test "voters can be added and removed, one change at a time" with scenarios {
  expect_ending(
    "servers a b c; wait; at b voters a b f; at a voters a",
    "  a starts the change.\n> at a voters a\n  Refused: a membership change is still under way.",
  )
  expect_ending(
    "servers a b c; wait; at b voters a b f; wait; log f",
    """
        entry 3  term 1  (voters: a b c -> a b f)  committed
        entry 4  term 1  (voters: a b f)           committed
      """,
  )
}

// Plans and their approval

test "an approved plan restarts the cluster with the survivors' history" with scenarios {
  expect_ending(
    "{flooded}; plan; approve 1; wait; at b write salt; wait; log b",
    """
        entry 3  term 1  tea                  committed
        entry 4  term 1  rum                  committed
        entry 5  term 2  (voters: a b)        committed
        entry 6  term 3  (a was elected)      committed
        entry 7  term 3  salt                 committed
      """,
  )
}

test "a plan waits for its own approval, however long that takes" with scenarios {
  expect_story(
    "{flooded}; plan; approve 2; wait 5000; status; approve 1; wait; approve 1; cancel",
    [
      "Refused: plan 2 isn't waiting for approval.",
      "Plan 1 is waiting for approval.",
      "plan 1 is applied",
      "Refused: plan 1 isn't waiting for approval.",
      "Refused: no plan is open.",
    ],
  )
}

test "a write after the plan refuses it, and the next plan works" with scenarios {
  expect_story(
    "{flooded}; plan; at a write salt; crash a; restart a; approve 1; wait; plan; approve 2; wait; log b",
    ["plan 1 is refused: a has changed since it was drawn up", "plan 2 is applied", "salt"],
  )
}

test "a recovery that's stuck on a lost survivor can be canceled" with scenarios {
  expect_story("{flooded}; plan; crash b; approve 1; wait until decided; cancel; wait; plan", [
    "a holds still for plan 1",
    "Plan 1 is approved, and is waiting for b.",
    "plan 1 is canceled",
    "a is released",
    "Plan 2: replace cluster 0 with cluster 2, whose voters are a.",
  ])
}

test "there's no plan for a working cluster, a silent one, or without a coordinator"
    with scenarios {
  expect_story("servers a b c; wait; crash c; plan; crash a b; plan; crash coordinator; plan", [
    "there's no plan: the cluster isn't broken, since the survivors can elect a",
    "there's no plan: no server of the current cluster answered",
    "Refused: coordinator is down.",
  ])
}

test "a server that's back since the plan is shut out, unless there's a new plan" with scenarios {
  back = "servers a b c d e; wait; crash b c d e; plan; restart b; wait"
  expect_story("{back}; approve 1; wait", ["plan 1 is applied", "b is shut out"])
  expect_story("{back}; plan; approve 2; wait", ["whose voters are a b.", "b joins cluster 2"])
}

test "a plan names a half-finished membership change" with scenarios {
  expect_story("{flooded}; at a voters a b f; wait; plan", [
    "whose voters are a b f.",
    "f has a half-finished membership change, which the plan drops: from a b c d e to a b f.",
  ])
}

// At these ticks, a has yet to end the change, has told nobody of its end, and has told b.
test "a change that the next leader finished isn't called half finished" with scenarios {
  deposed = "servers a b c d e; wait; at a voters b c d; wait {each(7, 9, 11)}; isolate a; wait 200"
  expect_story("{deposed}; crash b c d e; restart b; heal; plan", [
    "b c d\n  a had been removed, and the plan makes it a voter again.\n  The best history",
  ])
}

// Old members

test "an old member can't be made a voter, even to restore a majority" with scenarios {
  expect_story(
    "{recovered}; restart c d e; wait; at a voters a b c; crash b; wait; at a write salt; wait; log a",
    [
      "c is shut out",
      "Refused: c belongs to another cluster, and can never vote in a's.",
      "entry 7  term 3  salt                 uncertain",
    ],
  )
}

test "a survivor that has yet to join isn't called an outsider" with scenarios {
  applied = "{flooded}; plan; approve 1; wait until decided"
  expect_ending("{applied}; at b voters b", "Refused: b can't reach a leader.")
  expect_ending("{applied}; crash b; wait; at b voters a b f", "Refused: b is down.")
}

// With this seed, a leads the new cluster a tick before c gives up on it as the old one's leader.
test "an old member's request doesn't follow its leader into the new cluster" with scenarios {
  applied = "servers a b c; wait; crash b; isolate c; plan; heal; approve 1; wait until decided"
  request = each("voters b c", "write tea")
  expect_story(
    "{applied}; crash coordinator; wait 2; isolate c; wait 23; heal; at c {request}",
    ["[234] a leads cluster 1", "Refused: c can't reach a leader."],
    options: "--seed 1587",
  )
}

test "the new cluster shuts old members out without the coordinator's help" with scenarios {
  expect_story("{recovered}; crash coordinator; restart c; wait; restart coordinator; wait", [
    "c is shut out",
    "> restart coordinator",
    "c hands in its log",
  ])
}

test "old members get no plan, even if the whole new cluster is lost" with scenarios {
  expect_story("{recovered}; crash a b; restart c d e; plan", [
    "c is shut out",
    "there's no plan: no server of the current cluster answered",
  ])
}

// What a plan and a loss report list

test "an uncertain entry is settled when the servers that knew come back" with scenarios {
  expect_story("{recovered}; report; restart c d e; wait; report", [
    "entry 4  term 1  rum  may have been committed  on a b",
    "Not heard from: c d e.",
    "entry 4  term 1  rum  was never committed  on a b",
    "Every server of cluster 0 has reported",
  ])
}

// With this seed, only b's and c's early answers arrive, so a working cluster looks broken.
test "a plan drawn from stale answers doesn't rule out an entry that's still being committed"
    with scenarios {
  handover = "servers a; wait; at a voters b c; {"at a write x; ".repeat(508)}wait 132"
  expect_story(
    "{handover}; at a write tea; plan; approve 1; wait 4000; log b",
    ["tea  may have been committed", "plan 1 is refused", "tea                 committed"],
    options: "--seed 627 --loss 70",
  )
}

test "each recovery has a report of its own" with scenarios {
  expect_story("{flooded}; report; plan; approve 1; wait; crash b; plan; approve 2; wait; report", [
    "No plan has been applied.",
    "Loss report: cluster 1 replaced cluster 0.",
    "Not heard from: c d e.",
    "Loss report: cluster 2 replaced cluster 1.",
    "Not heard from: b.",
  ])
}

test "cargo that one recovery kept and the next one drops is listed, before approval and after"
    with scenarios {
  lost = "entry 3  term 1  tea                  was committed"
  expect_story(
    "{recovered}; at a voters a b f; crash a b; plan; approve 2; restart c d e; wait; report",
    ["whose voters are f.", lost, "> approve 2", "c hands in its log", "replaced cluster 1.", lost],
  )
}

test "the cargo of a survivor that's lost between two plans is listed, before approval and after"
    with scenarios {
  lost = "Stranded, and not kept:\n    entry 3  term 1  tea  was committed  on d (as of plan 1)\n"
  expect_story(
    "{tea_only_on_d}; crash d; approve 1; wait until decided; plan; approve 2; wait; report",
    ["whose voters are e.", lost, "Loss report: cluster 2", lost, "Not heard from: a b c d."],
  )
}

test "a survey that finds no plan neither adds a report nor replaces one" with scenarios {
  healthy = "restart c d e; wait; at a write salt; wait; plan; crash a c d e"
  expect_story("{flooded}; plan; crash b; {healthy}; restart b; plan", [
    "there's no plan: the cluster isn't broken",
    "rum  may have been committed  on b a (as of plan 1)\n  Stranded, and not kept: none.",
  ])
}

// Writing off servers

test "writing off all who knew of a commit doesn't deny it" with scenarios {
  unannounced = "servers a b c d e; wait; at a write tea; wait 4; isolate a b c; wait"
  expect_story(
    "{unannounced}; plan; approve 1; wait; write off a b c; report; heal; wait; report",
    [
      "a commits entry 3 in cluster 0",
      "> write off a b c\n> report",
      "tea  may have been committed  on d e\n",
      "No server of cluster 0 is still awaited.",
      "tea  was committed  on d e a b c\n",
      "Every server of cluster 0 has reported",
    ],
  )
}

test "a write-off lasts through a later recovery, and doesn't disturb its plan" with scenarios {
  expect_story(
    "{recovered}; write off c; crash b; plan; write off b; write off d; approve 2; write off e; wait; report",
    [
      "Refused: no loss report is waiting for b.",
      "plan 2 is applied",
      "none.\n  Written off: c d e.",
      "No server of cluster 0 is still awaited.\n  Loss report: cluster 2 replaced cluster 1.",
      "Not heard from: b.\n  May have been lost",
    ],
  )
}

test "a survivor that has yet to join can't be written off" with scenarios {
  expect_ending(
    "{split}; wait until decided; crash d; wait; write off d",
    "Refused: no loss report is waiting for d.",
  )
}

test "a blank server that written-off servers start is awaited" with scenarios {
  expect_story("{split}; wait; write off a b c; at a voters a b f; report; write off f; report", [
    "Not heard from: f.\n  Written off: a b c.",
    "only they hold.\n> write off f",
    "Written off: a b c f.",
  ])
}

// Listing and restoring stranded cargo

const none_stranded = "  Restored: 0. Waiting: 0. Not restored: 0."

test "stranded cargo is listed by origin, without elections or voter changes" with scenarios {
  rivals = "isolate a; at a write rum; at a write rum; wait; crash a; heal; isolate b c d"
  later = "wait; at b write tea; at b voters b c d; wait"
  expect_ending(
    "servers a b c d e; wait; {rivals}; {later}; plan; approve 1; wait; restart a; heal; wait; at e stranded",
    """
      > at e stranded
        cluster 0  entry 3  term 1  rum  was never committed  not restored
        cluster 0  entry 4  term 1  rum  was never committed  not restored
        cluster 0  entry 4  term 2  tea  was committed        not restored
        Restored: 0. Waiting: 0. Not restored: 3.
      """,
  )
}

test "a plan that's only on offer strands nothing" with scenarios {
  expect_story("{tea_only_on_d}; crash d; plan; restart a b c; wait; at e stranded", [
    "tea  was committed  on d (as of plan 1)",
    "> at e stranded\n{none_stranded}",
  ])
}

test "a request about stranded cargo gets the first refusal that applies" with scenarios {
  request = each("stranded", "restore", "restore cluster 0 entry 9 term 1")
  expect_story(
    "{split}; at d {request}; wait; at a {request}; crash a; at b {request}; at a {request}; crash coordinator; at a {request}",
    [
      "Refused: d can't reach a leader.",
      "Refused: a's cluster has been replaced.",
      "Refused: b's cluster has been replaced.",
      "Refused: a is down.",
      "Refused: coordinator is down.",
    ],
  )

  // A survivor is in the old cluster until it joins.
  expect_ending(
    "{split}; wait until decided; at d {request}",
    "Refused: d's cluster has been replaced.",
  )
}

test "a plan shows a copy, and is refused after a restore only if that took one" with scenarios {
  expect_story("{tea_stranded}; crash e; plan; at d restore; approve 2; wait", [
    "plan 2 is refused: d has changed since it was drawn up",
  ])
  expect_story(
    "{tea_stranded}; crash e; at d restore; plan; at d restore; at d stranded; approve 2; wait; at d restore",
    [
      "entry 5  term 3  tea (from cluster 0 entry 3 term 1)  may have been committed  on d",
      "plan 2 is applied",
      "> at d restore\n  Restored: 1. Waiting: 0. Not restored: 0.",
    ],
  )
}

test "cargo that only the coordinator holds is restored, and so is a copy" with scenarios {
  blank = "at d write rum; at d restore; crash e; plan; approve 2; wait; at d voters d f; crash d"
  expect_story("{tea_stranded}; {blank}; plan; approve 3; wait; report; at f restore", [
    "was committed  on coordinator",
    "f takes cluster 0 entry 3 term 1 as entry 3.\n  f takes cluster 2 entry 5 term 3 as entry 4.",
  ])
}

test "only the place of stranded cargo names it" with scenarios {
  place = each(
    "cluster 0 entry 0 term 0",
    "cluster 0 entry 3 term 2",
    "cluster 0 entry 9223372036854775807 term 1",
    "cluster 1 entry 3 term 1",
    "cluster 1 entry 5 term 3",  // This copy isn't stranded.
    "cluster 7 entry 3 term 1",
  )
  expect_ending(
    "{tea_stranded}; at d restore; at d restore {place}",
    "Refused: {place} isn't stranded cargo.",
  )
}

test "cargo that's no longer listed can't be named, until its copy is stranded" with scenarios {
  replaced = "crash g; wait; restart f; plan; approve 3; wait; restart g; wait; at f {restore_tea}"
  expect_story("{tea_overwritten}; at g stranded; at g {restore_tea}; {replaced}; at f stranded", [
    "g takes cluster 0 entry 3 term 1 as entry 5.",
    "> at g stranded\n{none_stranded}",
    "Refused: cluster 0 entry 3 term 1 isn't stranded cargo.",
    "f takes cluster 0 entry 3 term 1 as entry 7.",
    "cluster 0  entry 3  term 1  tea  was never committed  waiting as entry 7",
  ])
}

test "a name that was refused is taken as soon as a plan or a log strands its copy" with scenarios {
  by_plan = "at g {restore_tea}; plan; crash g; wait; restart f; plan; approve 4; wait"
  by_log = "crash g; wait; restart f; plan; approve 3; wait; at f {restore_tea}; restart g; wait"
  expect_story("{tea_overwritten}; {each(by_plan, by_log)}; at f {restore_tea}", [
    "Refused: cluster 0 entry 3 term 1 isn't stranded cargo.",
    "f takes cluster 0 entry 3 term 1 as entry 7.",
  ])
}
