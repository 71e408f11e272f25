// The proofs end at what `loss.assess` returns, so these check that it's what the operator reads.
import ./plan { Report }
import ./raft { Disk }
import ./samples { cargo, disk_of_five, report, voters }

fn described(reports: [Report]) -> Text {
  describe(plan.draw(1, reports), Coordinator(["a", "b", "c", "d", "e"]))
}

test "a plan prints each finding under its own heading, with its verdict and its holders" {
  a = report("a", disk_of_five(3, 2, [cargo(2, "tea"), cargo(2, "rum"), voters(2, ["a", "c"])]))
  b = report("b", disk_of_five(3, 1, [cargo(1, "rice"), cargo(1, "salt")]))
  expect described([a, b]) == """
    Plan 1: replace cluster 0 with cluster 1, whose voters are a b.
      survivor  term  entries  committed  voters
      a         3     4        2          a c
      b         3     3        1          a b c d e
    a has a half-finished membership change, which the plan drops: to a c.
    The best history is a's log.
    Known committed, and kept: entries 1 to 2.
    Uncertain, and kept:
      entry 3  term 2  rum            may have been committed  on a
      entry 4  term 2  (voters: a c)  may have been committed  on a
    Stranded, and not kept:
      entry 2  term 1  rice  was never committed  on b
      entry 3  term 1  salt  was never committed  on b
    Not heard from: c d e.
    May have been lost: anything from entry 3 on that only they hold.
    To go ahead: approve 1

    """
}

test "a plan for a blank survivor says that nothing is known to be committed" {
  expect described([report("a", Disk {})]).contains("Known committed, and kept: none.\n")
}
