test "a quorum is more than half, and of both sides during a change" {
  four = Membership.stable(["a", "b", "c", "d"])
  expect not four.is_quorum(Set.of(["a", "b", "x"]))
  expect four.is_quorum(Set.of(["a", "b", "d"]))

  changing = Membership.joint(["a", "b", "c"], ["c", "d", "e"])
  expect changing.names() == ["a", "b", "c", "d", "e"]
  expect not changing.is_quorum(Set.of(["a", "b", "c"]))
  expect not changing.is_quorum(Set.of(["c", "d", "e"]))
  expect changing.is_quorum(Set.of(["a", "c", "e"]))
}

test "nobody can form a quorum for a blank server" {
  expect not Log {}.membership().is_quorum(Set.of(["a"]))
}

test "a later term beats a longer log" {
  expect Tip { term: 2, size: 1 } > Tip { term: 1, size: 9 }
  expect Tip { term: 2, size: 2 } > Tip { term: 2, size: 1 }
}

type Edit = push(Entry) | drop_last

test "the membership is always the last one in the log" (edits: List<Edit>) {
  var log = Log {}
  for step in edits {
    match step {
      :push(entry) => log.push(entry)
      :drop_last => if log.size() > 0 { log.truncate(log.size() - 1) }
    }

    var expected = Membership.stable([])
    for entry in log.entries {
      if entry.record is :members(found) { expected = found }
    }

    expect log.membership() == expected
    expect Log.of(log.entries) == log
  }
}
