import ./samples { cargo, disk_of_five, report, voters }

test "the best history is kept, and is split where the surest survivor's knowledge ends" {
  a = report("a", disk_of_five(4, 3, [
    cargo(1, "tea"),
    cargo(1, "rum"),
    cargo(1, "lost"),
    cargo(1, "too"),
  ]))
  b = report("b", disk_of_five(2, 2, [cargo(1, "tea"), cargo(1, "rum"), cargo(2, "salt")]))
  drawn = draw(1, each([a, b], [b, a]))
  expect (drawn.source, drawn.known_committed) == ("b", 3)
  expect drawn.history == b.disk.log.entries

  founding = drawn.founding_disk()
  expect (founding.term, founding.committed, founding.voted_for) == (5, 5, none)
  expect founding.log.entries == b.disk.log.entries + [voters(5, drawn.voters())]
}

test "a later term doesn't displace an entry that's known to be committed" {
  // A leader of term 4 committed the tea, and a heard of that before it got any entry of term 4.
  a = report("a", disk_of_five(4, 2, [cargo(2, "tea")]))
  b = report("b", disk_of_five(3, 1, [cargo(3, "rum")]))
  expect draw(1, each([a, b], [b, a])).history == a.disk.log.entries
}

test "there's no plan without survivors, or while they can elect a leader" {
  expect draw(1, []) fails :no_survivors
  disk = disk_of_five(1, 1, [])
  expect draw(1, [report("a", disk), report("b", disk), report("c", disk)]) fails :can_elect("a")
}

test "three of five are stuck if a half-finished change needs servers that are gone" {
  change = Entry { term: 1, record: :members(:joint(["a", "b", "c", "d", "e"], ["a", "x", "y"])) }
  drawn = draw(1, ["a", "b", "c"].map(name => report(name, disk_of_five(1, 1, [change]))))
  expect drawn.known_committed == 1
  expect drawn.founding_disk().log.membership() == :stable(["a", "b", "c"])
}

test "survivors that disagree about a committed entry get no plan" {
  a = report("a", disk_of_five(1, 3, [cargo(1, "tea"), cargo(1, "salt")]))
  b = report("b", disk_of_five(1, 2, [cargo(1, "rum")]))
  expect draw(1, [a, b]) fails :contradiction("a", "b")
}

test "a survivor that never got an entry can still found a cluster" {
  drawn = draw(1, [report("f", Disk {})])
  expect drawn.founding_disk().log.entries == [voters(1, ["f"])]
}

test "a server whose removal is committed isn't the one that they can elect" {
  disk = disk_of_five(1, 2, [voters(1, ["b"])])
  expect draw(1, [report("a", disk), report("b", disk)]) fails :can_elect("b")
}

test "a change is over once a known committed entry ends it, even by a recovery" {
  change = Entry { term: 1, record: :members(:joint(["a", "b", "c", "d", "e"], ["a", "x", "y"])) }
  behind = disk_of_five(1, 1, [change])
  rival = disk_of_five(2, 1, [Entry { ..change, term: 2 }])
  committed = each(1..=3)
  ahead = disk_of_five(3, committed, [change, voters(3, each(["a", "x", "y"], ["a", "d", "e"]))])
  drawn = draw(1, [report("a", ahead), report("b", behind), report("c", rival)])
  expect drawn.finds_half_finished(ahead.log) == (committed < 3)
  expect drawn.finds_half_finished(behind.log) == (committed < 3)
  expect drawn.finds_half_finished(rival.log)
  expect drawn.removed_survivors() == if committed < 3 { [] } else { ["b", "c"] }
}
