import ./samples { cargo, copy_of, disk_of_five, stranded_as }

// Delivers one message, and returns what the replica sends because of it.
fn Replica.hear(edit self, from: Name, term: Term, message: Message) -> List<Message> {
  var outbox = List<Mail>()
  @receive(Mail { from, to: @name, term, message }, edit outbox)
  outbox.map(mail => mail.message)
}

// Server a, just elected by b and c in the term after the disk's.
fn elected(disk: Disk) -> Replica {
  var replica = Replica("a", disk, 8), outbox = List<Mail>()
  replica.start_poll(edit outbox)
  for voter in ["b", "c"] { _ = replica.hear(voter, disk.term, :would_vote) }
  for voter in ["b", "c"] { _ = replica.hear(voter, disk.term + 1, :vote) }
  expect replica.leader() == "a"
  replica
}

test "a minority's polls change nothing on its disks" {
  disk = disk_of_five(3, 1, [])
  var replica = Replica("a", disk, 8), outbox = List<Mail>()
  for _ in 0..200 {
    replica.tick(true, edit outbox)
    _ = replica.hear("b", 3, :would_vote)
    _ = replica.hear("b", 3, :poll(disk.log.tip()))
  }

  expect outbox.any(mail => mail.message is :poll(_))
  expect replica.disk == disk
}

test "a server votes once in a term, even after a restart, and not for an older log" {
  var replica = Replica("a", disk_of_five(1, 1, [cargo(1, "tea")]), 8)
  expect replica.hear("b", 2, :ask_vote(Tip { term: 0, size: 1 })) == []
  expect replica.hear("c", 2, :ask_vote(Tip { term: 1, size: 2 })) == [:vote]
  replica.restart()
  expect replica.hear("d", 2, :ask_vote(Tip { term: 1, size: 9 })) == []
  expect replica.hear("d", 3, :ask_vote(Tip { term: 1, size: 9 })) == [:vote]
}

test "an entry is committed once a majority has it" {
  var leader = elected(disk_of_five(0, 1, []))
  leader.write("tea")
  _ = leader.hear("b", 1, :appended(3))
  expect leader.disk.committed == 1
  _ = leader.hear("c", 1, :appended(3))
  expect leader.disk.committed == 3
}

test "a majority's copies don't commit an earlier term's entry" {
  var leader = elected(disk_of_five(1, 1, [cargo(1, "tea")]))
  for follower in ["b", "c"] { _ = leader.hear(follower, 2, :appended(2)) }
  expect leader.disk.committed == 1
}

test "a follower replaces what conflicts, and a late message removes nothing" {
  var replica = Replica("b", disk_of_five(1, 1, [cargo(1, "tea"), cargo(1, "rum")]), 8)
  start = Tip { term: 0, size: 1 }
  expect replica.hear("a", 2, :append(Tip { term: 2, size: 2 }, [], 2)) == [:declined(1)]
  expect replica.hear("a", 2, :append(start, [], 3)) == [:appended(1)]
  expect replica.disk.committed == 1

  entries: List<Entry> = [cargo(2, "salt"), cargo(2, "rice")]
  expect replica.hear("a", 2, :append(start, entries, 2)) == [:appended(3)]
  expect replica.hear("a", 2, :append(start, [cargo(2, "salt")], 1)) == [:appended(2)]
  expect replica.disk == disk_of_five(2, 2, entries)
}

test "only a leader takes a write" {
  var replica = elected(disk_of_five(0, 1, []))
  _ = replica.hear("b", 2, :declined(1))
  expect replica.write("tea") fails :not_leader
  expect replica.restore(stranded_as(7, "tea")) fails :not_leader
  expect replica.change_voters(["a"]) fails :not_leader
}

test "a leader takes one copy of each origin, counting those that it inherited" {
  var leader = elected(disk_of_five(1, 1, [copy_of(1, stranded_as(7, "tea"))]))
  leader.restore(stranded_as(8, "tea"))
  expect leader.restore(stranded_as(7, "tea")) fails :already_has("a", 2)
  expect leader.restore(stranded_as(8, "rum")) fails :already_has("a", 4)
  expect leader.disk.log.entries[3..] == [copy_of(2, stranded_as(8, "tea"))]
}

test "a leader whose copy was overwritten takes another when it leads again" {
  var replica = elected(disk_of_five(0, 1, [])), outbox = List<Mail>()
  replica.restore(stranded_as(7, "tea"))
  _ = replica.hear("b", 2, :append(Tip { term: 1, size: 2 }, [cargo(2, "salt")], 1))

  replica.start_poll(edit outbox)
  for voter in ["b", "c"] { _ = replica.hear(voter, 2, :would_vote) }
  for voter in ["b", "c"] { _ = replica.hear(voter, 3, :vote) }
  replica.restore(stranded_as(7, "tea"))
  expect replica.copy_number(stranded_as(7, "tea").origin) == 5
}

test "a change needs both majorities, and a leader that it removes steps down at the end" {
  var leader = elected(disk_of_five(0, 1, []))
  leader.change_voters(["x", "y", "z"])
  expect leader.change_voters(["a"]) fails :already_changing

  var outbox = List<Mail>()
  leader.heartbeat(edit outbox)
  for follower in ["b", "c", "x"] { _ = leader.hear(follower, 1, :appended(3)) }
  expect leader.disk.committed == 1
  _ = leader.hear("y", 1, :appended(3))
  expect leader.disk.committed == 3
  expect leader.disk.log.membership() == :stable(["x", "y", "z"])
  expect leader.change_voters(["a"]) fails :already_changing
  expect leader.disk.may_stand("a")

  for follower in ["x", "y"] { _ = leader.hear(follower, 1, :appended(4)) }
  expect leader.leader() is none and not leader.disk.may_stand("a")
}
