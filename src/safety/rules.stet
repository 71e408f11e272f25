// Raft's rules for one server, without its timers and its bookkeeping. raft.stet is proved to
// follow them, and they're all that the proof of agreement knows about it.
import ../log { Entry, Name, Tip, has_copy, has_no_change_after, membership_at }
import ../raft { Mail }

// A server that's only polling counts as a follower.
pub type Part = follower | candidate | leader

pub spec data Node {
  name: Name,
  term: Int,
  voted_for: Name?,
  log: [Entry],
  committed: Int,
  part: Part,
}

// Both logs have at least `size` entries, and those are the same.
pub spec fn agree(a: [Entry], b: [Entry], size: Int) -> Bool {
  0 <= size <= a.size and size <= b.size and every at in 0..size { a[at] == b[at] }
}

pub spec fn term_at(log: [Entry], size: Int) -> Int {
  if 0 < size <= log.size { log[size - 1].term } else { 0 }
}

// A log whose last entry has this term and number is at least as up to date as one with that one.
pub spec fn reaches(term: Int, size: Int, other_term: Int, other_size: Int) -> Bool {
  term > other_term or (term == other_term and size >= other_size)
}

pub spec fn has_slice(log: [Entry], from: Int, entries: [Entry]) -> Bool {
  0 <= from
    and from + entries.size <= log.size
    and every at in from..from + entries.size { log[at] == entries[at - from] }
}

// All that one call may do to a server. `inbox` is the mail that it has had so far.
pub spec fn is_step(before: Node, after: Node, inbox: [Mail]) -> Bool {
  current = before.in_term(after.term)
  after == current
    or after == current.as_follower()
    or (inbox.last() is some(mail)
      and (votes(current, after, mail) or follows(current, after, mail)))
    or (before.may_stand()
      and (after == before.standing() or wins(before.standing(), after, inbox)))
    or wins(before, after, inbox)
    or leads(before, after, inbox)
}

// A server's term never falls, and it has a new vote only in a new term.
pub spec fn Node.in_term(self, term: Int) -> Node {
  if term > @term { Node { ..self, term, voted_for: none, part: :follower } } else { self }
}

pub spec fn Node.as_follower(self) -> Node { Node { ..self, part: :follower } }

// Elections

pub spec fn Node.may_stand(self) -> Bool {
  membership_at(@log, @log.size).mentions(@name) or not has_no_change_after(@log, @committed)
}

pub spec fn Node.standing(self) -> Node {
  Node { ..self, term: @term + 1, voted_for: @name, part: :candidate }
}

// It votes once in a term, and only for a log that's at least as up to date as its own.
pub spec fn votes(before: Node, after: Node, mail: Mail) -> Bool {
  mail.message is :ask_vote(tip)
    and mail.term == before.term
    and (before.voted_for is none or before.voted_for == mail.from)
    and reaches(tip.term, tip.size, term_at(before.log, before.log.size), before.log.size)
    and after == Node { ..before, voted_for: mail.from }
}

pub spec fn has_vote(inbox: [Mail], term: Int, voter: Name) -> Bool {
  any mail in inbox {
    mail.from == voter and mail.term == term and mail.message is :vote
  }
}

pub spec fn has_votes_of(node: Node, voters: Set<Name>, inbox: [Mail]) -> Bool {
  membership_at(node.log, node.log.size).is_quorum(voters)
    and every voter in voters { voter == node.name or has_vote(inbox, node.term, voter) }
}

pub spec fn is_elected(node: Node, inbox: [Mail]) -> Bool {
  node.part is :candidate and any voters: Set<Name> { has_votes_of(node, voters, inbox) }
}

// It leads only once a quorum has voted for it in this term.
pub spec fn wins(before: Node, after: Node, inbox: [Mail]) -> Bool {
  is_elected(before, inbox) and adds_entry(Node { ..before, part: :leader }, after)
}

// Following

pub spec fn follows(before: Node, after: Node, mail: Mail) -> Bool {
  mail.message is :append(start, entries, committed)
    and mail.term == before.term
    and takes(before.as_follower(), after, start, entries, committed)
}

// It takes entries only where they follow on from its own, and drops its own only for a conflict.
pub spec fn takes(before: Node, after: Node, start: Tip, entries: [Entry], committed: Int) -> Bool {
  end = start.size + entries.size
  term_at(before.log, start.size) == start.term
    and agree(after.log, before.log, start.size)
    and has_slice(after.log, start.size, entries)
    and (if has_slice(before.log, start.size, entries) {
      after.log == before.log
    } else {
      after.log.size == end
    })
    and after
      == Node { ..before, log: after.log, committed: max(before.committed, min(committed, end)) }
}

// Leading

// It may commit, and then either add an entry or step down.
pub spec fn leads(before: Node, after: Node, inbox: [Mail]) -> Bool {
  current = Node { ..before, committed: after.committed }
  before.part is :leader
    and (after.committed == before.committed or may_commit(before, after.committed, inbox))
    and (after == current or after == current.as_follower() or adds_entry(current, after))
}

pub spec fn has_receipt(inbox: [Mail], term: Int, holder: Name, size: Int) -> Bool {
  any mail in inbox {
    mail.from == holder and mail.term == term and mail.message is :appended(held) and held >= size
  }
}

pub spec fn has_receipts_of(node: Node, holders: Set<Name>, size: Int, inbox: [Mail]) -> Bool {
  membership_at(node.log, node.log.size).is_quorum(holders) and every holder in holders {
    holder == node.name or has_receipt(inbox, node.term, holder, size)
  }
}

// It commits only up to an entry of its own term that a quorum has said it holds.
pub spec fn may_commit(node: Node, size: Int, inbox: [Mail]) -> Bool {
  node.committed < size <= node.log.size
    and term_at(node.log, size) == node.term
    and any holders: Set<Name> { has_receipts_of(node, holders, size, inbox) }
}

// It adds only to the end of its log. It changes the membership only once the last change is
// committed, and only to one that depends on the same voters. It adds a copy only if it has none
// with that origin.
pub spec fn adds_entry(before: Node, after: Node) -> Bool {
  after.log.last() is some(entry)
    and after == Node { ..before, log: before.log + [entry] }
    and entry.term == before.term
    and (if entry.record is :copy_of(cargo) { not has_copy(before.log, cargo.origin) })
    and if entry.record is :members(next) {
      has_no_change_after(before.log, before.committed)
        and next.depends_on(membership_at(before.log, before.log.size).target())
    }
}

// What a server says is true of it at the end of the call.
pub spec fn Node.may_send(self, mail: Mail, inbox: [Mail]) -> Bool {
  mail.from == @name and (mail.term == @term or mail.message is :poll(_)) and match mail.message {
    :poll(_) | :would_vote | :declined(_) => true
    :ask_vote(tip) => if @part is :candidate {
      tip.size == @log.size and tip.term == term_at(@log, @log.size)
    }
    :vote => @voted_for == mail.to
    :append(start, entries, committed) =>
      @part is :leader and committed == @committed and @has_all(start.term, start.size, entries)
    :appended(size) => inbox.last() is some(asked)
      and asked.term == @term
      and asked.message is :append(start, entries, _)
      and size == start.size + entries.size
      and @has_all(start.term, start.size, entries)
  }
}

// Its log has these entries, just after the one with this term and number.
pub spec fn Node.has_all(self, term: Int, size: Int, entries: [Entry]) -> Bool {
  term_at(@log, size) == term and has_slice(@log, size, entries)
}
