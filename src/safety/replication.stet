// Each of the rules for replication keeps a cluster sound. Nothing here runs.
import ../log { Entry, Name, membership_lasts }
import ../raft { Mail }
import ./cluster {
  Cluster, is_as_steady, keeps_receipts, log_fits, log_still_fits, receipts_still_kept,
  stays_lawful, votes_still_fit,
}
import ./history { Commit, History, Receipt, Reign, is_near, is_steady, leader_has_chosen }
import ./rules { Node, adds_entry, agree, follows, may_commit, term_at }

// Two logs that have an entry of the same term in the same place are the same up to there.
proof fn logs_match(past: History, a: [Entry], b: [Entry], size: Int) {
  require past.is_genuine(a), past.is_genuine(b)
  require 0 <= size <= min(a.size, b.size), term_at(a, size) == term_at(b, size)
  claim agree(a, b, size)
}

proof fn stays_steady(before: Node, after: Node) {
  require adds_entry(before, after), 0 <= before.committed <= before.log.size
  require is_steady(before.log, before.committed, before.log.size)
  claim is_steady(after.log, after.committed, after.log.size)

  size = before.log.size
  is_as_steady(before.log, after.log, before.committed, size)
  prove every early in before.committed..=size { is_near(after.log, early, size + 1) } by {
    if after.log[size].record is :members(_) {
      membership_lasts(before.log, before.committed, early)
    }
  }
}

pub spec fn add_entry(earlier: Cluster, before: Node, after: Node) -> Cluster {
  opaque

  require earlier.is_sound(), earlier.has(before), before.part is :leader, adds_entry(before, after)
  claim result.follows_on(earlier, after)

  past = earlier.history
  reign = Reign { ..past.reigns[before.term], log: after.log }
  later = History { ..past, reigns: past.reigns.with_entry(before.term, reign) }
  prove agree(after.log, before.log, before.log.size)
  proof log_still_fits(later, past, before)
  proof stays_steady(before, after)
  prove later.is_genuine(after.log)
  prove log_fits(later, after)
  proof stays_lawful(later, past, before.term, past.reigns[before.term])
  prove later.is_lawful(before.term, reign)
  proof receipts_still_kept(later, past, after)
  proof votes_still_fit(later, past, after)
  earlier.after(later, after)
}

// The follower either keeps its log, or now has the start of the leader's, past where they
// differed.
spec fn copies(before: [Entry], after: [Entry], leader: [Entry], end: Int) -> Bool {
  agree(after, leader, end)
    and (after == before or (after.size == end and not agree(before, leader, end)))
}

proof fn copy_keeps_receipts(past: History, before: Node, after: Node, end: Int) {
  require past.is_sound(), keeps_receipts(past, before), past.reigns.has(before.term)
  require after.name == before.name, after.term == before.term
  require copies(before.log, after.log, past.reigns[before.term].log, end)
  claim keeps_receipts(past, after)
}

pub spec fn follow(earlier: Cluster, before: Node, after: Node, mail: Mail) -> Cluster {
  opaque

  require earlier.is_sound(),
    earlier.has(before),
    earlier.history.mail.has(mail),
    follows(before, after, mail)
  claim result.follows_on(earlier, after)

  :append(start, entries, committed) = mail.message else return earlier
  past = earlier.history
  leader = past.reigns[mail.term].log
  end = start.size + entries.size
  prove cluster.is_honest(past, mail) and past.is_genuine(leader) and log_fits(past, before)
  proof logs_match(past, before.log, leader, start.size)
  prove copies(before.log, after.log, leader, end)
  prove past.is_chosen(before.log, before.committed, before.term, past.commits.size)
  proof leader_has_chosen(past, before.log, before.committed, before.term, before.term)
  prove agree(after.log, before.log, before.committed)
  prove past.is_genuine(after.log)
  prove is_steady(after.log, after.committed, after.log.size) by {
    if after.log != before.log { is_as_steady(leader, after.log, committed, end) }
  }

  prove past.is_chosen(after.log, after.committed, after.term, past.commits.size)
  prove log_fits(past, after)
  proof copy_keeps_receipts(past, before, after, end)
  earlier.after(past, after)
}

pub spec fn give_receipt(earlier: Cluster, node: Node, size: Int) -> Cluster {
  opaque

  require earlier.is_sound(),
    earlier.has(node),
    earlier.history.was_written(node.term, node.log, size)
  claim result.follows_on(earlier, node) and result.history.has_receipt(node.name, node.term, size)

  past = earlier.history
  receipt = Receipt { holder: node.name, term: node.term, log: node.log[..size] }
  later = History { ..past, receipts: past.receipts + [receipt] }
  proof log_still_fits(later, past, node)
  proof votes_still_fit(later, past, node)
  prove keeps_receipts(later, node)
  earlier.after(later, node)
}

pub spec fn commit(earlier: Cluster, before: Node, size: Int, inbox: [Mail]) -> Cluster {
  opaque

  require earlier.is_sound(), earlier.has(before), earlier.has_sent(inbox, before.name)
  require before.part is :leader, may_commit(before, size, inbox)
  claim result.follows_on(earlier, Node { ..before, committed: size })

  // A leader counts its own copy, so that's receipted first.
  current = give_receipt(earlier, before, size)
  past = current.history
  after = Node { ..before, committed: size }
  made = Commit { term: before.term, log: before.log, before: before.committed, size }
  later = History { ..past, commits: past.commits + [made] }
  prove every holders: Set<Name> {
    if rules.has_receipts_of(before, holders, size, inbox) { later.backs(holders, made) }
  }

  prove later.is_earned(past.commits.size, made)
  proof log_still_fits(later, past, before)
  prove later.commits[past.commits.size] == made
  prove log_fits(later, after)
  proof receipts_still_kept(later, past, after)
  proof votes_still_fit(later, past, after)
  current.after(later, after)
}

pub spec fn send(earlier: Cluster, node: Node, mail: Mail, inbox: [Mail]) -> Cluster {
  opaque

  require earlier.is_sound(),
    earlier.has(node),
    earlier.has_sent(inbox, node.name),
    node.may_send(mail, inbox)
  claim result.follows_on(earlier, node) and result.history.mail.has(mail)

  var current = earlier
  if mail.message is :appended(size)
      and inbox.last() is some(asked)
      and asked.message is :append(start, _, _) {
    prove cluster.is_honest(earlier.history, asked)
    proof logs_match(earlier.history, node.log, earlier.history.reigns[node.term].log, start.size)
    current = give_receipt(earlier, node, size)
  }

  past = current.history
  later = History { ..past, mail: past.mail + [mail] }
  proof log_still_fits(later, past, node)
  proof receipts_still_kept(later, past, node)
  proof votes_still_fit(later, past, node)
  prove cluster.is_honest(later, mail)
  current.after(later, node)
}

// No leader ever contradicts an entry that one of its followers knows to be committed.
pub proof fn leader_respects_commits(state: Cluster, node: Node, mail: Mail) {
  require state.is_sound(), state.has(node), state.history.mail.has(mail), mail.term >= node.term
  claim if mail.message is :append(start, entries, _) {
    every at in start.size..min(start.size + entries.size, node.committed) {
      node.log[at] == entries[at - start.size]
    }
  }

  if mail.message is :append(_, _, _) {
    leader_has_chosen(state.history, node.log, node.committed, node.term, mail.term)
  }
}
