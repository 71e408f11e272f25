// Any step that Raft's rules allow keeps a cluster sound, and so does a new server. Nothing here
// runs.
import ../log { Entry, Name, copies_are_unique }
import ../network { Packet }
import ../raft { Mail }
import ../wire { Body }
import ./cluster { Cluster, is_new_to, log_fits }
import ./elections { drift, stand, vote, win }
import ./history { History, chosen_agree, terms_never_fall }
import ./replication { add_entry, commit, follow, send }
import ./rules { Node, adds_entry, agree, follows, is_step, term_at, votes, wins }

pub spec fn found(base: [Entry]) -> Cluster {
  opaque

  require base.size > 0, terms_never_fall(base), copies_are_unique(base)
  claim result.is_sound() and result.history.base == base
  claim result.nodes.is_empty()

  Cluster {
    history: History { base, reigns: SpecMap(), votes: [], receipts: [], commits: [], mail: [] },
    nodes: SpecMap(),
  }
}

// A founder starts with all of the base, and a blank server with nothing and a name of its own.
pub spec fn is_fresh(node: Node, base: [Entry]) -> Bool {
  node.part is :follower
    and node.voted_for is none
    and node.committed == node.log.size
    and node.term >= term_at(node.log, node.log.size)
    and (node.log == base or (node.log.size == 0 and is_new_to(base, node.name)))
}

pub spec fn admit(earlier: Cluster, name: Name, node: Node) -> Cluster {
  opaque

  require earlier.is_sound(),
    not earlier.nodes.has(name),
    node.name == name,
    is_fresh(node, earlier.history.base)
  claim result.is_sound() and identical(result.history, earlier.history)
  claim every other: Name {
    result.nodes.get(other) == if other == name { node } else { earlier.nodes.get(other) }
  }

  prove log_fits(earlier.history, node)

  Cluster { ..earlier, nodes: earlier.nodes.with_entry(name, node) }
}

spec fn take_office(earlier: Cluster, before: Node, after: Node, inbox: [Mail]) -> Cluster {
  opaque

  require earlier.is_sound(), earlier.has(before), earlier.has_sent(inbox, before.name)
  require after.term <= Int.max_value(), wins(before, after, inbox)
  claim result.follows_on(earlier, after)

  add_entry(win(earlier, before, inbox), Node { ..before, part: :leader }, after)
}

spec fn lead(earlier: Cluster, before: Node, after: Node, inbox: [Mail]) -> Cluster {
  opaque

  require earlier.is_sound(), earlier.has(before), earlier.has_sent(inbox, before.name)
  require rules.leads(before, after, inbox)
  claim result.follows_on(earlier, after)

  node = Node { ..before, committed: after.committed }
  current = if node == before {
    drift(earlier, before, node)
  } else {
    commit(earlier, before, after.committed, inbox)
  }

  if adds_entry(node, after) {
    add_entry(current, node, after)
  } else {
    drift(current, node, after)
  }
}

pub spec fn take_step(earlier: Cluster, before: Node, after: Node, inbox: [Mail]) -> Cluster {
  opaque

  require earlier.is_sound(), earlier.has(before), earlier.has_sent(inbox, before.name)
  require after.term <= Int.max_value(), is_step(before, after, inbox)
  claim result.follows_on(earlier, after)

  node = before.in_term(after.term)
  if after == node or after == node.as_follower() { return drift(earlier, before, after) }
  if inbox.last() is some(mail) {
    if votes(node, after, mail) { return vote(drift(earlier, before, node), node, after, mail) }
    if follows(node, after, mail) {
      return follow(drift(earlier, before, node), node, after, mail)
    }
  }

  if before.may_stand() {
    if after == before.standing() { return stand(earlier, before) }
    if wins(before.standing(), after, inbox) {
      return take_office(stand(earlier, before), before.standing(), after, inbox)
    }
  }

  if wins(before, after, inbox) { return take_office(earlier, before, after, inbox) }
  lead(earlier, before, after, inbox)
}

pub spec fn send_all(
  earlier: Cluster,
  node: Node,
  outbox: [Packet<Body>],
  inbox: [Mail],
) -> Cluster {
  opaque

  require earlier.is_sound(), earlier.has(node), earlier.has_sent(inbox, node.name)
  require every packet in outbox {
    if packet.body is :raft(_, mail) { node.may_send(mail, inbox) }
  }

  claim result.follows_on(earlier, node)
  claim every packet in outbox {
    if packet.body is :raft(_, mail) { result.history.mail.has(mail) }
  }

  last = outbox.last() else return earlier
  current = send_all(earlier, node, outbox[..outbox.size - 1], inbox)
  if last.body is :raft(_, mail) { send(current, node, mail, inbox) } else { current }
}

// No two servers of a sound cluster disagree about a committed entry.
pub proof fn nodes_agree(state: Cluster, a: Node, b: Node) {
  require state.is_sound(), state.has(a), state.has(b)
  claim agree(a.log, b.log, min(a.committed, b.committed))

  chosen_agree(state.history, a.log, a.committed, b.log, b.committed, max(a.term, b.term))
}
