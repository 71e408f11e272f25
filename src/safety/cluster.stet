// One cluster's servers beside its history, and what has to be true of each server and each piece
// of mail for that history to stay sound. Nothing here runs.
import ../log { Entry, Name, copies_are_unique }
import ../raft { Mail }
import ./history { Commit, History, Reign, Vote, is_steady, terms_never_fall }
import ./rules { Node, agree, has_slice, term_at }

// A server that leaves for a new cluster stays in `nodes`, as it last was.
pub spec data Cluster { history: History, nodes: SpecMap<Name, Node> }

pub spec fn Cluster.is_sound(self) -> Bool {
  opaque
  @history.is_sound()
    and terms_never_fall(@history.base)
    and copies_are_unique(@history.base)
    and (every name, node in @nodes { node.name == name and fits(@history, node) })
    and (every mail in @history.mail { is_honest(@history, mail) and @nodes.has(mail.from) })
    and (every vote in @history.votes { @nodes.has(vote.voter) and @nodes.has(vote.candidate) })
    and (every receipt in @history.receipts { @nodes.has(receipt.holder) })
    and every _, reign in @history.reigns { @nodes.has(reign.leader) }
}

pub spec fn is_honest(history: History, mail: Mail) -> Bool {
  match mail.message {
    :poll(_) | :would_vote | :ask_vote(_) | :declined(_) => true
    :vote => history.votes.has(Vote { voter: mail.from, term: mail.term, candidate: mail.to })
    :appended(size) => history.has_receipt(mail.from, mail.term, size)
    :append(start, entries, committed) => history.reigns.get(mail.term) is some(reign)
      and has_slice(reign.log, start.size, entries)
      and term_at(reign.log, start.size) == start.term
      and history.base.size <= committed
      and history.is_chosen(reign.log, committed, mail.term, history.commits.size)
      and is_steady(reign.log, committed, start.size + entries.size)
  }
}

pub spec fn fits(history: History, node: Node) -> Bool {
  log_fits(history, node)
    and keeps_receipts(history, node)
    and votes_fit(history, node)
    and part_fits(history, node)
}

pub spec fn log_fits(history: History, node: Node) -> Bool {
  last_commit_term = if node.part is :candidate { node.term - 1 } else { node.term }
  0 <= node.committed <= node.log.size
    and 0 <= term_at(node.log, node.log.size) <= last_commit_term
    and history.is_genuine(node.log)
    and is_steady(node.log, node.committed, node.log.size)
    and history.is_chosen(node.log, node.committed, last_commit_term, history.commits.size)
    // A blank server that's still copying the base sees only old memberships, and can't stand.
    and (history.base.size <= node.committed
      or (node.committed == node.log.size
        and node.part is :follower
        and is_new_to(history.base, node.name)))
}

// No membership in the log names this server.
pub spec fn is_new_to(log: [Entry], name: Name) -> Bool {
  every entry in log {
    if entry.record is :members(members) { not members.mentions(name) }
  }
}

// It still has all that it receipted, unless a later leader was elected without that.
pub spec fn keeps_receipts(history: History, node: Node) -> Bool {
  every receipt in history.receipts {
    if receipt.holder == node.name {
      receipt.term <= node.term and every size in 0..=receipt.log.size {
        agree(node.log, receipt.log, size) or history.is_overruled(receipt, size, node.term + 1)
      }
    }
  }
}

pub spec fn votes_fit(history: History, node: Node) -> Bool {
  (if node.voted_for is some(candidate) {
    history.votes.has(Vote { voter: node.name, term: node.term, candidate })
  })
    and (every vote in history.votes {
      if vote.voter == node.name {
        vote.term < node.term or (vote.term == node.term and node.voted_for == vote.candidate)
      }
    })
    and every vote in history.votes {
      if vote.candidate == node.name {
        vote.term <= node.term
          and if is_standing_in(node, vote.term) {
            history.honors(vote.voter, node.log, node.term, node.term + 1)
          }
      }
    }
}

pub spec fn is_standing_in(node: Node, term: Int) -> Bool {
  node.part is :candidate and node.term == term
}

pub spec fn part_fits(history: History, node: Node) -> Bool {
  (if node.part is :candidate { node.voted_for == node.name })
    and (if node.part is :leader {
      history.reigns.get(node.term) is some(reign)
        and reign.leader == node.name
        and reign.log == node.log
    })
    and (every term, reign in history.reigns {
      if reign.leader == node.name { term <= node.term and not is_standing_in(node, term) }
    })
    and every mail in history.mail {
      if mail.from == node.name and mail.message is :ask_vote(tip) {
        mail.term <= node.term
          and if is_standing_in(node, mail.term) {
            tip.size == node.log.size and tip.term == term_at(node.log, node.log.size)
          }
      }
    }
}

// History only grows

// The later history has all of the earlier one. It adds no receipt for a term before its holder's
// vote.
pub spec fn extends(later: History, earlier: History) -> Bool {
  later.base == earlier.base
    and (every term, reign in earlier.reigns {
      later.reigns.get(term) is some(now)
        and now == Reign { ..reign, log: now.log }
        and agree(now.log, reign.log, reign.log.size)
    })
    and later.commits.size >= earlier.commits.size
    and (every at, commit in earlier.commits { later.commits[at] == commit })
    and (every vote in earlier.votes { later.votes.has(vote) })
    and (every receipt in earlier.receipts { later.receipts.has(receipt) })
    and every receipt in later.receipts {
      earlier.receipts.has(receipt) or every vote in earlier.votes {
        if vote.voter == receipt.holder { vote.term <= receipt.term }
      }
    }
}

pub proof fn stays_elected(
  later: History,
  earlier: History,
  voters: Set<Name>,
  candidate: Name,
  term: Int,
  log: [Entry],
) {
  require extends(later, earlier), earlier.elects(voters, candidate, term, log, term)
  claim later.elects(voters, candidate, term, log, term)
}

pub proof fn stays_lawful(later: History, earlier: History, term: Int, reign: Reign) {
  require extends(later, earlier), earlier.is_lawful(term, reign)
  claim later.is_lawful(term, reign)
}

pub proof fn stays_earned(later: History, earlier: History, at: Int, commit: Commit) {
  require extends(later, earlier), earlier.is_earned(at, commit)
  claim later.is_earned(at, commit)
}

pub proof fn is_as_steady(a: [Entry], b: [Entry], from: Int, to: Int) {
  require 0 <= from, agree(a, b, to), is_steady(a, from, to)
  claim is_steady(b, from, to)
}

proof fn stays_honest(later: History, earlier: History, mail: Mail) {
  require extends(later, earlier), is_honest(earlier, mail)
  claim is_honest(later, mail)

  if mail.message is :append(start, entries, committed) {
    log = earlier.reigns[mail.term].log
    is_as_steady(log, later.reigns[mail.term].log, committed, start.size + entries.size)
  }
}

// All that's new in the later history is this server's doing.
pub spec fn is_doing_of(actor: Name, later: History, earlier: History) -> Bool {
  (every term, reign in later.reigns { earlier.reigns.get(term) == reign or reign.leader == actor })
    and (every vote in later.votes { earlier.votes.has(vote) or vote.voter == actor })
    and (every receipt in later.receipts {
      earlier.receipts.has(receipt) or receipt.holder == actor
    })
    and every mail in later.mail { earlier.mail.has(mail) or mail.from == actor }
}

// A new vote is for a server that asked for it, with a log that honors the voter's receipts.
pub spec fn is_fair(vote: Vote, history: History, candidate: Node) -> Bool {
  vote.term <= candidate.term
    and if is_standing_in(candidate, vote.term) {
      history.honors(vote.voter, candidate.log, candidate.term, candidate.term + 1)
    }
}

pub proof fn log_still_fits(later: History, earlier: History, node: Node) {
  require extends(later, earlier), log_fits(earlier, node)
  claim log_fits(later, node)
}

pub proof fn votes_still_fit(later: History, earlier: History, node: Node) {
  require extends(later, earlier), votes_fit(earlier, node)
  require every vote in later.votes {
    earlier.votes.has(vote)
      or (vote.voter != node.name and if vote.candidate == node.name { is_fair(vote, later, node) })
  }

  claim votes_fit(later, node)
}

pub proof fn receipts_still_kept(later: History, earlier: History, node: Node) {
  require extends(later, earlier), keeps_receipts(earlier, node)
  require every receipt in later.receipts {
    earlier.receipts.has(receipt) or receipt.holder != node.name
  }

  claim keeps_receipts(later, node)
}

proof fn bystander_fits(later: History, earlier: History, actor: Name, node: Node) {
  require extends(later, earlier),
    is_doing_of(actor, later, earlier),
    node.name != actor,
    fits(earlier, node)
  require every vote in later.votes {
    earlier.votes.has(vote) or vote.candidate != node.name or is_fair(vote, later, node)
  }

  claim fits(later, node)

  log_still_fits(later, earlier, node)
  receipts_still_kept(later, earlier, node)
  votes_still_fit(later, earlier, node)
}

// So a step only has to answer for the server that takes it, and for what it adds to the history.
pub spec fn Cluster.after(self, later: History, actor: Node) -> Cluster {
  require @nodes.has(actor.name)
  require @is_sound(),
    extends(later, @history),
    is_doing_of(actor.name, later, @history),
    fits(later, actor)
  require every term, reign in later.reigns {
    @history.reigns.get(term) == reign or later.is_lawful(term, reign)
  }

  require every at, commit in later.commits {
    at < @history.commits.size or later.is_earned(at, commit)
  }

  require every receipt in later.receipts {
    @history.receipts.has(receipt) or later.was_written(receipt.term, receipt.log, receipt.log.size)
  }

  require every mail in later.mail { @history.mail.has(mail) or is_honest(later, mail) }
  require every vote in later.votes {
    @history.votes.has(vote)
      or (vote.term == actor.term
        and (vote.candidate == actor.name
          or (@nodes.get(vote.candidate) is some(candidate) and is_fair(vote, later, candidate))))
  }

  claim result.is_sound()

  prove every term, reign in @history.reigns { later.is_lawful(term, reign) } by {
    stays_lawful(later, @history, term, reign)
  }

  prove every at, commit in @history.commits { later.is_earned(at, commit) } by {
    stays_earned(later, @history, at, commit)
  }

  prove later.is_sound()
  prove every mail in @history.mail { is_honest(later, mail) } by {
    stays_honest(later, @history, mail)
  }

  prove every name, node in @nodes {
    if name != actor.name { fits(later, node) }
  } by {
    bystander_fits(later, @history, actor.name, node)
  }

  Cluster { history: later, nodes: @nodes.with_entry(actor.name, actor) }
}

pub spec fn Cluster.has(self, node: Node) -> Bool { @nodes.get(node.name) == node }

pub spec fn Cluster.has_sent(self, inbox: [Mail], to: Name) -> Bool {
  every mail in inbox { @history.mail.has(mail) and mail.to == to }
}

// It's sound, and is the earlier cluster with this one server changed.
pub spec fn Cluster.follows_on(self, earlier: Cluster, changed: Node) -> Bool {
  @is_sound()
    and @history.base == earlier.history.base
    and (every mail in earlier.history.mail { @history.mail.has(mail) })
    and @has(changed)
    and (every name, node in earlier.nodes { name == changed.name or @nodes.get(name) == node })
    and every name, _ in @nodes { earlier.nodes.has(name) }
}
