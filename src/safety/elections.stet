// Each of the rules for elections keeps a cluster sound. Nothing here runs.
import ../log { Entry, Name, membership_at }
import ../raft { Mail }
import ./cluster {
  Cluster, is_new_to, keeps_receipts, log_still_fits, receipts_still_kept, stays_elected,
  votes_still_fit,
}
import ./history { History, Reign, Vote, terms_never_fall, winner_is_leader }
import ./rules { Node, reaches, term_at, votes }

pub spec fn drift(earlier: Cluster, before: Node, after: Node) -> Cluster {
  opaque

  require earlier.is_sound(), earlier.has(before)
  require after == before.in_term(after.term) or after == before.in_term(after.term).as_follower()
  claim result.follows_on(earlier, after)

  earlier.after(earlier.history, after)
}

proof fn newcomer_is_no_member(log: [Entry], size: Int, name: Name) {
  require is_new_to(log, name)
  claim not membership_at(log, size).mentions(name)

  if size > 0 { newcomer_is_no_member(log, size - 1, name) }
}

proof fn up_to_date_honors(past: History, voter: Node, log: [Entry], term: Int) {
  require keeps_receipts(past, voter), terms_never_fall(voter.log), voter.term <= term
  require reaches(
    term_at(log, log.size),
    log.size,
    term_at(voter.log, voter.log.size),
    voter.log.size,
  )
  claim past.honors(voter.name, log, term, term + 1)
}

pub spec fn stand(earlier: Cluster, before: Node) -> Cluster {
  opaque

  require earlier.is_sound(), earlier.has(before), before.may_stand()
  claim result.follows_on(earlier, before.standing())

  past = earlier.history
  after = before.standing()
  later = History {
    ..past,
    votes: past.votes + [Vote { voter: after.name, term: after.term, candidate: after.name }],
  }

  prove past.base.size <= before.committed by {
    if before.committed < past.base.size {
      newcomer_is_no_member(before.log, before.log.size, before.name)
    }
  }

  proof up_to_date_honors(past, before, before.log, after.term)
  proof log_still_fits(later, past, after)
  proof receipts_still_kept(later, past, after)
  earlier.after(later, after)
}

pub spec fn vote(earlier: Cluster, before: Node, after: Node, mail: Mail) -> Cluster {
  opaque

  require earlier.is_sound(),
    earlier.has(before),
    earlier.history.mail.has(mail),
    votes(before, after, mail)
  claim result.follows_on(earlier, after)

  past = earlier.history
  cast = Vote { voter: after.name, term: after.term, candidate: mail.from }
  later = History { ..past, votes: past.votes + [cast] }
  candidate = earlier.nodes[mail.from]
  prove cluster.is_fair(cast, later, candidate) by {
    if cluster.is_standing_in(candidate, mail.term) {
      up_to_date_honors(past, before, candidate.log, mail.term)
    }
  }

  proof log_still_fits(later, past, after)
  proof receipts_still_kept(later, past, after)
  earlier.after(later, after)
}

pub spec fn win(earlier: Cluster, before: Node, inbox: [Mail]) -> Cluster {
  opaque

  require earlier.is_sound(), earlier.has(before), earlier.has_sent(inbox, before.name)
  require before.term <= Int.max_value(), rules.is_elected(before, inbox)
  claim result.follows_on(earlier, Node { ..before, part: :leader })

  past = earlier.history
  after = Node { ..before, part: :leader }
  reign = Reign {
    leader: before.name,
    start: before.log,
    committed: before.committed,
    log: before.log,
  }

  later = History { ..past, reigns: past.reigns.with_entry(before.term, reign) }
  prove past.is_bid(before.term, before.log, before.committed)
  prove every voters: Set<Name> {
    if rules.has_votes_of(before, voters, inbox) {
      not past.reigns.has(before.term)
        and later.elects(voters, before.name, before.term, before.log, before.term)
    }
  } by {
    prove past.elects(voters, before.name, before.term, before.log, before.term + 1)
    if past.reigns.has(before.term) {
      winner_is_leader(past, before.name, before.term, before.log, before.committed, voters)
    }

    prove past.elects(voters, before.name, before.term, before.log, before.term)
    stays_elected(later, past, voters, before.name, before.term, before.log)
  }

  proof log_still_fits(later, past, before)
  proof receipts_still_kept(later, past, after)
  proof votes_still_fit(later, past, after)
  earlier.after(later, after)
}
