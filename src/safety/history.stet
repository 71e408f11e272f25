// All that has ever happened in one cluster, and why that never includes two commits that disagree.
// This is Raft's own argument, with joint memberships. Nothing here runs.
import ../log { Entry, Name, copies_are_unique, membership_at, quorums_overlap }
import ../raft { Mail }
import ./rules { agree, reaches, term_at }

// A term's leader, with the log and the commit point that it was elected with, and its log now.
pub spec data Reign { leader: Name, start: [Entry], committed: Int, log: [Entry] }

pub spec data Vote { voter: Name, term: Int, candidate: Name }

// In this term, a server said that it held this much of its leader's log.
pub spec data Receipt { holder: Name, term: Int, log: [Entry] }

// A leader with this log moved its commit point from `before` to `size`.
pub spec data Commit { term: Int, log: [Entry], before: Int, size: Int }

pub spec data History {
  base: [Entry],  // the log that the founders started with
  reigns: SpecMap<Int, Reign>,
  votes: [Vote],
  receipts: [Receipt],
  commits: [Commit],
  mail: [Mail],
}

// Logs

pub spec fn terms_never_fall(log: [Entry]) -> Bool {
  every late in 0..log.size {
    every early in 0..late { log[early].term <= log[late].term }
  }
}

pub spec fn History.was_written(self, term: Int, log: [Entry], size: Int) -> Bool {
  @reigns.get(term) is some(reign) and agree(log, reign.log, size)
}

// Up to each of its entries, the log is the same as that of the leader who wrote that entry.
pub spec fn History.is_genuine(self, log: [Entry]) -> Bool {
  agree(log, @base, min(log.size, @base.size))
    and terms_never_fall(log)
    and copies_are_unique(log)
    and every at in @base.size..log.size { @was_written(log[at].term, log, at + 1) }
}

// The log's first entries were committed by this term, in one of the first `count` commits.
pub spec fn History.is_chosen(self, log: [Entry], size: Int, term: Int, count: Int) -> Bool {
  agree(log, @base, size) or any at, commit in @commits {
    at < count and commit.term <= term and size <= commit.size and agree(log, commit.log, size)
  }
}

// Between these points, the membership takes at most one step.
pub spec fn is_steady(log: [Entry], from: Int, to: Int) -> Bool {
  every late in from..=to {
    every early in from..=late { is_near(log, early, late) }
  }
}

pub spec fn is_near(log: [Entry], early: Int, late: Int) -> Bool {
  membership_at(log, late).depends_on(membership_at(log, early).target())
}

// Elections

// A later leader, of a term below `bound`, was elected without this much of what was receipted.
pub spec fn History.is_overruled(self, receipt: Receipt, size: Int, bound: Int) -> Bool {
  any term, reign in @reigns {
    receipt.term < term < bound and not agree(reign.start, receipt.log, size)
  }
}

// A candidate's log is as up to date as all that the voter receipted earlier, unless that was
// overruled.
pub spec fn History.honors(self, voter: Name, log: [Entry], term: Int, bound: Int) -> Bool {
  every receipt in @receipts {
    if receipt.holder == voter and receipt.term < term {
      every size in 1..=receipt.log.size { @honors_part(receipt, size, log, bound) }
    }
  }
}

pub spec fn History.honors_part(
  self,
  receipt: Receipt,
  size: Int,
  log: [Entry],
  bound: Int,
) -> Bool {
  term_at(receipt.log, size) != receipt.term
    or reaches(term_at(log, log.size), log.size, receipt.term, size)
    or @is_overruled(receipt, size, bound)
}

// A log and a commit point that a candidate could have in this term.
pub spec fn History.is_bid(self, term: Int, log: [Entry], committed: Int) -> Bool {
  @base.size <= committed <= log.size
    and term_at(log, log.size) < term
    and @is_genuine(log)
    and is_steady(log, committed, log.size)
    and @is_chosen(log, committed, term - 1, @commits.size)
}

pub spec fn History.elects(
  self,
  voters: Set<Name>,
  candidate: Name,
  term: Int,
  log: [Entry],
  bound: Int,
) -> Bool {
  membership_at(log, log.size).is_quorum(voters) and every voter in voters {
    @votes.has(Vote { voter, term, candidate }) and @honors(voter, log, term, bound)
  }
}

pub spec fn History.is_lawful(self, term: Int, reign: Reign) -> Bool {
  @is_bid(term, reign.start, reign.committed)
    and (any voters: Set<Name> { @elects(voters, reign.leader, term, reign.start, term) })
    and @is_genuine(reign.log)
    and agree(reign.log, reign.start, reign.start.size)
    and every at in reign.start.size..reign.log.size { reign.log[at].term == term }
}

// Commits

pub spec fn History.has_receipt(self, holder: Name, term: Int, size: Int) -> Bool {
  any receipt in @receipts {
    receipt.holder == holder and receipt.term == term and receipt.log.size >= size
  }
}

pub spec fn History.backs(self, holders: Set<Name>, commit: Commit) -> Bool {
  membership_at(commit.log, commit.log.size).is_quorum(holders)
    and every holder in holders { @has_receipt(holder, commit.term, commit.size) }
}

pub spec fn History.is_earned(self, at: Int, commit: Commit) -> Bool {
  @base.size <= commit.before < commit.size <= commit.log.size
    and term_at(commit.log, commit.size) == commit.term
    and @was_written(commit.term, commit.log, commit.log.size)
    and is_steady(commit.log, commit.before, commit.log.size)
    and @is_chosen(commit.log, commit.before, commit.term, at)
    and any holders: Set<Name> { @backs(holders, commit) }
}

// Each election and each commit had what the rules ask for.
pub spec fn History.is_sound(self) -> Bool {
  @base.size > 0
    and (every term, reign in @reigns { @is_lawful(term, reign) })
    and (every at, commit in @commits { @is_earned(at, commit) })
    and (every receipt in @receipts { @was_written(receipt.term, receipt.log, receipt.log.size) })
    and every one in @votes {
      every other in @votes {
        if one.voter == other.voter and one.term == other.term { one == other }
      }
    }
}

// What follows from that

// Each leader of a term below `bound` was elected with all that any earlier term ever commits.
pub spec fn History.is_complete_below(self, bound: Int) -> Bool {
  every term, reign in @reigns {
    every commit in @commits {
      if commit.term < term < bound { agree(reign.start, commit.log, commit.size) }
    }
  }
}

proof fn chosen_agrees_with_commit(
  history: History,
  log: [Entry],
  size: Int,
  term: Int,
  commit: Commit,
  bound: Int,
) {
  require history.is_sound(), history.is_complete_below(bound), term < bound, commit.term < bound
  require history.is_chosen(log, size, term, history.commits.size), history.commits.has(commit)
  claim agree(log, commit.log, min(size, commit.size))
}

// Two logs that agree as far as both commit points have quorums that overlap.
proof fn steady_quorums_overlap(
  a: [Entry],
  a_committed: Int,
  ones: Set<Name>,
  b: [Entry],
  b_committed: Int,
  others: Set<Name>,
) {
  require agree(a, b, a_committed), agree(a, b, b_committed)
  require is_steady(a, a_committed, a.size), membership_at(a, a.size).is_quorum(ones)
  require is_steady(b, b_committed, b.size), membership_at(b, b.size).is_quorum(others)
  claim any name in ones { others.has(name) }

  common = max(a_committed, b_committed)
  quorums_overlap(
    membership_at(a, common).target(),
    membership_at(a, a.size),
    ones,
    membership_at(b, b.size),
    others,
  )
}

// A log that's as up to date as a commit has it, if the leaders since then did.
proof fn up_to_date_has_commit(history: History, log: [Entry], commit: Commit, bound: Int) {
  require history.is_sound(), history.is_complete_below(bound), history.commits.has(commit)
  require history.is_genuine(log), log.size >= history.base.size, term_at(log, log.size) < bound
  require reaches(term_at(log, log.size), log.size, commit.term, commit.size)
  claim agree(log, commit.log, commit.size)

  prove log.size > history.base.size
  prove history.was_written(log[log.size - 1].term, log, log.size)
}

// The heart of the proof. The winner has what this commit built on, so their quorums overlap. The
// server in both voted only for a log that's as up to date as the commit.
proof fn winner_has_commit(
  history: History,
  candidate: Name,
  term: Int,
  log: [Entry],
  committed: Int,
  voters: Set<Name>,
  bound: Int,
  at: Int,
) {
  require history.is_sound(), history.is_complete_below(bound), term <= bound
  require history.is_bid(term, log, committed), history.elects(voters, candidate, term, log, bound)
  require 0 <= at < history.commits.size, history.commits[at].term < term
  decreases at
  claim agree(log, history.commits[at].log, history.commits[at].size)

  commit = history.commits[at]
  prove history.is_earned(at, commit)
  prove every earlier in 0..at {
    if history.commits[earlier].term < term {
      agree(log, history.commits[earlier].log, history.commits[earlier].size)
    }
  } by {
    winner_has_commit(history, candidate, term, log, committed, voters, bound, earlier)
  }

  prove agree(log, commit.log, commit.before)
  chosen_agrees_with_commit(history, log, committed, term - 1, commit, bound)
  if committed < commit.size {
    prove every holders: Set<Name> {
      if history.backs(holders, commit) {
        reaches(term_at(log, log.size), log.size, commit.term, commit.size)
      }
    } by {
      steady_quorums_overlap(log, committed, voters, commit.log, commit.before, holders)
      prove every receipt in history.receipts {
        if voters.has(receipt.holder)
            and receipt.term == commit.term
            and receipt.log.size >= commit.size {
          reaches(term_at(log, log.size), log.size, commit.term, commit.size)
        }
      } by {
        prove agree(receipt.log, commit.log, commit.size)
        prove not history.is_overruled(receipt, commit.size, bound)
        prove history.honors_part(receipt, commit.size, log, bound)
      }
    }

    up_to_date_has_commit(history, log, commit, bound)
  }
}

pub proof fn leaders_are_complete(history: History, bound: Int) {
  require history.is_sound()
  decreases max(bound, 0)
  claim history.is_complete_below(bound)

  if bound > 0 {
    term = bound - 1
    leaders_are_complete(history, term)
    if history.reigns.get(term) is some(reign) {
      prove every at, commit in history.commits {
        if commit.term < term { agree(reign.start, commit.log, commit.size) }
      } by {
        prove every voters: Set<Name> {
          if history.elects(voters, reign.leader, term, reign.start, term) {
            agree(reign.start, commit.log, commit.size)
          }
        } by {
          winner_has_commit(
            history, reign.leader, term, reign.start, reign.committed, voters, term, at,
          )
        }
      }
    }
  }
}

// A leader has all that's committed up to its own term.
pub proof fn leader_has_chosen(history: History, log: [Entry], size: Int, term: Int, later: Int) {
  require history.is_sound(), history.is_chosen(log, size, term, history.commits.size)
  require term <= later, history.reigns.has(later)
  claim history.was_written(later, log, size)
  claim if term < later { agree(log, history.reigns[later].start, size) }

  leaders_are_complete(history, later + 1)
}

// Whatever is committed in two logs is the same.
pub proof fn chosen_agree(
  history: History,
  a: [Entry],
  a_size: Int,
  b: [Entry],
  b_size: Int,
  term: Int,
) {
  require history.is_sound()
  require history.is_chosen(a, a_size, term, history.commits.size)
  require history.is_chosen(b, b_size, term, history.commits.size)
  claim agree(a, b, min(a_size, b_size))

  leaders_are_complete(history, term + 1)
  prove every commit in history.commits {
    if commit.term <= term {
      agree(a, commit.log, min(a_size, commit.size))
        and agree(history.base, commit.log, history.base.size)
    }
  } by {
    chosen_agrees_with_commit(history, a, a_size, term, commit, term + 1)
  }
}

// A term has only one leader.
pub proof fn winner_is_leader(
  history: History,
  candidate: Name,
  term: Int,
  log: [Entry],
  committed: Int,
  voters: Set<Name>,
) {
  require history.is_sound(), history.reigns.has(term)
  require history.is_bid(term, log, committed),
    history.elects(voters, candidate, term, log, term + 1)
  claim history.reigns[term].leader == candidate

  reign = history.reigns[term]
  prove history.is_lawful(term, reign)
  leaders_are_complete(history, term + 1)
  leader_has_chosen(history, log, committed, term - 1, term)
  prove every at, commit in history.commits {
    if commit.term < term { agree(log, commit.log, commit.size) }
  } by {
    winner_has_commit(history, candidate, term, log, committed, voters, term + 1, at)
  }

  // Each has all that the other knew to be committed, so some server voted for both.
  prove agree(log, reign.start, reign.committed)
  prove every others: Set<Name> {
    if history.elects(others, reign.leader, term, reign.start, term) { reign.leader == candidate }
  } by {
    steady_quorums_overlap(log, committed, voters, reign.start, reign.committed, others)
  }
}
