// Draws up a new cluster from what the survivors of a broken one report.
import ./log { Entry, Log, Name, ever_mentions, is_last_joint, last_membership, membership_at }
import ./raft { Disk }

// The first cluster is number 0. A plan has the number of the cluster that it would found, and a
// later plan has a greater one.
pub type ClusterId = Int where it >= 0

// All that a server has saved about its cluster.
pub data Report { name: Name, cluster: ClusterId, disk: Disk }

pub type Plan {
  pub readonly id: ClusterId,
  pub readonly survivors: List<Report>,
  pub readonly source: Name,  // whose log the history is
  pub readonly history: List<Entry>,
  // This many entries of the history are known to be committed, and the rest are uncertain.
  pub readonly known_committed: Size,
}
  // Every entry that a survivor knows to be committed is kept, in its place.
  claim @known_committed <= @history.size
  claim every survivor in @survivors {
    @history[..@known_committed].starts_with(survivor.disk.committed_entries())
  }
  // Nothing is called committed on a guess.
  claim any survivor in @survivors { survivor.disk.committed == @known_committed }
  // Nothing is made up: the history is one survivor's log.
  claim any survivor in @survivors { survivor.disk.log.entries == @history }
  // Its survivors are all of one cluster, which is older than the one that it founds.
  claim every survivor in @survivors { survivor.cluster == @survivors[0].cluster < @id }

pub type NoPlan =
  | no_survivors
  | can_elect(Name)            // The cluster isn't broken, so there's no reason to risk a loss.
  | contradiction(Name, Name)  // Only a damaged disk can cause this.

// Takes one report from each survivor of one cluster.
pub fn draw(id: ClusterId, reports: [Report]) -> Plan {
  proved require every report in reports { report.cluster == reports[0].cluster < id }
  claim if succeeds { result.id == id and result.survivors == reports }

  // It's refused only for the reason that it gives, and never granted if the survivors can elect.
  claim (fails :no_survivors) == reports.is_empty()
  claim if fails :contradiction(_, _) {
    any a in reports {
      any b in reports { not are_consistent(a.disk, b.disk) }
    }
  }

  claim if fails :can_elect(name) {
    any report in reports { report.name == name and could_be_elected(report, reports) }
  }

  claim if succeeds {
    every report in reports { not could_be_elected(report, reports) }
  }

  // The history is a survivor's log, and the most up to date of those that keep what's committed.
  claim if succeeds {
    any source in reports {
      source.name == result.source
        and source.disk.log.entries == result.history
        and every rival in reports {
          if rival.disk.log.entries.starts_with(result.history[..result.known_committed]) {
            rival.disk.log.tip() <= source.disk.log.tip()
          }
        }
    }
  }

  surest = reports.max_by(report => report.disk.committed) else fail NoPlan.no_survivors
  known = surest.disk.committed_entries()
  for report in reports {
    if not known.starts_with(report.disk.committed_entries()) {
      fail NoPlan.contradiction(surest.name, report.name)
    }
  }

  for report in reports {
    if could_be_elected(report, reports) { fail NoPlan.can_elect(report.name) }
  }

  // Raft's own choice, the most up-to-date log, isn't enough. A survivor that was still catching
  // up may know that an old term's entry is committed, while another holds a later term's rival.
  var best = copy surest
  for done, report in reports {
    invariant reports.has(best) and best.disk.log.entries.starts_with(known)
    invariant every rival in reports[..done] {
      if rival.disk.log.entries.starts_with(known) { rival.disk.log.tip() <= best.disk.log.tip() }
    }

    if report.disk.log.tip() > best.disk.log.tip() and report.disk.log.entries.starts_with(known) {
      best = report
    }
  }

  Plan {
    id,
    survivors: copy reports,
    source: best.name,
    history: best.disk.log.entries,
    known_committed: surest.disk.committed,
  }
}

// Two disks don't disagree about any entry that both know to be committed.
pub spec fn are_consistent(a: Disk, b: Disk) -> Bool {
  a.committed_entries().starts_with(b.committed_entries())
    or b.committed_entries().starts_with(a.committed_entries())
}

fn could_be_elected(candidate: Report, reports: [Report]) -> Bool {
  disk = candidate.disk
  var willing = Set<Name>()
  for voter in reports {
    if voter.disk.log.tip() <= disk.log.tip() { willing.add(voter.name) }
  }

  disk.may_stand(candidate.name) and disk.log.membership().is_quorum(willing)
}

pub fn Plan.replaces(self) -> ClusterId { @survivors[0].cluster }

pub fn Plan.voters(self) -> List<Name> {
  claim every name: Name {
    result.has(name) == any survivor in @survivors { survivor.name == name }
  }

  @survivors.map(survivor => survivor.name)
}

fn Plan.known_entries(self) -> [Entry] { @history[..@known_committed] }

// The survivors that its known committed entries once named as voters, and no longer do.
pub fn Plan.removed_survivors(self) -> List<Name> {
  claim every name: Name {
    result.has(name)
      == (@voters().has(name)
        and not membership_at(@known_entries(), @known_committed).mentions(name)
        and ever_mentions(@known_entries(), name))
  }

  var ever = Set<Name>()
  for done, entry in @known_entries() {
    invariant every name: Name {
      ever.has(name) == ever_mentions(@known_entries()[..done], name)
    }

    if entry.record is :members(past) { ever.extend(past.names()) }
  }

  current = last_membership(@known_entries()).names()
  @voters().filter(name => ever.has(name) and not current.has(name))
}

// Whether this log's last change of voters is still open, as far as the known committed entries
// show. The log alone can't tell, since a leader stops writing to a server that it removes.
pub fn Plan.finds_half_finished(self, log: Log) -> Bool {
  // It's open unless they see it through, from the log's last membership entry or from the joint
  // entry that began it. That one counts because another leader or a recovery may have ended it.
  // A log with no joint entry got its voters in one step, as when a cluster is founded, so it's
  // open until that entry is known to be committed.
  claim result
    == (log.membership_number > 0 and not any number in 1..=log.size() {
      (number == log.membership_number or is_last_joint(log.entries, number))
        and @sees_through(log, number)
    })

  log.membership_number > 0
    and not @knows_end_of(log, log.membership_number)
    and not (log.last_joint_number() is some(start) and @knows_end_of(log, start))
}

// The known committed entries have this entry of the log, and that or a later one ends a change.
spec fn Plan.sees_through(self, log: Log, number: Int) -> Bool {
  number > 0
    and @known_entries().get(number - 1) == log.entries.get(number - 1)
    and any end in number - 1..@known_committed { @history[end].record is :members(:stable(_)) }
}

fn Plan.knows_end_of(self, log: Log, number: Size) -> Bool {
  require 0 < number <= log.size()
  claim result == @sees_through(log, number)

  known = @known_entries()
  known.get(number - 1) == log.entries[number - 1]
    and known[number - 1..].any(entry => entry.record is :members(:stable(_)))
}

// Whether a survivor is among the voters that the history ends with, or is moving to.
pub fn Plan.has_current_voter(self) -> Bool {
  claim result == any survivor in @survivors {
    membership_at(@history, @history.size).target().has(survivor.name)
  }

  match last_membership(@history) {
    :stable(voters) | :joint(_, voters) => @survivors.any(survivor => voters.has(survivor.name))
  }
}

// The history, and then an entry of the next term whose voters are just the survivors.
pub spec fn Plan.is_founding_log(self, log: [Entry]) -> Bool {
  log.size == @history.size + 1
    and @history.is_prefix_of(log)
    and log[@history.size].record is :members(:stable(voters))
    and voters == @survivors.map(survivor => survivor.name)
    and (every survivor in @survivors { survivor.disk.term < log[@history.size].term })
    and any survivor in @survivors { survivor.disk.term + 1 == log[@history.size].term }
}

pub spec fn Plan.is_founding_disk(self, disk: Disk) -> Bool {
  @is_founding_log(disk.log.entries)
    and disk.committed == disk.log.entries.size
    and disk.term == disk.log.entries[@history.size].term
    and disk.voted_for is none
}

// What every survivor starts the new cluster with. Its last entry names the new voters, and so
// overrides any half-finished change. All the voters start with all of it, so it's all committed.
pub fn Plan.founding_disk(self) -> Disk {
  claim result.committed_entries().starts_with(@history)
  claim @is_founding_disk(result)

  latest = @survivors.max_by(survivor => survivor.disk.term) else panic("a plan has a survivor")
  term = latest.disk.term + 1
  entries = @history + [Entry { term, record: :members(:stable(@voters())) }]
  Disk { term, committed: entries.size, log: Log.of(entries) }
}
