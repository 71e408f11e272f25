// The loss report is true of the servers themselves, including those that it hasn't heard from.
import ../log { Entry, Name }
import ../loss {
  Finding, inheritance, is_founded, is_left_behind, last_log, rules_out, witnesses_of,
}
import ../plan { Plan, Report }
import ./cluster { log_fits }
import ./fleet { Fleet, is_borne_out, is_on_file, scene_of }
import ./history { terms_never_fall }
import ./rules { agree }
import ./steps { nodes_agree }
import ./theorems { is_tracked }
import ./tracking { confirmed_is_orderly }

// The operator can read this plan's losses: either as it's offered, or in the loss report.
pub spec fn is_shown(state: Fleet, recovery: Frozen<Plan>) -> Bool {
  state.coordinator.stage == :proposed(recovery) or state.coordinator.applied.has(recovery)
}

// A server of the old cluster has committed the entry: either one that's still in it, or a survivor
// before it left, or each founder as it joined. No server forgets a commit, so this covers all of
// the past.
pub spec fn was_committed(state: Fleet, recovery: Frozen<Plan>, at: Int, entry: Entry) -> Bool {
  (state.coordinator.applied.has(recovery)
      and any survivor in recovery.survivors { survivor.disk.has_committed(at, entry) })
    or (any earlier in state.coordinator.applied {
      earlier.id == recovery.replaces() and earlier.history.get(at) == entry
    })
    or any _, server in state.servers {
      server.cluster == recovery.replaces() and server.replica.disk.has_committed(at, entry)
    }
}

spec fn is_true(found: Finding, state: Fleet, recovery: Frozen<Plan>) -> Bool {
  found.fate is :unknown
    or (found.fate is :committed) == was_committed(state, recovery, found.number - 1, found.entry)
}

// Rule 8. "Was committed" and "was never committed" are never wrong, however old the reports.
pub proof fn verdicts_are_true(state: Fleet, recovery: Frozen<Plan>) {
  require is_shown(state, recovery)
  claim if loss.assess(recovery, state.coordinator) returns losses {
    (every found in losses.uncertain { is_true(found, state, recovery) })
      and every found in losses.stranded { is_true(found, state, recovery) }
  }

  if loss.assess(recovery, state.coordinator) returns losses {
    // `assess` claims that each verdict is founded on the witnesses, so both lists go the same way.
    is_final = losses.missing.is_empty() and state.coordinator.has_applied(recovery.id)
    prove every found in losses.uncertain { is_true(found, state, recovery) } by {
      founded_is_true(state, recovery, found, is_final)
    }

    // The same again.
    prove every found in losses.stranded { is_true(found, state, recovery) } by {
      founded_is_true(state, recovery, found, is_final)
    }
  }
}

// Rule 6. All that's on the disk of any server of the old cluster is kept or listed as stranded,
// unless the report names that server as not heard from or written off.
pub proof fn nothing_is_lost_silently(state: Fleet, recovery: Frozen<Plan>, name: Name) {
  require state.coordinator.applied.has(recovery)
  require state.servers.get(name)?.cluster == recovery.replaces()
  claim if loss.assess(recovery, state.coordinator) returns losses {
    losses.missing.has(name)
      or loss.accounts_for(
        state.servers[name].replica.disk.log.entries,
        recovery.history,
        losses.stranded,
      )
  }

  old_server_is_known(state, recovery, name)
}

// No later plan for the same cluster has a report from this server.
pub spec fn is_last_plan_with(state: Fleet, earlier: Plan, name: Name) -> Bool {
  every later in state.drawn {
    if later.replaces() == earlier.replaces() and later.voters().has(name) {
      later.id <= earlier.id
    }
  }
}

// Rule 6. All that's in the last report that a server made for a plan is kept or listed as stranded
// by its cluster's recovery, whatever became of that plan, unless it has handed in a later log.
pub proof fn no_report_is_forgotten(
  state: Fleet,
  recovery: Frozen<Plan>,
  earlier: Frozen<Plan>,
  report: Report,
) {
  require is_shown(state, recovery)
  require state.drawn.has(earlier), earlier.replaces() == recovery.replaces()
  require earlier.survivors.has(report), is_last_plan_with(state, earlier, report.name)
  require state.coordinator.returned.get(report.name)?.cluster != report.cluster
  claim if loss.assess(recovery, state.coordinator) returns losses {
    loss.accounts_for(report.disk.log.entries, recovery.history, losses.stranded)
  }

  // Either the report is for this very plan, or its server was left behind and it's still on file.
  if recovery.voters().has(report.name) {
    prove earlier == recovery
  } else {
    prove every past in state.coordinator.applied {
      if past.replaces() == recovery.replaces() { past == recovery }
    }

    prove is_on_file(report.name, earlier, state.coordinator)
    prove is_left_behind(report.name, recovery, state.coordinator)
    prove not state.coordinator.returned.has(report.name)
    prove state.coordinator.reported.get(report.name)?.report == report
  }
}

// Rule 13. A server can be written off just if some applied plan left it behind, and it has neither
// handed in its log nor been written off already. `assess` claims that its missing servers are
// these and the written-off ones. Which heading a report puts each under is only tested.
pub proof fn just_the_unheard_are_awaited(state: Fleet, name: Name) {
  spec office = state.coordinator
  claim office.awaits(name)
    == ((any past in office.applied { is_left_behind(name, past, office) })
      and not office.returned.has(name)
      and not office.written_off.has(name))

  // Its cluster is the first or was founded by a plan, so the next plan replaced it.
  if office.awaits(name) and office.roster.get(name) is some(home) {
    prove home == 0 or office.has_applied(home)
    next = (office.applied.find_where(past => past.id == home) else -1) + 1
    prove office.applied[next].replaces() == home
    prove is_left_behind(name, office.applied[next], office)
  }
}

spec fn has_heard_everyone(state: Fleet, recovery: Plan) -> Bool {
  every name, _ in state.coordinator.roster {
    if is_left_behind(name, recovery, state.coordinator) { state.coordinator.returned.has(name) }
  }
}

proof fn old_server_is_known(state: Fleet, recovery: Frozen<Plan>, name: Name) {
  require state.coordinator.applied.has(recovery)
  require state.servers.get(name)?.cluster == recovery.replaces()

  spec server = state.servers[name]
  claim recovery.survivors.has(server.report()) or is_left_behind(name, recovery, state.coordinator)
  claim if state.coordinator.returned.get(name) is some(report) { report.value == server.report() }

  // No other plan replaced this cluster, so a server can only have left it under this one.
  prove every past in state.coordinator.applied {
    if past.replaces() == recovery.replaces() { past == recovery }
  }
}

spec fn is_inherited(state: Fleet, report: Report) -> Bool {
  any earlier in state.coordinator.applied { report == inheritance(earlier) }
}

spec fn is_real(state: Fleet, report: Report) -> Bool {
  state.clusters.confirms(report) or is_inherited(state, report)
}

// What the old cluster has committed is in these: the survivors as they left it, the history that
// it started with, and the servers that are still in it.
spec fn is_authority(state: Fleet, recovery: Frozen<Plan>, report: Report) -> Bool {
  report.cluster == recovery.replaces()
    and is_real(state, report)
    and ((state.coordinator.applied.has(recovery) and recovery.survivors.has(report))
      or is_inherited(state, report)
      or (state.servers.get(report.name) is some(server) and server.is_described_by(report)))
}

// But for that history and those survivors, a witness is borne out by a server that's still there.
proof fn witness_stayed(state: Fleet, recovery: Frozen<Plan>, witness: Report) {
  require is_shown(state, recovery), witnesses_of(recovery, state.coordinator).has(witness)
  require not is_inherited(state, witness)
  require not (state.coordinator.applied.has(recovery) and recovery.survivors.has(witness))
  claim is_borne_out(witness, state.servers)
  claim state.servers.get(witness.name)?.cluster == recovery.replaces()

  if not recovery.survivors.has(witness) {
    prove any name in state.coordinator.roster.keys() {
      is_left_behind(name, recovery, state.coordinator)
        and last_log(name, recovery, state.coordinator) == witness
    }

    prove is_left_behind(witness.name, recovery, state.coordinator)
      and last_log(witness.name, recovery, state.coordinator) == witness
  }
}

// A witness may be out of date, but then its server has committed all that it had, and maybe more.
spec fn up_to_date(state: Fleet, recovery: Frozen<Plan>, witness: Report) -> Report {
  opaque

  require is_shown(state, recovery), witnesses_of(recovery, state.coordinator).has(witness)
  claim is_authority(state, recovery, result)
  claim result == witness or state.clusters.confirms(result)
  claim result.disk.committed_entries().starts_with(witness.disk.committed_entries())

  prove witness.cluster == recovery.replaces()

  if is_inherited(state, witness) { return witness }
  if state.coordinator.applied.has(recovery) and recovery.survivors.has(witness) { return witness }
  proof witness_stayed(state, recovery, witness)
  proof is_tracked(state, witness.name)
  state.servers[witness.name].report()
}

// Terms never fall along a log, so more commits can only rule out more.
proof fn stays_ruled_out(state: Fleet, witness: Report, current: Report, at: Int, entry: Entry) {
  require current == witness or state.clusters.confirms(current), rules_out(witness.disk, at, entry)
  require current.disk.committed_entries().starts_with(witness.disk.committed_entries())
  claim rules_out(current.disk, at, entry)

  if current != witness {
    confirmed_is_orderly(
      state.clusters,
      scene_of(state.servers, state.sent, state.coordinator),
      current,
    )
  }
}

// As far as it goes, every log of a cluster is the history that the cluster started with.
proof fn inheritance_lasts(state: Fleet, inherited: Report, report: Report) {
  require is_inherited(state, inherited), state.clusters.confirms(report)
  require report.cluster == inherited.cluster

  spec history = inherited.disk.log.entries
  spec log = report.disk.log.entries
  claim agree(history, log, min(history.size, log.size))
  claim terms_never_fall(history) and terms_never_fall(log)

  prove state.clusters.tracks_plans(state.coordinator.applied)
    and state.clusters.tracks_servers(state.servers)

  home = state.clusters.by_id[report.cluster]
  prove home.is_sound()
  prove terms_never_fall(home.history.base) and log_fits(home.history, home.nodes[report.name])
}

// A cluster's logs agree on what's committed, and their terms never fall.
proof fn ruled_out_is_uncommitted(
  state: Fleet,
  witness: Report,
  other: Report,
  at: Int,
  entry: Entry,
) {
  require is_real(state, witness), is_real(state, other), other.cluster == witness.cluster
  require rules_out(witness.disk, at, entry)
  claim not other.disk.has_committed(at, entry)

  if is_inherited(state, witness) and is_inherited(state, other) {
    // Only one plan founded this cluster.
    prove witness.disk.log.entries == other.disk.log.entries
  } else if is_inherited(state, witness) {
    inheritance_lasts(state, witness, other)
  } else if is_inherited(state, other) {
    inheritance_lasts(state, other, witness)
  } else {
    home = state.clusters.by_id[witness.cluster]
    prove log_fits(home.history, home.nodes[other.name])
    nodes_agree(home, home.nodes[witness.name], home.nodes[other.name])
  }
}

proof fn founded_is_true(state: Fleet, recovery: Frozen<Plan>, found: Finding, is_final: Bool) {
  require is_shown(state, recovery)
  require if is_final {
    state.coordinator.applied.has(recovery) and has_heard_everyone(state, recovery)
  }

  require is_founded(found, witnesses_of(recovery, state.coordinator), is_final)
  claim is_true(found, state, recovery)

  (at, entry) = (found.number - 1, found.entry)
  heard = witnesses_of(recovery, state.coordinator)
  prove every witness in heard {
    if witness.disk.has_committed(at, entry) { was_committed(state, recovery, at, entry) }
  } by {
    prove up_to_date(state, recovery, witness).disk.has_committed(at, entry)
  }

  prove every witness in heard {
    if rules_out(witness.disk, at, entry) { not was_committed(state, recovery, at, entry) }
  } by {
    spec current = up_to_date(state, recovery, witness)
    stays_ruled_out(state, witness, current, at, entry)
    prove every survivor in recovery.survivors {
      if state.coordinator.applied.has(recovery) { not survivor.disk.has_committed(at, entry) }
    } by {
      ruled_out_is_uncommitted(state, current, survivor, at, entry)
    }

    prove every earlier in state.coordinator.applied {
      if earlier.id == recovery.replaces() { earlier.history.get(at) != entry }
    } by {
      ruled_out_is_uncommitted(state, current, inheritance(earlier), at, entry)
    }

    prove every name, server in state.servers {
      if server.cluster == recovery.replaces() { not server.replica.disk.has_committed(at, entry) }
    } by {
      is_tracked(state, name)
      ruled_out_is_uncommitted(state, current, server.report(), at, entry)
    }
  }

  prove every name, server in state.servers {
    if is_final and server.cluster == recovery.replaces() { heard.has(server.report()) }
  } by {
    old_server_is_known(state, recovery, name)
  }
}
