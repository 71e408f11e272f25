// Works out what a recovery costs, from the logs of the survivors and of any servers that came
// back, from what the others reported for earlier plans, and from what the recovery before it kept.
import ./coordinator { Coordinator }
import ./log { Entry, Log, Name }
import ./plan { ClusterId, Plan, Report }
import ./raft { Disk }
import ./wire { coordinator_name }

// What the old cluster made of an entry, as far as its logs show.
pub type Fate = committed | never_committed | unknown

pub data Finding { number: Size, entry: Entry, fate: Fate, holders: List<Name> }

pub data Losses {
  uncertain: List<Finding>,  // kept, though no survivor knew them to be committed
  stranded: List<Finding>,   // in some old log, but not in the new cluster's
  missing: List<Name>,       // old servers whose logs may hold more: unheard, or written off
  // For each of those whose report for an earlier plan is counted, that plan.
  as_of: Map<Name, ClusterId> = Map(),
}

pub fn assess(recovery: Plan, coordinator: Coordinator) -> Losses {
  // Every entry of a survivor, or of an old member that came back, is either kept or listed,
  // and every other old member is named.
  claim every survivor in recovery.survivors {
    accounts_for(survivor.disk.log.entries, recovery.history, result.stranded)
  }

  claim every name, cluster in coordinator.roster {
    if cluster == recovery.replaces() and not recovery.voters().has(name) {
      match coordinator.returned.get(name) {
        some(report) => accounts_for(report.disk.log.entries, recovery.history, result.stranded)
        none => result.missing.has(name)
      }
    }
  }

  // What a named one reported for an earlier plan is kept or listed too, and dated by that plan.
  claim every name: Name {
    if result.missing.has(name)
        and coordinator.reported.get(name) is some(dated)
        and dated.report.cluster == recovery.replaces() {
      accounts_for(dated.report.disk.log.entries, recovery.history, result.stranded)
        and result.as_of.get(name) == dated.as_of
    } else {
      not result.as_of.has(name)
    }
  }

  // Every entry that the recovery before this one kept is kept again or listed, whoever is left.
  claim every earlier in coordinator.applied {
    if earlier.id == recovery.replaces() {
      accounts_for(earlier.history, recovery.history, result.stranded)
    }
  }

  // Nothing that's kept is called stranded.
  claim every found in result.stranded { recovery.history.get(found.number - 1) != found.entry }

  // The uncertain entries are exactly the kept ones past those known to be committed, in order.
  claim result.uncertain.size == recovery.history.size - recovery.known_committed
  claim every i, found in result.uncertain {
    found.number == recovery.known_committed + i + 1
      and found.entry == recovery.history[found.number - 1]
  }

  // Nothing is made up, and every verdict rests on the witnesses' logs.
  spec heard = witnesses_of(recovery, coordinator)
  claim every name in result.missing {
    is_left_behind(name, recovery, coordinator) and not coordinator.returned.has(name)
  }

  claim every found in result.stranded {
    any witness in heard { holds(witness, found) }
  }

  // All that a witness holds is kept or listed, so cargo that's found by name is in the report.
  claim every witness in heard {
    accounts_for(witness.disk.log.entries, recovery.history, result.stranded)
  }

  // That nobody knows of a commit shows nothing while a server can still move on from its report.
  spec is_final = result.missing.is_empty() and coordinator.has_applied(recovery.id)
  claim every found in result.uncertain { is_founded(found, heard, is_final) }
  claim every found in result.stranded { is_founded(found, heard, is_final) }

  witnesses = call_witnesses(recovery, coordinator).map(witness => witness.report())
  missing = find_missing(recovery, coordinator)
  surest = witnesses.max_by(witness => witness.disk.committed) else panic("a plan has a survivor")
  known = copy surest.disk.committed_entries()
  is_applied = coordinator.applied.any(past => past.id == recovery.id)

  // A write-off doesn't complete the evidence, since that server alone may know of a commit.
  evidence = Evidence { witnesses, known, is_complete: is_applied and missing.is_empty() }

  var uncertain = List<Finding>()
  for at in recovery.known_committed..recovery.history.size {
    uncertain.push(evidence.examine(at, recovery.history[at]))
  }

  places = find_stranded(recovery.history, evidence.witnesses)
  var stranded = List<Finding>()
  for done, (at, entry) in places {
    invariant stranded.size == done
    invariant every i in 0..done {
      stranded[i].number == places[i].0 + 1 and stranded[i].entry == places[i].1
    }

    stranded.push(evidence.examine(at, entry))
  }

  // This covers the survivors, the inherited history and the old members alike.
  proof every_log_is_a_witness(recovery, coordinator)
  prove every witness in evidence.witnesses {
    accounts_for(witness.disk.log.entries, recovery.history, stranded)
  }

  // Without this, the claim about earlier reports takes over a minute to prove.
  prove every name in missing {
    if coordinator.reported_in(recovery.replaces(), name) is some(dated) {
      evidence.witnesses.has(dated.report)
        and accounts_for(dated.report.disk.log.entries, recovery.history, stranded)
    }
  }

  as_of = date_reports(missing, recovery.replaces(), coordinator)
  Losses { uncertain, stranded, missing, as_of }
}

// Returns the last plan for this cluster that each of these servers was in, if there was one.
fn date_reports(
  names: [Name],
  cluster: ClusterId,
  coordinator: Coordinator,
) -> Map<Name, ClusterId> {
  claim every name: Name {
    result.get(name)
      == if names.has(name) { coordinator.reported_in(cluster, name)?.as_of } else { none }
  }

  var as_of = Map<Name, ClusterId>()
  for done, name in names {
    invariant every other: Name {
      as_of.get(other)
        == if names[..done].has(other) {
          coordinator.reported_in(cluster, other)?.as_of
        } else {
          none
        }
    }

    if coordinator.reported_in(cluster, name) is some(dated) { as_of[name] = dated.as_of }
  }

  as_of
}

// A server of the old cluster that isn't one of the survivors.
pub spec fn is_left_behind(name: Name, recovery: Plan, coordinator: Coordinator) -> Bool {
  coordinator.roster.get(name) == recovery.replaces() and not recovery.voters().has(name)
}

// The coordinator's own copy of the history that this plan's cluster started with, all committed.
// A server that was added later may have copied only part of it.
pub fn inheritance(earlier: Plan) -> Report {
  claim result.name == coordinator_name and result.cluster == earlier.id
  claim result.disk.log.entries == earlier.history and result.disk.committed == earlier.history.size

  disk = Disk { log: Log.of(earlier.history), committed: earlier.history.size }
  Report { name: coordinator_name, cluster: earlier.id, disk }
}

// The survivors' reports, the history that their cluster started with if a plan founded it, and the
// last logs of those left behind.
pub spec fn witnesses_of(recovery: Plan, coordinator: Coordinator) -> [Report] {
  recovery.survivors
    + coordinator.applied
      .filter(earlier => earlier.id == recovery.replaces())
      .map(earlier => inheritance(earlier))
    + coordinator.roster.keys()
      .filter(name => is_left_behind(name, recovery, coordinator))
      .filter_map(name => last_log(name, recovery, coordinator))
}

// The log that this server handed in, or else its last report for a plan for the same cluster.
pub spec fn last_log(name: Name, recovery: Plan, coordinator: Coordinator) -> Report? {
  match coordinator.returned.get(name) {
    some(report) => report.value
    none => coordinator.reported_in(recovery.replaces(), name)?.report
  }
}

// `assess` makes a claim for each kind of log, and the prover is slow to find them in that list.
proof fn every_log_is_a_witness(recovery: Plan, coordinator: Coordinator) {
  spec heard = witnesses_of(recovery, coordinator)
  claim every survivor in recovery.survivors { heard.has(survivor) }
  claim every earlier in coordinator.applied {
    if earlier.id == recovery.replaces() { heard.has(inheritance(earlier)) }
  }

  claim every name, cluster in coordinator.roster {
    if cluster == recovery.replaces() and not recovery.voters().has(name) {
      match coordinator.returned.get(name) {
        some(report) => heard.has(report.value)
        none => if coordinator.reported_in(cluster, name) is some(dated) { heard.has(dated.report) }
      }
    }
  }
}

spec fn holds(witness: Report, found: Finding) -> Bool {
  witness.disk.log.entries.get(found.number - 1) == found.entry
}

// What a finding's verdict and its list of holders rest on.
pub spec fn is_founded(found: Finding, witnesses: [Report], is_final: Bool) -> Bool {
  at = found.number - 1
  is_vouched_for = any witness in witnesses { witness.disk.has_committed(at, found.entry) }
  is_refuted = any witness in witnesses { rules_out(witness.disk, at, found.entry) }
  (every name in found.holders {
    any witness in witnesses { witness.name == name and holds(witness, found) }
  })
    and (every witness in witnesses {
      if holds(witness, found) { found.holders.has(witness.name) }
    })
    and match found.fate {
      :committed => is_vouched_for
      :never_committed => is_refuted or (is_final and not is_vouched_for)
      :unknown => not is_vouched_for and not is_final
    }
}

// The disk has committed another entry in this one's place, or one of a later term before it.
pub spec fn rules_out(disk: Disk, at: Int, entry: Entry) -> Bool {
  if 0 <= at < disk.committed {
    disk.log.entries[at] != entry
  } else {
    0 < disk.committed <= at and disk.log.entries[disk.committed - 1].term > entry.term
  }
}

// A log that counts as evidence for a recovery. It's borrowed, so that looking up one entry takes
// no longer in a long log.
pub type Witness = server(read Report) | earlier_plan(read Plan)

pub fn Witness.entries(self) -> [Entry] {
  match self {
    :server(report) => report.disk.log.entries
    :earlier_plan(earlier) => earlier.history
  }
}

// This copies the log.
fn Witness.report(self) -> Report {
  match self {
    :server(report) => report
    :earlier_plan(earlier) => inheritance(earlier)
  }
}

spec fn reports_of(witnesses: [Witness]) -> [Report] { witnesses.map(witness => witness.report()) }

// Decides whose logs count, both for the loss report and for a restore by name.
pub fn call_witnesses(recovery: Plan, coordinator: Coordinator) -> List<Witness> {
  claim reports_of(result) == witnesses_of(recovery, coordinator)

  var witnesses = List<Witness>()
  for done, survivor in recovery.survivors {
    invariant reports_of(witnesses) == recovery.survivors[..done]

    witnesses.push(:server(survivor))
  }

  for done, earlier in coordinator.applied {
    invariant reports_of(witnesses)
      == recovery.survivors
        + coordinator.applied[..done]
          .filter(past => past.id == recovery.replaces())
          .map(past => inheritance(past))

    if earlier.id == recovery.replaces() { witnesses.push(:earlier_plan(earlier.value)) }
  }

  spec before = reports_of(witnesses)
  names = left_behind(recovery, coordinator)
  for done, name in names {
    invariant reports_of(witnesses)
      == before + names[..done].filter_map(other => last_log(other, recovery, coordinator))

    if coordinator.returned.get(name) is some(report) {
      witnesses.push(:server(report.value))
    } else if coordinator.reported_in(recovery.replaces(), name) is some(dated) {
      witnesses.push(:server(dated.report))
    }
  }

  // This matches what the loops built with the parts of `witnesses_of`.
  prove names.filter_map(other => last_log(other, recovery, coordinator))
    == coordinator.roster.keys()
      .filter(name => is_left_behind(name, recovery, coordinator))
      .filter_map(other => last_log(other, recovery, coordinator))

  witnesses
}

fn left_behind(recovery: Plan, coordinator: Coordinator) -> List<read Name> {
  claim result
    == coordinator.roster.keys().filter(name => is_left_behind(name, recovery, coordinator))

  var voters = Set<Str>()
  for survivor in recovery.survivors { voters.add(survivor.name) }

  prove every name: Name { voters.has(name) == recovery.voters().has(name) }

  var names = List<read Name>()
  for name, cluster in coordinator.roster {
    invariant names == coordinator.roster.keys()[..coordinator.roster.size - _rest.size()]
      .filter(other => is_left_behind(other, recovery, coordinator))

    if cluster == recovery.replaces() and not voters.has(name) { names.push(name) }
  }

  names
}

// A server is missing until it hands in its log. An earlier report shows what it had then, and not
// that it has nothing more.
fn find_missing(recovery: Plan, coordinator: Coordinator) -> List<Name> {
  claim every name: Name {
    result.has(name)
      == (is_left_behind(name, recovery, coordinator) and not coordinator.returned.has(name))
  }

  var missing = List<Name>()
  for name in left_behind(recovery, coordinator) {
    if not coordinator.returned.has(name) { missing.push(name) }
  }

  missing
}

pub spec fn accounts_for(entries: [Entry], history: [Entry], stranded: [Finding]) -> Bool {
  every at, entry in entries {
    history.get(at) == entry
      or any found in stranded { found.number == at + 1 and found.entry == entry }
  }
}

// Returns each entry that a witness holds and the history doesn't, with its position, in order.
fn find_stranded(history: [Entry], witnesses: [Report]) -> List<(Size, Entry)> {
  claim every witness in witnesses {
    every at, entry in witness.disk.log.entries {
      history.get(at) == entry or result.has((at, entry))
    }
  }

  claim every pair in result { history.get(pair.0) != pair.1 }
  claim every pair in result {
    any witness in witnesses { witness.disk.log.entries.get(pair.0) == pair.1 }
  }

  var found = Set<(Size, Entry)>()
  for done, witness in witnesses {
    invariant every pair in found { history.get(pair.0) != pair.1 }
    invariant every pair in found {
      any holder in witnesses { holder.disk.log.entries.get(pair.0) == pair.1 }
    }

    invariant every earlier in witnesses[..done] {
      every at, entry in earlier.disk.log.entries {
        history.get(at) == entry or found.has((at, entry))
      }
    }

    add_stranded(history, witness.disk.log.entries, edit found)
  }

  found.keys().sorted_by(((at, entry)) => (at, entry.term))
}

fn add_stranded(history: [Entry], entries: [Entry], edit found: Set<(Size, Entry)>) {
  claim every at, entry in entries { history.get(at) == entry or found.has((at, entry)) }
  claim every pair in old found { found.has(pair) }
  claim every pair in found {
    (old found).has(pair) or (history.get(pair.0) != pair.1 and entries.get(pair.0) == pair.1)
  }

  for at, entry in entries {
    if history.get(at) != entry { found.add((at, entry)) }
  }
}

data Evidence {
  witnesses: List<Report>,
  known: List<Entry>,  // the most that any witness knows to be committed
  is_complete: Bool,   // whether every old server has stopped, just as it's witnessed here
}

fn Evidence.examine(self, at: Size, entry: Entry) -> Finding {
  proved require any surest in @witnesses { surest.disk.committed_entries() == @known }
  proved require every witness in @witnesses { witness.disk.committed <= @known.size }
  claim result.number == at + 1 and result.entry == entry
  claim is_founded(result, @witnesses, @is_complete)

  var holders = List<Name>()
  for witness in @witnesses {
    if witness.disk.log.entries.get(at) == entry { holders.push(witness.name) }
  }

  Finding { number: at + 1, entry, fate: @fate(at, entry), holders }
}

fn Evidence.fate(self, at: Size, entry: Entry) -> Fate {
  if @known.get(at) == entry { return :committed }

  // Terms never fall along a log, so an older term's entry can't follow the committed ones.
  is_ruled_out = at < @known.size or (@known.last() is some(last) and entry.term < last.term)

  // A leader saves each commit, so if none of the servers knows of one, there wasn't one.
  if is_ruled_out or @is_complete { :never_committed } else { :unknown }
}
