// Works out what a recovery costs, from the logs of the survivors and of any servers that came
// back.
import ./coordinator { Coordinator }
import ./log { Entry, Name }
import ./plan { Plan, Report }

// What the old cluster made of an entry, as far as its logs show.
pub type Fate = committed | never_committed | unknown

pub data Finding { number: Size, entry: Entry, fate: Fate, holders: List<Name> }

pub data Losses {
  uncertain: List<Finding>,  // kept, though no survivor knew them to be committed
  stranded: List<Finding>,   // in some old log, but not in the new cluster's
  unheard: List<Name>,       // old servers, whose logs may hold more
}

pub fn assess(recovery: Plan, coordinator: Coordinator) -> Losses {
  var witnesses = copy recovery.survivors, unheard = List<Name>()
  voters = Set.of(recovery.voters())
  for name, cluster in coordinator.roster {
    if cluster != recovery.replaces() or voters.has(name) { continue }
    if coordinator.returned.get(name) is some(report) {
      witnesses.push(report.value)
    } else {
      unheard.push(name)
    }
  }

  surest = witnesses.max_by(witness => witness.disk.committed) else panic("a plan has a survivor")
  known = copy surest.disk.committed_entries()
  evidence = Evidence { witnesses, known, is_complete: unheard.is_empty() }

  var uncertain = List<Finding>()
  for at in recovery.known_committed..recovery.history.size {
    uncertain.push(evidence.examine(at, recovery.history[at]))
  }

  stranded = find_stranded(recovery.history, evidence.witnesses)
    .map(((at, entry)) => evidence.examine(at, entry))
  Losses { uncertain, stranded, unheard }
}

// Returns each entry that a witness holds and the history doesn't, with its position, in order.
fn find_stranded(history: [Entry], witnesses: [Report]) -> List<(Size, Entry)> {
  var found = Set<(Size, Entry)>()
  for witness in witnesses {
    for at, entry in witness.disk.log.entries {
      if history.get(at) != entry { found.add((at, entry)) }
    }
  }

  found.keys().sorted_by(((at, entry)) => (at, entry.term))
}

data Evidence {
  witnesses: List<Report>,
  known: List<Entry>,  // the most that any witness knows to be committed
  is_complete: Bool,   // whether every server of the old cluster is a witness
}

fn Evidence.examine(self, at: Size, entry: Entry) -> Finding {
  var holders = List<Name>()
  for witness in @witnesses {
    if witness.disk.log.entries.get(at) == entry { holders.push(witness.name) }
  }

  Finding { number: at + 1, entry, fate: @fate(at, entry), holders }
}

fn Evidence.fate(self, at: Size, entry: Entry) -> Fate {
  if @known.get(at) == entry { return :committed }

  // Terms never fall along a log, so an older term's entry can't follow the committed ones.
  is_ruled_out = at < @known.size or (@known.last() is some(last) and entry.term < last.term)

  // A leader saves each commit, so if none of the servers knows of one, there wasn't one.
  if is_ruled_out or @is_complete { :never_committed } else { :unknown }
}
