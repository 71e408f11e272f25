// Checks what the operator reads against what the auditor has seen.
import ../briefing
import ../log { Place }
import ../loss
import ../plan { Plan }
import ../raft { Disk }
import ../stranded
import ./auditor { Audit }
import ./models { Change, leaves_all_voters_behind, retired_by, sightings, voter_changes }

// Plans

// Expects that all that the operator reads before approving is true.
pub fn expect_honest_plan(audit: Audit, proposed: Plan) {
  expect_true_verdicts(audit, proposed)
  expect_every_log_counts(audit, proposed)
  expect_true_remarks(audit, proposed)
  expect_due_warning(audit, proposed)
}

// Expects that what a printed plan says of its survivors, below their table, is all that it knows.
fn expect_true_remarks(audit: Audit, proposed: Plan) {
  known = proposed.history[..proposed.known_committed]
  var remarks = List<Text>()
  for survivor in proposed.survivors {
    latest = voter_changes(survivor.disk.log.entries).last() else continue
    if not voter_changes(known).has(Change { ..latest, is_over: true }) {
      remarks.push("{survivor.name} has a half-finished membership change")
    }
  }

  for name in proposed.voters() {
    if retired_by(known).has(name) { remarks.push("{name} had been removed") }
  }

  text = briefing.describe(proposed, audit.world.coordinator)
  lines = text.cut_text("The best history").0.lines()
  expect lines[proposed.survivors.size + 2..].map(line => copy line.cut(',').0) == remarks
}

// Expects that just such a plan has a warning, as the last thing before the offer to approve it.
fn expect_due_warning(audit: Audit, proposed: Plan) {
  cluster = audit.current_cluster()
  warning = briefing.describe(proposed, audit.world.coordinator).cut_text("\nWarning: ").1
  if leaves_all_voters_behind(proposed) {
    expect warning
      == "no survivor is known to be a current voter, so cluster {cluster} may still be working.\n"
        + "To go ahead: approve {proposed.id}\n"
  } else {
    expect warning is none
  }
}

// The losses, which a plan and its report both show

fn expect_true_verdicts(audit: Audit, recovery: Plan) {
  losses = loss.assess(recovery, audit.world.coordinator)
  ledger = audit.books_of(recovery.replaces()).ledger
  expect recovery.history[..recovery.known_committed] == ledger[..recovery.known_committed]
  is_final = losses.missing.is_empty() and audit.books.has(recovery.id)
  for found in losses.uncertain + losses.stranded {
    was_committed = ledger.get(found.number - 1) == found.entry
    if found.fate is not :unknown or is_final { expect was_committed == (found.fate is :committed) }
  }
}

// Expects that the losses take in the last log that each server of the old cluster has given,
// whether it was handed in or was for a plan, and whatever became of that plan.
fn expect_every_log_counts(audit: Audit, recovery: Plan) {
  losses = loss.assess(recovery, audit.world.coordinator)
  books = audit.books_of(recovery.replaces())
  handed_in = audit.world.coordinator.returned.map((_, told) => told.value)
  given = books.plans.flat_map(past => past.survivors)
    + handed_in.filter(told => told.cluster == recovery.replaces())

  for name in books.members {
    disk = given.last_where(told => told.name == name)?.disk else Disk {}
    for at, entry in disk.log.entries {
      expect recovery.history.get(at) == entry
        or losses.stranded.any(found => (found.number, found.entry) == (at + 1, entry))
    }

    for found in losses.uncertain + losses.stranded {
      is_holder = disk.log.entries.get(found.number - 1) == found.entry
      expect found.holders.count(holder => holder == name) == if is_holder { 1 } else { 0 }
      if found.number <= disk.committed {
        expect found.fate == if is_holder { :committed } else { :never_committed }
      }
    }

    is_heard = recovery.voters().has(name) or handed_in.any(told => told.name == name)
    expect losses.missing.has(name) != is_heard
    last_plan = books.plans.last_where(past => past.voters().has(name))?.id
    expect losses.as_of.get(name) == if is_heard { none } else { last_plan }
  }
}

// Loss reports

// Expects that every loss report is true, and that it leaves out no committed entry unless it names
// a server that holds it.
pub fn expect_honest_reports(edit audit: Audit) {
  for applied in audit.world.coordinator.applied {
    losses = loss.assess(applied, audit.world.coordinator)
    ledger = audit.books_of(applied.replaces()).ledger
    for at, entry in ledger {
      is_listed = losses.stranded.any(found => (found.number, found.entry) == (at + 1, entry))
      is_missing = losses.missing.any(
        name => audit.world.server(name).replica.disk.log.entries.get(at) == entry
      )
      if applied.history.get(at) == entry {
        expect not is_listed
      } else {
        expect is_listed or is_missing
      }
    }

    audit.stranded_fates.extend(losses.stranded.map(found => found.fate))
    for found in losses.stranded {
      if found.holders.all(name => losses.as_of.has(name)) { audit.dated_fates.add(found.fate) }
    }

    expect_true_verdicts(audit, applied)
    expect_every_log_counts(audit, applied)
  }

  expect_no_silent_loss(audit)
  expect_true_endings(audit)
}

// Expects that all that was ever reported is still kept, or else is listed in some loss report.
fn expect_no_silent_loss(audit: Audit) {
  office = audit.world.coordinator
  latest = office.applied.last() else return
  listed = office.applied.flat_map(past => loss.assess(past, office).stranded)
  reports =
    office.applied.flat_map(past => past.survivors) + office.returned.map((_, told) => told.value)
  for report in reports {
    for at, entry in report.disk.log.entries {
      expect latest.history.get(at) == entry
        or listed.any(found => (found.number, found.entry) == (at + 1, entry))
    }
  }
}

// Expects that each line that calls a search over is true when it's read alone, and that every
// search that's over has one.
fn expect_true_endings(audit: Audit) {
  office = audit.world.coordinator
  var endings = List<Text>()
  for cluster in audit.books.keys()[..audit.books.size - 1] {
    silent = audit.world.servers.keys()
      .filter(name => audit.home_of(name) == cluster and not office.returned.has(name))
    if silent.is_empty() {
      endings.push(
        "Every server of cluster {cluster} has reported, so no other entry that it committed is lost."
      )
    } else if silent.all(name => office.written_off.has(name)) {
      endings.push("No server of cluster {cluster} is still awaited.")
    }
  }

  lines = briefing.loss_report(office).lines().map(line => copy line)
  expect lines.filter(line => line.contains("has reported") or line.contains("awaited")) == endings
}

// Stranded cargo

// Expects that just the loss reports' cargo is listed, and that nothing else can be named.
pub fn expect_reported_cargo(edit audit: Audit) {
  office = audit.world.coordinator
  seen = sightings(audit.world.coordinator)
  items = stranded.list(office)
  origins = Set.of(seen.map(line => line.cargo.origin)).keys()
  expect items.map(item => item.cargo.origin)
    == origins.sorted_by(origin => (origin.cluster, origin.number, origin.term))

  strongest_first: List<loss.Fate> = [:committed, :unknown, :never_committed]
  for item in items {
    lines = seen.filter(line => line.cargo.origin == item.cargo.origin)
    expect item.fate == strongest_first.first_where(fate => lines.any(line => line.fate == fate))
    expect audit.finder.find(item.cargo.origin, office) == item.cargo
    for line in lines {
      expect line.cargo == item.cargo and audit.finder.find(line.place, office) == item.cargo
    }
  }

  for _, server in audit.world.servers {
    for at, entry in server.replica.disk.log.entries {
      for cluster in audit.books.keys() {
        place = Place { cluster, number: at + 1, term: entry.term }
        expect (audit.finder.find(place, office) is not none)
          == seen.any(line => line.place == place or line.cargo.origin == place)
      }
    }
  }
}

// Expects that what the finder remembers from earlier names is just what it would work out now.
pub fn expect_fresh_finder(edit audit: Audit) {
  nowhere = Place { cluster: 0, number: 0, term: 0 }
  var fresh = stranded.Finder()
  expect fresh.find(nowhere, audit.world.coordinator) is none
  expect audit.finder.find(nowhere, audit.world.coordinator) is none
  expect audit.finder == fresh
}

// Each write has a text of its own, so this would see a shipment that's entered twice even if its
// origins were muddled.
pub fn expect_each_shipment_once(audit: Audit) {
  for _, server in audit.world.servers {
    var texts = List<Text>()
    for entry in server.replica.disk.log.entries {
      if entry.record is :cargo(text) { texts.push(text) }
      if entry.record is :copy_of(cargo) { texts.push(cargo.text) }
    }

    expect Set.of(texts).size == texts.size
  }
}
