// What the operator reads: a plan before approving it, and afterward the loss report and what has
// been restored.
import ./coordinator { Coordinator }
import ./log { Membership, Name }
import ./loss { Fate, Finding }
import ./plan { ClusterId, Plan }
import ./raft { Replica }
import ./stranded { Item, Status }
import ./wording

pub fn describe(proposed: Plan, coordinator: Coordinator) -> Text {
  var rows: List<List<Text>> = [["survivor"] + wording.disk_headings]
  for survivor in proposed.survivors {
    rows.push([survivor.name] + wording.disk_cells(survivor.disk))
  }

  var text =
    "Plan {proposed.id}: replace cluster {proposed.replaces()} with cluster {proposed.id}, "
  text.add("whose voters are {wording.names(proposed.voters())}.\n")
  text.add(wording.columns(rows, indent: "  "))
  for survivor in proposed.survivors {
    if proposed.finds_half_finished(survivor.disk.log) {
      change = voter_change(survivor.disk.log.membership())
      text.add(
        "{survivor.name} has a half-finished membership change, which the plan drops: {change}.\n"
      )
    }
  }

  for name in proposed.removed_survivors() {
    text.add("{name} had been removed, and the plan makes it a voter again.\n")
  }

  text.add("The best history is {proposed.source}'s log.\n")
  text.add(losses(proposed, coordinator))
  if not proposed.has_current_voter() {
    text.add("Warning: no survivor is known to be a current voter, ")
    text.add("so cluster {proposed.replaces()} may still be working.\n")
  }

  text + "To go ahead: approve {proposed.id}\n"
}

fn voter_change(members: Membership) -> Text {
  match members {
    :joint(from, to) => "from {wording.names(from)} to {wording.names(to)}"
    :stable(voters) => "to {wording.names(voters)}"
  }
}

// Covers every recovery so far, oldest first.
pub fn loss_report(coordinator: Coordinator) -> Text {
  if coordinator.applied.is_empty() { return "No plan has been applied.\n" }
  var text = ""
  for applied in coordinator.applied {
    text.add("Loss report: cluster {applied.id} replaced cluster {applied.replaces()}.\n")
    text.add(losses(applied, coordinator))
  }

  text
}

fn losses(recovery: Plan, coordinator: Coordinator) -> Text {
  found = loss.assess(recovery, coordinator)
  known = recovery.known_committed
  known_range: Text = if known == 0 { "none" } else { wording.entry_range(1, known) }
  var text = "Known committed, and kept: {known_range}.\n"
  text.add(findings("Uncertain, and kept", found.uncertain, found.as_of))
  text.add(findings("Stranded, and not kept", found.stranded, found.as_of))
  cluster = recovery.replaces()
  if found.missing.is_empty() {
    return text
      + "Every server of cluster {cluster} has reported, so no other entry that it committed is lost.\n"
  }

  unheard = found.missing.filter(name => coordinator.is_unheard(name))
  written_off = found.missing.filter(name => not coordinator.is_unheard(name))
  if not unheard.is_empty() { text.add("Not heard from: {wording.names(unheard)}.\n") }
  if not written_off.is_empty() { text.add("Written off: {wording.names(written_off)}.\n") }
  text.add("May have been lost: anything from entry {known + 1} on that only they hold.\n")
  if unheard.is_empty() {
    text.add("No server of cluster {cluster} is still awaited.\n")
  }

  text
}

fn findings(heading: Str, list: [Finding], as_of: Map<Name, ClusterId>) -> Text {
  if list.is_empty() { return "{heading}: none.\n" }
  rows = list.map(found => finding_cells(found, as_of))
  "{heading}:\n" + wording.columns(rows, indent: "  ")
}

fn finding_cells(found: Finding, as_of: Map<Name, ClusterId>) -> List<Text> {
  var holders = "on"
  for name in found.holders {
    holders.add(" {name}")
    if as_of.get(name) is some(id) { holders.add(" (as of plan {id})") }
  }

  wording.entry_cells(found.number, found.entry) + [verdict(found.fate), holders]
}

fn verdict(fate: Fate) -> Text {
  match fate {
    :committed => "was committed"
    :never_committed => "was never committed"
    :unknown => "may have been committed"
  }
}

pub fn stranded_listing(items: [Item], leader: Replica) -> Text {
  rows = items.map(item => item_cells(item, stranded.status(leader, item.cargo.origin)))
  wording.columns(rows) + totals(items, leader)
}

fn item_cells(item: Item, status: Status) -> List<Text> {
  origin = item.cargo.origin
  [
    "cluster {origin.cluster}",
    "entry {origin.number}",
    "term {origin.term}",
    item.cargo.text,
    verdict(item.fate),
    match status {
      :restored(number) => "restored as entry {number}"
      :waiting(number) => "waiting as entry {number}"
      :not_restored => "not restored"
    },
  ]
}

pub fn totals(items: [Item], leader: Replica) -> Text {
  statuses = items.map(item => stranded.status(leader, item.cargo.origin))
  restored = statuses.count(status => status is :restored(_))
  waiting = statuses.count(status => status is :waiting(_))
  "Restored: {restored}. Waiting: {waiting}. Not restored: {items.size - restored - waiting}.\n"
}
