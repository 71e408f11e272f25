// Puts the simulation's values into words.
import unicode
import ./coordinator { Notice }
import ./log { Entry, Membership, Name, Place, Record }
import ./plan { NoPlan }
import ./raft { Disk, Role }
import ./server { Server }
import ./wire { coordinator_name }
import ./world { Event, World }

const max_column_chars = 100

pub fn names(list: [Name]) -> Text { list.join(" ") }

// A row with a very long cell is printed whole but out of line, so that it pads no other.
// `indent` sets a table in from a heading of the same answer.
pub fn columns(rows: [List<Text>], indent: Str = "") -> Text {
  lined_up = unicode.format_table(rows.filter(fits_columns), [])
  lines = lined_up.lines()
  var text = "", next = 0
  for at, row in rows {
    if fits_columns(row) {
      text.add("{indent}{lines[next]}\n")
      next += 1
    } else {
      text.add(indent + unicode.format_table(rows[at..at + 1], []))
    }
  }

  text
}

// The last cell may be any length, since that column isn't padded.
fn fits_columns(row: List<Text>) -> Bool {
  row[..row.size - 1].all(cell => cell.char_count() <= max_column_chars)
}

pub fn entry_range(first: Int, last: Int) -> Text {
  if first == last { "entry {first}" } else { "entries {first} to {last}" }
}

pub fn membership(members: Membership) -> Text {
  match members {
    :stable(voters) => names(voters)
    :joint(from, to) => "{names(from)} -> {names(to)}"
  }
}

pub fn place(at: Place) -> Text { "cluster {at.cluster} entry {at.number} term {at.term}" }

pub fn record(content: Record) -> Text {
  match content {
    :cargo(text) => text
    :copy_of(cargo) => "{cargo.text} (from {place(cargo.origin)})"
    :members(members) => "(voters: {membership(members)})"
    :elected(leader) => "({leader} was elected)"
  }
}

pub fn entry_cells(number: Int, entry: Entry) -> List<Text> {
  ["entry {number}", "term {entry.term}", record(entry.record)]
}

pub fn log_listing(disk: Disk) -> Text {
  var rows = List<List<Text>>()
  for at, entry in disk.log.entries {
    rows.push(
      entry_cells(at + 1, entry) + [if at < disk.committed { "committed" } else { "uncertain" }]
    )
  }

  if rows.is_empty() { "The log is empty.\n" } else { columns(rows) }
}

pub const disk_headings: List<Text> = ["term", "entries", "committed", "voters"]

pub fn disk_cells(disk: Disk) -> List<Text> {
  ["{disk.term}", "{disk.log.size()}", "{disk.committed}", membership(disk.log.membership())]
}

fn role(current: Role) -> Text {
  match current {
    :follower(_) => "follower"
    :polling(_) | :candidate(_) => "seeking votes"
    :leader(_) => "leader"
  }
}

fn state(node: Server) -> Text {
  match node.standing {
    :active => role(node.replica.role)
    :held(held) => "held for plan {held.id}"
    :shut_out(_) => "shut out"
  }
}

pub fn status(scene: World) -> Text {
  var rows: List<List<Text>> = [["server", "state", "cluster"] + disk_headings]
  for name, node in scene.servers {
    shown_state = if scene.down.has(name) { "down" } else { state(node) }
    rows.push([name, shown_state, "{node.cluster}"] + disk_cells(node.replica.disk))
  }

  columns(rows) + recovery(scene)
}

// Says what a recovery is waiting for, if anything.
pub fn recovery(scene: World) -> Text {
  if scene.down.has(coordinator_name) { return "The coordinator is down.\n" }
  match scene.coordinator.stage {
    :idle => ""
    :surveying(_, _) => "A survey is under way.\n"
    :proposed(proposed) => "Plan {proposed.id} is waiting for approval.\n"
    :approved(approved, holding) => {
      silent = approved.voters().filter(name => not holding.has(name))
      "Plan {approved.id} is approved, and is waiting for {names(silent)}.\n"
    }
  }
}

pub fn event(happened: Event) -> Text {
  match happened {
    :elected(leader, cluster, term) => "{leader} leads cluster {cluster} in term {term}"
    :committed(leader, cluster, first, last) =>
      "{leader} commits {entry_range(first, last)} in cluster {cluster}"
    :held(name, id) => "{name} holds still for plan {id}"
    :released(name) => "{name} is released"
    :joined(name, cluster) => "{name} joins cluster {cluster}"
    :shut_out(name) => "{name} is shut out"
    :notice(told) => notice(told)
  }
}

fn notice(told: Notice) -> Text {
  match told {
    :drawn(id) => "plan {id} is drawn up"
    :no_plan(reason) => "there's no plan: {no_plan(reason)}"
    :applied(id) => "plan {id} is applied"
    :refused(id, name) => "plan {id} is refused: {name} has changed since it was drawn up"
    :canceled(id) => "plan {id} is canceled"
    :handed_in(name) => "{name} hands in its log"
  }
}

fn no_plan(reason: NoPlan) -> Text {
  match reason {
    :no_survivors => "no server of the current cluster answered"
    :can_elect(name) => "the cluster isn't broken, since the survivors can elect {name}"
    :contradiction(a, b) => "{a} and {b} disagree about a committed entry"
  }
}
