// Puts the simulation's values into words.
import unicode
import ./log { Entry, Membership, Name, Record }
import ./raft { Disk, Role }
import ./world { Event, NoLeader, World }

pub fn names(list: [Name]) -> Text { list.join(" ") }

// A table whose lines are indented.
pub fn columns(rows: [List<Text>]) -> Text {
  unicode.format_table(rows, []).lines().map(line => "  {line}\n").join("")
}

pub fn entry_range(first: Int, last: Int) -> Text {
  if first == last { "entry {first}" } else { "entries {first} to {last}" }
}

pub fn membership(members: Membership) -> Text {
  match members {
    :stable(voters) => names(voters)
    :joint(from, to) => "{names(from)} -> {names(to)}"
  }
}

pub fn record(content: Record) -> Text {
  match content {
    :cargo(text) => text
    :members(members) => "(voters: {membership(members)})"
    :elected(leader) => "({leader} was elected)"
  }
}

pub fn entry_cells(number: Int, entry: Entry) -> List<Text> {
  ["entry {number}", "term {entry.term}", record(entry.record)]
}

pub fn log_listing(disk: Disk) -> Text {
  var rows = List<List<Text>>()
  for at, entry in disk.log.entries {
    rows.push(
      entry_cells(at + 1, entry) + [if at < disk.committed { "committed" } else { "uncertain" }]
    )
  }

  if rows.is_empty() { "  The log is empty.\n" } else { columns(rows) }
}

pub const disk_headings: List<Text> = ["term", "entries", "committed", "voters"]

pub fn disk_cells(disk: Disk) -> List<Text> {
  ["{disk.term}", "{disk.log.size()}", "{disk.committed}", membership(disk.log.membership())]
}

fn role(current: Role) -> Text {
  match current {
    :follower(_) => "follower"
    :polling(_) | :candidate(_) => "seeking votes"
    :leader(_) => "leader"
  }
}

pub fn status(scene: World) -> Text {
  var rows: List<List<Text>> = [["server", "state"] + disk_headings]
  for name, server in scene.servers {
    state = if scene.down.has(name) { "down" } else { role(server.replica.role) }
    rows.push([name, state] + disk_cells(server.replica.disk))
  }

  columns(rows)
}

pub fn event(happened: Event) -> Text {
  match happened {
    :elected(leader, term) => "{leader} is elected in term {term}"
    :committed(leader, first, last) => "{leader} commits {entry_range(first, last)}"
  }
}

pub fn no_leader(reason: NoLeader) -> Text {
  match reason {
    :down(name) => "{name} is down"
    :none_known(name) => "{name} can't reach a leader"
  }
}
