// The cargo that the loss reports list as stranded, and how much of it a leader has back.
import ./coordinator { Coordinator }
import ./log { Cargo, Entry, Origin }
import ./loss { Fate }
import ./plan { ClusterId, Plan }
import ./raft { Replica }

// The fate is the strongest among the stranded original and the stranded copies.
pub data Item { cargo: Cargo, fate: Fate }

pub type Status = restored(number: Size) | waiting(number: Size) | not_restored

// Returns each origin once, in order.
pub fn list(coordinator: Coordinator) -> List<Item> {
  var items = Map<Origin, Item>()
  for recovery in coordinator.applied {
    for found in loss.assess(recovery, coordinator).stranded {
      cargo = cargo_in(recovery.replaces(), found.number, found.entry) else continue
      edit item = items.get_or_insert(cargo.origin, Item { cargo, fate: found.fate })
      if strength(found.fate) > strength(item.fate) { item.fate = found.fate }
    }
  }

  items.values().sorted_by(item => item.cargo.origin)
}

// Returns the stranded cargo that has this origin, or has a stranded copy in this place. It doesn't
// use `list`, since an operator may have to name every entry of a long log in turn.
pub fn find(place: Origin, coordinator: Coordinator) -> Cargo? {
  for recovery in coordinator.applied {
    if recovery.replaces() == place.cluster
        and find_in_place(place, recovery, coordinator) is some(cargo) {
      return cargo
    }
  }

  // A copy may be stranded when its original no longer is, if only an earlier report had that.
  for recovery in coordinator.applied {
    if recovery.replaces() > place.cluster
        and find_copy(place, recovery, coordinator) is some(cargo) {
      return cargo
    }
  }

  none
}

fn find_in_place(place: Origin, recovery: Plan, coordinator: Coordinator) -> Cargo? {
  at = place.number - 1
  for entries in loss.witnessed_logs(recovery, coordinator) {
    entry = entries.get(at) else continue
    if entry.term != place.term or recovery.history.get(at) == entry { continue }
    if cargo_in(recovery.replaces(), place.number, entry) is some(cargo) { return cargo }
  }

  none
}

fn find_copy(origin: Origin, recovery: Plan, coordinator: Coordinator) -> Cargo? {
  for entries in loss.witnessed_logs(recovery, coordinator) {
    for at, entry in entries {
      :copy_of(cargo) = entry.record else continue
      if cargo.origin == origin and recovery.history.get(at) != entry { return cargo }
    }
  }

  none
}

// The cargo in an entry that's stranded in this place. Elections and voter changes have none.
fn cargo_in(cluster: ClusterId, number: Int, entry: Entry) -> Cargo? {
  match entry.record {
    :cargo(text) => Cargo { origin: Origin { cluster, number, term: entry.term }, text }
    :copy_of(cargo) => cargo
    :members(_) | :elected(_) => none
  }
}

table strength(fate: Fate) -> Int {
  :committed       => 2
  :unknown         => 1
  :never_committed => 0
}

pub fn status(leader: Replica, origin: Origin) -> Status {
  number = leader.copy_number(origin) else return :not_restored
  if number <= leader.disk.committed { :restored(number) } else { :waiting(number) }
}
