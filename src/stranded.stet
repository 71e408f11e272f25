// The cargo that the loss reports list as stranded, and how much of it a leader has back.
import ./coordinator { Coordinator }
import ./log { Cargo, Entry, Origin, Place, has_copy }
import ./loss { Fate, witnesses_of }
import ./plan { ClusterId, Plan, Report }
import ./raft { Replica }

// The fate is the strongest among the stranded original and the stranded copies.
pub data Item { cargo: Cargo, fate: Fate }

pub type Status = restored(number: Size) | waiting(number: Size) | not_restored

// The witness has this cargo or a copy of it at this position, and the recovery didn't keep that.
spec fn strands(recovery: Plan, witness: Report, at: Int, cargo: Cargo) -> Bool {
  witness.disk.log.entries.get(at) is some(entry)
    and recovery.history.get(at) != entry
    and (entry.record == :copy_of(cargo)
      or (entry.record == :cargo(cargo.text) and is_place_of(cargo.origin, recovery, witness, at)))
}

spec fn is_place_of(place: Place, recovery: Plan, witness: Report, at: Int) -> Bool {
  place.cluster == recovery.replaces()
    and place.number == at + 1
    and witness.disk.log.entries.get(at)?.term == place.term
}

pub spec fn is_stranded(cargo: Cargo, coordinator: Coordinator) -> Bool {
  any recovery in coordinator.applied {
    any witness in witnesses_of(recovery, coordinator) {
      any at in 0..witness.disk.log.entries.size { strands(recovery, witness, at, cargo) }
    }
  }
}

// A witness had committed its stranded original, or a stranded copy.
pub spec fn was_committed(cargo: Cargo, coordinator: Coordinator) -> Bool {
  any recovery in coordinator.applied {
    any witness in witnesses_of(recovery, coordinator) {
      any at in 0..witness.disk.committed { strands(recovery, witness, at, cargo) }
    }
  }
}

// The place is its origin, or has a stranded copy of it.
pub spec fn is_named_by(cargo: Cargo, place: Place, coordinator: Coordinator) -> Bool {
  at = place.number - 1
  place == cargo.origin or any recovery in coordinator.applied {
    any witness in witnesses_of(recovery, coordinator) {
      strands(recovery, witness, at, cargo) and is_place_of(place, recovery, witness, at)
    }
  }
}

spec fn is_genuine(item: Item, coordinator: Coordinator) -> Bool {
  is_stranded(item.cargo, coordinator)
    and if item.fate is :committed { was_committed(item.cargo, coordinator) }
}

// Returns each origin once, in order.
pub fn list(coordinator: Coordinator) -> List<Item> {
  claim every item in result { is_genuine(item, coordinator) }

  var items = Map<Origin, Item>()
  for recovery in coordinator.applied {
    invariant every _, item in items { is_genuine(item, coordinator) }

    for found in loss.assess(recovery, coordinator).stranded {
      cargo = cargo_in(recovery.replaces(), found.number, found.entry) else continue
      if items.get(cargo.origin) is some(rival) and strength(rival.fate) >= strength(found.fate) {
        continue
      }

      items[cargo.origin] = Item { cargo, fate: found.fate }
    }
  }

  items.values().sorted_by(item => item.cargo.origin)
}

// Both counts only grow, and nothing else changes what's stranded.
data Version { plans_applied: Size = 0, logs_handed_in: Size = 0 }

fn Version.of(coordinator: Coordinator) -> Version {
  Version { plans_applied: coordinator.applied.size, logs_handed_in: coordinator.returned.size }
}

// Finds stranded cargo by name without searching a log each time, since an operator may have to
// name every entry of a long log in turn.
pub type Finder {
  copies: Map<Origin, Place> = Map(),  // the place of a stranded copy, for each origin with one
  version: Version = Version {},       // of what was stranded when `copies` was made
}

pub fn Finder.new() -> Finder { Finder {} }

// Returns the stranded cargo that has this origin, or has a stranded copy in this place.
pub fn Finder.find(edit self, place: Place, coordinator: Coordinator) -> Cargo? {
  claim if result is some(cargo) {
    is_stranded(cargo, coordinator) and is_named_by(cargo, place, coordinator)
  }

  if find_in_place(place, coordinator) is some(cargo) { return cargo }

  // A copy may be stranded when its original no longer is, if only an earlier report had that.
  version = Version.of(coordinator)
  if @version != version {
    self = Finder { copies: locate_copies(coordinator), version }
  }

  found = find_in_place(try @copies.get(place), coordinator)
  if found?.origin != place { panic("`copies` has only the places of stranded copies") }
  found
}

fn find_in_place(place: Place, coordinator: Coordinator) -> Cargo? {
  recovery = try coordinator.applied.first_where(past => past.replaces() == place.cluster)
  at = place.number - 1
  for witness in loss.call_witnesses(recovery, coordinator) {
    entry = witness.entries().get(at) else continue
    if entry.term != place.term or recovery.history.get(at) == entry { continue }
    if cargo_in(recovery.replaces(), place.number, entry) is some(cargo) { return cargo }
  }

  none
}

fn locate_copies(coordinator: Coordinator) -> Map<Origin, Place> {
  var places = Map<Origin, Place>()
  for recovery in coordinator.applied {
    cluster = recovery.replaces()
    for witness in loss.call_witnesses(recovery, coordinator) {
      for at, entry in witness.entries() {
        if entry.record is :copy_of(cargo) and recovery.history.get(at) != entry {
          places[cargo.origin] = Place { cluster, number: at + 1, term: entry.term }
        }
      }
    }
  }

  places
}

// The cargo in an entry that's stranded in this place. Elections and voter changes have none.
fn cargo_in(cluster: ClusterId, number: Int, entry: Entry) -> Cargo? {
  match entry.record {
    :cargo(text) => Cargo { origin: Origin { cluster, number, term: entry.term }, text }
    :copy_of(cargo) => cargo
    :members(_) | :elected(_) => none
  }
}

table strength(fate: Fate) -> Int {
  :committed       => 2
  :unknown         => 1
  :never_committed => 0
}

pub fn status(leader: Replica, origin: Origin) -> Status {
  spec entries = leader.disk.log.entries
  claim match result {
    :restored(number) => number <= leader.disk.committed and entries[number - 1].is_copy_of(origin)
    :waiting(number) => number > leader.disk.committed and entries[number - 1].is_copy_of(origin)
    :not_restored => not has_copy(entries, origin)
  }

  number = leader.copy_number(origin) else return :not_restored
  if number <= leader.disk.committed { :restored(number) } else { :waiting(number) }
}
