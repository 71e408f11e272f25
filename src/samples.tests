// Short ways to write logs and disks in tests.
import ./log { Cargo, Entry, Log, Name, Origin, Term }
import ./plan { Report }
import ./raft { Disk }

pub fn cargo(term: Term, text: Str) -> Entry { Entry { term, record: :cargo(text) } }

// Cargo that was stranded as this entry of cluster 0, in term 1.
pub fn stranded_as(number: Size, text: Str) -> Cargo {
  Cargo { origin: Origin { cluster: 0, number, term: 1 }, text }
}

pub fn copy_of(term: Term, original: Cargo) -> Entry { Entry { term, record: :copy_of(original) } }

pub fn voters(term: Term, names: List<Name>) -> Entry {
  Entry { term, record: :members(:stable(names)) }
}

// A disk whose log starts with the voters a to e, and goes on with `rest`.
pub fn disk_of_five(term: Term, committed: Size, rest: List<Entry>) -> Disk {
  Disk { term, committed, log: Log.of([voters(0, ["a", "b", "c", "d", "e"])] + rest) }
}

pub fn report(name: Name, disk: Disk) -> Report { Report { name, cluster: 0, disk } }
