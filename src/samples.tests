// Short ways to write logs and disks in tests.
import ./log { Entry, Log, Name, Term }
import ./plan { Report }
import ./raft { Disk }

pub fn cargo(term: Term, text: Str) -> Entry { Entry { term, record: :cargo(text) } }

pub fn voters(term: Term, names: List<Name>) -> Entry {
  Entry { term, record: :members(:stable(names)) }
}

// A disk whose log starts with the voters a to e, and goes on with `rest`.
pub fn disk_of_five(term: Term, committed: Size, rest: List<Entry>) -> Disk {
  Disk { term, committed, log: Log.of([voters(0, ["a", "b", "c", "d", "e"])] + rest) }
}

pub fn report(name: Name, disk: Disk) -> Report { Report { name, cluster: 0, disk } }
