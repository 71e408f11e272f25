// The auditor's own ways to work things out. They check the program's, so they're kept apart.
import ../coordinator { Coordinator }
import ../log { Cargo, Entry, Membership, Name, Place }
import ../loss
import ../plan { Plan }

// A change of voters is known by the entry that began it, whichever leader ends it.
pub data Change { at: Size, first: Entry, is_over: Bool }

pub fn voter_changes(entries: [Entry]) -> List<Change> {
  var found = List<Change>()
  for at, entry in entries {
    :members(members) = entry.record else continue
    if found.last()?.is_over == false {
      found[found.size - 1].is_over = true
    } else {
      found.push(Change { at, first: entry, is_over: members is :stable(_) })
    }
  }

  found
}

// The servers that these entries have removed, and haven't begun to add again.
pub fn retired_by(entries: [Entry]) -> List<Name> {
  var retired = List<Name>(), before = Membership.stable([])
  for entry in entries {
    :members(after) = entry.record else continue
    retired = (retired + before.names()).filter(name => not after.names().has(name))
    before = after
  }

  retired
}

// Going by its own history, the plan would shut out all who vote, or are about to.
pub fn leaves_all_voters_behind(proposed: Plan) -> Bool {
  var current = Set<Name>()
  for entry in proposed.history {
    if entry.record is :members(:stable(voters) | :joint(_, voters)) { current = Set.of(voters) }
  }

  not current.has_any(Set.of(proposed.voters()))
}

// One line of a loss report that lists cargo or a copy as stranded.
pub data Sighting { place: Place, cargo: Cargo, fate: loss.Fate }

pub fn sightings(office: Coordinator) -> List<Sighting> {
  var seen = List<Sighting>()
  for past in office.applied {
    for found in loss.assess(past, office).stranded {
      place = Place { cluster: past.replaces(), number: found.number, term: found.entry.term }
      cargo = match found.entry.record {
        :cargo(text) => Cargo { origin: place, text }
        :copy_of(original) => original
        else => continue
      }

      seen.push(Sighting { place, cargo, fate: found.fate })
    }
  }

  seen
}
