// The cargo log that every server keeps, and the memberships that are recorded in it.

pub type Name = Text
pub type Term = Int where it >= 0

// Who votes. While a change is half finished, both the old and the new voters have to agree.
pub type Membership = stable(List<Name>) | joint(from: List<Name>, to: List<Name>)

pub fn Membership.names(self) -> List<Name> {
  match self {
    :stable(voters) => voters
    :joint(from, to) => from + to.filter(name => not from.has(name))
  }
}

pub fn Membership.is_quorum(self, agreeing: Set<Name>) -> Bool {
  match self {
    :stable(voters) => is_majority(voters, agreeing)
    :joint(from, to) => is_majority(from, agreeing) and is_majority(to, agreeing)
  }
}

fn is_majority(voters: [Name], agreeing: Set<Name>) -> Bool {
  voters.count(name => agreeing.has(name)) * 2 > voters.size
}

pub type Record =
  | cargo(Text)
  | members(Membership)
  | elected(Name)  // A new leader writes this, to commit what it inherited.

pub data Entry { term: Term, record: Record }

// An entry's number counts from 1, so it's also the size of the log that ends with that entry.
pub type Log {
  pub readonly entries: List<Entry> = [],
  // The number of the latest membership entry, or 0. It saves a search at every step.
  pub readonly membership_number: Size = 0,
}

pub fn Log.of(take entries: List<Entry>) -> Log {
  membership_number = find_membership(entries)
  Log { entries, membership_number }
}

fn find_membership(entries: [Entry]) -> Size {
  if entries.find_last_where(entry => entry.record is :members(_)) is some(at) { at + 1 } else { 0 }
}

pub fn Log.size(self) -> Size { @entries.size }

// The term of the entry with this number, or 0 for the start of the log.
pub fn Log.term_at(self, number: Size) -> Term {
  if number == 0 { 0 } else { @entries[number - 1].term }
}

// Of two logs, the one with the greater tip is the more up to date.
pub data Tip { term: Term, size: Size }

Tip is Ordered

pub fn Log.tip(self) -> Tip { Tip { term: @term_at(@size()), size: @size() } }

// A membership takes effect as soon as it's in the log. A blank server's has no voters.
pub fn Log.membership(self) -> Membership {
  if @membership_number == 0 { return :stable([]) }
  :members(membership) =
    @entries[@membership_number - 1].record else panic("membership_number names a membership entry")
  membership
}

pub fn Log.push(edit self, take entry: Entry) {
  if entry.record is :members(_) { @membership_number = @size() + 1 }
  @entries.push(entry)
}

pub fn Log.truncate(edit self, size: Size) {
  @entries.truncate(size)
  if @membership_number > size { @membership_number = find_membership(@entries) }
}
