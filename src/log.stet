// The cargo log that every server keeps, and the memberships that are recorded in it.
import ./plan { ClusterId }

pub type Name = Text
pub type Term = Int where it >= 0

// Who votes. While a change is half finished, both the old and the new voters have to agree.
pub type Membership = stable(List<Name>) | joint(from: List<Name>, to: List<Name>)

pub spec fn Membership.mentions(self, name: Name) -> Bool {
  match self {
    :stable(voters) => voters.has(name)
    :joint(from, to) => from.has(name) or to.has(name)
  }
}

// The voters that it has, or is moving to.
pub spec fn Membership.target(self) -> [Name] {
  match self {
    :stable(voters) | :joint(_, voters) => voters
  }
}

// Nothing can be decided under it without a majority of these voters.
pub spec fn Membership.depends_on(self, voters: [Name]) -> Bool {
  match self {
    :stable(all) => all == voters
    :joint(from, to) => from == voters or to == voters
  }
}

// Two quorums share a server, even during a change, if both depend on the same voters.
pub proof fn quorums_overlap(
  voters: [Name],
  one: Membership,
  ones: Set<Name>,
  other: Membership,
  others: Set<Name>,
) {
  require one.depends_on(voters), one.is_quorum(ones)
  require other.depends_on(voters), other.is_quorum(others)
  claim any name in voters { ones.has(name) and others.has(name) }

  counts_overlap(voters, name => ones.has(name), name => others.has(name))
}

pub fn Membership.names(self) -> List<Name> {
  claim every name: Name { result.has(name) == @mentions(name) }

  match self {
    :stable(voters) => voters
    :joint(from, to) => from + to.filter(name => not from.has(name))
  }
}

pub fn Membership.is_quorum(self, agreeing: Set<Name>) -> Bool {
  match self {
    :stable(voters) => is_majority(voters, agreeing)
    :joint(from, to) => is_majority(from, agreeing) and is_majority(to, agreeing)
  }
}

fn is_majority(voters: [Name], agreeing: Set<Name>) -> Bool {
  voters.count(name => agreeing.has(name)) * 2 > voters.size
}

// A replaced cluster, with an entry's number and term there.
pub data Place { cluster: ClusterId, number: Int, term: Term }

Place is Ordered

// The place where cargo was first stranded. It's known by that, however often it's copied.
pub type Origin = Place

pub data Cargo { origin: Origin, text: Text }

pub type Record =
  | cargo(Text)
  | copy_of(Cargo)
  | members(Membership)
  | elected(Name)  // A new leader writes this, to commit what it inherited.

pub data Entry { term: Term, record: Record }

pub spec fn Entry.is_copy_of(self, origin: Origin) -> Bool {
  @record is :copy_of(cargo) and cargo.origin == origin
}

pub spec fn has_copy(entries: [Entry], origin: Origin) -> Bool {
  any entry in entries { entry.is_copy_of(origin) }
}

// No two copies have one origin.
pub spec fn copies_are_unique(entries: [Entry]) -> Bool {
  every late in 0..entries.size {
    every early in 0..late {
      if entries[late].record is :copy_of(cargo) { not entries[early].is_copy_of(cargo.origin) }
    }
  }
}

// The map has the number of a copy for just those origins that have one.
pub spec fn is_index_of(copies: Map<Origin, Size>, entries: [Entry]) -> Bool {
  (every origin, number in copies {
    0 < number <= entries.size and entries[number - 1].is_copy_of(origin)
  })
    and every entry in entries {
      if entry.record is :copy_of(cargo) { copies.has(cargo.origin) }
    }
}

// Returns the number of each copy among these entries, by its origin.
pub fn find_copies(entries: [Entry]) -> Map<Origin, Size> {
  claim is_index_of(result, entries)

  var copies = Map<Origin, Size>()
  for at, entry in entries {
    if entry.record is :copy_of(cargo) { copies[cargo.origin] = at + 1 }
  }

  copies
}

// The membership that's in force after the first `size` entries.
pub spec fn membership_at(entries: [Entry], size: Int) -> Membership {
  if size <= 0 or size > entries.size { return :stable([]) }
  if entries[size - 1].record is :members(found) { found } else { membership_at(entries, size - 1) }
}

pub spec fn ever_mentions(entries: [Entry], name: Name) -> Bool {
  any entry in entries { entry.record is :members(members) and members.mentions(name) }
}

// No entry past the first `size` changes the membership.
pub spec fn has_no_change_after(entries: [Entry], size: Int) -> Bool {
  every at, entry in entries { at < size or entry.record is not :members(_) }
}

pub proof fn membership_lasts(entries: [Entry], from: Int, to: Int) {
  require 0 <= from <= to <= entries.size, has_no_change_after(entries, from)
  claim membership_at(entries, to) == membership_at(entries, from)

  if from < to { membership_lasts(entries, from, to - 1) }
}

// An entry's number counts from 1, so it's also the size of the log that ends with that entry.
pub type Log {
  pub readonly entries: List<Entry> = [],
  // The number of the latest membership entry, or 0. It saves a search at every step.
  pub readonly membership_number: Size = 0,
}
  claim @membership_number <= @entries.size
  claim @membership_number == 0 or @entries[@membership_number - 1].record is :members(_)
  claim has_no_change_after(@entries, @membership_number)

pub fn Log.of(take entries: List<Entry>) -> Log {
  membership_number = find_membership(entries)
  Log { entries, membership_number }
}

// Returns the number of the last membership entry, or 0.
fn find_membership(entries: [Entry]) -> Size {
  if entries.find_last_where(entry => entry.record is :members(_)) is some(at) { at + 1 } else { 0 }
}

pub fn last_membership(entries: [Entry]) -> Membership {
  claim result == membership_at(entries, entries.size)

  membership_in(entries, find_membership(entries))
}

// A log with no membership entry, whose number is then 0, has no voters.
fn membership_in(entries: [Entry], number: Size) -> Membership {
  if number == 0 { return :stable([]) }
  :members(membership) = entries[number - 1].record else panic("it's a membership entry's number")
  membership
}

pub fn Log.size(self) -> Size { @entries.size }

// The term of the entry with this number, or 0 for the start of the log.
pub fn Log.term_at(self, number: Size) -> Term {
  if number == 0 { 0 } else { @entries[number - 1].term }
}

// Of two logs, the one with the greater tip is the more up to date.
pub data Tip { term: Term, size: Size }

Tip is Ordered

pub fn Log.tip(self) -> Tip { Tip { term: @term_at(@size()), size: @size() } }

// A membership takes effect as soon as it's in the log. A blank server's has no voters.
pub fn Log.membership(self) -> Membership {
  claim result == membership_at(@entries, @entries.size)
  claim never panics

  membership_in(@entries, @membership_number)
}

pub spec fn is_last_joint(entries: [Entry], number: Int) -> Bool {
  entries.get(number - 1)?.record is some(:members(:joint(_, _)))
    and every at, entry in entries { at < number or entry.record is not :members(:joint(_, _)) }
}

// The number of the entry that began the log's last change of voters.
pub fn Log.last_joint_number(self) -> Size? {
  at = try @entries.find_last_where(entry => entry.record is :members(:joint(_, _)))
  at + 1
}

pub fn Log.push(edit self, take entry: Entry) {
  if entry.record is :members(_) { @membership_number = @size() + 1 }
  @entries.push(entry)
}

pub fn Log.truncate(edit self, size: Size) {
  @entries.truncate(size)
  if @membership_number > size { @membership_number = find_membership(@entries) }
}
