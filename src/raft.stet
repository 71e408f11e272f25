// The everyday rules of one cluster: Raft's elections, replication and membership changes. Nothing
// here knows about recovery, the network or the clock.
import ./log {
  Cargo, Entry, Log, Name, Origin, Record, Term, Tip, find_copies, has_copy, is_index_of,
}
import ./safety/rules { Node, has_receipt, has_slice, has_vote, is_step, leads, may_commit, wins }

const heartbeat_ticks = 5
const patience_ticks = 25  // how long a server goes on trusting a silent leader

pub type BatchSize = Int where it >= 1

// What a server saves before it sends anything, and so still has after a crash. Plain Raft may
// forget `committed`, but a recovery depends on it.
pub data Disk {
  term: Term = 0,
  voted_for: Name? = none,
  log: Log = Log.of([]),
  committed: Size = 0,
} where committed <= log.entries.size

// What each server of the very first cluster starts with.
pub fn Disk.first(voters: [Name]) -> Disk {
  founding = Entry { term: 0, record: :members(:stable(copy voters)) }
  Disk { log: Log.of([founding]), committed: 1 }
}

pub fn Disk.committed_entries(self) -> [Entry] {
  claim result.size == @committed and result.is_prefix_of(@log.entries)

  @log.entries[..@committed]
}

// The disk has this entry at this position, and knows it to be committed.
pub spec fn Disk.has_committed(self, at: Int, entry: Entry) -> Bool {
  0 <= at < @committed and @log.entries[at] == entry
}

pub type Message =
  // A poll asks who would vote, and raises no term. Without it, survivors that can't win would
  // raise their terms for ever, and every recovery plan would be out of date at once.
  | poll(Tip)
  | would_vote
  | ask_vote(Tip)
  | vote
  | append(after: Tip, entries: List<Entry>, committed: Size)
  | appended(size: Size)
  | declined(committed: Size)

pub data Mail { from: Name, to: Name, term: Term, message: Message }

// What a leader knows of a follower's log: where to send from, and how much of it is known to
// match.
pub data Progress { next: Size, matched: Size = 0 }

pub type Role =
  | follower(leader: Name?)
  | polling(supporters: Set<Name>)
  | candidate(voters: Set<Name>)
  | leader(followers: Map<Name, Progress>)

pub type Replica {
  pub readonly name: Name,
  pub readonly disk: Disk,
  pub readonly role: Role = :follower(none),
  quiet_ticks: Int = 0,
  // Where its log has each copy of stranded cargo. This is up to date only while it leads.
  copies: Map<Origin, Size> = Map(),
  batch_size: BatchSize,                                   // the most entries in one message
  pub readonly inbox: ProofOnly<[Mail]> = proof_only([]),  // all the mail that it has had
}
  // It follows Raft's rules.
  claim every pub method { is_step((old self).node(), @node(), @inbox) }
  claim every method except [receive] { @inbox == old @inbox }
  // It counts only the votes and the copies that it has been told of in this term.
  claim match @role {
    :follower(_) => true
    :polling(_) => @disk.may_stand(@name)
    :candidate(voters) => every voter in voters {
      voter == @name or has_vote(@inbox, @disk.term, voter)
    }
    :leader(followers) => every name, progress in followers {
      progress.matched == 0 or has_receipt(@inbox, @disk.term, name, progress.matched)
    }
  }
  // A leader knows of every copy in its log, whoever took it.
  claim if @role is :leader(_) { is_index_of(@copies, @disk.log.entries) }
  // What a server knows to be committed is never changed or forgotten.
  claim every method {
    @disk.committed_entries().starts_with((old @disk).committed_entries())
  }
  claim every method { @name == old @name }

pub type Refusal = not_leader | already_changing | already_has(leader: Name, number: Size)

pub fn Replica.new(name: Name, disk: Disk, batch_size: BatchSize) -> Replica {
  Replica { name, disk, batch_size }
}

pub spec fn Replica.node(self) -> Node {
  Node {
    name: @name,
    term: @disk.term,
    voted_for: @disk.voted_for,
    log: @disk.log.entries,
    committed: @disk.committed,
    part: match @role {
      :follower(_) | :polling(_) => :follower
      :candidate(_) => :candidate
      :leader(_) => :leader
    },
  }
}

pub fn Replica.with_disk(self, disk: Disk) -> Replica { Replica(@name, disk, @batch_size) }

// Forgets all but the disk.
pub fn Replica.restart(edit self) {
  @role = :follower(none)
  @quiet_ticks = 0
}

// The leader that this server believes in, which may be itself.
pub fn Replica.leader(self) -> Name? {
  match @role {
    :leader(_) => @name
    :follower(leader) => if @quiet_ticks < patience_ticks { leader } else { none }
    :polling(_) | :candidate(_) => none
  }
}

// `is_eager` should be true at random, so that servers seldom stand for election together.
pub fn Replica.tick(edit self, is_eager: Bool, edit outbox: List<Mail>) {
  claim every mail in outbox { (old outbox).has(mail) or @node().may_send(mail, @inbox) }

  @quiet_ticks += 1
  if @role is :leader(_) {
    if @quiet_ticks < heartbeat_ticks { return }
    @advance_commit()  // A lone voter gets no replies to prompt this.
    @heartbeat(edit outbox)
  } else if @quiet_ticks >= patience_ticks and is_eager {
    @start_poll(edit outbox)
  }
}

pub fn Replica.receive(edit self, mail: Mail, edit outbox: List<Mail>) {
  claim @inbox == old @inbox + [mail]
  claim every sent in outbox { (old outbox).has(sent) or @node().may_send(sent, @inbox) }

  @inbox = proof_only(@inbox + [mail])
  if mail.term > @disk.term {
    @disk.term = mail.term
    @disk.voted_for = none
    @role = :follower(none)
  }

  if mail.term < @disk.term {
    // The reply tells an outdated sender the term.
    if mail.message is :poll(_) | :ask_vote(_) | :append(_, _, _) {
      outbox.push(@mail(mail.from, :declined(@disk.committed)))
    }

    return
  }

  match mail.message {
    :poll(tip) => if @leader() is none and tip >= @disk.log.tip() {
      outbox.push(@mail(mail.from, :would_vote))
    }
    :would_vote => @count_supporter(mail.from, edit outbox)
    :ask_vote(tip) => @consider_vote(mail.from, tip, edit outbox)
    :vote => @count_vote(mail.from, edit outbox)
    :append(after, entries, committed) => {
      @role = :follower(mail.from)
      @quiet_ticks = 0
      reply = @follow(after, entries, committed)
      outbox.push(@mail(mail.from, reply))
    }
    :appended(size) => @note_appended(mail.from, size, edit outbox)
    :declined(committed) => @note_declined(mail.from, committed)
  }
}

// Adds a line of cargo to a leader's log. The next heartbeat sends it.
pub fn Replica.write(edit self, cargo: Str) {
  if @role is not :leader(_) { fail Refusal.not_leader }
  @add(:cargo(cargo))
}

// Adds a copy of stranded cargo in the same way, unless the log has one with that origin.
pub fn Replica.restore(edit self, cargo: Cargo) {
  if @role is not :leader(_) { fail Refusal.not_leader }
  if @copy_number(cargo.origin) is some(number) { fail Refusal.already_has(@name, number) }
  @add(:copy_of(cargo))
}

// The number of the entry that's this leader's copy of the cargo, committed or not.
pub fn Replica.copy_number(self, origin: Origin) -> Size? {
  require @role is :leader(_)
  claim (result is not none) == has_copy(@disk.log.entries, origin)
  claim if result is some(number) {
    0 < number <= @disk.log.size() and @disk.log.entries[number - 1].is_copy_of(origin)
  }

  @copies.get(origin)
}

// Starts to move the cluster to these voters, by way of a joint membership.
pub fn Replica.change_voters(edit self, voters: [Name]) {
  require not voters.is_empty()

  if @role is not :leader(_) { fail Refusal.not_leader }
  :stable(current) = @disk.log.membership() else fail Refusal.already_changing
  if not @disk.is_membership_committed() { fail Refusal.already_changing }
  @add(:members(:joint(current, copy voters)))
}

pub fn Disk.is_membership_committed(self) -> Bool { @log.membership_number <= @committed }

fn Replica.mail(self, to: Name, take message: Message) -> Mail {
  Mail { from: @name, to, term: @disk.term, message }
}

fn Replica.peers(self) -> List<Name> {
  @disk.log.membership().names().filter(name => name != @name)
}

// Elections

// A server that's being removed may still stand, since it may have the only log that can win.
pub fn Disk.may_stand(self, name: Name) -> Bool {
  @log.membership().names().has(name) or not @is_membership_committed()
}

// Stands for election now, without waiting for a timeout.
pub fn Replica.start_poll(edit self, edit outbox: List<Mail>) {
  claim every mail in outbox { (old outbox).has(mail) or @node().may_send(mail, @inbox) }

  if not @disk.may_stand(@name) { return }
  @role = :polling(Set())
  @quiet_ticks = 0
  for peer in @peers() { outbox.push(@mail(peer, :poll(@disk.log.tip()))) }
  @count_supporter(@name, edit outbox)
}

fn Replica.count_supporter(edit self, name: Name, edit outbox: List<Mail>) {
  claim @node() == (old self).node()
    or (old @role is :polling(_)
      and (@node() == (old self).node().standing()
        or wins((old self).node().standing(), @node(), @inbox)))
  claim every mail in outbox { (old outbox).has(mail) or @node().may_send(mail, @inbox) }

  :polling(supporters) = edit @role else return
  supporters.add(name)
  if not @disk.log.membership().is_quorum(supporters) { return }

  @disk.term += 1
  @disk.voted_for = @name
  @role = :candidate(Set())
  @quiet_ticks = 0
  for peer in @peers() { outbox.push(@mail(peer, :ask_vote(@disk.log.tip()))) }
  @count_vote(@name, edit outbox)
}

fn Replica.consider_vote(edit self, candidate: Name, tip: Tip, edit outbox: List<Mail>) {
  is_free = @disk.voted_for is none or @disk.voted_for == candidate
  if not is_free or tip < @disk.log.tip() { return }
  @disk.voted_for = candidate
  @quiet_ticks = 0
  outbox.push(@mail(candidate, :vote))
}

fn Replica.count_vote(edit self, name: Name, edit outbox: List<Mail>) {
  proved require name == @name or has_vote(@inbox, @disk.term, name)
  claim @node() == (old self).node() or wins((old self).node(), @node(), @inbox)
  claim every mail in outbox { (old outbox).has(mail) or @node().may_send(mail, @inbox) }

  :candidate(voters) = edit @role else return
  voters.add(name)
  if not @disk.log.membership().is_quorum(voters) { return }

  @role = :leader(Map())
  @copies = find_copies(@disk.log.entries)
  @add(:elected(@name))
  @heartbeat(edit outbox)
}

// Following

// Takes in a leader's entries, and returns the reply.
fn Replica.follow(edit self, after: Tip, entries: [Entry], committed: Size) -> Message {
  proved require @role is :follower(_)
  claim if result is :appended(size) {
    size == after.size + entries.size
      and rules.takes((old self).node(), @node(), after, entries, committed)
  } else {
    result is :declined(_) and @node() == (old self).node()
  }

  if after.size > @disk.log.size() or @disk.log.term_at(after.size) != after.term {
    return :declined(@disk.committed)
  }

  for offset, entry in entries {
    // The log is as it was up to `after`.
    invariant rules.agree(@disk.log.entries, old @disk.log.entries, after.size)

    // Then it has the leader's entries so far.
    invariant has_slice(@disk.log.entries, after.size, entries[..offset])
    invariant if has_slice(old @disk.log.entries, after.size, entries[..offset]) {
      @disk.log.entries == old @disk.log.entries
    } else {
      @disk.log.entries.size == after.size + offset
    }

    @store(after.size + offset, entry)
  }

  matched = after.size + entries.size
  @disk.committed = max(@disk.committed, min(committed, matched))
  :appended(matched)
}

// Puts a leader's entry at this position, in place of any other and all that follows it.
fn Replica.store(edit self, at: Size, entry: Entry) {
  proved require @role is :follower(_)

  if @disk.log.entries.get(at) == entry { return }
  if at < @disk.committed { panic("a leader never contradicts a committed entry") }
  @disk.log.truncate(at)
  @disk.log.push(entry)
}

// Leading

fn Replica.add(edit self, take record: Record) {
  proved require @role is :leader(_)
  proved require if record is :copy_of(cargo) { not has_copy(@disk.log.entries, cargo.origin) }

  if record is :copy_of(cargo) { @copies[cargo.origin] = @disk.log.size() + 1 }
  @disk.log.push(Entry { term: @disk.term, record })
}

fn Replica.heartbeat(edit self, edit outbox: List<Mail>) {
  claim @node() == (old self).node()
  claim every mail in outbox { (old outbox).has(mail) or @node().may_send(mail, @inbox) }

  @quiet_ticks = 0
  for peer in @peers() { @send_entries(peer, edit outbox) }
}

fn Replica.send_entries(edit self, to: Name, edit outbox: List<Mail>) {
  claim @node() == (old self).node()
  claim every mail in outbox { (old outbox).has(mail) or @node().may_send(mail, @inbox) }

  :leader(followers) = edit @role else return
  next = followers.get_or_insert(to, Progress { next: @disk.committed }).next
  after = Tip { term: @disk.log.term_at(next), size: next }
  entries = copy @disk.log.entries[next..].first_items(@batch_size)
  outbox.push(@mail(to, :append(after, entries, @disk.committed)))
}

fn Replica.note_appended(edit self, from: Name, size: Size, edit outbox: List<Mail>) {
  proved require has_receipt(@inbox, @disk.term, from, size)

  :leader(followers) = edit @role else return
  edit progress = followers.get(from) else return
  if size <= progress.matched { return }
  progress = Progress { next: size, matched: size }
  @advance_commit()
  if size < @disk.log.size() { @send_entries(from, edit outbox) }
}

// Whatever a follower has committed is sure to match, so the next heartbeat starts from there.
fn Replica.note_declined(edit self, from: Name, committed: Size) {
  :leader(followers) = edit @role else return
  edit progress = followers.get(from) else return
  progress.next = max(progress.matched, committed)
}

fn Replica.advance_commit(edit self) {
  claim @node() == (old self).node() or leads((old self).node(), @node(), @inbox)

  :leader(followers) = @role else return
  var sizes = Set.of(followers.map((_, progress) => progress.matched))
  sizes.add(@disk.log.size())

  for size in sizes {
    invariant @node() == Node { ..(old self).node(), committed: @disk.committed }

    // Whichever size it settles on had a quorum.
    invariant @disk.committed == old @disk.committed
      or may_commit((old self).node(), @disk.committed, @inbox)

    // Counting copies only commits an entry of the leader's own term, and so those before it.
    if size <= @disk.committed or @disk.log.term_at(size) != @disk.term { continue }
    var holders = Set.of([@name])
    for name, progress in followers {
      if progress.matched >= size { holders.add(name) }
    }

    prove every holder in holders {
      holder == @name or has_receipt(@inbox, @disk.term, holder, size)
    }

    if @disk.log.membership().is_quorum(holders) { @disk.committed = size }
  }

  if @disk.is_membership_committed() { @continue_change() }
}

// Takes the next step of a membership change, now that the last one is committed.
fn Replica.continue_change(edit self) {
  proved require @role is :leader(_)

  match @disk.log.membership() {
    :joint(_, to) => @add(:members(:stable(to)))
    :stable(voters) => if not voters.has(@name) { @role = :follower(none) }
  }
}
