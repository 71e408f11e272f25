// An auditor who acts on a world and sees every disk. It checks NOTES.md's rules after each tick.
import random
import ../briefing
import ../coordinator { NotAwaited, Notice }
import ../log { Entry, Name, Origin, Term }
import ../loss
import ../network { Percent }
import ../plan { ClusterId, Plan, Report }
import ../raft
import ../server { Server }
import ../stranded
import ../wire { coordinator_name }
import ../world { Conditions, Event, Obstacle, World }
import ./checks

pub const first_names: List<Name> = ["a", "b", "c", "d", "e", "f", "g", "h", "i"]

pub type ClusterSize = Int where 1 <= it <= 9

// What the auditor has seen of one cluster.
pub data Books {
  members: Set<Name>,        // its founders, and the blank servers that were started for it
  ledger: List<Entry> = [],  // all that any of them has known to be committed
  leaders: Map<Term, Name> = Map(),
  plans: List<Frozen<Plan>> = [],  // all that were drawn up to replace it, oldest first
}

pub data Audit {
  world: World,
  size: ClusterSize,  // how many servers it started with
  books: Map<ClusterId, Books>,
  // The survivors of each plan as they really were when it was drawn up, whatever they reported.
  drawn: Map<ClusterId, List<Report>> = Map(),
  approved: Set<ClusterId> = Set(),
  notices: List<Notice> = [],
  stranded_fates: Set<loss.Fate> = Set(),
  dated_fates: Set<loss.Fate> = Set(),  // of the stranded entries that only earlier reports have
  writes: Int = 0,
  restores: Map<Origin, Int> = Map(),  // how often a leader took a copy of each cargo
  finder: stranded.Finder = stranded.Finder(),
}

pub fn Audit.new(size: ClusterSize, seed: Int, drops: Percent) -> Audit {
  names = first_names[..size]

  // With small batches, a follower is often part of the way through catching up.
  world = World(names, Conditions { seed, loss: drops, batch_size: 2 })
  Audit { world, size, books: Map.of_pairs([(ClusterId(0), Books { members: Set.of(names) })]) }
}

pub fn Audit.books_of(self, cluster: ClusterId) -> edit Books {
  @books.get(cluster) else panic("every cluster has books")
}

// This goes by the auditor's own books, and not by what the coordinator says.
pub fn Audit.current_cluster(self) -> ClusterId {
  @books.keys().last() else panic("there's always a cluster")
}

pub fn Audit.current_books(self) -> read Books { @books_of(@current_cluster()) }

// The latest cluster that this server was made a member of.
pub fn Audit.home_of(self, name: Name) -> ClusterId? {
  @books.keys().last_where(id => @books_of(id).members.has(name))
}

// Watching each tick

pub fn Audit.wait(edit self, ticks: Int) {
  for _ in 0..ticks {
    @world.tick()
    for (_, event) in @world.take_events() { @check_event(event) }
    for name, server in @world.servers {
      edit books = @books.get(server.cluster) else panic("{name} joined a cluster without a plan")
      books.check(server)
    }
  }
}

fn Books.check(edit self, server: Server) {
  (name, disk) = (server.replica.name, server.replica.disk)
  expect @members.has(name) and @members.has(disk.voted_for else name)
  match server.replica.role {
    :follower(leader) => expect @members.has(leader else name)
    :polling(voters) | :candidate(voters) => expect @members.has_all(voters)
    :leader(followers) => {
      expect @leaders.get_or_insert(disk.term, name) == name
      expect followers.all((follower, progress) => progress.matched == 0 or @members.has(follower))
    }
  }

  shared_size = min(disk.committed, @ledger.size)
  expect disk.log.entries[..shared_size] == @ledger[..shared_size]
  @ledger.extend(disk.log.entries[shared_size..disk.committed])
}

// Expects that what the person watching is told has really happened.
fn Audit.check_event(edit self, event: Event) {
  match event {
    :elected(leader, cluster, term) => {
      edit books = @books_of(cluster)
      expect books.leaders.get_or_insert(term, leader) == leader
    }
    // A leader commits only up to an entry that it took itself.
    :committed(leader, cluster, _, last) => {
      entry = @world.server(leader).replica.disk.committed_entries()[last - 1]
      expect @books_of(cluster).leaders.get(entry.term) == leader
    }
    :held(_, id) => expect @approved.has(id)
    :released(name) => expect @home_of(name) == @world.server(name).cluster
    :joined(name, cluster) => expect @world.server(name).cluster == cluster
    :shut_out(name) => expect @world.server(name).standing is :shut_out(_)
    :notice(told) => @check_notice(told)
  }
}

fn Audit.check_notice(edit self, told: Notice) {
  @notices.push(told)
  if told is :drawn(id) and @world.coordinator.stage is :proposed(proposed) {
    @drawn[id] = proposed.voters().map(name => @world.server(name).report())
    @books_of(proposed.replaces()).plans.push(proposed)
    checks.expect_honest_plan(self, proposed)
  }

  :applied(id) = told else return
  expect @approved.has(id)
  var books = Books { members: Set() }
  for was in @drawn.get(id) else panic("plan {id} was never drawn up") {
    expect @world.server(was.name).report() == was
    expect was.cluster == @current_cluster()
    books.members.add(was.name)

    // The new ledger starts with what the survivors knew, so every member must go on to keep it.
    if was.disk.committed > books.ledger.size { books.ledger = copy was.disk.committed_entries() }
  }

  @books[id] = books
}

// Actions

// Returns the cargo if a leader took it.
pub fn Audit.write(edit self, via: Name) -> Text? {
  @writes += 1
  cargo = "crate {@writes}"
  _ = @world.write(via, cargo) catch _ { return none }
  cargo
}

pub fn Audit.change_voters(edit self, via: Name, voters: [Name]) {
  blanks = voters.filter(name => not @world.servers.has(name))

  // The proof of agreement takes it that no log already names a server that's only now started.
  for _, server in @world.servers {
    for entry in server.replica.disk.log.entries {
      if entry.record is :members(members) {
        expect not members.names().any(name => blanks.has(name))
      }
    }
  }

  leader = @world.change_voters(via, voters) catch _ { return }
  edit books = @books_of(@world.server(leader).cluster)
  books.members.extend(blanks)
}

pub fn Audit.mend(edit self) {
  @world.heal()
  for name in @world.servers.keys() + [coordinator_name] { @world.restart(name) }
}

pub fn Audit.survey(edit self) {
  @world.start_survey() catch _ { return }
  while @world.coordinator.stage is :surveying(_, _) { @wait(1) }
}

pub fn Audit.approve(edit self) {
  :proposed(proposed) = copy @world.coordinator.stage else return
  @world.approve(proposed.id) catch _ { return }
  @approved.add(proposed.id)
}

pub fn Audit.recover_without(edit self, lost: [Name]) {
  for name in lost { @world.crash(name) }
  @survey()
  @approve()
  @wait(150)
}

// Asks every server, of any cluster, to restore some of the stranded cargo.
pub fn Audit.restore_some(edit self, edit rng: random.Rng) {
  ledger = copy @current_books().ledger
  for item in stranded.list(@world.coordinator) {
    for via in @world.servers.keys() {
      leader = @world.current_leader_via(via) catch _ { continue }
      expect @world.server(leader).cluster == @current_cluster()
      status = stranded.status(@world.server(leader).replica, item.cargo.origin)
      if status is :restored(number) { expect ledger[number - 1].record == :copy_of(item.cargo) }
      if status is :restored(number) | :waiting(number) {
        expect @world.restore(via, item.cargo) fails raft.Refusal.already_has(leader, number)
      } else if rng.chance(0.2) {
        _ = @world.restore(via, item.cargo)
        @restores.increment(item.cargo.origin)
      }
    }
  }

  checks.expect_each_shipment_once(self)
  checks.expect_fresh_finder(edit self)
}

// Expects that they're written off just if the reports list them all as not heard from.
pub fn Audit.write_off(edit self, names: [Name]) {
  var awaited = @listed_as("Not heard from"), gone = @listed_as("Written off")
  if @world.down.has(coordinator_name) {
    expect @world.write_off(names) fails Obstacle.down(coordinator_name)
  } else if names.first_where(name => not awaited.has(name)) is some(name) {
    expect @world.write_off(names) fails NotAwaited { name }
  } else {
    @world.write_off(names)
    awaited.retain(name => not names.has(name))
    gone.extend(names)
  }

  expect @listed_as("Not heard from") == awaited
  expect @listed_as("Written off").sorted() == gone.sorted()
}

// The servers that the printed loss reports list under this heading.
fn Audit.listed_as(self, heading: Str) -> List<Name> {
  var names = List<Name>()
  for line in briefing.loss_report(@world.coordinator).lines() {
    listed = line.strip_prefix("{heading}: ") else continue
    for name in listed.trim_suffix(".").words() { names.push(name) }
  }

  names
}

// Checks that take time

// Expects that the current cluster soon commits a write, given a recovery if it needs one.
pub fn Audit.expect_progress(edit self) {
  for _ in 0..10 {
    taken = @world.servers.keys().filter_map(name => @write(name))
    @wait(100)
    ledger = @current_books().ledger
    if ledger.any(entry => entry.record is :cargo(text) and taken.has(text)) { return }
    @recover_without([])
  }

  panic("the cluster commits nothing")
}

// Expects that once all is mended, no recovery is left half done, and just the old members are out.
pub fn Audit.expect_settled(edit self) {
  @mend()
  @wait(300)
  for name, server in @world.servers {
    is_old = server.cluster != @current_cluster()
    expect if is_old { server.standing is :shut_out(_) } else { server.standing is :active }
    expect @world.coordinator.returned.has(name) == is_old
    expect server.cluster == @home_of(name)
  }
}
