// Runs whole clusters through generated faults, while an auditor who sees every disk checks the
// rules in NOTES.md after each tick.
import ./briefing
import ./coordinator { NotAwaited }
import ./log { Membership, Origin }
import ./loss
import ./plan { Plan, Report }
import ./stranded

const first_names: List<Name> = ["a", "b", "c", "d", "e", "f", "g", "h", "i"]

type ClusterSize = Int where 1 <= it <= 9

// What the auditor has seen of one cluster.
data Books {
  members: Set<Name>,        // its founders, and the blank servers that were started for it
  ledger: List<Entry> = [],  // all that any of them has known to be committed
  leaders: Map<Term, Name> = Map(),
  plans: List<Frozen<Plan>> = [],  // all that were drawn up to replace it, oldest first
}

type Audit {
  world: World,
  size: ClusterSize,  // how many servers it started with
  books: Map<ClusterId, Books>,
  // The survivors of each plan as they really were when it was drawn up, whatever they reported.
  drawn: Map<ClusterId, List<Report>> = Map(),
  approved: Set<ClusterId> = Set(),
  notices: List<Notice> = [],
  stranded_fates: Set<loss.Fate> = Set(),
  dated_fates: Set<loss.Fate> = Set(),  // of the stranded entries that only earlier reports have
  writes: Int = 0,
  restores: Map<Origin, Int> = Map(),  // how often a leader took a copy of each cargo
  finder: stranded.Finder = stranded.Finder(),
}

fn Audit.new(size: ClusterSize, seed: Int, drops: Percent) -> Audit {
  names = first_names[..size]

  // With small batches, a follower is often part of the way through catching up.
  world = World(names, Conditions { seed, loss: drops, batch_size: 2 })
  Audit { world, size, books: Map.of_pairs([(ClusterId(0), Books { members: Set.of(names) })]) }
}

fn Audit.books_of(self, cluster: ClusterId) -> edit Books {
  @books.get(cluster) else panic("every cluster has books")
}

// This goes by the auditor's own books, and not by what the coordinator says.
fn Audit.current_cluster(self) -> ClusterId {
  @books.keys().last() else panic("there's always a cluster")
}

fn Audit.current_books(self) -> read Books { @books_of(@current_cluster()) }

fn Audit.wait(edit self, ticks: Int) {
  for _ in 0..ticks {
    @world.tick()
    for (_, event) in @world.take_events() { @check_event(event) }
    for name, server in @world.servers {
      edit books = @books.get(server.cluster) else panic("{name} joined a cluster without a plan")
      books.check(server)
    }
  }
}

fn Books.check(edit self, server: Server) {
  (name, disk) = (server.replica.name, server.replica.disk)
  expect @members.has(name) and @members.has(disk.voted_for else name)
  match server.replica.role {
    :follower(leader) => expect @members.has(leader else name)
    :polling(voters) | :candidate(voters) => expect @members.has_all(voters)
    :leader(followers) => {
      expect @leaders.get_or_insert(disk.term, name) == name
      expect followers.all((follower, progress) => progress.matched == 0 or @members.has(follower))
    }
  }

  shared_size = min(disk.committed, @ledger.size)
  expect disk.log.entries[..shared_size] == @ledger[..shared_size]
  @ledger.extend(disk.log.entries[shared_size..disk.committed])
}

// Expects that what the person watching is told has really happened.
fn Audit.check_event(edit self, event: Event) {
  match event {
    :elected(leader, cluster, term) => {
      edit books = @books_of(cluster)
      expect books.leaders.get_or_insert(term, leader) == leader
    }
    // A leader commits only up to an entry that it took itself.
    :committed(leader, cluster, _, last) => {
      entry = @world.server(leader).replica.disk.committed_entries()[last - 1]
      expect @books_of(cluster).leaders.get(entry.term) == leader
    }
    :held(_, id) => expect @approved.has(id)
    :released(name) => expect @home_of(name) == @world.server(name).cluster
    :joined(name, cluster) => expect @world.server(name).cluster == cluster
    :shut_out(name) => expect @world.server(name).standing is :shut_out(_)
    :notice(told) => @check_notice(told)
  }
}

// The latest cluster that this server was made a member of.
fn Audit.home_of(self, name: Name) -> ClusterId? {
  @books.keys().last_where(id => @books_of(id).members.has(name))
}

fn Audit.check_notice(edit self, told: Notice) {
  @notices.push(told)
  if told is :drawn(id) and @world.coordinator.stage is :proposed(proposed) {
    @drawn[id] = proposed.voters().map(name => @world.server(name).report())
    edit broken = @books_of(proposed.replaces())
    broken.plans.push(proposed)

    // The operator reads these before approving.
    @expect_true_verdicts(proposed)
    @expect_every_log_counts(proposed)
    @expect_true_remarks(proposed)
    @expect_due_warning(proposed)
  }

  :applied(id) = told else return
  expect @approved.has(id)
  var books = Books { members: Set() }
  for was in @drawn.get(id) else panic("plan {id} was never drawn up") {
    expect @world.server(was.name).report() == was
    expect was.cluster == @current_cluster()
    books.members.add(was.name)

    // The new ledger starts with what the survivors knew, so every member must go on to keep it.
    if was.disk.committed > books.ledger.size { books.ledger = copy was.disk.committed_entries() }
  }

  @books[id] = books
}

// Returns the cargo if a leader took it.
fn Audit.write(edit self, via: Name) -> Text? {
  @writes += 1
  cargo = "crate {@writes}"
  _ = @world.write(via, cargo) catch _ { return none }
  cargo
}

fn Audit.change_voters(edit self, via: Name, voters: [Name]) {
  blanks = voters.filter(name => not @world.servers.has(name))

  // The proof of agreement takes it that no log already names a server that's only now started.
  for _, server in @world.servers {
    for entry in server.replica.disk.log.entries {
      if entry.record is :members(members) {
        expect not members.names().any(name => blanks.has(name))
      }
    }
  }

  leader = @world.change_voters(via, voters) catch _ { return }
  edit books = @books_of(@world.server(leader).cluster)
  books.members.extend(blanks)
}

// Does one thing at random, and lets a little time pass. Servers that are `lost` stay down.
fn Audit.stir(edit self, edit rng: random.Rng, lost: [Name]) {
  names = @world.servers.keys()
  name = names[rng.below(names.size)]
  match rng.below(14) {
    0..=3 => _ = @write(name)
    4 => @world.crash(name)
    5..=7 => if not lost.has(name) { @world.restart(name) }
    8 => @world.isolate(rng.sample(names + [coordinator_name], 1 + rng.below(3)))
    9 | 10 => @world.heal()
    11 => {
      // It may well name servers of other clusters, which must then count for nothing.
      @change_voters(name, rng.sample(names + ["s{names.size}"], 1 + rng.below(max(@size, 5))))
    }
    12 => @world.crash(coordinator_name)
    else => @world.restart(coordinator_name)
  }

  @wait(rng.below(15))
}

fn Audit.mend(edit self) {
  @world.heal()
  for name in @world.servers.keys() + [coordinator_name] { @world.restart(name) }
}

fn Audit.survey(edit self) {
  @world.start_survey() catch _ { return }
  while @world.coordinator.stage is :surveying(_, _) { @wait(1) }
}

fn Audit.approve(edit self) {
  :proposed(proposed) = copy @world.coordinator.stage else return
  @world.approve(proposed.id) catch _ { return }
  @approved.add(proposed.id)
}

fn Audit.recover_without(edit self, lost: [Name]) {
  for name in lost { @world.crash(name) }
  @survey()
  @approve()
  @wait(150)
}

// Loses some servers, and tries a recovery that anything may interrupt.
fn Audit.flood(edit self, edit rng: random.Rng) {
  for _ in 0..rng.below(30) { @stir(edit rng, []) }
  lost = rng.sample(@world.servers.keys(), 1 + rng.below(max(@size - 1, 1)))
  if rng.chance(0.3) {
    @world.isolate(lost)
  } else {
    for name in lost { @world.crash(name) }
  }

  @world.restart(coordinator_name)
  @survey()

  for _ in 0..rng.below(4) { @stir(edit rng, lost) }
  if rng.chance(0.9) { @approve() }
  for _ in 0..rng.below(6) { @stir(edit rng, lost) }
  if rng.chance(0.1) {
    _ = @world.cancel() catch _ {}
  }
}

// Expects that the current cluster soon commits a write, given a recovery if it needs one.
fn Audit.expect_progress(edit self) {
  for _ in 0..10 {
    taken = @world.servers.keys().filter_map(name => @write(name))
    @wait(100)
    ledger = @current_books().ledger
    if ledger.any(entry => entry.record is :cargo(text) and taken.has(text)) { return }
    @recover_without([])
  }

  panic("the cluster commits nothing")
}

// Expects that once all is mended, no recovery is left half done, and just the old members are out.
fn Audit.expect_settled(edit self) {
  @mend()
  @wait(300)
  for name, server in @world.servers {
    is_old = server.cluster != @current_cluster()
    expect if is_old { server.standing is :shut_out(_) } else { server.standing is :active }
    expect @world.coordinator.returned.has(name) == is_old
    expect server.cluster == @home_of(name)
  }
}

// Expects that every loss report is true, and that it leaves out no committed entry unless it names
// a server that holds it.
fn Audit.expect_honest_reports(edit self) {
  for applied in @world.coordinator.applied {
    losses = loss.assess(applied, @world.coordinator)
    ledger = @books_of(applied.replaces()).ledger
    for at, entry in ledger {
      is_listed = losses.stranded.any(found => (found.number, found.entry) == (at + 1, entry))
      is_unheard =
        losses.unheard.any(name => @world.server(name).replica.disk.log.entries.get(at) == entry)
      if applied.history.get(at) == entry {
        expect not is_listed
      } else {
        expect is_listed or is_unheard
      }
    }

    @stranded_fates.extend(losses.stranded.map(found => found.fate))
    for found in losses.stranded {
      if found.holders.all(name => losses.as_of.has(name)) { @dated_fates.add(found.fate) }
    }

    @expect_true_verdicts(applied)
    @expect_every_log_counts(applied)
  }

  @expect_no_silent_loss()
  @expect_true_endings()
}

// Expects that each line that calls a search over is true when it's read alone, and that every
// search that's over has one.
fn Audit.expect_true_endings(self) {
  office = @world.coordinator
  var endings = List<Text>()
  for cluster in @books.keys()[..@books.size - 1] {
    silent = @world.servers.keys()
      .filter(name => @home_of(name) == cluster and not office.returned.has(name))
    if silent.is_empty() {
      endings.push(
        "Every server of cluster {cluster} has reported, so no other entry that it committed is lost."
      )
    } else if silent.all(name => office.written_off.has(name)) {
      endings.push("No server of cluster {cluster} is still awaited.")
    }
  }

  lines = briefing.loss_report(office).lines().map(line => copy line)
  expect lines.filter(line => line.contains("has reported") or line.contains("awaited")) == endings
}

// Expects that all that was ever reported is still kept, or else is listed in some loss report.
fn Audit.expect_no_silent_loss(self) {
  office = @world.coordinator
  latest = office.applied.last() else return
  listed = office.applied.flat_map(past => loss.assess(past, office).stranded)
  reports =
    office.applied.flat_map(past => past.survivors) + office.returned.map((_, told) => told.value)
  for report in reports {
    for at, entry in report.disk.log.entries {
      expect latest.history.get(at) == entry
        or listed.any(found => (found.number, found.entry) == (at + 1, entry))
    }
  }
}

fn Audit.expect_true_verdicts(self, recovery: Plan) {
  losses = loss.assess(recovery, @world.coordinator)
  ledger = @books_of(recovery.replaces()).ledger
  expect recovery.history[..recovery.known_committed] == ledger[..recovery.known_committed]
  is_final = losses.unheard.is_empty() and @books.has(recovery.id)
  for found in losses.uncertain + losses.stranded {
    was_committed = ledger.get(found.number - 1) == found.entry
    if found.fate is not :unknown or is_final { expect was_committed == (found.fate is :committed) }
  }
}

// Expects that the losses take in the last log that each server of the old cluster has given,
// whether it was handed in or was for a plan, and whatever became of that plan.
fn Audit.expect_every_log_counts(self, recovery: Plan) {
  losses = loss.assess(recovery, @world.coordinator)
  books = @books_of(recovery.replaces())
  handed_in = @world.coordinator.returned.map((_, told) => told.value)
  given = books.plans.flat_map(past => past.survivors)
    + handed_in.filter(told => told.cluster == recovery.replaces())

  for name in books.members {
    disk = given.last_where(told => told.name == name)?.disk else Disk {}
    for at, entry in disk.log.entries {
      expect recovery.history.get(at) == entry
        or losses.stranded.any(found => (found.number, found.entry) == (at + 1, entry))
    }

    for found in losses.uncertain + losses.stranded {
      is_holder = disk.log.entries.get(found.number - 1) == found.entry
      expect found.holders.count(holder => holder == name) == if is_holder { 1 } else { 0 }
      if found.number <= disk.committed {
        expect found.fate == if is_holder { :committed } else { :never_committed }
      }
    }

    is_heard = recovery.voters().has(name) or handed_in.any(told => told.name == name)
    expect losses.unheard.has(name) != is_heard
    last_plan = books.plans.last_where(past => past.voters().has(name))?.id
    expect losses.as_of.get(name) == if is_heard { none } else { last_plan }
  }
}

type Drops = Int where 0 <= it <= 25

test "through any faults, servers agree on what's committed" (
  size: ClusterSize,
  seed: Int,
  drops: Drops,
) {
  var audit = Audit(size, seed, drops), rng = random.new(seed)
  for _ in 0..80 { audit.stir(edit rng, []) }
  audit.mend()
  audit.expect_progress()
  expect audit.books.size == 1
}

fn three_floods(size: ClusterSize, seed: Int, drops: Percent) -> Audit {
  var audit = Audit(size, seed, drops), rng = random.new(seed)
  for _ in 0..3 {
    audit.flood(edit rng)
    audit.expect_honest_reports()
  }

  audit.expect_settled()
  audit.expect_honest_reports()
  audit.expect_progress()
  audit
}

test "through floods and interrupted recoveries, every rule holds" (
  size: ClusterSize,
  seed: Int,
  drops: Drops,
) {
  _ = three_floods(size, seed, drops)
}

test "those floods recover a cluster of each size, odd or even" {
  size = ClusterSize(each(2..=9))
  expect List.filled_by(6, seed => three_floods(size, seed, 10)).any(audit => audit.books.size > 1)
}

test "those floods reach every way that a recovery can end" {
  audits = List.filled_by(100, seed => three_floods(5, seed, 10))
  notices = audits.flat_map(audit => audit.notices)
  expect notices.count(told => told is :applied(_)) > 50
  expect notices.count(told => told is :refused(_, _)) > 5
  expect notices.count(told => told is :canceled(_)) > 5
  expect notices.count(told => told is :no_plan(:can_elect(_))) > 5
  expect not notices.any(told => told is :no_plan(:contradiction(_, _)))
  expect audits.any(audit => audit.books.size > 2)
  for fate in loss.Fate.all { expect audits.any(audit => audit.stranded_fates.has(fate)) }
}

fn lose_some_for_good(size: ClusterSize, seed: Int, drops: Percent) {
  var audit = Audit(size, seed, drops), rng = random.new(seed)
  audit.flood(edit rng)
  audit.mend()
  audit.wait(rng.below(20))

  members = audit.current_books().members.keys()
  left = rng.sample(members, 1 + rng.below(members.size))
  for name in audit.world.servers.keys() {
    if not left.has(name) { audit.world.crash(name) }
  }

  // Answers that are still on their way may complete a plan, and make old members of all who're
  // left.
  audit.wait(10)
  if audit.current_books().members.has_any(Set.of(left)) {
    audit.expect_progress()
  } else {
    audit.survey()
    expect audit.notices.has(:no_plan(:no_survivors))
  }

  audit.expect_honest_reports()
}

test "whichever members are left for good, they get going again" (
  size: ClusterSize,
  seed: Int,
  drops: Drops,
) {
  lose_some_for_good(size, seed, drops)
}

test "a plan may be applied just as all of its founders are lost" { lose_some_for_good(5, 0, 21) }

// Writes on both sides of some cuts, and leaves no leader to even the logs out.
fn Audit.drive_logs_apart(edit self, edit rng: random.Rng) {
  names = @world.servers.keys()
  for _ in 0..3 {
    @mend()
    @world.isolate(rng.sample(names, names.size / 2))
    for name in names {
      _ = @write(name)
      @wait(rng.below(20))
    }
  }

  for name in names { @world.crash(name) }
}

// Loses a server after each plan, and now and then gets one back.
fn lose_survivors_between_plans(size: ClusterSize, seed: Int, drops: Percent) -> Audit {
  var audit = Audit(size, seed, drops), rng = random.new(seed)
  for _ in 0..rng.below(40) { audit.stir(edit rng, []) }
  if rng.chance(0.8) { audit.drive_logs_apart(edit rng) }
  var lost = rng.sample(audit.world.servers.keys(), size / 2 + if rng.chance(0.8) { 1 } else { 0 })
  for _ in 0..5 {
    audit.mend()
    for name in lost { audit.world.crash(name) }
    audit.survey()
    lost = lost.filter(_ => rng.chance(0.9)) + rng.sample(audit.world.servers.keys(), 1)
    if audit.world.coordinator.stage is :proposed(proposed) and rng.chance(0.4) {
      lost.push(proposed.source)
    }

    for name in lost { audit.world.crash(name) }
    for _ in 0..rng.below(6) { audit.stir(edit rng, lost) }
    if rng.chance(0.6) { audit.approve() }
    for _ in 0..rng.below(12) { audit.stir(edit rng, lost) }
    audit.expect_honest_reports()
  }

  audit.expect_settled()
  audit.expect_honest_reports()
  audit
}

test "whichever survivors are lost between plans, what they reported still counts" (
  size: ClusterSize,
  seed: Int,
  drops: Drops,
) {
  _ = lose_survivors_between_plans(size, seed, drops)
}

test "those losses strand entries of every fate that only an earlier report has" {
  audits = List.filled_by(100, seed => lose_survivors_between_plans(7, seed, 10))
  for fate in loss.Fate.all { expect audits.any(audit => audit.dated_fates.has(fate)) }
  expect audits.any(audit => audit.books.size > 2)
}

// A change of voters is known by the entry that began it, whichever leader ends it.
data Change { at: Size, first: Entry, is_over: Bool }

fn voter_changes(entries: [Entry]) -> List<Change> {
  var found = List<Change>()
  for at, entry in entries {
    :members(members) = entry.record else continue
    if found.last()?.is_over == false {
      found[found.size - 1].is_over = true
    } else {
      found.push(Change { at, first: entry, is_over: members is :stable(_) })
    }
  }

  found
}

// The servers that these entries have removed, and haven't begun to add again.
fn retired_by(entries: [Entry]) -> List<Name> {
  var retired = List<Name>(), before = Membership.stable([])
  for entry in entries {
    :members(after) = entry.record else continue
    retired = (retired + before.names()).filter(name => not after.names().has(name))
    before = after
  }

  retired
}

// Expects that what a printed plan says of its survivors, below their table, is all that it knows.
fn Audit.expect_true_remarks(self, proposed: Plan) {
  known = proposed.history[..proposed.known_committed]
  var remarks = List<Text>()
  for survivor in proposed.survivors {
    latest = voter_changes(survivor.disk.log.entries).last() else continue
    if not voter_changes(known).has(Change { ..latest, is_over: true }) {
      remarks.push("{survivor.name} has a half-finished membership change")
    }
  }

  for name in proposed.voters() {
    if retired_by(known).has(name) { remarks.push("{name} had been removed") }
  }

  text = briefing.describe(proposed, @world.coordinator)
  lines = text.cut_text("The best history").0.lines()
  expect lines[proposed.survivors.size + 2..].map(line => copy line.cut(',').0) == remarks
}

// Going by its own history, the plan would shut out all who vote, or are about to.
fn leaves_all_voters_behind(proposed: Plan) -> Bool {
  var current = Set<Name>()
  for entry in proposed.history {
    if entry.record is :members(:stable(voters) | :joint(_, voters)) { current = Set.of(voters) }
  }

  not current.has_any(Set.of(proposed.voters()))
}

// Expects that just such a plan has a warning, as the last thing that the operator reads of it.
fn Audit.expect_due_warning(self, proposed: Plan) {
  cluster = @current_cluster()
  warning = briefing.describe(proposed, @world.coordinator).cut_text("\nWarning: ").1
  if leaves_all_voters_behind(proposed) {
    expect warning
      == "no survivor is known to be a current voter, so cluster {cluster} may still be working.\n"
  } else {
    expect warning is none
  }
}

// Changes the voters time after time, often cutting the leader off part of the way through, and
// draws up plans for a few survivors.
fn plan_between_changes(size: ClusterSize, seed: Int, drops: Percent) -> Audit {
  var audit = Audit(size, seed, drops), rng = random.new(seed)
  for _ in 0..4 {
    audit.mend()
    audit.wait(80)
    members = audit.current_books().members.keys()
    leader =
      members.first_where(name => audit.world.server(name).replica.leader() == name) else continue
    blank = "s{audit.world.servers.size}"
    audit.change_voters(leader, rng.sample(members + [blank], 1 + rng.below(5)))
    audit.wait(rng.below(25))
    if rng.chance(0.7) { audit.world.isolate([copy leader]) }
    audit.wait(rng.below(150))

    names = audit.world.servers.keys()
    audit.world.heal()
    for name in names { audit.world.crash(name) }
    for name in rng.sample(names, 1 + rng.below(4)) { audit.world.restart(name) }
    audit.survey()
    if rng.chance(0.3) { audit.approve() }
    audit.wait(20)
  }

  audit
}

test "however far a change of voters got, a plan says just what it knows of it" (
  size: ClusterSize,
  seed: Int,
  drops: Drops,
) {
  _ = plan_between_changes(size, seed, drops)
}

test "those plans have survivors that don't vote, missed a change's end, or hold another" {
  audits = List.filled_by(100, seed => plan_between_changes(5, seed, 10))
  plans = audits.flat_map(audit => audit.books.values().flat_map(books => books.plans))
  expect plans.any(drawn => leaves_all_voters_behind(drawn) and drawn.replaces() > 0)

  var removed = 0, missed_ends = 0, rival_ends = 0
  for drawn in plans {
    known = drawn.history[..drawn.known_committed]
    for survivor in drawn.survivors {
      if retired_by(known).has(survivor.name) { removed += 1 }
      own = survivor.disk.log
      latest = voter_changes(own.entries).last() else continue
      if not voter_changes(known).has(Change { ..latest, is_over: true }) { continue }
      if not latest.is_over { missed_ends += 1 }
      if not known.starts_with(own.entries[..own.membership_number]) { rival_ends += 1 }
    }
  }

  expect removed > 20 and missed_ends > 20 and rival_ends > 0
}

// One line of a loss report that lists cargo or a copy as stranded.
data Sighting { place: Origin, cargo: Cargo, fate: loss.Fate }

fn Audit.sightings(self) -> List<Sighting> {
  var seen = List<Sighting>()
  for past in @world.coordinator.applied {
    for found in loss.assess(past, @world.coordinator).stranded {
      place = Origin { cluster: past.replaces(), number: found.number, term: found.entry.term }
      cargo = match found.entry.record {
        :cargo(text) => Cargo { origin: place, text }
        :copy_of(original) => original
        else => continue
      }

      seen.push(Sighting { place, cargo, fate: found.fate })
    }
  }

  seen
}

// Expects that just the loss reports' cargo is listed, and that nothing else can be named.
fn Audit.expect_reported_cargo(edit self) {
  office = @world.coordinator
  seen = @sightings()
  items = stranded.list(office)
  origins = Set.of(seen.map(line => line.cargo.origin)).keys()
  expect items.map(item => item.cargo.origin)
    == origins.sorted_by(origin => (origin.cluster, origin.number, origin.term))

  strongest_first: List<loss.Fate> = [:committed, :unknown, :never_committed]
  for item in items {
    lines = seen.filter(line => line.cargo.origin == item.cargo.origin)
    expect item.fate == strongest_first.first_where(fate => lines.any(line => line.fate == fate))
    expect @finder.find(item.cargo.origin, office) == item.cargo
    for line in lines {
      expect line.cargo == item.cargo and @finder.find(line.place, office) == item.cargo
    }
  }

  for _, server in @world.servers {
    for at, entry in server.replica.disk.log.entries {
      for cluster in @books.keys() {
        place = Origin { cluster, number: at + 1, term: entry.term }
        expect (@finder.find(place, office) is not none)
          == seen.any(line => line.place == place or line.cargo.origin == place)
      }
    }
  }
}

// Expects that what the finder remembers from earlier names is just what it would work out now.
fn Audit.expect_fresh_finder(edit self) {
  nowhere = Origin { cluster: 0, number: 0, term: 0 }
  var fresh = stranded.Finder()
  expect fresh.find(nowhere, @world.coordinator) is none
  expect @finder.find(nowhere, @world.coordinator) is none
  expect @finder == fresh
}

// Each write has a text of its own, so this would see a shipment that's entered twice even if its
// origins were muddled.
fn Audit.expect_each_shipment_once(self) {
  for _, server in @world.servers {
    var texts = List<Text>()
    for entry in server.replica.disk.log.entries {
      if entry.record is :cargo(text) { texts.push(text) }
      if entry.record is :copy_of(cargo) { texts.push(cargo.text) }
    }

    expect Set.of(texts).size == texts.size
  }
}

// Asks every server, of any cluster, to restore some of the stranded cargo.
fn Audit.restore_some(edit self, edit rng: random.Rng) {
  ledger = copy @current_books().ledger
  for item in stranded.list(@world.coordinator) {
    for via in @world.servers.keys() {
      leader = @world.current_leader_via(via) catch _ { continue }
      expect @world.server(leader).cluster == @current_cluster()
      status = stranded.status(@world.server(leader).replica, item.cargo.origin)
      if status is :restored(number) { expect ledger[number - 1].record == :copy_of(item.cargo) }
      if status is :restored(number) | :waiting(number) {
        expect @world.restore(via, item.cargo) fails raft.Refusal.already_has(leader, number)
      } else if rng.chance(0.2) {
        _ = @world.restore(via, item.cargo)
        @restores.increment(item.cargo.origin)
      }
    }
  }

  @expect_each_shipment_once()
  @expect_fresh_finder()
}

// Time after time, cuts off a majority that goes on taking cargo and copies, and replaces it.
fn restore_between_floods(size: ClusterSize, seed: Int, drops: Percent) -> Audit {
  var audit = Audit(size, seed, drops), rng = random.new(seed)
  for _ in 0..4 {
    audit.mend()
    audit.wait(80)
    for _ in 0..rng.below(12) {
      audit.stir(edit rng, [])
      audit.restore_some(edit rng)
    }

    members = audit.current_books().members.keys()
    audit.world.isolate(rng.sample(members, (members.size + 1) / 2))
    for name in members {
      _ = audit.write(name)
      audit.restore_some(edit rng)
      audit.wait(rng.below(30))
    }

    audit.survey()
    if rng.chance(0.3) { audit.restore_some(edit rng) }
    audit.approve()
    audit.wait(rng.below(40))
    audit.expect_reported_cargo()
  }

  audit.expect_settled()
  audit.expect_honest_reports()
  audit.expect_reported_cargo()
  audit.restore_some(edit rng)
  audit
}

test "through floods, retries and changes of leader, stranded cargo goes back only once" (
  size: ClusterSize,
  seed: Int,
  drops: Drops,
) {
  _ = restore_between_floods(size, seed, drops)
}

test "those floods keep some copies, and strand others that are then restored again" {
  audits = List.filled_by(60, seed => restore_between_floods(9, seed, 10))
  plans = audits.flat_map(audit => audit.world.coordinator.applied)
  expect plans.count(past => past.history.any(entry => entry.record is :copy_of(_))) > 5
  expect audits.count(audit => audit.sightings().any(line => line.place != line.cargo.origin)) > 5
  expect audits.count(audit => audit.restores.any((_, times) => times > 1)) > 5
}

// The servers that the printed loss reports list under this heading.
fn Audit.listed_as(self, heading: Str) -> List<Name> {
  var names = List<Name>()
  for line in briefing.loss_report(@world.coordinator).lines() {
    listed = line.strip_prefix("{heading}: ") else continue
    for name in listed.trim_suffix(".").words() { names.push(name) }
  }

  names
}

// Expects that they're written off just if the reports list them all as not heard from.
fn Audit.write_off(edit self, names: [Name]) {
  var awaited = @listed_as("Not heard from"), gone = @listed_as("Written off")
  if @world.down.has(coordinator_name) {
    expect @world.write_off(names) fails Obstacle.down(coordinator_name)
  } else if names.first_where(name => not awaited.has(name)) is some(name) {
    expect @world.write_off(names) fails NotAwaited { name }
  } else {
    @world.write_off(names)
    awaited.retain(name => not names.has(name))
    gone.extend(names)
  }

  expect @listed_as("Not heard from") == awaited
  expect @listed_as("Written off").sorted() == gone.sorted()
}

// Runs the same floods twice over, and writes servers off in just one of the runs.
fn write_off_between_floods(size: ClusterSize, seed: Int, drops: Percent) -> Audit {
  var audit = Audit(size, seed, drops), rng = random.new(seed)
  var plain = Audit(size, seed, drops), plain_rng = random.new(seed)
  var picks = random.stream(seed, 2)
  for _ in 0..3 {
    audit.flood(edit rng)
    plain.flood(edit plain_rng)
    for _ in 0..picks.below(30) {
      audit.write_off(picks.sample(audit.world.servers.keys(), 1 + picks.below(3)))
    }

    audit.expect_honest_reports()
    expect audit.notices == plain.notices
    for name, server in plain.world.servers {
      expect audit.world.server(name).report() == server.report()
      expect glance(audit.world.server(name)) == glance(server)
    }

    for past in audit.world.coordinator.applied {
      expect loss.assess(past, audit.world.coordinator)
        == loss.assess(past, plain.world.coordinator)
    }
  }

  audit.expect_settled()
  plain.expect_settled()
  expect briefing.loss_report(audit.world.coordinator)
    == briefing.loss_report(plain.world.coordinator)
  audit
}

test "through floods, a write-off changes who is awaited and nothing else" (
  size: ClusterSize,
  seed: Int,
  drops: Drops,
) {
  _ = write_off_between_floods(size, seed, drops)
}

test "those floods write servers off, even with more than one recovery" {
  audits = List.filled_by(60, seed => write_off_between_floods(5, seed, 10))
  with_write_offs = audits.filter(audit => not audit.world.coordinator.written_off.is_empty())
  expect with_write_offs.size > 10 and with_write_offs.any(audit => audit.books.size > 2)
}

test "a second recovery hides no loss, however little its one survivor had copied" {
  var audit = Audit(3, 1, 0)
  audit.wait(40)
  for _ in 0..6 { _ = audit.write("a") }
  audit.wait(60)
  audit.recover_without(["b", "c"])
  audit.change_voters("a", ["a", "f"])
  audit.wait(each(0..50))
  audit.recover_without(["a"])
  audit.expect_honest_reports()
  audit.expect_settled()
  audit.expect_honest_reports()
  expect audit.home_of("f") == 2
}

// A recovery takes a few ticks once it's approved, so this covers every moment of one.
test "a crash of any node, at any moment of a recovery, only delays it" {
  var audit = Audit(5, 1, 0)
  audit.wait(40)
  for name in ["c", "d", "e"] { audit.world.crash(name) }
  _ = audit.write("a")
  audit.survey()
  audit.approve()
  audit.wait(each(0..16))

  victims: List<Name> = each(["a"], ["b"], [coordinator_name], ["a", "b", coordinator_name])
  for name in victims { audit.world.crash(name) }
  audit.wait(each(0, 50))
  for name in victims { audit.world.restart(name) }
  audit.wait(50)
  expect audit.world.server("a").cluster == 1 and audit.world.server("b").cluster == 1
  audit.expect_settled()
}

test "a cluster of any size gets a plan just when half or more of it is lost" {
  size = ClusterSize(each(1..=9))
  left = each(1..=size)
  var audit = Audit(size, 1, 0)
  audit.wait(40)
  for name in first_names[left..size] { audit.world.crash(name) }
  taken = audit.write("a")
  audit.survey()
  expect audit.notices.has(:drawn(1)) == (left * 2 <= size)
  if audit.drawn.get(1) is some(survivors) {
    expect survivors.map(was => was.name) == first_names[..left]
  }

  expect audit.books_of(0).ledger.any(entry => entry.record is :cargo(text) and text == taken)
    == (left * 2 > size)
}

test "a crash makes the coordinator forget its survey" {
  var audit = Audit(5, 1, 0)
  audit.world.start_survey()
  audit.world.crash(coordinator_name)
  audit.world.restart(coordinator_name)
  audit.wait(200)
  expect audit.notices.is_empty()
}

test "two of five commit nothing, and three do" {
  var audit = Audit(5, 1, 0)
  audit.wait(40)
  for name in ["c", "d", "e"] { audit.world.crash(name) }
  expect audit.world.write("b", "tea") == ("a", 3)
  expect audit.world.write("c", "rum") fails Obstacle.down("c")
  audit.wait(200)
  expect audit.books_of(0).ledger.size == 2

  audit.world.restart("c")
  audit.wait(40)
  expect audit.books_of(0).ledger.size == 3
}
