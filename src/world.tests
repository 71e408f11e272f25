// Runs whole clusters under the auditor in src/audit/: first by example, and then through generated
// faults.
import ./audit/auditor { Audit, ClusterSize, first_names }
import ./audit/checks
import ./audit/models { Change, leaves_all_voters_behind, retired_by, sightings, voter_changes }
import ./briefing
import ./loss

// Examples

test "two of five commit nothing, and three do" {
  var audit = Audit(5, 1, 0)
  audit.wait(40)
  for name in ["c", "d", "e"] { audit.world.crash(name) }
  expect audit.world.write("b", "tea") == ("a", 3)
  expect audit.world.write("c", "rum") fails Obstacle.down("c")
  audit.wait(200)
  expect audit.books_of(0).ledger.size == 2

  audit.world.restart("c")
  audit.wait(40)
  expect audit.books_of(0).ledger.size == 3
}

test "a cluster of any size gets a plan just when half or more of it is lost" {
  size = ClusterSize(each(1..=9))
  left = each(1..=size)
  var audit = Audit(size, 1, 0)
  audit.wait(40)
  for name in first_names[left..size] { audit.world.crash(name) }
  taken = audit.write("a")
  audit.survey()
  expect audit.notices.has(:drawn(1)) == (left * 2 <= size)
  if audit.drawn.get(1) is some(survivors) {
    expect survivors.map(was => was.name) == first_names[..left]
  }

  expect audit.books_of(0).ledger.any(entry => entry.record is :cargo(text) and text == taken)
    == (left * 2 > size)
}

test "a crash makes the coordinator forget its survey" {
  var audit = Audit(5, 1, 0)
  audit.world.start_survey()
  audit.world.crash(coordinator_name)
  audit.world.restart(coordinator_name)
  audit.wait(200)
  expect audit.notices.is_empty()
}

// A recovery takes a few ticks once it's approved, so this covers every moment of one.
test "a crash of any node, at any moment of a recovery, only delays it" {
  var audit = Audit(5, 1, 0)
  audit.wait(40)
  for name in ["c", "d", "e"] { audit.world.crash(name) }
  _ = audit.write("a")
  audit.survey()
  audit.approve()
  audit.wait(each(0..16))

  victims: List<Name> = each(["a"], ["b"], [coordinator_name], ["a", "b", coordinator_name])
  for name in victims { audit.world.crash(name) }
  audit.wait(each(0, 50))
  for name in victims { audit.world.restart(name) }
  audit.wait(50)
  expect audit.world.server("a").cluster == 1 and audit.world.server("b").cluster == 1
  audit.expect_settled()
}

test "a second recovery hides no loss, however little its one survivor had copied" {
  var audit = Audit(3, 1, 0)
  audit.wait(40)
  for _ in 0..6 { _ = audit.write("a") }
  audit.wait(60)
  audit.recover_without(["b", "c"])
  audit.change_voters("a", ["a", "f"])
  audit.wait(each(0..50))
  audit.recover_without(["a"])
  checks.expect_honest_reports(edit audit)
  audit.expect_settled()
  checks.expect_honest_reports(edit audit)
  expect audit.home_of("f") == 2
}

// Generated faults

type Drops = Int where 0 <= it <= 25

// Does one thing at random, and lets a little time pass. Servers that are `lost` stay down.
fn Audit.stir(edit self, edit rng: random.Rng, lost: [Name]) {
  names = @world.servers.keys()
  name = names[rng.below(names.size)]
  match rng.below(14) {
    0..=3 => _ = @write(name)
    4 => @world.crash(name)
    5..=7 => if not lost.has(name) { @world.restart(name) }
    8 => @world.isolate(rng.sample(names + [coordinator_name], 1 + rng.below(3)))
    9 | 10 => @world.heal()
    11 => {
      // It may well name servers of other clusters, which must then count for nothing.
      @change_voters(name, rng.sample(names + ["s{names.size}"], 1 + rng.below(max(@size, 5))))
    }
    12 => @world.crash(coordinator_name)
    else => @world.restart(coordinator_name)
  }

  @wait(rng.below(15))
}

// Loses some servers, and tries a recovery that anything may interrupt.
fn Audit.flood(edit self, edit rng: random.Rng) {
  for _ in 0..rng.below(30) { @stir(edit rng, []) }
  lost = rng.sample(@world.servers.keys(), 1 + rng.below(max(@size - 1, 1)))
  if rng.chance(0.3) {
    @world.isolate(lost)
  } else {
    for name in lost { @world.crash(name) }
  }

  @world.restart(coordinator_name)
  @survey()

  for _ in 0..rng.below(4) { @stir(edit rng, lost) }
  if rng.chance(0.9) { @approve() }
  for _ in 0..rng.below(6) { @stir(edit rng, lost) }
  if rng.chance(0.1) {
    _ = @world.cancel() catch _ {}
  }
}

// Writes on both sides of some cuts, and leaves no leader to even the logs out.
fn Audit.drive_logs_apart(edit self, edit rng: random.Rng) {
  names = @world.servers.keys()
  for _ in 0..3 {
    @mend()
    @world.isolate(rng.sample(names, names.size / 2))
    for name in names {
      _ = @write(name)
      @wait(rng.below(20))
    }
  }

  for name in names { @world.crash(name) }
}

test "through any faults, servers agree on what's committed" (
  size: ClusterSize,
  seed: Int,
  drops: Drops,
) {
  var audit = Audit(size, seed, drops), rng = random.new(seed)
  for _ in 0..80 { audit.stir(edit rng, []) }
  audit.mend()
  audit.expect_progress()
  expect audit.books.size == 1
}

// Floods and interrupted recoveries

fn three_floods(size: ClusterSize, seed: Int, drops: Percent) -> Audit {
  var audit = Audit(size, seed, drops), rng = random.new(seed)
  for _ in 0..3 {
    audit.flood(edit rng)
    checks.expect_honest_reports(edit audit)
  }

  audit.expect_settled()
  checks.expect_honest_reports(edit audit)
  audit.expect_progress()
  audit
}

test "through floods and interrupted recoveries, every rule holds" (
  size: ClusterSize,
  seed: Int,
  drops: Drops,
) {
  _ = three_floods(size, seed, drops)
}

test "those floods recover a cluster of each size, odd or even" {
  size = ClusterSize(each(2..=9))
  expect List.filled_by(6, seed => three_floods(size, seed, 10)).any(audit => audit.books.size > 1)
}

test "those floods reach every way that a recovery can end" {
  audits = List.filled_by(100, seed => three_floods(5, seed, 10))
  notices = audits.flat_map(audit => audit.notices)
  expect notices.count(told => told is :applied(_)) > 50
  expect notices.count(told => told is :refused(_, _)) > 5
  expect notices.count(told => told is :canceled(_)) > 5
  expect notices.count(told => told is :no_plan(:can_elect(_))) > 5
  expect not notices.any(told => told is :no_plan(:contradiction(_, _)))
  expect audits.any(audit => audit.books.size > 2)
  for fate in loss.Fate.all { expect audits.any(audit => audit.stranded_fates.has(fate)) }
}

// Members that are lost for good

fn lose_some_for_good(size: ClusterSize, seed: Int, drops: Percent) {
  var audit = Audit(size, seed, drops), rng = random.new(seed)
  audit.flood(edit rng)
  audit.mend()
  audit.wait(rng.below(20))

  members = audit.current_books().members.keys()
  left = rng.sample(members, 1 + rng.below(members.size))
  for name in audit.world.servers.keys() {
    if not left.has(name) { audit.world.crash(name) }
  }

  // Answers that are still on their way may complete a plan, and make old members of all who're
  // left.
  audit.wait(10)
  if audit.current_books().members.has_any(Set.of(left)) {
    audit.expect_progress()
  } else {
    audit.survey()
    expect audit.notices.has(:no_plan(:no_survivors))
  }

  checks.expect_honest_reports(edit audit)
}

test "whichever members are left for good, they get going again" (
  size: ClusterSize,
  seed: Int,
  drops: Drops,
) {
  lose_some_for_good(size, seed, drops)
}

test "a plan may be applied just as all of its founders are lost" { lose_some_for_good(5, 0, 21) }

// Survivors that are lost between plans

// Loses a server after each plan, and now and then gets one back.
fn lose_survivors_between_plans(size: ClusterSize, seed: Int, drops: Percent) -> Audit {
  var audit = Audit(size, seed, drops), rng = random.new(seed)
  for _ in 0..rng.below(40) { audit.stir(edit rng, []) }
  if rng.chance(0.8) { audit.drive_logs_apart(edit rng) }
  var lost = rng.sample(audit.world.servers.keys(), size / 2 + if rng.chance(0.8) { 1 } else { 0 })
  for _ in 0..5 {
    audit.mend()
    for name in lost { audit.world.crash(name) }
    audit.survey()
    lost = lost.filter(_ => rng.chance(0.9)) + rng.sample(audit.world.servers.keys(), 1)
    if audit.world.coordinator.stage is :proposed(proposed) and rng.chance(0.4) {
      lost.push(proposed.source)
    }

    for name in lost { audit.world.crash(name) }
    for _ in 0..rng.below(6) { audit.stir(edit rng, lost) }
    if rng.chance(0.6) { audit.approve() }
    for _ in 0..rng.below(12) { audit.stir(edit rng, lost) }
    checks.expect_honest_reports(edit audit)
  }

  audit.expect_settled()
  checks.expect_honest_reports(edit audit)
  audit
}

test "whichever survivors are lost between plans, what they reported still counts" (
  size: ClusterSize,
  seed: Int,
  drops: Drops,
) {
  _ = lose_survivors_between_plans(size, seed, drops)
}

test "those losses strand entries of every fate that only an earlier report has" {
  audits = List.filled_by(100, seed => lose_survivors_between_plans(7, seed, 10))
  for fate in loss.Fate.all { expect audits.any(audit => audit.dated_fates.has(fate)) }
  expect audits.any(audit => audit.books.size > 2)
}

// Plans between changes of voters

// Changes the voters time after time, often cutting the leader off part of the way through, and
// draws up plans for a few survivors.
fn plan_between_changes(size: ClusterSize, seed: Int, drops: Percent) -> Audit {
  var audit = Audit(size, seed, drops), rng = random.new(seed)
  for _ in 0..4 {
    audit.mend()
    audit.wait(80)
    members = audit.current_books().members.keys()
    leader =
      members.first_where(name => audit.world.server(name).replica.leader() == name) else continue
    blank = "s{audit.world.servers.size}"
    audit.change_voters(leader, rng.sample(members + [blank], 1 + rng.below(5)))
    audit.wait(rng.below(25))
    if rng.chance(0.7) { audit.world.isolate([copy leader]) }
    audit.wait(rng.below(150))

    names = audit.world.servers.keys()
    audit.world.heal()
    for name in names { audit.world.crash(name) }
    for name in rng.sample(names, 1 + rng.below(4)) { audit.world.restart(name) }
    audit.survey()
    if rng.chance(0.3) { audit.approve() }
    audit.wait(20)
  }

  audit
}

test "however far a change of voters got, a plan says just what it knows of it" (
  size: ClusterSize,
  seed: Int,
  drops: Drops,
) {
  _ = plan_between_changes(size, seed, drops)
}

test "those plans have survivors that don't vote, missed a change's end, or hold another" {
  audits = List.filled_by(100, seed => plan_between_changes(5, seed, 10))
  plans = audits.flat_map(audit => audit.books.values().flat_map(books => books.plans))
  expect plans.any(drawn => leaves_all_voters_behind(drawn) and drawn.replaces() > 0)

  var removed = 0, missed_ends = 0, rival_ends = 0
  for drawn in plans {
    known = drawn.history[..drawn.known_committed]
    for survivor in drawn.survivors {
      if retired_by(known).has(survivor.name) { removed += 1 }
      own = survivor.disk.log
      latest = voter_changes(own.entries).last() else continue
      if not voter_changes(known).has(Change { ..latest, is_over: true }) { continue }
      if not latest.is_over { missed_ends += 1 }
      if not known.starts_with(own.entries[..own.membership_number]) { rival_ends += 1 }
    }
  }

  expect removed > 20 and missed_ends > 20 and rival_ends > 0
}

// Restores between floods

// Time after time, cuts off a majority that goes on taking cargo and copies, and replaces it.
fn restore_between_floods(size: ClusterSize, seed: Int, drops: Percent) -> Audit {
  var audit = Audit(size, seed, drops), rng = random.new(seed)
  for _ in 0..4 {
    audit.mend()
    audit.wait(80)
    for _ in 0..rng.below(12) {
      audit.stir(edit rng, [])
      audit.restore_some(edit rng)
    }

    members = audit.current_books().members.keys()
    audit.world.isolate(rng.sample(members, (members.size + 1) / 2))
    for name in members {
      _ = audit.write(name)
      audit.restore_some(edit rng)
      audit.wait(rng.below(30))
    }

    audit.survey()
    if rng.chance(0.3) { audit.restore_some(edit rng) }
    audit.approve()
    audit.wait(rng.below(40))
    checks.expect_reported_cargo(edit audit)
  }

  audit.expect_settled()
  checks.expect_honest_reports(edit audit)
  checks.expect_reported_cargo(edit audit)
  audit.restore_some(edit rng)
  audit
}

test "through floods, retries and changes of leader, stranded cargo goes back only once" (
  size: ClusterSize,
  seed: Int,
  drops: Drops,
) {
  _ = restore_between_floods(size, seed, drops)
}

test "those floods keep some copies, and strand others that are then restored again" {
  audits = List.filled_by(60, seed => restore_between_floods(9, seed, 10))
  plans = audits.flat_map(audit => audit.world.coordinator.applied)
  expect plans.count(past => past.history.any(entry => entry.record is :copy_of(_))) > 5
  expect audits.count(
    audit => sightings(audit.world.coordinator).any(line => line.place != line.cargo.origin)
  ) > 5
  expect audits.count(audit => audit.restores.any((_, times) => times > 1)) > 5
}

// Write-offs between floods

// Runs the same floods twice over, and writes servers off in just one of the runs.
fn write_off_between_floods(size: ClusterSize, seed: Int, drops: Percent) -> Audit {
  var audit = Audit(size, seed, drops), rng = random.new(seed)
  var plain = Audit(size, seed, drops), plain_rng = random.new(seed)
  var picks = random.stream(seed, 2)
  for _ in 0..3 {
    audit.flood(edit rng)
    plain.flood(edit plain_rng)
    for _ in 0..picks.below(30) {
      audit.write_off(picks.sample(audit.world.servers.keys(), 1 + picks.below(3)))
    }

    checks.expect_honest_reports(edit audit)
    expect audit.notices == plain.notices
    for name, server in plain.world.servers {
      expect audit.world.server(name).report() == server.report()
      expect glance(audit.world.server(name)) == glance(server)
    }

    for past in audit.world.coordinator.applied {
      expect loss.assess(past, audit.world.coordinator)
        == loss.assess(past, plain.world.coordinator)
    }
  }

  audit.expect_settled()
  plain.expect_settled()
  expect briefing.loss_report(audit.world.coordinator)
    == briefing.loss_report(plain.world.coordinator)
  audit
}

test "through floods, a write-off changes who is awaited and nothing else" (
  size: ClusterSize,
  seed: Int,
  drops: Drops,
) {
  _ = write_off_between_floods(size, seed, drops)
}

test "those floods write servers off, even with more than one recovery" {
  audits = List.filled_by(60, seed => write_off_between_floods(5, seed, 10))
  with_write_offs = audits.filter(audit => not audit.world.coordinator.written_off.is_empty())
  expect with_write_offs.size > 10 and with_write_offs.any(audit => audit.books.size > 2)
}
