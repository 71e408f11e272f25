// Runs whole clusters through generated faults, while an auditor who sees every disk checks the
// rules in NOTES.md after each tick.

const five: List<Name> = ["a", "b", "c", "d", "e"]

type Audit {
  world: World,
  ledger: List<Entry> = [],  // all that any server has known to be committed
  leaders: Map<Term, Name> = Map(),
  writes: Int = 0,
}

fn Audit.new(seed: Int, loss: Percent) -> Audit {
  // With small batches, a follower is often part of the way through catching up.
  Audit { world: World(five, Conditions { seed, loss, batch_size: 2 }) }
}

fn Audit.wait(edit self, ticks: Int) {
  for _ in 0..ticks {
    @world.tick()
    @check()
  }
}

fn Audit.check(edit self) {
  for name, server in @world.servers {
    disk = server.replica.disk
    if server.replica.role is :leader(_) { expect @leaders.get_or_insert(disk.term, name) == name }
    shared_size = min(disk.committed, @ledger.size)
    expect disk.log.entries[..shared_size] == @ledger[..shared_size]
    @ledger.extend(disk.log.entries[shared_size..disk.committed])
  }
}

// Returns the cargo if a leader took it.
fn Audit.write(edit self, via: Name) -> Text? {
  @writes += 1
  cargo = "crate {@writes}"
  _ = @world.write(via, cargo) catch _ { return none }
  cargo
}

// Does one thing at random, and lets a little time pass.
fn Audit.stir(edit self, edit rng: random.Rng) {
  names = @world.servers.keys()
  name = names[rng.below(names.size)]
  match rng.below(11) {
    0..=3 => _ = @write(name)
    4 => @world.crash(name)
    5..=7 => @world.restart(name)
    8 => @world.isolate(rng.sample(names, 1 + rng.below(3)))
    9 => {
      voters = rng.sample(names + ["s{names.size}"], 1 + rng.below(5))
      _ = @world.change_voters(name, voters) catch _ {}
    }
    else => @world.heal()
  }

  @wait(rng.below(20))
}

fn Audit.mend_everything(edit self) {
  @world.heal()
  for name in @world.servers.keys() { @world.restart(name) }
}

// Expects that a write is soon committed. It's tried again if its leader is deposed.
fn Audit.expect_progress(edit self) {
  for _ in 0..30 {
    taken = @world.servers.keys().filter_map(name => @write(name))
    @wait(40)
    if @ledger.any(entry => entry.record is :cargo(text) and taken.has(text)) { return }
  }

  panic("the cluster commits nothing")
}

type Loss = Int where 0 <= it <= 25

test "through any faults, servers agree on what's committed" (seed: Int, loss: Loss) {
  var audit = Audit(seed, loss), rng = random.new(seed)
  for _ in 0..60 { audit.stir(edit rng) }
  audit.mend_everything()
  audit.expect_progress()
}

test "two of five commit nothing, and three do" {
  var audit = Audit(1, 0)
  audit.wait(40)
  for name in ["c", "d", "e"] { audit.world.crash(name) }
  expect audit.world.write("b", "tea") == ("a", 3)
  expect audit.world.write("c", "rum") fails NoLeader.down("c")
  audit.wait(200)
  expect audit.ledger.size == 2

  audit.world.restart("c")
  audit.wait(40)
  expect audit.ledger.size == 3
}
