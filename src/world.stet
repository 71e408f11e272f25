// The simulation: servers that crash and restart, the network between them, and time in ticks.
// It makes no decisions for the servers. The same seed and the same calls give the same run.
import random
import ./log { Entry, Log, Name, Term }
import ./network { Network, Percent }
import ./raft { BatchSize, Disk }
import ./server { Server }
import ./wire { Body, Outbox }

// Once a server has lost patience with its leader, it stands for election at one tick in this many.
const eagerness_odds = 12

pub data Conditions { seed: Int = 1, loss: Percent = 0, batch_size: BatchSize = 256 }

// Something that a person watching would want to know.
pub type Event = elected(leader: Name, term: Term) | committed(leader: Name, first: Int, last: Int)

// Why a request didn't get to a leader.
pub type NoLeader = down(Name) | none_known(Name)

pub type World {
  pub readonly now: Int = 0,
  pub readonly servers: Map<Name, Server>,
  pub readonly down: Set<Name> = Set(),
  batch_size: BatchSize,
  network: Network<Body>,
  rng: random.Rng,
  events: List<(Int, Event)> = [],
}

// Starts a cluster of these servers. The first one stands for election at once.
pub fn World.new(names: [Name], conditions: Conditions) -> World {
  require not names.is_empty()

  founding = Entry { term: 0, record: :members(:stable(copy names)) }
  disk = Disk { log: Log.of([founding]), committed: 1 }
  var world = World {
    servers: Map.of(names, name => (name, Server(name, 0, disk, conditions.batch_size))),
    batch_size: conditions.batch_size,
    network: network.new(random.stream(conditions.seed, 0), conditions.loss),
    rng: random.stream(conditions.seed, 1),
  }

  world.step(names[0], (edit server, edit outbox) => server.start_poll(edit outbox))
  world
}

// Returns what has happened since the last call, each with its tick.
pub fn World.take_events(edit self) -> List<(Int, Event)> { replace(edit @events, []) }

pub fn World.tick(edit self) {
  @now += 1
  for packet in @network.tick() {
    if @down.has(packet.to) { continue }
    @step(packet.to, (edit server, edit outbox) => server.receive(packet.body, edit outbox))
  }

  for name in @servers.keys() {
    if @down.has(name) { continue }
    is_eager = @rng.below(eagerness_odds) == 0
    @step(name, (edit server, edit outbox) => server.tick(is_eager, edit outbox))
  }
}

// Lets one server act, sends what it has to send, and notes what became of it.
fn World.step<E>(edit self, name: Name, act: fn(edit Server, edit Outbox) fails E) {
  edit server = @servers.get(name) else panic("callers only name servers that exist")
  before = glance(server)
  var outbox: Outbox = []
  act(edit server, edit outbox)
  for event in changes(name, before, glance(server)) { @events.push((@now, event)) }
  for packet in take outbox { @network.send(packet) }
}

// As much of a server as it takes to tell what a step did.
data Glance { is_leader: Bool, term: Term, committed: Size }

fn glance(server: Server) -> Glance {
  Glance {
    is_leader: server.replica.role is :leader(_),
    term: server.replica.disk.term,
    committed: server.replica.disk.committed,
  }
}

fn changes(name: Name, before: Glance, after: Glance) -> List<Event> {
  var events = List<Event>()
  if after.is_leader and not before.is_leader { events.push(:elected(name, after.term)) }
  if before.is_leader and after.committed > before.committed {
    events.push(:committed(name, before.committed + 1, after.committed))
  }

  events
}

// Faults

// Stops a server. It keeps its disk and nothing else.
pub fn World.crash(edit self, name: Name) {
  @down.add(name)
  @step(name, (edit server, edit _outbox) => server.restart())
}

pub fn World.restart(edit self, name: Name) { _ = @down.swap_remove(name) }

pub fn World.isolate(edit self, names: [Name]) { @network.isolate(names) }

pub fn World.heal(edit self) { @network.heal() }

// Requests

pub fn World.server(self, name: Name) -> read Server {
  @servers.get(name) else panic("callers only name servers that exist")
}

// The leader that a clerk who stands beside this server is sent to, and can reach.
fn World.leader_via(self, name: Name) -> Name {
  if @down.has(name) { fail NoLeader.down(name) }
  leader = @server(name).replica.leader() else fail NoLeader.none_known(name)
  if not @network.connects(name, leader) or @server(leader).replica.leader() != leader {
    fail NoLeader.none_known(name)
  }

  leader
}

// Hands a line of cargo to a leader. Returns that leader, and the entry's number.
pub fn World.write(edit self, via: Name, cargo: Str) -> (Name, Size) {
  leader = @leader_via(via)
  @step(leader, (edit server, edit _outbox) => server.write(cargo))
  (leader, @server(leader).replica.disk.log.size())
}

// Asks a leader to move to these voters, and starts a blank server for each name that's new.
// Returns that leader.
pub fn World.change_voters(edit self, via: Name, voters: [Name]) -> Name {
  leader = @leader_via(via)
  @step(leader, (edit server, edit _outbox) => server.change_voters(voters))
  cluster = @server(leader).cluster
  for name in voters {
    if not @servers.has(name) { @servers[name] = Server(name, cluster, Disk {}, @batch_size) }
  }

  leader
}
