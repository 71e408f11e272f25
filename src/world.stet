// The simulation: servers that crash and restart, the network between them, and time in ticks.
// It makes no decisions for the servers. The same seed and the same calls give the same run.
import random
import ./coordinator { Coordinator, Notice, newest_cluster }
import ./log { Cargo, Entry, Name, Term }
import ./network { Network, Percent }
import ./plan { ClusterId }
import ./raft { BatchSize, Disk }
import ./server { Server }
import ./wire { Body, Outbox, coordinator_name }

// Once a server has lost patience with its leader, it stands for election at one tick in this many.
const eagerness_odds = 12

pub data Conditions { seed: Int = 1, loss: Percent = 0, batch_size: BatchSize = 256 }

// Something that a person watching would want to know.
pub type Event =
  | elected(leader: Name, cluster: ClusterId, term: Term)
  | committed(leader: Name, cluster: ClusterId, first: Int, last: Int)
  | held(Name, ClusterId)
  | released(Name)
  | joined(Name, ClusterId)
  | shut_out(Name)
  | notice(Notice)

// Why a request didn't get to whoever could act on it.
pub type Obstacle = down(Name) | replaced(Name) | no_leader(Name)

pub type World {
  pub readonly now: Int = 0,
  pub readonly servers: Map<Name, Server>,
  pub readonly coordinator: Coordinator,
  pub readonly down: Set<Name> = Set(),
  batch_size: BatchSize,
  network: Network<Body>,
  rng: random.Rng,
  events: List<(Int, Event)> = [],
}

// Starts a cluster of these servers. The first one stands for election at once.
pub fn World.new(names: [Name], conditions: Conditions) -> World {
  require not names.is_empty()

  disk = Disk.first(names)
  var world = World {
    servers: Map.of(names, name => (name, Server(name, 0, disk, conditions.batch_size))),
    coordinator: Coordinator(names),
    batch_size: conditions.batch_size,
    network: network.new(random.stream(conditions.seed, 0), conditions.loss),
    rng: random.stream(conditions.seed, 1),
  }

  world.step(names[0], (edit server, edit outbox) => server.start_poll(edit outbox))
  world
}

// Returns what has happened since the last call, each with its tick.
pub fn World.take_events(edit self) -> List<(Int, Event)> { replace(edit @events, []) }

pub fn World.tick(edit self) {
  @now += 1
  for packet in @network.tick() {
    if @down.has(packet.to) { continue }
    if packet.body is :answer(answer) {
      @coordinate((edit node, edit outbox) => node.receive(packet.from, answer, edit outbox))
    } else {
      @step(packet.to, (edit server, edit outbox) => server.receive(packet.body, edit outbox))
    }
  }

  for name in @servers.keys() {
    if @down.has(name) { continue }
    is_eager = @rng.below(eagerness_odds) == 0
    @step(name, (edit server, edit outbox) => server.tick(is_eager, edit outbox))
  }

  if not @down.has(coordinator_name) {
    @coordinate((edit node, edit outbox) => node.tick(edit outbox))
  }
}

fn World.coordinate(edit self, act: fn(edit Coordinator, edit Outbox) -> Notice?) {
  var outbox: Outbox = []
  if act(edit @coordinator, edit outbox) is some(notice) { @events.push((@now, :notice(notice))) }
  for packet in take outbox { @network.send(packet) }
}

// Lets one server act, sends what it has to send, and notes what became of it.
fn World.step<E>(edit self, name: Name, act: fn(edit Server, edit Outbox) fails E) {
  edit server = @servers.get(name) else panic("callers only name servers that exist")
  before = glance(server)
  var outbox: Outbox = []
  act(edit server, edit outbox)
  for event in changes(name, before, glance(server)) { @events.push((@now, event)) }
  for packet in take outbox { @network.send(packet) }
}

// As much of a server as it takes to tell what a step did.
data Glance {
  cluster: ClusterId,
  held_for: ClusterId?,
  is_shut_out: Bool,
  is_leader: Bool,
  term: Term,
  committed: Size,
}

fn glance(server: Server) -> Glance {
  Glance {
    cluster: server.cluster,
    held_for: if server.standing is :held(held) { held.id } else { none },
    is_shut_out: server.standing is :shut_out(_),
    is_leader: server.replica.role is :leader(_),
    term: server.replica.disk.term,
    committed: server.replica.disk.committed,
  }
}

fn changes(name: Name, before: Glance, after: Glance) -> List<Event> {
  var events = List<Event>()
  if after.is_leader and not before.is_leader {
    events.push(:elected(name, after.cluster, after.term))
  }

  // In a later term, it has only learned what another leader committed, perhaps in place of its
  // own.
  if before.is_leader and after.term == before.term and after.committed > before.committed {
    events.push(:committed(name, after.cluster, before.committed + 1, after.committed))
  }

  if after.is_shut_out and not before.is_shut_out { events.push(:shut_out(name)) }
  if after.cluster != before.cluster {
    events.push(:joined(name, after.cluster))
  } else if after.held_for != before.held_for {
    events.push(if after.held_for is some(id) { :held(name, id) } else { :released(name) })
  }

  events
}

// Faults

// Stops a server or the coordinator. It keeps what it has saved, and nothing else.
pub fn World.crash(edit self, name: Name) {
  @down.add(name)
  if name == coordinator_name { return @coordinator.restart() }
  @step(name, (edit server, edit _outbox) => server.restart())
}

pub fn World.restart(edit self, name: Name) { _ = @down.swap_remove(name) }

pub fn World.isolate(edit self, names: [Name]) { @network.isolate(names) }

pub fn World.heal(edit self) { @network.heal() }

// Requests

pub fn World.server(self, name: Name) -> read Server {
  @servers.get(name) else panic("callers only name servers that exist")
}

// The leader that a clerk who stands beside this server is sent to, and can reach.
pub fn World.leader_via(self, name: Name) -> Name {
  if @down.has(name) { fail Obstacle.down(name) }
  leader = @server(name).replica.leader() else fail Obstacle.no_leader(name)
  is_still_its_leader =
    @server(leader).cluster == @server(name).cluster and @server(leader).replica.leader() == leader
  if not is_still_its_leader or not @network.connects(name, leader) {
    fail Obstacle.no_leader(name)
  }

  leader
}

// A request that's made at one server changes no server of any other cluster.
pub spec fn World.spares_other_clusters(self, before: Map<Name, Server>, via: Name) -> Bool {
  every name, server in before {
    before.get(via)?.cluster == server.cluster or identical(@servers.get(name), server)
  }
}

// Hands a line of cargo to a leader. Returns that leader, and the entry's number.
pub fn World.write(edit self, via: Name, cargo: Str) -> (Name, Size) {
  claim @spares_other_clusters(old @servers, via)

  leader = @leader_via(via)
  @step(leader, (edit server, edit _outbox) => server.write(cargo))
  (leader, @server(leader).replica.disk.log.size())
}

// Asks a leader to move to these voters, and starts a blank server for each name that's new.
// Returns that leader.
pub fn World.change_voters(edit self, via: Name, voters: [Name]) -> Name {
  claim @spares_other_clusters(old @servers, via)

  leader = @leader_via(via)
  @step(leader, (edit server, edit _outbox) => server.change_voters(voters))
  cluster = @server(leader).cluster
  for name in voters {
    if @servers.has(name) { continue }
    @servers[name] = Server(name, cluster, Disk {}, @batch_size)
    @coordinator.enroll(name, cluster)
  }

  leader
}

// The operator's actions

pub fn World.reach_coordinator(self) {
  if @down.has(coordinator_name) { fail Obstacle.down(coordinator_name) }
}

// The leader to ask about stranded cargo. Only the current cluster's will do.
pub fn World.current_leader_via(self, name: Name) -> Name {
  claim if succeeds {
    @servers.get(result)?.cluster == newest_cluster(@coordinator.applied)
  }

  @reach_coordinator()
  if @down.has(name) { fail Obstacle.down(name) }
  if @server(name).cluster != @coordinator.cluster() { fail Obstacle.replaced(name) }
  @leader_via(name)
}

// Hands that leader a copy of stranded cargo. Returns the leader, and the entry's number.
pub fn World.restore(edit self, via: Name, cargo: Cargo) -> (Name, Size) {
  claim @spares_other_clusters(old @servers, via)
  claim identical(@coordinator, old @coordinator)

  // It adds just that copy, to just one log of the current cluster. A refusal changes no log.
  claim every name, before in old @servers {
    @servers.get(name) is some(after)
      and if succeeds and name == result.0 {
        after.cluster == newest_cluster(@coordinator.applied)
          and after.replica.disk.log.entries
            == before.replica.disk.log.entries
              + [Entry { term: before.replica.disk.term, record: :copy_of(cargo) }]
      } else {
        after.replica.disk == before.replica.disk
      }
  }

  leader = @current_leader_via(via)
  @step(leader, (edit server, edit _outbox) => server.restore(cargo))
  (leader, @server(leader).replica.disk.log.size())
}

pub fn World.start_survey(edit self) {
  @reach_coordinator()
  @coordinate((edit node, edit _outbox) => node.start_survey())
}

pub fn World.approve(edit self, id: ClusterId) {
  @reach_coordinator()
  @coordinator.approve(id)
}

// Returns false if no plan was open.
pub fn World.cancel(edit self) -> Bool {
  @reach_coordinator()
  notice = @coordinator.cancel() else return false
  @events.push((@now, :notice(notice)))
  true
}

pub fn World.write_off(edit self, names: [Name]) {
  // It changes no server, sends nothing and takes no time.
  claim identical(self, World { ..old self, coordinator: @coordinator })

  @reach_coordinator()
  @coordinator.write_off(names)
}
