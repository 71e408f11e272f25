// The real servers and the real coordinator, on the worst network there could be: any packet that
// was ever sent may arrive at any time, any number of times or never. The command doesn't run this.
// It's here so that the claims below, which are about all the nodes together, hold of every run.
import ../coordinator { Coordinator, newest_cluster, takes_in }
import ../log { Cargo, Name }
import ../network { Packet }
import ../plan { ClusterId, Plan, Report }
import ../raft { BatchSize, Disk }
import ../server { Server }
import ../wire { Body, Outbox }
import ./cluster { is_new_to }
import ./tracking { Clusters, Scene, coordinator_keeps_track }

pub type Fleet {
  pub readonly servers: Map<Name, Server>,
  pub readonly coordinator: Coordinator,
  pub readonly sent: List<Packet<Body>> = [],
  // Every plan that was ever drawn up, whatever became of it.
  pub readonly drawn: List<Frozen<Plan>> = [],
  // Each plan as it was on offer when the operator approved it.
  pub readonly approved: Map<ClusterId, Frozen<Plan>> = Map(),
  pub readonly clusters: ProofOnly<Clusters>,
}
  // Rule 7. Each cluster has a sound history, which theorems.stet draws the conclusions from.
  claim @clusters.tracks(scene_of(@servers, @sent, @coordinator))
  // Rule 1. Every server whose answer to the survey arrived is one of the plan's survivors.
  claim every method {
    if old @coordinator.stage is :surveying(_, reports) and @coordinator.stage is :proposed(drawn) {
      every _, report in reports { drawn.survivors.has(report.value) }
    }
  }
  // Rule 2. No server is held for a plan, or is in its cluster, unless that plan was approved.
  claim every past in @coordinator.applied { @approved.get(past.id) == past }
  claim every _, server in @servers {
    (server.cluster == 0 or @coordinator.has_applied(server.cluster))
      and if server.standing is :held(held) { @approved.get(held.id) == held }
  }
  // Rule 3. As a plan is applied, each survivor is really just as the plan describes it.
  claim every method {
    if @coordinator.applied != old @coordinator.applied {
      @coordinator.applied.last() is some(latest) and every survivor in latest.survivors {
        @servers.get(survivor.name) is some(server) and server.is_described_by(survivor)
      }
    }
  }
  // Rules 1 and 5. From then on, each survivor is either still held for it, or has joined and has
  // its whole history committed.
  claim every past in @coordinator.applied {
    every survivor in past.survivors {
      @servers.get(survivor.name) is some(server) and is_bound_by(server, past)
    }
  }
  // Rule 4. The roster says where each server belongs, and one that was left behind stays there.
  claim every name, _ in @coordinator.roster { @servers.has(name) }
  claim every name, server in @servers {
    server.replica.name == name and @coordinator.roster.get(name) == home_of(server, @coordinator)
  }
  claim every method {
    every name, home in old @coordinator.roster {
      if home < newest_cluster(old @coordinator.applied) { @coordinator.roster.get(name) == home }
    }
  }
  // A server is shut out only if its cluster has really been replaced.
  claim every _, server in @servers {
    if server.standing is :shut_out(by) {
      server.cluster < by <= newest_cluster(@coordinator.applied)
    }
  }
  // Rule 6. A log that was handed in is all that its server has, or will ever have.
  claim every name, report in @coordinator.returned {
    @servers.get(name) is some(server)
      and server.standing is :shut_out(_)
      and server.is_described_by(report)
  }
  // Rule 6. A report is on file until its server is in a later plan for the same cluster.
  claim every earlier in @drawn {
    every survivor in earlier.survivors { is_on_file(survivor.name, earlier, @coordinator) }
  }
  // Each report on file was made for the plan that it names, and its commits are real.
  claim every name, dated in @coordinator.reported {
    dated.report.name == name and any earlier in @drawn {
      earlier.id == dated.as_of and earlier.survivors.has(dated.report)
    }
  }
  claim every earlier in @drawn {
    every survivor in earlier.survivors { is_borne_out(survivor, @servers) }
  }
  // Rule 13. Only a server that was left behind in a replaced cluster is written off.
  claim every name in @coordinator.written_off {
    @coordinator.roster.get(name) is some(home) and home < newest_cluster(@coordinator.applied)
  }

  // The rest is what makes those hold from one step to the next.
  claim every earlier in @drawn {
    earlier.id <= @coordinator.last_plan
      and (every other in @drawn {
        if other.id == earlier.id { other == earlier }
      })
      and every past in @coordinator.applied {
        if past.replaces() == earlier.replaces() { earlier.id <= past.id }
      }
  }
  claim every past in @coordinator.applied { @drawn.has(past) }
  claim if @coordinator.stage is :proposed(open) | :approved(open, _) { @drawn.has(open) }
  claim every id, _ in @clusters.by_id { id <= newest_cluster(@coordinator.applied) }
  claim every packet in @sent { is_still_true(packet, @servers, @coordinator, @approved) }
  claim every id, given in @approved { id == given.id and id <= @coordinator.last_plan }
  claim every earlier in @drawn {
    every a in earlier.survivors {
      every b in earlier.survivors {
        if a.name == b.name { a == b }
      }
    }
  }
  claim match @coordinator.stage {
    :idle => true
    :surveying(_, reports) => every name, report in reports {
      report.name == name and is_borne_out(report, @servers)
    }
    :proposed(open) => not @approved.has(open.id)
    :approved(open, holding) => @approved.get(open.id) == open
      and every name in holding { is_held_for(@servers.get(name), open.id) }
  }

pub spec fn scene_of(
  servers: Map<Name, Server>,
  sent: [Packet<Body>],
  coordinator: Coordinator,
) -> Scene {
  Scene { servers, sent, applied: coordinator.applied }
}

pub spec fn is_bound_by(server: Server, past: Frozen<Plan>) -> Bool {
  server.standing == :held(past)
    or (server.cluster >= past.id
      and server.replica.disk.committed_entries().starts_with(past.history))
}

// The server's cluster, or the one that it's about to be told to join.
pub spec fn home_of(server: Server, coordinator: Coordinator) -> ClusterId {
  if server.standing is :held(held) and coordinator.applied.has(held) {
    held.id
  } else {
    server.cluster
  }
}

// This survivor of the earlier plan has left that cluster in its recovery, or else the coordinator
// has its report for that plan or a later one.
pub spec fn is_on_file(name: Name, earlier: Plan, coordinator: Coordinator) -> Bool {
  home = earlier.replaces()
  (any past in coordinator.applied { past.replaces() == home and past.voters().has(name) })
    or (coordinator.roster.get(name) == home
      and coordinator.reported.get(name) is some(dated)
      and dated.report.cluster == home
      and dated.as_of >= earlier.id)
}

// However old the report is, its server still has all that it said was committed.
pub spec fn is_borne_out(report: Report, servers: Map<Name, Server>) -> Bool {
  servers.get(report.name) is some(server)
    and server.cluster >= report.cluster
    and server.replica.disk.committed_entries().starts_with(report.disk.committed_entries())
}

spec fn is_held_for(server: Server?, id: ClusterId) -> Bool {
  server is some(found) and found.standing is :held(held) and held.id == id
}

// However late a packet arrives, this much of what it says can be relied on.
spec fn is_still_true(
  packet: Packet<Body>,
  servers: Map<Name, Server>,
  coordinator: Coordinator,
  approved: Map<ClusterId, Frozen<Plan>>,
) -> Bool {
  match packet.body {
    :raft(_, _) | :order(:survey(_)) | :answer(:changed(_)) => true
    :order(:hold(asked)) => approved.get(asked.id) == asked
    :order(:install(id)) => coordinator.has_applied(id)
    :order(:release(id)) =>
      approved.has(id) and not coordinator.has_applied(id) and not coordinator.is_applying(id)
    :order(:shut_out(by)) => by <= newest_cluster(coordinator.applied)
    :answer(:report(_, report)) => report.name == packet.from and is_borne_out(report, servers)
    :answer(:holding(id)) => approved.has(id)
      and if coordinator.is_applying(id) { is_held_for(servers.get(packet.from), id) }
    :answer(:last_report(report)) => servers.get(packet.from) is some(server)
      and server.standing is :shut_out(_)
      and server.is_described_by(report)
  }
}

pub fn Fleet.new(names: [Name], batch_size: BatchSize) -> Fleet {
  disk = Disk.first(names)
  servers = Map.of(names, name => (name, Server(name, 0, disk, batch_size)))
  Fleet {
    clusters: proof_only(tracking.begin(servers, disk)),
    servers,
    coordinator: Coordinator(names),
  }
}

// All that can happen to a server, apart from a packet's arrival.
pub type Prompt =
  | tick(is_eager: Bool)
  | poll
  | write(Text)
  | restore(Cargo)
  | change_voters(List<Name>)
  | crash

// All that can happen to the coordinator, apart from that, an approval and a write-off.
pub type Cue = tick | survey | cancel | crash

pub fn Fleet.prompt(edit self, name: Name, prompt: Prompt) {
  spec earlier = scene_of(@servers, @sent, @coordinator)
  var server = copy @servers.get(name) else return
  var outbox: Outbox = []
  match prompt {
    :tick(is_eager) => server.tick(is_eager, edit outbox)
    :poll => server.start_poll(edit outbox)
    :write(cargo) => server.write(cargo) catch _ {}
    :restore(cargo) => server.restore(cargo) catch _ {}
    :change_voters(voters) => server.change_voters(voters) catch _ {}
    :crash => server.restart()
  }

  @servers[name] = server
  @sent.extend(outbox)
  spec later = scene_of(@servers, @sent, @coordinator)
  @clusters = proof_only(@clusters.after_step(earlier, later, @servers[name], outbox))
}

pub fn Fleet.deliver_to_server(edit self, name: Name, at: Size) {
  spec earlier = scene_of(@servers, @sent, @coordinator)
  packet = copy @sent.get(at) else return
  if packet.to != name or packet.body is :answer(_) { return }
  var server = copy @servers.get(name) else return
  var outbox: Outbox = []
  spec before = server
  server.receive(packet.body, edit outbox)
  prove server.cluster >= before.cluster

  // Whether it holds, joins or is released, the roster already says where it belongs.
  prove home_of(server, @coordinator) == home_of(before, @coordinator)
  prove every past in @coordinator.applied {
    if is_bound_by(before, past) { is_bound_by(server, past) }
  } by {
    cases before.standing == :held(past)
  }

  @servers[name] = server
  @sent.extend(outbox)
  spec later = scene_of(@servers, @sent, @coordinator)
  @clusters = proof_only(
    if @servers[name].cluster != before.cluster and before.standing is :held(held) {
      @clusters.after_joining(earlier, later, @servers[name], held)
    } else {
      @clusters.after_step(earlier, later, @servers[name], outbox)
    }
  )
}

pub fn Fleet.deliver_to_coordinator(edit self, at: Size) {
  spec earlier = scene_of(@servers, @sent, @coordinator)
  packet = copy @sent.get(at) else return
  :answer(answer) = packet.body else return
  var outbox: Outbox = []
  spec before = @coordinator
  _ = @coordinator.receive(packet.from, answer, edit outbox)
  prove if @coordinator.applied != before.applied and before.stage is :approved(open, _) {
    every survivor in open.survivors {
      @servers.get(survivor.name) is some(server)
        and server.standing == :held(open)
        and server.is_described_by(survivor)
    }
  }

  prove every name, home in before.roster {
    if home < newest_cluster(before.applied) { @coordinator.roster.get(name) == home }
  }

  @sent.extend(outbox)
  proof coordinator_keeps_track(@clusters, earlier, scene_of(@servers, @sent, @coordinator))
}

pub fn Fleet.cue(edit self, cue: Cue) {
  spec earlier = scene_of(@servers, @sent, @coordinator)
  var outbox: Outbox = []
  spec before = @coordinator
  match cue {
    :tick => _ = @coordinator.tick(edit outbox)
    :survey => _ = @coordinator.start_survey()
    :cancel => _ = @coordinator.cancel()
    :crash => @coordinator.restart()
  }

  // Only a new plan changes what's on file, and only for servers that belong in its old cluster.
  prove if @coordinator.stage is :proposed(open) {
    every survivor in open.survivors { @coordinator.roster.get(survivor.name) == open.replaces() }
  }

  prove identical(@coordinator.reported, before.reported)
    or (@coordinator.stage is :proposed(open)
      and takes_in(open.id, open.survivors, before.reported, @coordinator.reported))

  prove every past in @drawn {
    every survivor in past.survivors { is_on_file(survivor.name, past, @coordinator) }
  }

  if @coordinator.stage is :proposed(offered) { @drawn.push_unique(offered) }
  @sent.extend(outbox)
  proof coordinator_keeps_track(@clusters, earlier, scene_of(@servers, @sent, @coordinator))
}

pub fn Fleet.approve(edit self, id: ClusterId) {
  :proposed(offered) = copy @coordinator.stage else return
  @coordinator.approve(id) catch _ { return }
  @approved[id] = offered
}

pub fn Fleet.write_off(edit self, names: [Name]) {
  @coordinator.write_off(names) catch _ {}
}

// Starts a blank server in the same cluster as `beside`. Its name has to be new: a server that took
// over an old voter's name could elect itself while it was still copying that part of the log.
pub fn Fleet.add_blank(edit self, name: Name, beside: Name, batch_size: BatchSize) {
  proved require every _, state in @clusters.by_id { is_new_to(state.history.base, name) }

  spec earlier = scene_of(@servers, @sent, @coordinator)
  if @servers.has(name) { return }
  home = @servers.get(beside)?.cluster else return
  @servers[name] = Server(name, home, Disk {}, batch_size)
  @coordinator.enroll(name, home)
  spec later = scene_of(@servers, @sent, @coordinator)
  @clusters = proof_only(@clusters.after_adding(earlier, later, @servers[name]))
}
