// Keeps a history for each cluster in step with the real servers. Nothing here runs.
import ../log { Name, copies_are_unique }
import ../network { Packet }
import ../plan { ClusterId, Plan, Report }
import ../raft { Disk }
import ../server { Server }
import ../wire { Body }
import ./cluster { Cluster, is_new_to }
import ./history { terms_never_fall }
import ./rules { is_step, term_at }
import ./steps { admit, found, is_fresh, send_all, take_step }

pub spec data Clusters { by_id: SpecMap<ClusterId, Cluster> }

// As much of a fleet as the histories depend on.
pub spec data Scene { servers: Map<Name, Server>, sent: [Packet<Body>], applied: [Frozen<Plan>] }

pub spec fn Clusters.tracks(self, scene: Scene) -> Bool {
  opaque
  @tracks_servers(scene.servers) and @tracks_mail(scene.sent) and @tracks_plans(scene.applied)
}

pub spec fn Clusters.tracks_servers(self, servers: Map<Name, Server>) -> Bool {
  (every id, state in @by_id {
    state.is_sound() and every name, _ in state.nodes {
      servers.get(name) is some(server) and server.cluster >= id
    }
  }) and every name, server in servers { @tracks_server(name, server) }
}

pub spec fn Clusters.tracks_server(self, name: Name, server: Server) -> Bool {
  server.replica.name == name
    and @by_id.get(server.cluster) is some(state)
    and state.has(server.replica.node())
    and state.has_sent(server.replica.inbox, name)
}

pub spec fn Clusters.tracks_mail(self, sent: [Packet<Body>]) -> Bool {
  every packet in sent {
    if packet.body is :raft(id, mail) {
      packet.to == mail.to and @by_id.get(id) is some(state) and state.history.mail.has(mail)
    }
  }
}

// A survivor stays in its old cluster's history as it reported itself.
pub spec fn Clusters.tracks_plans(self, applied: [Frozen<Plan>]) -> Bool {
  every past in applied {
    (every survivor in past.survivors { @confirms(survivor) })
      and if @by_id.get(past.id) is some(state) { past.is_founding_log(state.history.base) }
  }
}

pub spec fn Clusters.confirms(self, report: Report) -> Bool {
  @by_id.get(report.cluster) is some(state)
    and state.nodes.get(report.name) is some(node)
    and node.term == report.disk.term
    and node.log == report.disk.log.entries
    and node.committed == report.disk.committed
}

spec fn Clusters.with_cluster(self, id: ClusterId, state: Cluster) -> Clusters {
  Clusters { by_id: @by_id.with_entry(id, state) }
}

// The scene is the earlier one, but for this server and what it has just sent.
pub spec fn Scene.follows_on(self, earlier: Scene, server: Server, outbox: [Packet<Body>]) -> Bool {
  (every name: Name {
    identical(
      @servers.get(name),
      if name == server.replica.name { server } else { earlier.servers.get(name) },
    )
  })
    and @sent == earlier.sent + outbox
    and @applied == earlier.applied
}

spec fn admit_all(earlier: Cluster, servers: Map<Name, Server>, count: Int) -> Cluster {
  opaque

  require earlier.is_sound(), earlier.nodes.is_empty(), 0 <= count <= servers.size
  require every name, server in servers {
    server.replica.name == name and is_fresh(server.replica.node(), earlier.history.base)
  }

  claim result.is_sound() and identical(result.history, earlier.history)
  claim every name, _ in result.nodes { servers.keys()[..count].has(name) }
  claim every name in servers.keys()[..count] { result.has(servers[name].replica.node()) }

  if count == 0 { return earlier }
  name = servers.keys()[count - 1]
  admit(admit_all(earlier, servers, count - 1), name, servers[name].replica.node())
}

pub spec fn begin(servers: Map<Name, Server>, disk: Disk) -> Clusters {
  opaque

  require disk.log.entries.size == 1
  require every name, server in servers {
    server.replica.name == name
      and server.cluster == 0
      and server.replica.inbox.size == 0
      and is_fresh(server.replica.node(), disk.log.entries)
  }

  claim result.tracks(Scene { servers, sent: [], applied: [] })
  claim every id, _ in result.by_id { id == 0 }

  Clusters { by_id: SpecMap() }.with_cluster(
    0,
    admit_all(found(disk.log.entries), servers, servers.size),
  )
}

// The server has followed Raft's rules, on mail that was sent to it in its own cluster. If it's a
// survivor of that cluster, it has held still.
pub spec fn is_lawful_step(earlier: Scene, before: Server, after: Server) -> Bool {
  after.cluster == before.cluster
    and is_step(before.replica.node(), after.replica.node(), after.replica.inbox)
    and (every mail in after.replica.inbox {
      before.replica.inbox.has(mail) or any packet in earlier.sent {
        packet.to == after.replica.name and packet.body == :raft(after.cluster, mail)
      }
    })
    and every past in earlier.applied {
      every survivor in past.survivors {
        if survivor.name == after.replica.name and survivor.cluster == after.cluster {
          after.replica.disk == before.replica.disk
        }
      }
    }
}

pub spec fn Clusters.after_step(
  self,
  earlier: Scene,
  later: Scene,
  server: Server,
  outbox: [Packet<Body>],
) -> Clusters {
  opaque

  require @tracks(earlier), later.follows_on(earlier, server, outbox)
  require earlier.servers.get(server.replica.name) is some(before)
    and is_lawful_step(earlier, before, server)
  require every packet in outbox { server.may_send(packet) }
  claim result.tracks(later)
  claim every id, _ in result.by_id { @by_id.has(id) }

  proof unfold @tracks(earlier)

  (node, inbox) = (server.replica.node(), server.replica.inbox)
  prove @by_id[server.cluster].has_sent(inbox, server.replica.name)
  stepped = take_step(
    @by_id[server.cluster],
    earlier.servers[server.replica.name].replica.node(),
    node,
    inbox,
  )
  state = send_all(stepped, node, outbox, inbox)
  prove state.follows_on(@by_id[server.cluster], node)
  updated = @with_cluster(server.cluster, state)
  prove every id, now in updated.by_id {
    now.is_sound() and every member, _ in now.nodes { @by_id[id].nodes.has(member) }
  }

  prove every other, peer in later.servers {
    if other != server.replica.name { updated.tracks_server(other, peer) }
  } by {
    prove @tracks_server(other, earlier.servers[other])
  }

  prove updated.tracks_server(server.replica.name, server)
  prove updated.tracks_servers(later.servers)
  prove updated.tracks_mail(later.sent)
  prove updated.tracks_plans(later.applied)
  updated
}

spec fn Clusters.after_entering(self, earlier: Scene, later: Scene, server: Server) -> Clusters {
  opaque

  require @tracks(earlier), later.follows_on(earlier, server, []), server.replica.inbox.size == 0
  require if earlier.servers.get(server.replica.name) is some(before) {
    before.cluster < server.cluster
  }

  require @by_id.get(server.cluster) is some(state)
    and is_fresh(server.replica.node(), state.history.base)
  claim result.tracks(later)
  claim every id, _ in result.by_id { @by_id.has(id) }

  proof unfold @tracks(earlier)

  updated = @with_cluster(
    server.cluster,
    admit(@by_id[server.cluster], server.replica.name, server.replica.node()),
  )
  prove updated.tracks_servers(later.servers)
  prove updated.tracks_mail(later.sent)
  prove updated.tracks_plans(later.applied)
  updated
}

pub spec fn Clusters.after_adding(self, earlier: Scene, later: Scene, server: Server) -> Clusters {
  opaque

  require @tracks(earlier),
    later.follows_on(earlier, server, []),
    not earlier.servers.has(server.replica.name)
  require every _, state in @by_id { is_new_to(state.history.base, server.replica.name) }
  require any _, peer in earlier.servers { peer.cluster == server.cluster }
  require server.replica.inbox.size == 0, is_fresh(server.replica.node(), [])
  claim result.tracks(later)
  claim every id, _ in result.by_id { @by_id.has(id) }

  proof unfold @tracks(earlier)

  @after_entering(earlier, later, server)
}

pub proof fn confirmed_is_orderly(clusters: Clusters, scene: Scene, report: Report) {
  require clusters.tracks(scene), clusters.confirms(report)
  claim terms_never_fall(report.disk.log.entries)
  claim copies_are_unique(report.disk.log.entries)
  claim term_at(report.disk.log.entries, report.disk.log.entries.size) <= report.disk.term
}

// The first survivor to join a plan's cluster starts its history.
pub spec fn Clusters.after_joining(
  self,
  earlier: Scene,
  later: Scene,
  server: Server,
  joined: Frozen<Plan>,
) -> Clusters {
  opaque

  require @tracks(earlier), later.follows_on(earlier, server, []), server.replica.inbox.size == 0
  require earlier.applied.has(joined),
    every past in earlier.applied {
      if past.id == joined.id { past == joined }
    }

  require earlier.servers.get(server.replica.name) is some(before) and before.cluster < joined.id
  require server.cluster == joined.id,
    joined.is_founding_disk(server.replica.disk),
    server.replica.role is :follower(_)
  claim result.tracks(later)
  claim every id, _ in result.by_id { id == joined.id or @by_id.has(id) }

  proof unfold @tracks(earlier)

  base = server.replica.disk.log.entries
  prove every survivor in joined.survivors {
    terms_never_fall(survivor.disk.log.entries)
      and copies_are_unique(survivor.disk.log.entries)
      and term_at(survivor.disk.log.entries, survivor.disk.log.entries.size) <= survivor.disk.term
  } by {
    confirmed_is_orderly(self, earlier, survivor)
  }

  prove terms_never_fall(base)
  prove copies_are_unique(base)
  current = if @by_id.has(joined.id) { self } else { @with_cluster(joined.id, found(base)) }
  prove current.tracks_servers(earlier.servers)
  prove current.tracks_mail(earlier.sent)
  prove current.tracks_plans(earlier.applied)
  prove current.by_id[joined.id].history.base == base
  current.after_entering(earlier, later, server)
}

// The coordinator sends no Raft mail, and applies only a plan that describes its survivors truly.
pub proof fn coordinator_keeps_track(clusters: Clusters, earlier: Scene, later: Scene) {
  require clusters.tracks(earlier), identical(later.servers, earlier.servers)
  require every packet in later.sent { earlier.sent.has(packet) or packet.body is :order(_) }
  require every past in later.applied {
    earlier.applied.has(past)
      or (not clusters.by_id.has(past.id) and every survivor in past.survivors {
        earlier.servers.get(survivor.name) is some(server) and server.is_described_by(survivor)
      })
  }

  claim clusters.tracks(later)

  prove clusters.tracks_plans(later.applied)
}
