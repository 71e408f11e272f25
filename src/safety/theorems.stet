// What holds of every fleet, however its run has gone. The claims on Fleet itself are the rest.
import ../log { Name, copies_are_unique }
import ../plan { are_consistent }
import ./cluster { part_fits }
import ./fleet { Fleet }
import ./replication { leader_respects_commits }
import ./steps { nodes_agree }

pub proof fn is_tracked(state: Fleet, name: Name) {
  require state.servers.has(name)
  claim state.clusters.tracks_server(name, state.servers[name])
  claim state.clusters.tracks_servers(state.servers)
  claim state.clusters.tracks_mail(state.sent)
  claim state.clusters.tracks_plans(state.coordinator.applied)
}

// Rule 7. Two servers of one cluster never disagree about a committed entry, or lead in one term.
pub proof fn servers_agree(state: Fleet, one: Name, other: Name) {
  require state.servers.has(one), state.servers.has(other)
  require state.servers[one].cluster == state.servers[other].cluster

  spec a = state.servers[one].replica
  spec b = state.servers[other].replica
  claim are_consistent(a.disk, b.disk)
  claim if a.role is :leader(_) and b.role is :leader(_) and a.disk.term == b.disk.term {
    one == other
  }

  // Both are nodes of the same sound cluster.
  is_tracked(state, one)
  is_tracked(state, other)
  home = state.clusters.by_id[state.servers[one].cluster]
  nodes_agree(home, a.node(), b.node())
  prove part_fits(home.history, a.node()) and part_fits(home.history, b.node())
}

// That doesn't rest on the panic in Replica.store, since no leader ever asks for such a change.
pub proof fn commits_are_never_contradicted(state: Fleet, at: Size) {
  require at < state.sent.size
  claim if state.sent[at].body is :raft(id, mail)
      and mail.message is :append(start, entries, _)
      and state.servers.get(mail.to) is some(server)
      and server.cluster == id
      and mail.term >= server.replica.disk.term {
    every place in start.size..min(start.size + entries.size, server.replica.disk.committed) {
      server.replica.disk.log.entries[place] == entries[place - start.size]
    }
  }

  if state.sent[at].body is :raft(id, mail)
      and state.servers.get(mail.to) is some(server)
      and server.cluster == id
      and mail.term >= server.replica.disk.term {
    leader_respects_commits(state.clusters.by_id[id], server.replica.node(), mail)
  }
}

// Rule 4. A replica counts only the votes in its inbox, and has had no mail from any server that
// was left behind in an older cluster.
pub proof fn old_members_are_never_heard(state: Fleet, name: Name) {
  require state.servers.has(name)
  claim every mail in state.servers[name].replica.inbox {
    state.coordinator.roster.get(mail.from) is some(home) and home >= state.servers[name].cluster
  }

  is_tracked(state, name)
  prove every mail in state.servers[name].replica.inbox {
    state.servers.get(mail.from) is some(sender) and sender.cluster >= state.servers[name].cluster
  }
}

// Rule 10. No log ever holds two copies with one origin, whatever any server is asked to restore.
pub proof fn nothing_is_restored_twice(state: Fleet, name: Name) {
  require state.servers.has(name)
  claim copies_are_unique(state.servers[name].replica.disk.log.entries)

  // Each log starts as some leader's does, and each cluster is founded on a survivor's log.
  is_tracked(state, name)
}
