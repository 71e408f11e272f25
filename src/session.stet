// Runs a script's commands on a world, and says what came of each.
import ./log { Name }
import ./raft
import ./script { Command, Mistake }
import ./wording
import ./world { Conditions, Obstacle, World }

pub type Session { conditions: Conditions, world: World? = none }

pub fn Session.new(conditions: Conditions) -> Session { Session { conditions } }

// Returns the lines to print. Fails only with a Mistake.
pub fn Session.run(edit self, command: Command) -> Text {
  if edit @world is some(scene) {
    answer = obey(edit scene, command) catch refusal {
      match refusal {
        Mistake(mistake) => fail mistake
        Obstacle(reason) => refused(wording.obstacle(reason))
        raft.Refusal(:already_changing) => refused("a membership change is still under way")
        raft.Refusal(:not_leader) => panic("requests only go to a leader")
      }
    }

    events = scene.take_events().map(((tick, event)) => "  [{tick}] {wording.event(event)}\n")
    return events.join("") + answer
  }

  :servers(names) = command else fail Mistake { message: "begin with 'servers NAME...'" }
  @world = World(names, @conditions)
  ""
}

fn refused(reason: Str) -> Text { "  Refused: {reason}.\n" }

fn obey(edit scene: World, command: Command) -> Text {
  match command {
    :servers(_) => fail Mistake { message: "the servers have been started already" }
    :write(via, cargo) => {
      (leader, number) = scene.write(known(scene, via), cargo)
      return "  {leader} takes it as entry {number}.\n"
    }
    :change_voters(via, voters) => {
      leader = scene.change_voters(known(scene, via), voters)
      return "  {leader} starts the change.\n"
    }
    :wait(ticks) => for _ in 0..ticks { scene.tick() }
    :crash(names) => for name in all_known(scene, names) { scene.crash(name) }
    :restart(names) => for name in all_known(scene, names) { scene.restart(name) }
    :isolate(names) => scene.isolate(all_known(scene, names))
    :heal => scene.heal()
    :status => return wording.status(scene)
    :show_log(name) => return wording.log_listing(scene.server(known(scene, name)).replica.disk)
  }

  ""
}

fn known(scene: World, name: Name) -> Name {
  if not scene.servers.has(name) { fail Mistake { message: "there's no server named {name}" } }
  name
}

fn all_known(scene: World, names: [Name]) -> List<Name> { names.map(name => known(scene, name)) }
