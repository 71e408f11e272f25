// Runs a script's commands on a world, and says what came of each.
import ./briefing
import ./coordinator { NotAwaited, NotProposed }
import ./log { Cargo, Name, Place }
import ./raft
import ./script { Command, Mistake }
import ./stranded { Finder }
import ./wire { coordinator_name }
import ./wording
import ./world { Conditions, Obstacle, World }

// A decision may never come, so `wait until decided` gives up after this long.
const decision_ticks = 500

// The refusals that a session makes itself. The world and its nodes make the rest.
type Refusal = outsider(name: Name, via: Name) | no_open_plan | not_stranded(Place)

pub type Session { conditions: Conditions, world: World? = none, finder: Finder = Finder() }

pub fn Session.new(conditions: Conditions) -> Session { Session { conditions } }

// Returns the lines of the answer, for the caller to indent. Fails only with a Mistake.
pub fn Session.run(edit self, command: Command) -> Text {
  // No plan is approved unless the operator's command names it.
  claim before coordinator.Coordinator.approve(_, id) { command == :approve(id) }

  // Nor is any server written off.
  claim before coordinator.Coordinator.write_off(_, names) {
    command is :write_off(named) and named == names
  }

  // Only stranded cargo is restored. Unless it was committed, the operator's command names it.
  claim before World.restore(scene, _, cargo) {
    stranded.is_stranded(cargo, scene.coordinator) and match command {
      :restore_committed(_) => stranded.was_committed(cargo, scene.coordinator)
      :restore_named(_, place) => stranded.is_named_by(cargo, place, scene.coordinator)
      else => false
    }
  }

  if edit @world is some(scene) {
    answer = obey_or_refuse(edit scene, edit @finder, command)
    events = scene.take_events().map(((tick, event)) => "[{tick}] {wording.event(event)}\n")
    return events.join("") + answer
  }

  :servers(names) = command else fail Mistake { message: "begin with 'servers NAME...'" }
  @world = World(names, @conditions)
  ""
}

// Every refusal is raised as a failure, and is put into words here.
fn obey_or_refuse(edit scene: World, edit finder: Finder, command: Command) -> Text {
  obey(edit scene, edit finder, command) catch failure {
    reason: Text = match failure {
      Mistake(mistake) => fail mistake
      Refusal(:outsider(name, via)) =>
        "{name} belongs to another cluster, and can never vote in {via}'s"
      Refusal(:no_open_plan) => "no plan is open"
      Refusal(:not_stranded(place)) => "{wording.place(place)} isn't stranded cargo"
      Obstacle(:down(name)) => "{name} is down"
      Obstacle(:replaced(name)) => "{name}'s cluster has been replaced"
      Obstacle(:no_leader(name)) => "{name} can't reach a leader"
      NotProposed(asked) => "plan {asked.id} isn't waiting for approval"
      NotAwaited(asked) => "no loss report is waiting for {asked.name}"
      raft.Refusal(:already_changing) => "a membership change is still under way"
      raft.Refusal(:already_has(leader, number)) => "{leader} already has it as entry {number}"
      raft.Refusal(:not_leader) => panic("requests only go to a leader")
    }

    "Refused: {reason}.\n"
  }
}

// A command that has an answer is handed to a function that returns it. The rest just act.
fn obey(edit scene: World, edit finder: Finder, command: Command) -> Text {
  claim if command is :write_off(_) { identical(scene.servers, old scene.servers) }

  match command {
    :servers(_) => fail Mistake { message: "the servers have been started already" }
    :write(via, cargo) => return write(edit scene, known(scene, via), cargo)
    :change_voters(via, voters) => return change_voters(edit scene, known(scene, via), voters)
    :list_stranded(via) => return list_stranded(scene, known(scene, via))
    :restore_committed(via) => return restore_committed(edit scene, known(scene, via))
    :restore_named(via, place) =>
      return restore_named(edit scene, edit finder, known(scene, via), place)
    :plan => return draw_up(edit scene)
    :wait_until_decided => return wait_until_decided(edit scene)
    :report => return report(scene)
    :status => return wording.status(scene)
    :show_log(name) => return wording.log_listing(scene.server(known(scene, name)).replica.disk)
    :wait(ticks) => for _ in 0..ticks { scene.tick() }
    :approve(id) => scene.approve(id)
    :cancel => if not scene.cancel() { fail Refusal.no_open_plan }
    :write_off(names) => scene.write_off(names.map(name => known(scene, name)))
    :crash(names) => for name in all_known(scene, names) { scene.crash(name) }
    :restart(names) => for name in all_known(scene, names) { scene.restart(name) }
    :isolate(names) => scene.isolate(all_known(scene, names))
    :heal => scene.heal()
  }

  ""
}

fn write(edit scene: World, via: Name, cargo: Str) -> Text {
  (leader, number) = scene.write(via, cargo)
  "{leader} takes it as entry {number}.\n"
}

fn change_voters(edit scene: World, via: Name, voters: [Name]) -> Text {
  if outsider(scene, scene.leader_via(via), voters) is some(name) {
    fail Refusal.outsider(name, via)
  }

  leader = scene.change_voters(via, voters)
  "{leader} starts the change.\n"
}

// A change that named such a server could wait for ever on a vote that never comes.
fn outsider(scene: World, leader: Name, voters: [Name]) -> Name? {
  cluster = scene.server(leader).cluster
  voters.first_where(name => scene.coordinator.roster.get(name) is some(home) and home != cluster)
}

fn list_stranded(scene: World, via: Name) -> Text {
  leader = scene.server(scene.current_leader_via(via)).replica
  briefing.stranded_listing(stranded.list(scene.coordinator), leader)
}

fn restore_committed(edit scene: World, via: Name) -> Text {
  leader = scene.current_leader_via(via)
  items = stranded.list(scene.coordinator)
  var text = ""
  for item in items {
    has_copy = scene.server(leader).replica.copy_number(item.cargo.origin) is not none
    if item.fate is :committed and not has_copy { text.add(restore(edit scene, via, item.cargo)) }
  }

  text + briefing.totals(items, scene.server(leader).replica)
}

fn restore_named(edit scene: World, edit finder: Finder, via: Name, place: Place) -> Text {
  _ = scene.current_leader_via(via)  // Its refusals come first.
  cargo = finder.find(place, scene.coordinator) else fail Refusal.not_stranded(place)
  restore(edit scene, via, cargo)
}

fn restore(edit scene: World, via: Name, cargo: Cargo) -> Text {
  (leader, number) = scene.restore(via, cargo)
  "{leader} takes {wording.place(cargo.origin)} as entry {number}.\n"
}

fn draw_up(edit scene: World) -> Text {
  scene.start_survey()
  while scene.coordinator.stage is :surveying(_, _) { scene.tick() }
  :proposed(proposed) = scene.coordinator.stage else return ""  // An event says why.
  briefing.describe(proposed, scene.coordinator)
}

fn wait_until_decided(edit scene: World) -> Text {
  for _ in 0..decision_ticks {
    if scene.coordinator.stage is not :approved(_, _) { break }
    scene.tick()
  }

  if scene.coordinator.stage is :idle { "" } else { wording.recovery(scene) }
}

fn report(scene: World) -> Text {
  scene.reach_coordinator()
  briefing.loss_report(scene.coordinator)
}

fn known(scene: World, name: Name) -> Name {
  if not scene.servers.has(name) { fail Mistake { message: "there's no server named {name}" } }
  name
}

// The coordinator can crash and be cut off too.
fn all_known(scene: World, names: [Name]) -> List<Name> {
  names.map(name => if name == coordinator_name { copy name } else { known(scene, name) })
}
