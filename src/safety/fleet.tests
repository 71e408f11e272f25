// A fleet in which nothing could happen would keep every rule, so this takes one through a flood.
import ../samples { stranded_as }

// Lets time pass for these servers and the coordinator, and delivers what they send each other.
fn Fleet.run(edit self, names: [Name], ticks: Int) {
  for _ in 0..ticks {
    var next = @sent.size
    for name in names { @prompt(name, :tick(name == names[0])) }
    @cue(:tick)
    while next < @sent.size {
      if names.has(@sent[next].to) {
        @deliver_to_server(@sent[next].to, next)
      } else {
        @deliver_to_coordinator(next)
      }

      next += 1
    }
  }
}

fn Fleet.knows(self, name: Name, cargo: Text) -> Bool {
  @servers.get(name)?.replica.disk.committed_entries().any(entry => entry.record == :cargo(cargo))
    == true
}

test "a fleet commits, recovers, grows and shuts out an old member, whatever arrives again" {
  var fleet = Fleet(["a", "b", "c", "d", "e"], 8)
  fleet.run(["a", "b", "c"], 30)
  fleet.prompt("a", :write("tea"))
  fleet.run(["a", "b", "c"], 10)
  expect fleet.knows("b", "tea")

  fleet.cue(:survey)
  fleet.run(["a", "b"], 100)
  fleet.approve(1)
  fleet.run(["a", "b"], 40)
  for name in ["b", "c"] { fleet.write_off([name]) }
  expect fleet.coordinator.written_off.keys() == ["c"]
  fleet.add_blank("f", "a", 8)
  fleet.prompt("a", :change_voters(["a", "b", "f"]))
  fleet.prompt("a", :write("rum"))
  for name in ["a", "b", "a"] { fleet.prompt(name, :restore(stranded_as(9, "salt"))) }
  fleet.run(["a", "b", "c", "f"], 30)

  for at in 0..fleet.sent.size {
    fleet.deliver_to_server(fleet.sent[at].to, at)
    fleet.deliver_to_coordinator(at)
  }

  for name in ["a", "b", "f"] {
    expect fleet.servers.get(name)?.cluster == 1
      and fleet.knows(name, "tea")
      and fleet.knows(name, "rum")
    entries = fleet.servers.get(name)?.replica.disk.committed_entries() else []
    expect entries.count(entry => entry.record is :copy_of(_)) == 1
  }

  expect fleet.coordinator.returned.has("c") and not fleet.knows("c", "rum")
}
