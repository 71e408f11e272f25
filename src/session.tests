import ./script

// Returns what the last command prints.
fn Session.play(edit self, commands: Str) -> Text {
  var answer = ""
  for line in commands.split(';') {
    answer = @run(script.parse(line) else panic("each line is a command"))
  }

  answer
}

test "at any moment of a recovery, just the real outsiders are refused as voters" {
  var session = Session(Conditions { seed: each(1..=3) })
  _ = session.play("servers a b c d e; wait; isolate c d e; plan; approve 1")
  _ = session.play("wait {each(0..12)}; {each("crash b", "isolate b", "heal", "wait 0")}")
  _ = session.play("wait {each(0, 100)}")
  scene = session.world else panic("the servers were started")

  for via, server in scene.servers {
    var trial = copy session
    has_leader = trial.play("at {via} write tea").contains("takes it")
    for name in ["a", "b", "c", "f"] {
      is_founder = name is "a" | "b" and not scene.coordinator.applied.is_empty()
      is_outsider = name != "f" and is_founder != (server.cluster == 1)
      trial = copy session
      expect trial.play("at {via} voters {name}").contains("can never vote")
        == (has_leader and is_outsider)
    }
  }
}

test "later ticks are as if each copy had been a write" {
  var restored = Session(Conditions { seed: each(1..=5), loss: each(0, 10) })
  _ = restored.play("servers a b c d e; wait; isolate a b c; wait 300")
  _ = restored.play("at a write tea; at a write rum; wait; plan; approve 1; wait; heal; wait 300")
  var written = copy restored
  _ = written.play("at d write tea; at d write rum")
  expect restored.play("at d stranded; at d restore; at d restore").contains("Waiting: 2.")
  for command in ["wait", "crash d; restart d; wait 300", "status"] {
    expect restored.play(command) == written.play(command)
  }
}

test "later ticks are as if nobody had been written off" {
  var plain = Session(Conditions { seed: each(1..=5), loss: each(0, 10) })
  _ = plain.play("servers a b c d e; wait; isolate a b c; wait 300; plan; approve 1; wait")
  var written_off = copy plain
  expect written_off.play("write off a b c") == ""
  for command in ["at a write tea", "at d write rum", "wait", "heal; wait 300", "status"] {
    expect written_off.play(command) == plain.play(command)
  }
}
