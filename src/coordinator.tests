import ./samples { disk_of_five, report }

// Returns the notice, and the orders that the answer leads to.
fn Coordinator.hear(edit self, from: Name, answer: Answer) -> (Notice?, List<(Name, Order)>) {
  var outbox: Outbox = []
  notice = @receive(from, answer, edit outbox)
  (
    notice,
    outbox.filter_map(packet => if packet.body is :order(order) {
      (copy packet.to, copy order)
    } else {
      none
    }),
  )
}

// Runs a survey that these servers of cluster 0 answer, and returns how it ends.
fn Coordinator.survey(edit self, names: [Name]) -> Notice? {
  _ = @start_survey()
  for name in names {
    _ = @hear(name, :report(@last_survey, Frozen.of(report(name, disk_of_five(1, 1, [])))))
  }

  var outbox: Outbox = []
  for _ in 1..survey_ticks { expect @tick(edit outbox) is none }
  @tick(edit outbox)
}

fn with_proposal() -> Coordinator {
  var coordinator = Coordinator(["a", "b", "c", "d", "e"])
  expect coordinator.survey(["b", "a"]) == :drawn(1)
  coordinator
}

test "no survivor is disturbed before the plan is approved" {
  var coordinator = with_proposal(), outbox: Outbox = []
  for _ in 0..100 { _ = coordinator.tick(edit outbox) }
  expect outbox.is_empty()
}

test "a plan is applied when the last survivor holds, and a restart doesn't undo that" {
  var coordinator = with_proposal()
  coordinator.approve(1)
  for name in ["a", "a", "c"] { expect coordinator.hear(name, :holding(1)) == (none, []) }
  coordinator.restart()
  expect coordinator.hear("b", :holding(1)) == (none, [])
  expect coordinator.hear("a", :holding(1))
    == (:applied(1), [("a", :install(1)), ("b", :install(1))])

  coordinator.restart()
  expect coordinator.cancel() is none
  expect coordinator.hear("a", :changed(1)) == (none, [])
  expect coordinator.hear("b", :holding(1)) == (none, [("b", :install(1))])
}

test "one changed survivor refuses the plan for good, and the others are released" {
  var coordinator = with_proposal()
  coordinator.approve(1)
  _ = coordinator.hear("a", :holding(1))
  expect coordinator.hear("b", :changed(1)) == (:refused(1, "b"), [])
  expect coordinator.hear("a", :holding(1)) == (none, [("a", :release(1))])
  expect coordinator.approve(1) fails NotProposed { id: 1 }
}

test "neither an approval nor a promise carries over to the next plan" {
  var coordinator = with_proposal()
  coordinator.approve(1)
  _ = coordinator.hear("a", :holding(1))
  expect coordinator.survey(["a", "b"]) == :drawn(2)
  expect coordinator.approve(1) fails NotProposed { id: 1 }

  coordinator.approve(2)
  expect coordinator.hear("b", :holding(2)) == (none, [])
  expect coordinator.hear("a", :holding(1)) == (none, [("a", :release(1))])
  expect coordinator.hear("a", :changed(1)) == (none, [])
}

test "a cluster that has been replaced can't be recovered again" {
  var coordinator = with_proposal()
  coordinator.approve(1)
  for name in ["a", "b"] { _ = coordinator.hear(name, :holding(1)) }
  expect coordinator.survey(["c", "d"]) == :no_plan(:no_survivors)
}

test "a restart abandons a survey" {
  var coordinator = Coordinator(["a", "b", "c"])
  _ = coordinator.start_survey()
  coordinator.restart()
  expect coordinator.stage is :idle
}

test "only old members that are still awaited are written off, all of them or none" {
  var coordinator = with_proposal()
  coordinator.approve(1)
  expect coordinator.write_off(["c"]) fails NotAwaited { name: "c" }

  for name in ["a", "b"] { _ = coordinator.hear(name, :holding(1)) }
  _ = coordinator.hear("e", :last_report(Frozen.of(report("e", disk_of_five(1, 1, [])))))
  expect coordinator.write_off(["c", "a", "e"]) fails NotAwaited { name: "a" }
  expect coordinator.write_off(["c", "e", "a"]) fails NotAwaited { name: "e" }

  coordinator.write_off(["c"])
  coordinator.restart()
  expect coordinator.write_off(["d", "c"]) fails NotAwaited { name: "c" }
  expect coordinator.written_off.keys() == ["c"]
}
