import ./log { Tip }
import ./plan
import ./raft { Message }
import ./samples { cargo, disk_of_five, report }

fn Server.hear(edit self, body: Body) -> List<Body> {
  var outbox: Outbox = []
  @receive(body, edit outbox)
  outbox.map(packet => packet.body)
}

fn from_c(cluster: ClusterId, term: Int, message: Message) -> Body {
  :raft(cluster, Mail { from: "c", to: "a", term, message })
}

fn survivor() -> Server { Server("a", 0, disk_of_five(1, 1, [cargo(1, "tea")]), 8) }

// A plan for that survivor, and b, which has one more entry.
fn plan_number(id: ClusterId) -> Frozen<Plan> {
  b = report("b", disk_of_five(1, 2, [cargo(1, "tea"), cargo(1, "rum")]))
  Frozen.of(plan.draw(id, [survivor().report(), b]) catch _ { panic("these two are stuck") })
}

const tea = Tip { term: 1, size: 2 }

test "a survivor holds through a restart, and then joins the new cluster" {
  var server = survivor()
  expect server.hear(:order(:survey(7))) == [:answer(:report(7, Frozen.of(server.report())))]
  expect server.hear(:order(:hold(plan_number(1)))) == [:answer(:holding(1))]
  server.restart()

  var outbox: Outbox = []
  for _ in 0..100 { server.tick(true, edit outbox) }
  expect outbox.size == 20 and outbox.all(packet => packet.body == :answer(:holding(1)))

  _ = server.hear(:order(:install(1)))
  expect server.report() == Report { name: "a", cluster: 1, disk: plan_number(1).founding_disk() }
  expect server.standing is :active
}

test "a change of term, vote, log or commit point refuses the plan" {
  var server = survivor()
  _ = server.hear(
    each(
      from_c(0, 2, :would_vote),
      from_c(0, 1, :ask_vote(tea)),
      from_c(0, 1, :append(tea, [cargo(1, "rum")], 1)),
      from_c(0, 1, :append(tea, [], 2)),
    )
  )

  expect server.hear(:order(:hold(plan_number(1)))) == [:answer(:changed(1))]
  _ = server.hear(:order(:install(1)))
  expect server.cluster == 0
}

test "a held server ignores the old cluster and other plans, until it's released" {
  var server = survivor()
  _ = server.hear(:order(:hold(plan_number(2))))
  ignored = each(
    from_c(0, 9, :ask_vote(tea)),
    :order(:survey(7)),
    :order(:hold(plan_number(1))),
    :order(:install(1)),
    :order(:release(1)),
    :order(:shut_out(2)),
  )

  expect server.hear(ignored) == []
  expect server.standing is :held(held) and held.id == 2
  expect server.report() == survivor().report()

  _ = server.hear(:order(:release(2)))
  expect server.hear(from_c(0, 9, :ask_vote(tea)))
    == [:raft(0, Mail { from: "a", to: "c", term: 9, message: :vote })]
}

test "no vote crosses between clusters, in either direction" {
  var server = Server("a", 1, disk_of_five(1, 1, []), 8)
  before = server.report()
  replies = server.hear(from_c(each(0, 2), 9, each(:ask_vote(tea), :poll(tea), :vote)))
  expect not replies.any(reply => reply is :raft(_, _))
  expect server.report() == before
}

test "a server of the new cluster tells an old member that it's shut out" {
  var server = Server("a", 1, disk_of_five(1, 1, []), 8)
  expect server.hear(from_c(0, 9, :ask_vote(tea))) == [:order(:shut_out(1))]
  expect server.hear(:order(:shut_out(each(0, 1)))) == []
  expect server.standing is :active
}

test "a server that's shut out hands in its log, passes the word on, and stays out" {
  var server = survivor()
  expect server.hear(:order(:shut_out(1))) == [:answer(:last_report(Frozen.of(server.report())))]
  server.restart()
  expect server.hear(from_c(0, 9, :ask_vote(tea))) == [:order(:shut_out(1))]
  expect server.hear(from_c(1, 9, :ask_vote(tea))) == []
  expect server.hear(:order(:hold(plan_number(2)))) == [:answer(:changed(2))]
  expect server.hear(:order(each(:survey(7), :install(2), :release(2)))) == []
  expect server.standing is :shut_out(1) and server.report() == survivor().report()
}

test "a server that's held or shut out does no everyday work" {
  var server = survivor(), outbox: Outbox = []
  _ = server.hear(:order(each(:hold(plan_number(1)), :shut_out(1))))
  expect server.write("rum") fails :not_leader
  expect server.change_voters(["a"]) fails :not_leader
  server.start_poll(edit outbox)
  expect outbox.is_empty()
}
