// One server: a Raft replica, behind the rules that move it from a broken cluster to a new one.
import ./log { Cargo, Name }
import ./network { Packet }
import ./plan { ClusterId, Plan, Report }
import ./raft { BatchSize, Disk, Mail, Refusal, Replica }
import ./safety/rules { is_step }
import ./wire { Answer, Body, Order, Outbox, coordinator_name, retry_ticks }

pub type Standing =
  | active
  // It has promised the coordinator not to change. Only the coordinator can end that, and no
  // timeout may, since the other survivors may be in the new cluster already.
  | held(Frozen<Plan>)
  // Its cluster was replaced without it. It keeps its log as evidence, and never takes part again.
  | shut_out(by: ClusterId)

// The cluster and the standing are saved along with the replica's disk, in one atomic write.
pub type Server {
  pub readonly cluster: ClusterId,
  pub readonly standing: Standing = :active,
  pub readonly replica: Replica,
  ticks: Int = 0,
}
  // A held server is exactly as its plan describes it.
  claim if @standing is :held(held) {
    held.survivors.has(Report { name: @replica.name, cluster: @cluster, disk: @replica.disk })
  }
  // It only changes cluster under a plan that it was held for, and that describes it as it was.
  claim every method {
    @cluster == old @cluster
      or (old @standing is :held(held)
        and held.id == @cluster
        and held.survivors.has((old self).report()))
  }
  // It enters the new cluster with the plan's whole history, committed.
  claim every method {
    if @cluster != old @cluster and old @standing is :held(held) {
      @replica.disk.committed_entries().starts_with(held.history)
    }
  }

  // It keeps all that it knows to be committed, even as it changes cluster.
  claim every method {
    @replica.disk.committed_entries().starts_with((old @replica).disk.committed_entries())
  }
  // Once it's shut out, it stays out, and its log stays as it was.
  claim every method {
    if old @standing is :shut_out(_) {
      @standing is :shut_out(_) and @report() == (old self).report()
    }
  }
  // No timeout, restart or request moves it, or ends a hold. Only an order can.
  claim every method except [receive, obey, hold, stand_down] {
    @cluster == old @cluster and @standing == old @standing
  }
  claim every method { @replica.name == old @replica.name }
  // While it stays in one cluster, it follows Raft's rules.
  claim every pub method {
    if @cluster == old @cluster {
      is_step((old @replica).node(), @replica.node(), @replica.inbox)
    }
  }
  claim every method except [receive, receive_mail, obey] { @replica.inbox == old @replica.inbox }
  // It keeps a promise to hold still until it leaves the cluster or is active again.
  claim every method {
    if old @standing is :held(_) and @cluster == old @cluster { @replica.disk == old @replica.disk }
  }

pub fn Server.new(name: Name, cluster: ClusterId, disk: Disk, batch_size: BatchSize) -> Server {
  Server { cluster, replica: Replica(name, disk, batch_size) }
}

pub fn Server.report(self) -> Report {
  claim @is_described_by(result)

  Report { name: @replica.name, cluster: @cluster, disk: @replica.disk }
}

pub spec fn Server.is_described_by(self, told: Report) -> Bool {
  told.name == @replica.name and told.cluster == @cluster and told.disk == @replica.disk
}

// What a server says about itself is true as it says it, and it gives no order that moves anyone.
pub spec fn Server.may_send(self, packet: Packet<Body>) -> Bool {
  match packet.body {
    :raft(stamp, mail) =>
      stamp == @cluster and packet.to == mail.to and @replica.node().may_send(mail, @replica.inbox)
    :order(order) => order is :shut_out(by) and (by == @cluster or @standing == :shut_out(by))
    :answer(answer) => packet.from == @replica.name
      and packet.to == coordinator_name
      and match answer {
        :report(_, told) => @standing is :active and @is_described_by(told)
        :holding(id) => @standing is :held(held) and held.id == id
        :changed(_) => @standing is not :held(_)
        :last_report(told) => @standing is :shut_out(_) and @is_described_by(told)
      }
  }
}

pub fn Server.restart(edit self) { @replica.restart() }

pub fn Server.tick(edit self, is_eager: Bool, edit outbox: Outbox) {
  claim every packet in outbox { (old outbox).has(packet) or @may_send(packet) }

  @ticks += 1
  match @standing {
    :active => {
      var mails = List<Mail>()
      @replica.tick(is_eager, edit mails)
      @post(mails, edit outbox)
    }
    :held(held) => if @ticks % retry_ticks == 0 { @answer(:holding(held.id), edit outbox) }
    :shut_out(_) => {}
  }
}

pub fn Server.receive(edit self, body: Body, edit outbox: Outbox) {
  // No vote crosses between clusters: another's mail is neither counted nor answered in kind.
  claim if body is :raft(cluster, _) and cluster != old @cluster {
    identical(self, old self) and raft_packets(outbox) == raft_packets(old outbox)
  }

  claim every packet in outbox { (old outbox).has(packet) or @may_send(packet) }

  // Its replica hears only its own cluster's mail, and starts afresh in a new one.
  claim every mail in @replica.inbox {
    @cluster == old @cluster and ((old @replica.inbox).has(mail) or body == :raft(@cluster, mail))
  }

  claim if @cluster != old @cluster { @replica.role is :follower(_) and outbox == old outbox }

  // An active server always answers a survey, with just what's on its disk.
  claim if body is :order(:survey(number)) and old @standing is :active {
    outbox.last()?.body is some(:answer(:report(answered, told)))
      and answered == number
      and (old self).is_described_by(told)
  }

  // It holds only when it's asked to, joins only when it's told to, and is shut out only by word of
  // a later cluster.
  claim if @standing is :held(held) and @standing != old @standing { body == :order(:hold(held)) }
  claim if @cluster != old @cluster { body == :order(:install(@cluster)) }
  claim if @standing is :shut_out(by) and @standing != old @standing {
    body == :order(:shut_out(by)) and by > @cluster
  }

  // On word of a later cluster, any server that isn't held is shut out, and hands in its log.
  claim if body is :order(:shut_out(by)) and by > old @cluster and old @standing is not :held(_) {
    @standing == :shut_out(by) and outbox.last()?.body is some(:answer(:last_report(_)))
  }

  // A held server stays held until it's told what became of that very plan, and then acts on it.
  claim if old @standing is :held(held) {
    if body == :order(:install(held.id)) {
      @standing is :active and @cluster == held.id and held.is_founding_disk(@replica.disk)
    } else if body == :order(:release(held.id)) {
      @standing is :active and @cluster == old @cluster
    } else {
      @standing == old @standing and @cluster == old @cluster
    }
  }

  // An active server holds for a plan if it's just as the plan describes it, and otherwise says so.
  claim if body is :order(:hold(proposed)) and old @standing is :active {
    if proposed.survivors.has((old self).report()) {
      @standing == :held(proposed)
    } else {
      @standing is :active and outbox.last()?.body == :answer(:changed(proposed.id))
    }
  }

  match body {
    :raft(cluster, mail) => @receive_mail(cluster, mail, edit outbox)
    :order(order) => @obey(order, edit outbox)
    :answer(_) => panic("answers only go to the coordinator")
  }
}

spec fn raft_packets(outbox: [Packet<Body>]) -> Int {
  outbox.count(packet => packet.body is :raft(_, _))
}

// Everyday work

pub fn Server.start_poll(edit self, edit outbox: Outbox) {
  claim every packet in outbox { (old outbox).has(packet) or @may_send(packet) }

  if @standing is not :active { return }
  var mails = List<Mail>()
  @replica.start_poll(edit mails)
  @post(mails, edit outbox)
}

pub fn Server.write(edit self, cargo: Str) {
  if @standing is not :active { fail Refusal.not_leader }
  @replica.write(cargo)
}

pub fn Server.restore(edit self, cargo: Cargo) {
  if @standing is not :active { fail Refusal.not_leader }
  @replica.restore(cargo)
}

pub fn Server.change_voters(edit self, voters: [Name]) {
  if @standing is not :active { fail Refusal.not_leader }
  @replica.change_voters(voters)
}

// Another cluster's mail never reaches the replica, however high its term.
fn Server.receive_mail(edit self, cluster: ClusterId, mail: Mail, edit outbox: Outbox) {
  newest = if @standing is :shut_out(by) { by } else { @cluster }
  if cluster < newest {
    outbox.push(Packet { from: @replica.name, to: mail.from, body: :order(:shut_out(newest)) })
  }

  if @standing is not :active or cluster != @cluster { return }
  var mails = List<Mail>()
  @replica.receive(mail, edit mails)
  @post(mails, edit outbox)
}

fn Server.post(self, take mails: List<Mail>, edit outbox: Outbox) {
  for mail in take mails {
    outbox.push(Packet { from: mail.from, to: mail.to, body: :raft(@cluster, mail) })
  }
}

// Recovery

fn Server.obey(edit self, order: Order, edit outbox: Outbox) {
  match order {
    // A held server might be about to leave this cluster, so it reports once it knows.
    :survey(number) => if @standing is :active {
      @answer(:report(number, Frozen.of(@report())), edit outbox)
    }
    :hold(proposed) => @hold(proposed, edit outbox)
    :install(id) => if @standing is :held(held) and held.id == id {
      @replica = @replica.with_disk(held.founding_disk())
      @cluster = id
      @standing = :active
    }
    :release(id) => if @standing is :held(held) and held.id == id { @standing = :active }
    :shut_out(by) => @stand_down(by, edit outbox)
  }
}

fn Server.stand_down(edit self, by: ClusterId, edit outbox: Outbox) {
  // A held server may be one of the new cluster's founders, which just hasn't heard yet.
  if by <= @cluster or @standing is :held(_) { return }
  @replica.restart()
  @standing = :shut_out(by)
  @answer(:last_report(Frozen.of(@report())), edit outbox)
}

fn Server.hold(edit self, proposed: Frozen<Plan>, edit outbox: Outbox) {
  if @standing is :held(_) { return }  // It's already asking the coordinator what to do.
  if @standing is :shut_out(_) or not proposed.survivors.has(@report()) {
    return @answer(:changed(proposed.id), edit outbox)
  }

  @replica.restart()
  @standing = :held(proposed)
  @answer(:holding(proposed.id), edit outbox)
}

fn Server.answer(self, take answer: Answer, edit outbox: Outbox) {
  outbox.push(Packet { from: @replica.name, to: coordinator_name, body: :answer(answer) })
}
