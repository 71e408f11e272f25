// One server: a Raft replica, behind the rules that move it from a broken cluster to a new one.
import ./log { Name }
import ./network { Packet }
import ./plan { ClusterId, Plan, Report }
import ./raft { BatchSize, Disk, Mail, Refusal, Replica }
import ./wire { Answer, Body, Order, Outbox, coordinator_name, retry_ticks }

pub type Standing =
  | active
  // It has promised the coordinator not to change. Only the coordinator can end that, and no
  // timeout may, since the other survivors may be in the new cluster already.
  | held(Frozen<Plan>)
  // Its cluster was replaced without it. It keeps its log as evidence, and never takes part again.
  | shut_out(by: ClusterId)

// The cluster and the standing are saved along with the replica's disk, in one atomic write.
pub type Server {
  pub readonly cluster: ClusterId,
  pub readonly standing: Standing = :active,
  pub readonly replica: Replica,
  ticks: Int = 0,
}

pub fn Server.new(name: Name, cluster: ClusterId, disk: Disk, batch_size: BatchSize) -> Server {
  Server { cluster, replica: Replica(name, disk, batch_size) }
}

pub fn Server.report(self) -> Report {
  Report { name: @replica.name, cluster: @cluster, disk: @replica.disk }
}

pub fn Server.restart(edit self) { @replica.restart() }

pub fn Server.tick(edit self, is_eager: Bool, edit outbox: Outbox) {
  @ticks += 1
  match @standing {
    :active => {
      var mails = List<Mail>()
      @replica.tick(is_eager, edit mails)
      @post(mails, edit outbox)
    }
    :held(held) => if @ticks % retry_ticks == 0 { @answer(:holding(held.id), edit outbox) }
    :shut_out(_) => {}
  }
}

pub fn Server.receive(edit self, body: Body, edit outbox: Outbox) {
  match body {
    :raft(cluster, mail) => @receive_mail(cluster, mail, edit outbox)
    :order(order) => @obey(order, edit outbox)
    :answer(_) => panic("answers only go to the coordinator")
  }
}

// Everyday work

pub fn Server.start_poll(edit self, edit outbox: Outbox) {
  if @standing is not :active { return }
  var mails = List<Mail>()
  @replica.start_poll(edit mails)
  @post(mails, edit outbox)
}

pub fn Server.write(edit self, cargo: Str) {
  if @standing is not :active { fail Refusal.not_leader }
  @replica.write(cargo)
}

pub fn Server.change_voters(edit self, voters: [Name]) {
  if @standing is not :active { fail Refusal.not_leader }
  @replica.change_voters(voters)
}

// Another cluster's mail never reaches the replica, however high its term.
fn Server.receive_mail(edit self, cluster: ClusterId, mail: Mail, edit outbox: Outbox) {
  newest = if @standing is :shut_out(by) { by } else { @cluster }
  if cluster < newest {
    outbox.push(Packet { from: @replica.name, to: mail.from, body: :order(:shut_out(newest)) })
  }

  if @standing is not :active or cluster != @cluster { return }
  var mails = List<Mail>()
  @replica.receive(mail, edit mails)
  @post(mails, edit outbox)
}

fn Server.post(self, take mails: List<Mail>, edit outbox: Outbox) {
  for mail in take mails {
    outbox.push(Packet { from: mail.from, to: mail.to, body: :raft(@cluster, mail) })
  }
}

// Recovery

fn Server.obey(edit self, order: Order, edit outbox: Outbox) {
  match order {
    // A held server might be about to leave this cluster, so it reports once it knows.
    :survey(number) => if @standing is :active {
      @answer(:report(number, Frozen.of(@report())), edit outbox)
    }
    :hold(proposed) => @hold(proposed, edit outbox)
    :install(id) => if @standing is :held(held) and held.id == id {
      @replica = @replica.with_disk(held.founding_disk())
      @cluster = id
      @standing = :active
    }
    :release(id) => if @standing is :held(held) and held.id == id { @standing = :active }
    :shut_out(by) => @stand_down(by, edit outbox)
  }
}

fn Server.stand_down(edit self, by: ClusterId, edit outbox: Outbox) {
  // A held server may be one of the new cluster's founders, which just hasn't heard yet.
  if by <= @cluster or @standing is :held(_) { return }
  @replica.restart()
  @standing = :shut_out(by)
  @answer(:last_report(Frozen.of(@report())), edit outbox)
}

fn Server.hold(edit self, proposed: Frozen<Plan>, edit outbox: Outbox) {
  if @standing is :held(_) { return }  // It's already asking the coordinator what to do.
  if @standing is :shut_out(_) or not proposed.survivors.has(@report()) {
    return @answer(:changed(proposed.id), edit outbox)
  }

  @replica.restart()
  @standing = :held(proposed)
  @answer(:holding(proposed.id), edit outbox)
}

fn Server.answer(self, take answer: Answer, edit outbox: Outbox) {
  outbox.push(Packet { from: @replica.name, to: coordinator_name, body: :answer(answer) })
}
