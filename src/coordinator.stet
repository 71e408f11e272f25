// The node that the operator runs a recovery from. It surveys the survivors, offers a plan, and
// once that's approved, applies it by a two-phase commit: every survivor holds still, and then all
// join.
import ./log { Name }
import ./network { Packet }
import ./plan { ClusterId, NoPlan, Plan, Report }
import ./wire { Answer, Body, Order, Outbox, coordinator_name, retry_ticks }

// A server that doesn't answer in this time is taken to be lost.
const survey_ticks = 100

pub type Stage =
  | idle
  | surveying(until: Int, reports: Map<Name, Frozen<Report>>)
  | proposed(Frozen<Plan>)
  | approved(Frozen<Plan>, holding: Set<Name>)

// What the operator is told.
pub type Notice =
  | drawn(ClusterId)
  | no_plan(NoPlan)
  | applied(ClusterId)
  | refused(ClusterId, changed: Name)
  | canceled(ClusterId)
  | handed_in(Name)

pub data NotProposed { id: ClusterId }
pub data NotAwaited { name: Name }

// What a server reported for this plan. It may have moved on since.
pub data DatedReport { as_of: ClusterId, report: Report }

// All of this is saved before anything is sent, except what `restart` drops.
pub type Coordinator {
  // Every server there has ever been, with the cluster that it belongs in.
  pub readonly roster: Map<Name, ClusterId>,
  pub readonly stage: Stage = :idle,
  // Oldest first. A plan that's neither here nor in `stage` is dead for good.
  pub readonly applied: List<Frozen<Plan>> = [],
  // The logs of the old members that came back, as they were when they were shut out.
  pub readonly returned: Map<Name, Frozen<Report>> = Map(),
  // Each server's report for the last plan that it was in, whatever became of that plan.
  pub readonly reported: Map<Name, DatedReport> = Map(),
  // The old members that the operator has given up on. One may be in `returned` too, by now.
  pub readonly written_off: Set<Name> = Set(),
  pub readonly last_survey: Int = 0,
  pub readonly last_plan: ClusterId = 0,
  ticks: Int = 0,
}
  // Each plan replaces the cluster that was current, so none is replaced twice.
  claim every at, past in @applied { past.replaces() == newest_cluster(@applied[..at]) }
  claim every late, past in @applied {
    every early in 0..late { @applied[early].id <= past.replaces() }
  }
  claim every past in @applied { past.id <= newest_cluster(@applied) }
  claim if @stage is :proposed(open) | :approved(open, _) {
    open.replaces() == newest_cluster(@applied) and open.id == @last_plan
  }
  claim if @stage is :surveying(_, reports) {
    every _, report in reports { report.cluster == newest_cluster(@applied) }
  }
  claim newest_cluster(@applied) <= @last_plan
  // Only an approved plan is applied, and that's never undone.
  claim every method {
    @applied == old @applied
      or (old @stage is :approved(open, _) and @applied == old @applied + [open])
  }
  // Only the operator approves.
  claim every method except [approve] {
    if @stage is :approved(open, _) { old @stage is :approved(before, _) and open == before }
  }
  // A number is never reused, so a plan that was refused or canceled can't come back.
  claim every method { @last_plan >= old @last_plan }
  claim every method {
    if @stage is :proposed(open) and @stage != old @stage { old @last_plan < open.id <= @last_plan }
  }
  // Only the survivors' answers can complete a plan.
  claim every method except [receive, note_holding] {
    every name: Name {
      if counts_as_holding(@stage, name) { counts_as_holding(old @stage, name) }
    }
  }
  claim every method except [receive, note_holding, apply] { @applied == old @applied }
  // Only the end of a survey draws up a plan, and only an answer adds a report or takes in a log.
  claim every method except [tick, finish_survey] { @last_plan == old @last_plan }
  claim every method except [receive, start_survey] {
    if @stage is :surveying(_, _) { identical(@stage, old @stage) }
  }
  claim every method except [receive] { identical(@returned, old @returned) }
  // A report is kept through a crash, a cancel, a refusal and a survey that finds no plan.
  claim every method {
    identical(@reported, old @reported) or (@stage is :proposed(open) and open.id > old @last_plan)
  }
  // Only the operator writes a server off, and that lasts through crashes and later recoveries.
  claim every method except [write_off] { identical(@written_off, old @written_off) }

pub spec fn newest_cluster(applied: [Frozen<Plan>]) -> Int {
  if applied.size == 0 { 0 } else { applied[applied.size - 1].id }
}

pub spec fn counts_as_holding(stage: Stage, name: Name) -> Bool {
  stage is :approved(_, holding) and holding.has(name)
}

pub fn Coordinator.new(names: [Name]) -> Coordinator {
  Coordinator { roster: Map.of(names, name => (name, ClusterId(0))) }
}

// The cluster that hasn't been replaced. No other can be recovered.
pub fn Coordinator.cluster(self) -> ClusterId { @applied.last()?.id else 0 }

// A report counts only for the cluster that it was made in.
pub fn Coordinator.reported_in(self, cluster: ClusterId, name: Name) -> read DatedReport? {
  dated = try @reported.get(name)
  if dated.report.cluster == cluster { dated } else { none }
}

// Whether this server is "Not heard from" in a plan that leaves it behind, applied or not.
pub fn Coordinator.is_unheard(self, name: Name) -> Bool {
  not @returned.has(name) and not @written_off.has(name)
}

// Whether a loss report is still waiting for this server's log.
pub fn Coordinator.awaits(self, name: Name) -> Bool {
  is_old = @roster.get(name) is some(home) and home < @cluster()
  is_old and @is_unheard(name)
}

pub fn Coordinator.enroll(edit self, name: Name, cluster: ClusterId) { @roster[name] = cluster }

// Forgets a survey, and who has answered. An approval stands.
pub fn Coordinator.restart(edit self) {
  claim if old @stage is :approved(open, _) { @is_applying(open.id) }

  match @stage {
    :surveying(_, _) => @stage = :idle
    :approved(approved, _) => @stage = :approved(approved, Set())
    :idle | :proposed(_) => {}
  }
}

// The operator's actions

// Cancels any plan that's still open.
pub fn Coordinator.start_survey(edit self) -> Notice? {
  claim @stage is :surveying(_, reports) and reports.is_empty() and @last_survey > old @last_survey

  notice = @cancel()
  @last_survey += 1
  @stage = :surveying(@ticks + survey_ticks, Map())
  notice
}

pub fn Coordinator.approve(edit self, id: ClusterId) {
  claim if old @stage is :proposed(open) and open.id == id {
    succeeds and @stage is :approved(approved, holding) and approved == open and holding.is_empty()
  } else {
    fails and identical(self, old self)
  }

  :proposed(proposed) = @stage else fail NotProposed { id }
  if proposed.id != id { fail NotProposed { id } }
  @stage = :approved(proposed, Set())
}

// Returns none if no plan is open. Held survivors are released when they next ask.
pub fn Coordinator.cancel(edit self) -> Notice? {
  claim if old @stage is :proposed(open) | :approved(open, _) {
    @stage is :idle and result == :canceled(open.id)
  } else {
    result is none
  }

  (:proposed(open) | :approved(open, _)) = @stage else return none
  notice = Notice.canceled(open.id)
  @stage = :idle
  notice
}

// The loss reports stop waiting for these servers. They're still asked for their logs, in case one
// turns up.
pub fn Coordinator.write_off(edit self, names: [Name]) {
  claim succeeds == every name in names { (old self).awaits(name) }

  // It writes off just those named, or nobody if it's refused, and changes nothing else.
  claim every name: Name {
    @written_off.has(name) == ((old @written_off).has(name) or (succeeds and names.has(name)))
  }

  claim identical(self, Coordinator { ..old self, written_off: @written_off })

  if names.first_where(name => not @awaits(name)) is some(name) { fail NotAwaited { name } }
  @written_off.extend(names)
}

// The protocol

pub spec fn Coordinator.has_applied(self, id: ClusterId) -> Bool {
  any past in @applied { past.id == id }
}

pub spec fn Coordinator.is_applying(self, id: ClusterId) -> Bool {
  @stage is :approved(open, _) and open.id == id
}

// Only the survivors of an approved plan are asked to hold. Nobody is told to join under a plan
// that wasn't applied, or is released from one that was or is about to be.
pub spec fn Coordinator.may_send(self, packet: Packet<Body>) -> Bool {
  packet.body is :order(order) and match order {
    :survey(_) => true
    :hold(asked) => @stage is :approved(open, _) and open == asked and open.voters().has(packet.to)
    :install(id) => @has_applied(id)
    :release(id) => not @has_applied(id) and not @is_applying(id)
    :shut_out(by) => by == newest_cluster(@applied)
  }
}

pub fn Coordinator.tick(edit self, edit outbox: Outbox) -> Notice? {
  claim every packet in outbox { (old outbox).has(packet) or @may_send(packet) }

  // A survey runs its course. Its plan is drawn from the report of every server that answered, and
  // from no other.
  claim if old @stage is :surveying(until, reports) {
    if @ticks < until {
      identical(@stage, old @stage)
    } else if @stage is :proposed(drawn) {
      is_drawn_from(drawn, reports, @roster)
        and takes_in(drawn.id, drawn.survivors, old @reported, @reported)
    } else {
      @stage is :idle and result is some(:no_plan(_))
    }
  }

  // No timeout decides a plan.
  claim if old @stage is not :surveying(_, _) { identical(@stage, old @stage) }
  claim every packet in outbox {
    (old outbox).has(packet) or packet.body is not :order(:release(_))
  }

  @ticks += 1
  if @stage is :surveying(until, reports) and @ticks >= until {
    return @finish_survey(@roster.filter_map((name, _) => reports.get(name)?.value))
  }

  if @ticks % retry_ticks == 0 { @send_orders(edit outbox) }
  none
}

pub spec fn is_drawn_from(
  drawn: Plan,
  reports: Map<Name, Frozen<Report>>,
  roster: Map<Name, ClusterId>,
) -> Bool {
  (every name, report in reports {
    if roster.has(name) { drawn.survivors.has(report.value) }
  })
    and every survivor in drawn.survivors {
      any _, report in reports { report.value == survivor }
    }
}

// Each survivor's report takes the place of its earlier one, and every other server's stays.
pub spec fn takes_in(
  id: ClusterId,
  survivors: [Report],
  before: Map<Name, DatedReport>,
  after: Map<Name, DatedReport>,
) -> Bool {
  every name: Name {
    if survivors.any(survivor => survivor.name == name) {
      after.get(name) is some(dated)
        and dated.as_of == id
        and dated.report.name == name
        and survivors.has(dated.report)
    } else {
      after.get(name) == before.get(name)
    }
  }
}

fn Coordinator.finish_survey(edit self, reports: [Report]) -> Notice {
  proved require every report in reports { report.cluster == newest_cluster(@applied) }

  @stage = :idle
  drawn = plan.draw(@last_plan + 1, reports) catch reason { return :no_plan(reason) }
  for done, report in drawn.survivors {
    invariant takes_in(drawn.id, drawn.survivors[..done], old @reported, @reported)

    @reported[report.name] = DatedReport { as_of: drawn.id, report }
  }

  @last_plan = drawn.id
  @stage = :proposed(Frozen.of(drawn))
  :drawn(@last_plan)
}

fn Coordinator.send_orders(self, edit outbox: Outbox) {
  // A survey asks every server of the current cluster.
  claim every name, cluster in @roster {
    if @stage is :surveying(_, _) and cluster == newest_cluster(@applied) {
      any packet in outbox {
        packet.to == name and packet.body == :order(:survey(@last_survey))
      }
    }
  }

  // An old member that never speaks up must be found too, since it may hold stranded entries.
  for name, cluster in @roster {
    if cluster < @cluster() and not @returned.has(name) {
      send(name, :shut_out(@cluster()), edit outbox)
    }
  }

  match @stage {
    // Those who've answered are asked again, so that the plan is as fresh as it can be.
    :surveying(_, _) => for name, cluster in @roster {
      if cluster == @cluster() { send(name, :survey(@last_survey), edit outbox) }
    }
    :approved(approved, holding) => for name in approved.voters() {
      if not holding.has(name) { send(name, :hold(approved), edit outbox) }
    }
    :idle | :proposed(_) => {}
  }
}

pub fn Coordinator.receive(edit self, from: Name, answer: Answer, edit outbox: Outbox) -> Notice? {
  claim every packet in outbox { (old outbox).has(packet) or @may_send(packet) }

  // A server that asks about a plan that's over is told the outcome, and nobody else is released.
  claim if answer is :holding(id) and not (old self).is_applying(id) {
    outcome: Order = if @has_applied(id) { :install(id) } else { :release(id) }
    outbox.last()?.to == from and outbox.last()?.body == :order(outcome)
  }

  claim every packet in outbox {
    if packet.body is :order(:release(id)) and not (old outbox).has(packet) {
      packet.to == from and answer == :holding(id)
    }
  }

  // A plan is applied when, and only when, the last of its survivors says that it's holding.
  claim (@applied != old @applied)
    == (old @stage is :approved(open, holding)
      and answer == :holding(open.id)
      and every survivor in open.survivors { survivor.name == from or holding.has(survivor.name) })

  claim every name: Name {
    if counts_as_holding(@stage, name) and not counts_as_holding(old @stage, name) {
      name == from and @stage is :approved(open, _) and answer == :holding(open.id)
    }
  }

  // An answer to this survey from the current cluster is recorded, and no other server's is
  // touched.
  claim if old @stage is :surveying(until, before) {
    @stage is :surveying(still_until, reports) and still_until == until and every name: Name {
      reports.get(name)
        == if name == from
            and answer is :report(survey, report)
            and survey == @last_survey
            and report.cluster == newest_cluster(@applied) {
              report
            } else {
              before.get(name)
            }
    }
  } else {
    @stage is not :surveying(_, _)
  }

  // A log that's handed in is kept for good.
  claim every name: Name {
    @returned.get(name)
      == if name == from and answer is :last_report(report) and not (old @returned).has(name) {
        report
      } else {
        (old @returned).get(name)
      }
  }

  // Applying a plan moves its survivors to the new cluster, and nobody else.
  claim if @applied != old @applied and old @stage is :approved(open, _) {
    @stage is :idle and every name: Name {
      @roster.get(name) == if open.voters().has(name) { open.id } else { (old @roster).get(name) }
    }
  } else {
    identical(@roster, old @roster)
  }

  // One survivor that has changed ends it.
  claim if old @stage is :approved(open, _) and answer == :changed(open.id) { @stage is :idle }

  // No other answer ends a plan, and none that says a server is holding is forgotten.
  claim if old @stage is :proposed(_) { identical(@stage, old @stage) }
  claim if old @stage is :approved(open, holding)
      and answer != :changed(open.id)
      and @applied == old @applied {
    @is_applying(open.id)
      and (every name in holding { counts_as_holding(@stage, name) })
      and if answer == :holding(open.id) { counts_as_holding(@stage, from) }
  }

  // The operator is told that a plan is applied, or is refused, only if that's what became of it.
  claim if result is some(:applied(id)) { @has_applied(id) }
  claim if result is some(:refused(id, _)) { not @has_applied(id) and not @is_applying(id) }

  match answer {
    :report(survey, report) => {
      // A late answer to an earlier survey may be from a server that has been lost since.
      is_wanted = survey == @last_survey and report.cluster == @cluster()
      if is_wanted and edit @stage is :surveying(_, reports) { reports[from] = report }
    }
    :holding(id) => return @note_holding(from, id, edit outbox)
    :changed(id) => if @stage is :approved(approved, _) and approved.id == id {
      @stage = :idle
      return :refused(id, from)
    }
    :last_report(report) => if not @returned.has(from) {
      @returned[from] = report
      return :handed_in(from)
    }
  }

  none
}

fn Coordinator.note_holding(edit self, from: Name, id: ClusterId, edit outbox: Outbox) -> Notice? {
  if edit @stage is :approved(approved, holding) and approved.id == id {
    holding.add(from)
    if not approved.survivors.all(survivor => holding.has(survivor.name)) { return none }
    @apply(copy approved, edit outbox)
    return :applied(id)
  }

  was_applied = @applied.any(past => past.id == id)
  send(from, if was_applied { :install(id) } else { :release(id) }, edit outbox)
  none
}

// This is the point of no return. A survivor that misses its order asks again.
fn Coordinator.apply(edit self, approved: Frozen<Plan>, edit outbox: Outbox) {
  proved require @stage is :approved(open, _) and open == approved

  @stage = :idle
  @applied.push(approved)
  for done, name in approved.voters() {
    invariant every other: Name {
      @roster.get(other)
        == if approved.voters()[..done].has(other) { approved.id } else { (old @roster).get(other) }
    }

    @roster[name] = approved.id
    send(name, :install(approved.id), edit outbox)
  }
}

fn send(to: Name, take order: Order, edit outbox: Outbox) {
  outbox.push(Packet { from: coordinator_name, to, body: :order(order) })
}
