// What servers and the recovery's coordinator say to each other. Any of it may be lost or repeated.
import ./log { Name }
import ./network { Packet }
import ./plan { ClusterId, Plan, Report }
import ./raft { Mail }

// The coordinator's address, which no server may have.
pub const coordinator_name: Name = "coordinator"

// How often a recovery message is sent again while it's unanswered.
pub const retry_ticks = 5

pub type Order =
  | survey(number: Int)
  | hold(Frozen<Plan>)  // Stop changing, provided that you're still as the plan describes you.
  | install(ClusterId)
  | release(ClusterId)
  // This cluster has replaced all earlier ones. Any server that knows so may pass it on.
  | shut_out(by: ClusterId)

pub type Answer =
  | report(survey: Int, Frozen<Report>)
  | holding(ClusterId)  // This also asks what became of the plan.
  | changed(ClusterId)
  | last_report(Frozen<Report>)  // from a server that has been shut out

pub type Body = raft(ClusterId, Mail) | order(Order) | answer(Answer)

pub type Outbox = List<Packet<Body>>
