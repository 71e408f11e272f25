// What the operator reads before approving a plan.
import ./plan { Plan }
import ./raft { Disk }
import ./wording

pub fn describe(proposed: Plan) -> Text {
  var rows: List<List<Text>> = [["survivor"] + wording.disk_headings]
  for survivor in proposed.survivors {
    rows.push([survivor.name] + wording.disk_cells(survivor.disk))
  }

  var text =
    "Plan {proposed.id}: replace cluster {proposed.replaces()} with cluster {proposed.id}, "
  text.add("whose voters are {wording.names(proposed.voters())}.\n")
  text.add(wording.columns(rows))
  for survivor in proposed.survivors {
    if unfinished_change(survivor.disk) is some(change) {
      text.add(
        "{survivor.name} has a half-finished membership change, which the plan drops: {change}.\n"
      )
    }
  }

  text.add("The best history is {proposed.source}'s log.\n")
  text
}

fn unfinished_change(disk: Disk) -> Text? {
  match disk.log.membership() {
    :joint(from, to) => "from {wording.names(from)} to {wording.names(to)}"
    :stable(voters) => if disk.is_membership_committed() {
      none
    } else {
      "to {wording.names(voters)}"
    }
  }
}
