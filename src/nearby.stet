// Decides what a reference leaves out, when it cites items near the place where it stands.

part nearby_spec

import ./lookalikes { SubitemTotals }
import ./outline { Place, counts_of, heading_of, items_mark, split_place }
import ./ranges { Run }

// What goes from each address. Where the item's letter goes, the clause's number goes too.
pub type LeftOut = nothing | clause | clause_and_item

// As much as the runs share with `here`, the latest heading or item before the reference, so long
// as a reader can still tell what they name.
pub fn left_out(runs: [Run], here: Place, totals: SubitemTotals) -> LeftOut {
  claim may_leave_out(result, runs, here)

  most = shared(runs, here)
  if most is :nothing { return most }
  if most is :clause_and_item and not lookalikes.need_letter(runs, here, totals) { return most }
  if lookalikes.need_number(runs, here, totals) { :nothing } else { :clause }
}

fn shared(runs: [Run], here: Place) -> LeftOut {
  claim (result is not :nothing) == may_leave_out(:clause, runs, here)
  claim (result is :clause_and_item) == may_leave_out(:clause_and_item, runs, here)

  (heading, counts) = split_place(here)
  clause = heading + [items_mark]
  is_in_clause = heading.size > 1
  if not is_in_clause or not runs.all(run => run.parent.starts_with(clause)) { return :nothing }

  // An item that was skipped is counted as 0, and nothing stands in it.
  if counts.is_empty() or counts[0] == 0 { return :clause }
  item = clause + [counts[0]]
  if runs.all(run => run.parent == item) { :clause_and_item } else { :clause }
}
