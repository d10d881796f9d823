// Decides what a reference leaves out, when it cites items near the place where it stands.

part nearby_spec

import ./lookalikes { SubitemTotals }
import ./outline { Place, address_of, counts_of, heading_of, items_mark }
import ./ranges { Run }

// What goes from each address. Where the item's letter goes, the clause's number goes too.
pub type LeftOut = nothing | clause | clause_and_item

// As much as the runs share with `here`, the latest heading or item before the reference, so long
// as a reader can still tell what they name.
pub fn left_out(runs: [Run], here: Place, totals: SubitemTotals) -> LeftOut {
  claim may_leave_out(result, runs, here)

  most = shared(runs, here)
  if most is :nothing { return most }
  if most is :clause_and_item and not lookalikes.need_letter(runs, here, totals) { return most }
  if lookalikes.need_number(runs, here, totals) { :nothing } else { :clause }
}

fn shared(runs: [Run], here: Place) -> LeftOut {
  claim (result is not :nothing) == may_leave_out(:clause, runs, here)
  claim (result is :clause_and_item) == may_leave_out(:clause_and_item, runs, here)

  address = address_of(here)
  if not address.has_clause() { return :nothing }
  prefix = address.items_prefix()
  if not runs.all(run => run.parent.starts_with(prefix)) { return :nothing }

  item = address.actual_item() else return :clause
  item_place = address.item_place(item)
  if runs.all(run => run.parent == item_place) { :clause_and_item } else { :clause }
}
