// Decides what a reference leaves out, when it cites items near the place where it stands.

import ./outline { Place, items_mark, split_place }
import ./ranges { Run }

// What goes from each address. Where the item's letter goes, the clause's number goes too.
pub type LeftOut = nothing | clause | clause_and_item

// What all of the runs share with `here`, the latest heading or item before the reference.
pub fn shared(runs: [Run], here: Place) -> LeftOut {
  (heading, counts) = split_place(here)
  clause = heading + [items_mark]
  is_in_clause = heading.size > 1
  if not is_in_clause or not runs.all(run => run.parent.starts_with(clause)) { return :nothing }

  // An item that was skipped is counted as 0, and nothing stands in it.
  if counts.is_empty() or counts[0] == 0 { return :clause }
  item = clause + [counts[0]]
  if runs.all(run => run.parent == item) { :clause_and_item } else { :clause }
}
