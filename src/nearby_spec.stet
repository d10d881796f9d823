// What a reference may leave out. Only claims use this, and it has to stay apart from the code that
// it checks.

part of nearby

// Whether a reader who takes what's left out from `here` gets the right address for every run.
pub spec fn may_leave_out(left_out: LeftOut, runs: [Run], here: [Int]) -> Bool {
  match left_out {
    :nothing => true
    :clause => are_in_clause(runs, here)
    :clause_and_item => are_in_clause(runs, here) and are_in_item(runs, here)
  }
}

spec fn are_in_clause(runs: [Run], here: [Int]) -> Bool {
  heading_of(here).size >= 2 and every run in runs {
    run.parent.has(items_mark) and heading_of(run.parent) == heading_of(here)
  }
}

spec fn are_in_item(runs: [Run], here: [Int]) -> Bool {
  counts_of(here).first() is some(item)
    and item != 0
    and every run in runs { counts_of(run.parent) == [item] }
}
