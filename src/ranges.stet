// Sorts a list of cited places, and shortens it into ranges.

import ./outline { Place }

// Neighbors under one parent. For 4.2–4.5, the parent is [0, 4], first is 2 and last is 5.
// A run of whole appendices has an empty parent.
pub data Run { parent: List<Int>, first: Int, last: Int } where first <= last

pub spec fn includes(run: Run, place: Place) -> Bool {
  place[..place.size - 1] == run.parent and run.first <= place[place.size - 1] <= run.last
}

pub spec fn any_includes(runs: [Run], place: Place) -> Bool {
  any run in runs { includes(run, place) }
}

pub spec fn first_place(run: Run) -> [Int] { run.parent + [run.first] }
pub spec fn last_place(run: Run) -> [Int] { run.parent + [run.last] }

// Each run ends before the next one starts, so the runs are in the contract's order, and no place
// is in two of them.
pub spec fn are_in_order(runs: [Run]) -> Bool {
  every at in 1..runs.size { last_place(runs[at - 1]) < first_place(runs[at]) }
}

// No run could be joined to the one before it.
pub spec fn are_joined(runs: [Run]) -> Bool {
  every at in 1..runs.size {
    runs[at - 1].parent != runs[at].parent or runs[at - 1].last + 1 < runs[at].first
  }
}

pub fn shorten(cited: [Place]) -> List<Run> {
  // A run includes nothing that wasn't cited, and all that was cited is in a run.
  claim every place: Place { any_includes(result, place) == cited.has(place) }
  claim are_in_order(result) and are_joined(result)

  var places = cited.sorted()
  places.dedup()
  prove every at in 1..places.size { not (places[at] < places[at - 1]) }
  prove every at in 1..places.size { places[at - 1] < places[at] } by {
    order_is_total(places[at - 1], places[at])
  }

  var runs = List<Run>()
  for at, next in places {
    invariant every place: Place { any_includes(runs, place) == places[..at].has(place) }
    invariant are_in_order(runs) and are_joined(runs)
    invariant if runs.last() is some(run) { at > 0 and last_place(run) == places[at - 1] }

    add_place(edit runs, next)
  }

  runs
}

// Extends the last run if the place comes straight after it, and otherwise starts a run.
fn add_place(edit runs: List<Run>, added: Place) {
  proved require are_in_order(runs) and are_joined(runs)
  proved require if runs.last() is some(run) { last_place(run) < added }

  claim are_in_order(runs) and are_joined(runs)
  claim runs.last() is some(run) and last_place(run) == added
  claim every place: Place {
    any_includes(runs, place) == (any_includes(old runs, place) or place == added)
  }

  parent = added[..added.size - 1]
  number = added[added.size - 1]
  if edit runs.last() is some(run) and run.parent == parent and run.last + 1 == number {
    run.last = number
  } else {
    runs.push(Run { parent, first: number, last: number })
  }
}

proof fn order_is_total(a: [Int], b: [Int]) { claim a < b or b < a or a == b }
