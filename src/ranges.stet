// Sorts a list of cited places, and shortens it into ranges.

import ./outline { Place }

// Neighbors under one parent. For 4.2–4.5, the parent is [0, 4], first is 2 and last is 5.
// A run of whole appendices has an empty parent.
pub data Run { parent: List<Int>, first: Int, last: Int } where first <= last

pub spec fn includes(run: Run, place: Place) -> Bool {
  place[..place.size - 1] == run.parent and run.first <= place[place.size - 1] <= run.last
}

pub spec fn any_includes(runs: [Run], place: Place) -> Bool {
  any run in runs { includes(run, place) }
}

pub fn shorten(cited: [Place]) -> List<Run> {
  // A run includes nothing that wasn't cited, and all that was cited is in a run.
  claim every place: Place { any_includes(result, place) == cited.has(place) }

  var places = cited.sorted()
  places.dedup()

  var runs = List<Run>()
  for at, next in places {
    invariant every place: Place { any_includes(runs, place) == places[..at].has(place) }

    add_place(edit runs, next)
  }

  runs
}

// Extends the last run if the place comes straight after it, and otherwise starts a run.
fn add_place(edit runs: List<Run>, added: Place) {
  claim every place: Place {
    any_includes(runs, place) == (any_includes(old runs, place) or place == added)
  }

  parent = added[..added.size - 1]
  number = added[added.size - 1]
  if edit runs.last() is some(run) and run.parent == parent and run.last + 1 == number {
    run.last = number
  } else {
    runs.push(Run { parent, first: number, last: number })
  }
}
