// Says whether a short reference could be read in two ways. Without its clause's number, "(i)" may
// be the ninth item or a first subitem, and so it is with (v), (x) and others.

import ./brackets { has_item_like, has_subitem_like }
import ./outline { Address, Place, address_of }
import ./ranges { Run }

// Output can't wait to see where a list ends, so one that's still open is taken to get this far.
// It covers (i), (v) and (x), and leaves "(c)" to the third item and "(ii)" to a second subitem.
const open_list_size = 26

// How many subitems have come so far, by the place of their item.
pub type SubitemTotals { by_item: Map<List<Int>, Int> = Map() }

pub fn SubitemTotals.new() -> SubitemTotals { SubitemTotals {} }

// Takes note of a heading or an item that has just come, if it's a subitem.
pub fn SubitemTotals.record(edit self, latest: Address) {
  (some(item), some(subitem)) = (latest.item, latest.subitem) else return
  @by_item[latest.item_place(item)] = subitem
}

// One bracket or range in a list. `under` is a subitem's item, and is none for an item.
data Entry { under: Int?, first: Int, last: Int }

// The clause as far as the reference or its last target. What has come since mustn't count, or the
// wording would depend on how long other references had held this one.
type Clause { here: Address, latest_item: Int, totals: read SubitemTotals }

fn Clause.fits_items(self, subitems: Entry) -> Bool {
  size = max(@latest_item, open_list_size)
  has_item_like(subitems.first, size) and has_item_like(subitems.last, size)
}

fn Clause.fits_subitems_of(self, item: Int, items: Entry) -> Bool {
  size = if item < @latest_item {
    @totals.by_item.get(@here.item_place(item)) else 0
  } else {
    max(@here.subitem else 0, open_list_size)
  }

  has_subitem_like(items.first, size) and has_subitem_like(items.last, size)
}

// Whether subitems of the item at `here` could be taken for items, if their letter was left out.
pub fn need_letter(runs: [Run], here: Place, totals: SubitemTotals) -> Bool {
  entries = entries_of(runs)
  clause = known_clause(entries, here, totals)
  entries.all(entry => clause.fits_items(entry))
}

// Whether the runs, which are in the clause at `here`, could be misread without its number.
pub fn need_number(runs: [Run], here: Place, totals: SubitemTotals) -> Bool {
  entries = entries_of(runs)
  clause = known_clause(entries, here, totals)
  for at in 1..entries.size {
    // After a subitem, a lone bracket may be its sibling or an item. A later sibling settles it.
    item = entries[at - 1].under else continue
    entry = entries[at]
    is_last_sibling = entry.under == item and entries.get(at + 1)?.under != item
    if is_last_sibling and clause.fits_items(entry) { return true }
    if entry.under is none and clause.fits_subitems_of(item, entry) { return true }
  }

  // Within an item, a list of lone brackets may be its own subitems.
  clause.here.actual_item() is some(item)
    and entries.all(entry => entry.under is none and clause.fits_subitems_of(item, entry))
}

// Two neighbors are listed one by one, and more make a range.
fn entries_of(runs: [Run]) -> List<Entry> {
  var entries = List<Entry>()
  for run in runs {
    under = address_of(run.parent).item
    if run.last - run.first == 1 {
      entries.push(Entry { under, first: run.first, last: run.first })
      entries.push(Entry { under, first: run.last, last: run.last })
    } else {
      entries.push(Entry { under, first: run.first, last: run.last })
    }
  }

  entries
}

fn known_clause(entries: [Entry], here: Place, totals: SubitemTotals) -> Clause {
  address = address_of(here)
  last_cited = entries.last().map(entry => entry.under else entry.last) else 0
  Clause { here: address, latest_item: max(address.item else 0, last_cited), totals }
}
