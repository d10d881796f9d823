// Gives each heading and item its number, and remembers which label names which.

// Where a heading or an item stands. The first number is its appendix, or 0 in the main agreement,
// and then comes its clause number. So [0, 4, 2] is clause 4.2, [1] is appendix 1, and [1, 3] is
// its clause 3. An item goes on from its heading's place with `items_mark`, and then a count for
// each bracket, so [0, 4, items_mark, 2, 1] is 4 (b)(i).
// Places compare in the order of the document, and siblings differ only in their last number.
// Other modules' code relies only on that and on the appendix being first, and otherwise uses an
// Address or the functions below.
pub type Place = List<Int> where it.size >= 1

// It's below any clause's number, since a clause's items come before its subclauses. It's only
// public for claims and tests.
pub const items_mark = -1

pub spec fn place_of(heading: [Int], counts: [Int]) -> [Int] {
  if counts.size == 0 { heading } else { heading + [items_mark] + counts }
}

pub spec fn heading_of(place: [Int]) -> [Int] { place[..place.find(items_mark) else place.size] }

pub spec fn counts_of(place: [Int]) -> [Int] {
  if place.find(items_mark) is some(at) { place[at + 1..] } else { [] }
}

// Whether it's the place of a whole appendix.
pub fn is_appendix(place: [Int]) -> Bool { place.size == 1 }

// The numbers that a heading shows: 4 and 2 for clause 4.2, wherever it is, and 1 for appendix 1.
pub fn shown_numbers(heading: [Int]) -> [Int] {
  if is_appendix(heading) { heading } else { heading[1..] }
}

// A place, taken apart into its heading's place and the count for each of its brackets.
pub data Address { heading: [Int], item: Int?, subitem: Int? }

pub fn address_of(place: [Int]) -> Address {
  claim result.heading == heading_of(place)
  claim result.item == counts_of(place).get(0) and result.subitem == counts_of(place).get(1)

  at = place.find(items_mark) else return Address { heading: place, item: none, subitem: none }
  Address { heading: place[..at], item: place.get(at + 1), subitem: place.get(at + 2) }
}

pub fn Address.is_in_appendix(self) -> Bool { @heading[0] != 0 }

// There's no clause before the first one in the main agreement or in an appendix.
pub fn Address.has_clause(self) -> Bool { @heading.size > 1 }

// An item that was skipped is counted as 0, and nothing stands in it.
pub fn Address.actual_item(self) -> Int? {
  if @item == 0 { none } else { @item }
}

// What the places of the heading's items and subitems all start with.
pub fn Address.items_prefix(self) -> List<Int> { @heading + [items_mark] }

// The place of one of the heading's items.
pub fn Address.item_place(self, item: Int) -> List<Int> { @heading + [items_mark, item] }

// A heading's depth is 0 for an appendix, 1 for a clause, 2 for a subclause, and so on.
pub type Level = depth(Size) | item | subitem

pub type Outline {
  pub readonly heading: Place = [0],    // the latest one
  pub readonly counts: List<Int> = [],  // those of the latest item or subitem under it
  pub readonly places: Map<Text, Place> = Map(),
}
  claim every number in @heading { number > items_mark }

  // A label keeps its place, so a reference that has been printed can't go stale.
  claim every method {
    every label, place in old @places { @places.get(label) == place }
  }

pub fn Outline.new() -> Outline { Outline {} }

pub spec fn Outline.latest(self) -> [Int] { place_of(@heading, @counts) }

// The place of the latest heading or item.
pub fn Outline.place(self) -> Place {
  claim result == @latest()

  if @counts.is_empty() { @heading } else { @heading + [items_mark] + @counts }
}

pub fn Outline.address(self) -> Address {
  Address { heading: @heading, item: @counts.get(0), subitem: @counts.get(1) }
}

// Whether the next one at this level would have no parent, as a 1.1.1 straight after 1 would.
pub fn Outline.would_skip(self, level: Level) -> Bool {
  match level {
    :depth(depth) => depth > @heading.size
    :item => not @address().has_clause()
    :subitem => @address().actual_item() is none
  }
}

// Numbers the next heading or item. A label that's already taken stays with the first to have it.
pub fn Outline.add_heading(edit self, level: Level, label: Text?) -> Place {
  claim result == @latest()
  claim match level {
    :depth(depth) => counts_on(old @heading, @heading, depth) and @counts.is_empty()
    :item => @heading == old @heading and counts_on(old @counts, @counts, 0)
    :subitem => @heading == old @heading and counts_on(old @counts, @counts, 1)
  }

  // Numbers only go up, so none is given twice.
  claim (old self).latest() < result

  claim every name: Text {
    if label == name and not (old @places).has(name) {
      @places.get(name) == result
    } else {
      @places.get(name) == (old @places).get(name)
    }
  }

  match level {
    :depth(depth) => {
      @heading = counted_on(@heading, depth)
      @counts.clear()
    }
    :item => @counts = counted_on(@counts, 0)
    :subitem => @counts = counted_on(@counts, 1)
  }

  place = @place()
  if label is some(name) and not @places.has(name) { @places[name] = place }
  place
}

// It counts on by one at its own level, and keeps the numbers above it.
spec fn counts_on(before: [Int], after: [Int], level: Int) -> Bool {
  after.size == level + 1
    and after.last() == (before.get(level) else 0) + 1
    and every above in 0..level { after[above] == (before.get(above) else 0) }
}

fn counted_on(numbers: [Int], level: Size) -> List<Int> {
  // A level that the document hasn't reached counts as 0.
  var next = List.filled_by(level + 1, at => numbers.get(at) else 0)
  next[level] += 1
  next
}
