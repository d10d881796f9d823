// Gives each heading its number, and remembers which label names which heading.

// Where a heading stands. The first item is its appendix, or 0 in the main agreement, and the rest
// is its clause number. So [0, 4, 2] is clause 4.2, [1] is appendix 1, and [1, 3] is its clause 3.
// Places compare in the order of the document.
pub type Place = List<Int> where it.size >= 1

// 0 is an appendix, 1 a clause, 2 a subclause, and so on.
pub type Level = Size

pub type Outline { pub readonly latest: Place = [0], pub readonly places: Map<Text, Place> = Map() }
  // A label keeps its place, so a reference that has been printed can't go stale.
  claim every method {
    every label, place in old @places { @places.get(label) == place }
  }

pub fn Outline.new() -> Outline { Outline {} }

// Whether a heading at this level would have no parent, as a 1.1.1 straight after 1 would.
pub fn Outline.would_skip(self, level: Level) -> Bool { level > @latest.size }

// Numbers the next heading. A label that's already taken stays with its first heading.
pub fn Outline.add_heading(edit self, level: Level, label: Text?) -> Place {
  claim result == @latest and result.size == level + 1

  // It counts on by one at its own level, and keeps the numbers above it.
  claim result[level] == (old @latest.get(level) else 0) + 1
  claim every above in 0..level { result[above] == (old @latest.get(above) else 0) }

  // Numbers only go up, so none is given twice.
  claim old @latest < result

  claim every name: Text {
    if label == name and not (old @places).has(name) {
      @places.get(name) == result
    } else {
      @places.get(name) == (old @places).get(name)
    }
  }

  // A level that the document hasn't reached counts as 0.
  var place = List.filled_by(level + 1, at => @latest.get(at) else 0)
  place[level] += 1
  @latest = place
  if label is some(name) and not @places.has(name) { @places[name] = @latest }
  @latest
}
