// The lemmas behind `reference_shows_run`, which follow a run's numbers out through each phrase.

part of phrasing

spec fn is_in_group(run: Run, group: [Run]) -> Bool {
  group.has(run) and group[0].parent.first() == run.parent.first()
}

proof fn run_is_in_group(runs: [Run], run: Run) {
  require runs.has(run)
  decreases runs.size

  claim any group in runs.chunks_by(scope_of) { is_in_group(run, group) }

  groups = runs.chunks_by(scope_of)
  rest = runs[groups[0].size..]
  if rest.has(run) { run_is_in_group(rest, run) }
}

proof fn list_contains(entries: [[u8]], ending: Phrase, wording: Wording, at: Int) {
  require 0 <= at < entries.size, ending is :last_number | :last_group

  claim listed(entries, ending, wording).contains(entries[at])

  contains_sides(entries[0], [])
  others = entries[..entries.size - 1].join(", ")
  values: List<List<u8>> = [others, entries[entries.size - 1]]
  wording.shows_value(ending, values, 0)
  wording.shows_value(ending, values, 1)
  if at < entries.size - 1 { join_contains(entries[..entries.size - 1], ", ", at) }
}

proof fn group_numbers_show_run(group: [Run], left_out: LeftOut, wording: Wording, run: Run) {
  require group.has(run)

  claim shows_numbers(group_numbers(group, left_out, wording), run, left_out, wording)

  entries = group_entries(group, left_out, wording)
  entries_have_run(group, left_out, wording, run)
  prove every at in 0..entries.size {
    group_numbers(group, left_out, wording).contains(entries[at])
  } by {
    list_contains(entries, :last_number, wording, at)
  }

  run_shows_numbers(
    group_numbers(group, left_out, wording),
    run,
    has_entries(entries, run, true, left_out, wording),
    left_out,
    wording,
  )
}

spec fn has_entries(
  entries: [List<u8>],
  run: Run,
  follows_sibling: Bool,
  left_out: LeftOut,
  wording: Wording,
) -> Bool {
  every entry in run_words(run, follows_sibling, left_out, wording) { entries.has(entry) }
}

proof fn entries_have_run(group: [Run], left_out: LeftOut, wording: Wording, run: Run) {
  require group.has(run)
  decreases group.size

  spec entries = group_entries(group, left_out, wording)
  claim has_entries(entries, run, true, left_out, wording)
    or has_entries(entries, run, false, left_out, wording)

  earlier = group[..group.size - 1]
  if earlier.has(run) { entries_have_run(earlier, left_out, wording, run) }
}

proof fn run_shows_numbers(
  words: [u8],
  run: Run,
  follows_sibling: Bool,
  left_out: LeftOut,
  wording: Wording,
) {
  require every entry in run_words(run, follows_sibling, left_out, wording) {
    words.contains(entry)
  }

  claim shows_numbers(words, run, left_out, wording)

  address_shows_own(first_place(run), left_out, wording)
  if run.first + 1 < run.last {
    ends: List<List<u8>> = [
      start_words(run, follows_sibling, left_out, wording),
      own_words(last_place(run)),
    ]
    wording.shows_value(:range, ends, 0)
    wording.shows_value(:range, ends, 1)
  }
}

proof fn address_shows_own(place: [Int], left_out: LeftOut, wording: Wording) {
  claim address_words(place, left_out, wording).contains(own_words(place))

  counts = counts_of(place)
  contains_sides(own_words(place), [])
  if counts.size > 0 {
    wording.shows_value(:item, [clause_digits(heading_of(place)), bracket_words(counts)], 1)
  }
}

proof fn group_shows_run(
  words: [u8],
  group: [Run],
  names_main: Bool,
  left_out: LeftOut,
  wording: Wording,
  run: Run,
) {
  require is_in_group(run, group), words.contains(group_words(group, names_main, left_out, wording))

  claim shows_numbers(words, run, left_out, wording)
  claim if left_out is :nothing and names_main {
    any numbers: Words {
      shows_numbers(numbers.bytes, run, left_out, wording)
        and says_where(words, numbers.bytes, run, wording)
    }
  }

  numbers = group_numbers(group, left_out, wording)
  group_numbers_show_run(group, left_out, wording, run)
  is_plural = group.size > 1 or group[0].first < group[0].last
  noun: Phrase = if left_out is :nothing and run.parent.is_empty() {
    if is_plural { :appendices } else { :appendix }
  } else {
    if is_plural { :clauses } else { :clause }
  }

  named = wording.filled(noun, [numbers])
  wording.shows_value(noun, [numbers], 0)

  wording.shows_value(:in_main, [named], 0)
  wording.shows_value(:in_appendix, [named, digits([run.parent.first() else 0])], 0)

  // These are the words that the phrase for the run's part of the contract wraps.
  inner = Words { bytes: if run.parent.is_empty() { numbers } else { named } }

  // They're the witness for the claim's `any`.
  prove if left_out is :nothing and names_main {
    shows_numbers(inner.bytes, run, left_out, wording)
      and says_where(words, inner.bytes, run, wording)
  }
}
