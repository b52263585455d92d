// Puts lists of notes in order. The notes are moved first, with their old numbers, and that text
// is then renumbered like any other, so everything is numbered by where it comes to stand.
import ./checked
import ./draft { Draft }
import ./grammar { Grammar }
import ./labels { Label }
import ./layout
import ./notes { Note }
import ./ranking
import ./reading { Reading, Sortable }
import ./report { Ambiguous, Problem, Renumbered, Row }

pub fn renumber(text: Str, grammar: Grammar) -> Renumbered {
  spec is_asked = any series in grammar.style.series { series.sorts_notes }

  // So what's proved and checked there holds of the text itself, or else of its sorted draft.
  claim if succeeds and not is_asked { result == checked.renumber(text, grammar) }
  claim if succeeds and is_asked {
    result.text == checked.renumber(arrange(text, grammar).text, grammar).text
  }

  claim if succeeds and is_asked {
    has_same_rows(result.table, checked.renumber(arrange(text, grammar).text, grammar).table)
  }

  if not grammar.style.series.any(series => series.sorts_notes) {
    return checked.renumber(text, grammar)
  }

  arranged = arrange(text, grammar)
  renumbered = checked.renumber(arranged.text, grammar) catch Ambiguous(error) {
    fail Ambiguous { line: arranged.origin(error.line) }
  }

  if line_to_move(renumbered.text, grammar) is some(line) {
    fail Ambiguous { line: arranged.origin(line) }
  }

  Renumbered {
    table: original_table(renumbered.table, arranged, layout.split(arranged.text, grammar).labels),
    problems: renumbered.problems
      .map(problem => Problem { ..problem, line: arranged.origin(problem.line) })
      .sorted_by(problem => problem.line),
    text: renumbered.text,
  }
}

// Reads a result back. Returns the line of a note whose number isn't above the one before it in its
// list, or that another run would move.
fn line_to_move(text: Str, grammar: Grammar) -> Int? {
  unmoved = Draft(text)
  sortables = Reading(unmoved, grammar).sortables
  for sortable in sortables {
    if first_out_of_order(sortable.notes, item => sortable.notes[item].number) is some(line) {
      return line
    }
  }

  next_draft(unmoved, sortables)?.1
}

// Returns the line of the first note whose key isn't above that of the one before it in its list.
fn first_out_of_order<K: Ordered>(found: [Note], key: fn(Size) -> K) -> Int? {
  for item in 1..found.size {
    if found[item - 1].list == found[item].list and key(item - 1) >= key(item) {
      return found[item].first_line
    }
  }

  none
}

// A table goes by series and then by line. The labels say where each series' rows are, since two
// series may have the same name.
fn original_table(table: [Row], arranged: Draft, labels: [Label]) -> List<Row> {
  require table.size == labels.size

  claim has_same_rows(result, table)

  series = labels.map(label => label.series).sorted()
  List
    .filled_by(
      table.size,
      at => (series[at], Row { ..table[at], line: arranged.origin(table[at].line) }),
    )
    .sorted_by(((position, row)) => (position, row.line))
    .map(((_, row)) => row)
}

// Moves notes until no list is out of order.
fn arrange(text: Str, grammar: Grammar) -> Draft {
  var current = Draft(text), latest = Reading(current, grammar)
  facts = latest.facts

  // Notes that first mention each other in a ring never settle. To notice, each draft is compared
  // with an earlier one, which is replaced half as often each time (Brent's algorithm).
  var earlier = current.text, rounds_left = facts.size, round = 0
  loop {
    decreases rounds_left

    (next, moved_line) = next_draft(current, latest.sortables) else return current
    if next.text == earlier or rounds_left == 0 { fail Ambiguous { line: moved_line } }
    rounds_left -= 1
    round += 1
    if round.is_power_of_two() { earlier = next.text }

    // A label that has to start a paragraph may now follow prose, or a note may take in a paragraph
    // that wasn't its own.
    current = next
    latest = Reading(current, grammar)
    if reading.first_difference(facts, latest.facts) is some(line) { fail Ambiguous { line } }
  }
}

// Sorts the first series that needs it, if any. It also returns the line of a note that moved.
fn next_draft(current: Draft, sortables: [Sortable]) -> (Draft, Int)? {
  proved require reading.are_of(sortables, current.text)

  for sortable in sortables {
    ranks = ranking.ranks(sortable)
    line = first_out_of_order(sortable.notes, item => ranks[item]) else continue
    return (current.sorted(sortable.notes, ranks), current.origin(line))
  }

  none
}

// Only their order and their lines may differ.
spec fn has_same_rows(table: [Row], other: [Row]) -> Bool {
  table.size == other.size and every row in other {
    any each in table { each == Row { ..row, line: each.line } }
  }
}
