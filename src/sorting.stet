// Puts lists of notes in order. The notes are moved first, with their old numbers, and that text
// is then renumbered like any other, so everything is numbered by where it comes to stand.
import ./checked
import ./draft { Draft }
import ./grammar { Grammar }
import ./layout { Label }
import ./numbering
import ./reading { Reading }
import ./report { Ambiguous, Problem, Renumbered, Row }

pub fn renumber(text: Str, grammar: Grammar) -> Renumbered {
  if not grammar.style.series.any(series => series.sorts_notes) {
    return checked.renumber(text, grammar)
  }

  arranged = arrange(text, grammar)
  renumbered = checked.renumber(arranged.text, grammar) catch Ambiguous(error) {
    fail Ambiguous { line: arranged.origin(error.line) }
  }

  Renumbered {
    table: original_table(renumbered.table, arranged, layout.split(arranged.text, grammar).labels),
    problems: renumbered.problems
      .map(problem => Problem { ..problem, line: arranged.origin(problem.line) })
      .sorted_by(problem => problem.line),
    text: renumbered.text,
  }
}

// A table goes by series and then by line. The labels say where each series' rows are, since two
// series may have the same name.
fn original_table(table: [Row], arranged: Draft, labels: [Label]) -> List<Row> {
  require table.size == labels.size

  series = labels.map(label => label.series).sorted()
  List
    .filled_by(
      table.size,
      at => (series[at], Row { ..table[at], line: arranged.origin(table[at].line) }),
    )
    .sorted_by(((position, row)) => (position, row.line))
    .map(((_, row)) => row)
}

fn arrange(text: Str, grammar: Grammar) -> Draft {
  var current = Draft(text), latest = Reading(current, grammar)
  facts = latest.facts
  for at in 0..latest.sortables.size {
    sortable = latest.sortables[at]
    mentions = sortable.mentions.map(mention => mention.item)
    current =
      current.sorted(sortable.notes, numbering.by_first_mention(sortable.notes.size, mentions))

    // A label that has to start a paragraph may now follow prose, or a note may take in a paragraph
    // that wasn't its own.
    latest = Reading(current, grammar)
    if reading.first_difference(facts, latest.facts) is some(line) { fail Ambiguous { line } }
  }

  current
}
