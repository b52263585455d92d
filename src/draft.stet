// Moves notes, and remembers where each line came from.
import ./edits { Edit }
import ./notes { Note }

// A text that still has its old numbers, though its notes may have moved.
pub type Draft {
  pub readonly text: Text,

  // A line that isn't here has never moved.
  origins: Map<Int, Int> = Map(),
}

pub fn Draft.new(text: Str) -> Draft { Draft { text } }

// Returns where a line stood in the text that was passed in.
pub fn Draft.origin(self, line: Int) -> Int { @origins.get(line) else line }

// Sorts each list. `found` has the notes of one series, and `ranks` has a place for each.
pub fn Draft.sorted(self, found: [Note], ranks: [Size]) -> Draft {
  require ranks.size == found.size

  order =
    List.filled_by(found.size, item => item).sorted_by(item => (found[item].list, ranks[item]))
  moves = List.filled_by(found.size, at => Edit {
    span: found[at].span,
    text: found[order[at]].span.text_in(@text),
  })

  var sources = List<Int>(), next_line = 1
  for at, place in found {
    note = found[order[at]]
    for line in next_line..place.first_line { sources.push(line) }
    for line in note.first_line..=note.last_line { sources.push(line) }
    next_line = place.last_line + 1
  }

  var origins = @origins
  for at, source in sources { origins[at + 1] = @origin(source) }
  Draft { text: edits.apply(@text, moves), origins }
}
