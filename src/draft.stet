// Moves notes, and remembers where each line came from.
import ./edits { Edit }
import ./notes { Note }

// A text that still has its old numbers, though its notes may have moved.
pub type Draft {
  pub readonly text: Text,

  // A line that isn't here has never moved.
  origins: Map<Int, Int> = Map(),
}

pub fn Draft.new(text: Str) -> Draft { Draft { text } }

// Returns where a line stood in the text that was passed in.
pub fn Draft.origin(self, line: Int) -> Int { @origins.get(line) else line }

// Sorts each list. `found` has the notes of one series, and `ranks` has a place for each.
pub fn Draft.sorted(self, found: [Note], ranks: [Size]) -> Draft {
  require ranks.size == found.size
  proved require notes.are_in_place(found, @text)

  claim any order: List<Size> {
    is_sorting(order, found, ranks) and is_moved(result.text, @text, found, order)
  }

  order = sorted_order(found, ranks)
  moves = List.filled_by(found.size, at => Edit {
    span: found[at].span,
    text: found[order[at]].span.text_in(@text),
  })

  text = edits.apply(@text, moves)
  Draft { text, origins: @origins_after(found, order) }
}

fn sorted_order(found: [Note], ranks: [Size]) -> List<Size> {
  require ranks.size == found.size
  proved require every i, note in found {
    every j in 0..i { found[j].list <= note.list }
  }

  claim is_sorting(result, found, ranks)

  keys = List.filled_by(found.size, item => (found[item].list, ranks[item], item))
  spec before = keys
  sorted = keys.sorted()
  proof permutation_sorted(sorted.map(key => key.0), before.map(key => key.0), (a, b) => a < b)
  sorted.map(((_, _, item)) => item)
}

fn Draft.origins_after(self, found: [Note], order: [Size]) -> Map<Int, Int> {
  proved require order.size == found.size and every item in order { item < found.size }

  var sources = List<Int>(), next_line = 1
  for at, place in found {
    note = found[order[at]]
    for line in next_line..place.first_line { sources.push(line) }
    for line in note.first_line..=note.last_line { sources.push(line) }
    next_line = place.last_line + 1
  }

  var origins = @origins
  for at, source in sources { origins[at + 1] = @origin(source) }
  origins
}

// `order` has the note that goes in each one's place. Each note is there once, stays in its list,
// and follows those of its list that have lower ranks.
spec fn is_sorting(order: [Size], found: [Note], ranks: [Size]) -> Bool {
  order.size == found.size
    and ranks.size == found.size
    and (every item in order { item < found.size })
    and (every item in 0..found.size { order.has(item) })
    and every i, item in order {
      found[item].list == found[i].list and every j in 0..i {
        order[j] != item and if found[j].list == found[i].list { ranks[order[j]] <= ranks[item] }
      }
    }
}

// Each note's place has the whole of another, and every byte outside the notes is as it was.
spec fn is_moved(output: Str, text: Str, found: [Note], order: [Size]) -> Bool {
  any moves: List<Edit> {
    edits.is_spliced(output, text, moves) and moves.size == found.size and every at, move in moves {
      move.span == found[at].span
        and order.get(at) is some(item)
        and found.get(item) is some(note)
        and note.span.is_in(text)
        and move.text.bytes == text.bytes[note.span.start..note.span.end]
    }
  }
}
