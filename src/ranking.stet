// Works out the order that notes will be mentioned in once they're sorted. Moving a note moves the
// mentions in it, so each choice of a list's next note can decide later ones.
import ./notes { Note }
import ./numbering
import ./reading { Mention, Sortable }

type Ranker {
  notes: [Note],
  mentions: [Mention],

  // The items of the mentions that have been read.
  mentioned: List<Size> = [],

  // The notes that have been read or are waiting to be, and those that are waiting, by their list.
  known: Set<Size> = Set(),
  waiting: Map<Size, Deque<Note>> = Map(),
}
  claim every mention in @mentions { mention.item < @notes.size }
  claim every item in @mentioned { item < @notes.size }

// Returns each note's rank. A list is read in the order in which its notes have been mentioned.
// Those that haven't been are read as they stand, which is a guess, so their ranks may change again
// once they've moved.
pub fn ranks(sortable: Sortable) -> List<Size> {
  proved require every mention in sortable.mentions { mention.item < sortable.notes.size }

  claim result.size == sortable.notes.size

  var ranker = Ranker { notes: sortable.notes, mentions: sortable.mentions }, next_line = 1
  for item, note in sortable.notes {
    ranker.read_lines(next_line, note.first_line - 1)
    ranker.read_waiting(note.list)
    if ranker.known.add(item) { ranker.read_lines(note.first_line, note.last_line) }
    next_line = note.last_line + 1
  }

  ranker.read_lines(next_line, Int.max_value())
  numbering.by_first_mention(sortable.notes.size, ranker.mentioned)
}

fn Ranker.read_waiting(edit self, list: Size) {
  // No note waits twice.
  for _ in 0..@notes.size {
    note = @waiting.get_or_insert(list, Deque()).pop_front() else return
    @read_lines(note.first_line, note.last_line)
  }
}

fn Ranker.read_lines(edit self, first: Int, last: Int) {
  later = @mentions[@mentions.partition_point(mention => mention.line < first)..]
  for mention in later {
    if mention.line > last { break }
    @mentioned.push(mention.item)
    if @known.add(mention.item) {
      note = @notes[mention.item]
      @waiting.get_or_insert(note.list, Deque()).push_back(note)
    }
  }
}
