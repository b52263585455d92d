// Reads a draft, to find its notes and to tell whether moving them has changed what it means.
import ./draft { Draft }
import ./grammar { Grammar }
import ./layout
import ./notes { Note }
import ./pass { Outcome }
import ./report { Ambiguous }
import ./search

// A reference that could be the first to mention an item.
pub data Mention { line: Int, item: Size }

// The notes of a series that's to be sorted, and their mentions in the draft's order.
pub data Sortable { notes: List<Note>, mentions: List<Mention> }

// Something that's true of a line wherever it's moved to. All of its lines are those of the text
// that was passed in, and an item is known by its label's line.
pub data Fact { line: Int, series: Size, role: Role }

pub type Role = label(Int?) | reference(Int?, Box<Text>?) | note(Extent)

// A list is known by the lowest line of its labels.
pub data Extent { lines: List<Int>, list: Int }

// The facts are in order of their lines.
pub data Reading { sortables: List<Sortable>, facts: List<Fact> }

pub fn Reading.new(draft: Draft, grammar: Grammar) -> Reading {
  claim if succeeds { are_of(result.sortables, draft.text) }

  parts = layout.split(draft.text, grammar)
  found = search.find(draft.text, parts, grammar)
  outcome = pass.renumber_all(draft.text, grammar.style, parts.labels, found)
  var sortables = List<Sortable>(), facts = link_facts(outcome, draft)
  for position, series in grammar.style.series {
    if not series.sorts_notes { continue }
    own = notes.find(draft.text, parts, found, position, grammar)
    facts.append(note_facts(own, position, draft))
    sortables.push(Sortable { notes: own, mentions: mentions_of(position, own.size, outcome) })
  }

  facts.sort_by_int(fact => fact.line)
  Reading { sortables, facts }
}

// Returns the first line that two drafts of a text read differently.
pub fn first_difference(one: [Fact], other: [Fact]) -> Int? {
  for at, fact in one {
    counterpart = other.get(at) else return fact.line
    if counterpart != fact { return min(fact.line, counterpart.line) }
  }

  other.get(one.size)?.line
}

fn mentions_of(series: Size, note_count: Size, outcome: Outcome) -> List<Mention> {
  claim if succeeds {
    every mention in result { mention.item < note_count }
  }

  var mentions = List<Mention>()
  for at, link in outcome.links {
    if link.series == series and link.is_mention and link.item is some(item) {
      line = outcome.link_lines[at]

      // Every label begins a note, so only a bug could fail here, and the package may not panic.
      if item >= note_count { fail Ambiguous { line } }
      mentions.push(Mention { line, item })
    }
  }

  mentions
}

fn link_facts(outcome: Outcome, draft: Draft) -> List<Fact> {
  var label_lines = Map<(Size, Size?), Int>()
  for at, link in outcome.links {
    if link.is_label {
      label_lines[(link.series, link.item)] = draft.origin(outcome.link_lines[at])
    }
  }

  List.filled_by(outcome.links.size, at => {
    link = outcome.links[at]
    item: Int? = label_lines.get((link.series, link.item))
    role: Role = if link.is_label { :label(item) } else { :reference(item, link.suffix) }
    Fact { line: draft.origin(outcome.link_lines[at]), series: link.series, role }
  })
}

fn note_facts(found: [Note], series: Size, draft: Draft) -> List<Fact> {
  var facts = List<Fact>()
  for list in found.chunks_by(note => note.list) {
    lowest = list.map(note => draft.origin(note.first_line)).min() else continue
    for note in list {
      var lines = List<Int>()
      for line in note.first_line..=note.last_line { lines.push(draft.origin(line)) }

      // Another series' list may have been sorted inside it.
      lines.sort()
      role: Role = :note(Extent { lines, list: lowest })
      facts.push(Fact { line: draft.origin(note.first_line), series, role })
    }
  }

  facts
}

pub spec fn are_of(sortables: [Sortable], text: Str) -> Bool {
  every each in sortables {
    notes.are_in_place(each.notes, text)
      and every mention in each.mentions { mention.item < each.notes.size }
  }
}
