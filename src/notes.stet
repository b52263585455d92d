// Finds where each note of a series begins and ends, and which list it's in.
import ./blocks
import ./edits { Span }
import ./grammar { Grammar }
import ./labels { Label, Lettered }
import ./layout { Layout }
import ./margin { Margin, indentation }
import ./numbering { Number }
import ./search { Found }
import ./style { Series }

pub data Note {
  number: Number,

  // Whole lines, apart from the line break after the last. Lines are counted from 1.
  span: Span,
  first_line: Size,
  last_line: Size,

  // The position of its list's first note.
  list: Size,
}

// The notes are parts of the text, in order, and each list's are next to each other.
pub spec fn are_in_place(found: [Note], text: Str) -> Bool {
  every i, note in found {
    note.span.is_in(text) and every j in 0..i {
      found[j].span.end <= note.span.start and found[j].list <= note.list
    }
  }
}

// Returns a note for each of the series' labels.
pub fn find(text: Str, parts: Layout, found: Found, series: Size, grammar: Grammar) -> List<Note> {
  proved require every label in parts.labels { label.series < grammar.style.series.size }
  proved require every each in found.lettered { each.series < grammar.style.series.size }

  claim are_in_place(result, text)

  lines = layout.line_spans(text)
  headings = heading_places(parts.labels, found.lettered, grammar.style.series)
  labels = parts.labels.filter(label => label.series == series)

  var notes = List<Note>(), is_in_list = false, follows_blank = false, label_width = 0
  var twin: Span? = none
  for at, line in lines {
    // `stet prove` can infer these, but takes much longer.
    invariant are_in_place(notes, text) and if is_in_list { not notes.is_empty() }
    invariant every note in notes {
      at > 0 and note.span.end <= lines[at - 1].end and note.list < notes.size
    }

    is_code = parts.code.block_of(line) is not none
    if not is_code and layout.is_blank(text, line) {
      follows_blank = true
      continue
    }

    content = line.text_in(text).trim_end_chars("\r")
    span = Span { start: line.start, end: line.start + content.size }

    // If a > counted as indentation, a quotation after a list would move with its last note.
    margin = Margin.before_quotes(content)
    if labels.get(notes.size) is some(label) and label.number_span.start < line.end {
      list = if is_in_list { notes[notes.size - 1].list } else { notes.size }
      notes.push(Note { number: label.number, span, first_line: at + 1, last_line: at + 1, list })
      is_in_list = true
      label_width = margin.width
      twin = label.twin_span
    } else if is_in_list {
      awaits_twin = twin is some(second) and line.start <= second.start
      is_in_list = (not follows_blank or margin.width > label_width or awaits_twin)
        and (is_code or not is_heading(text, line, headings, grammar))
      if is_in_list {
        notes[notes.size - 1].span.end = span.end
        notes[notes.size - 1].last_line = at + 1
      }
    }

    follows_blank = false
  }

  notes
}

// Returns where each heading's number is, in order.
fn heading_places(numbered: [Label], lettered: [Lettered], series: [Series]) -> List<Size> {
  proved require every label in numbered { label.series < series.size }
  proved require every each in lettered { each.series < series.size }

  places = numbered
    .filter(label => series[label.series].order is :by_depth)
    .map(label => label.number_span.start)
  lettered_places =
    lettered.filter(each => series[each.series].order is :by_depth).map(each => each.span.start)
  (places + lettered_places).sorted()
}

fn is_heading(text: Str, line: Span, places: [Size], grammar: Grammar) -> Bool {
  require line.is_in(text)

  if places.get(places.partition_point(place => place < line.start)) is some(place)
      and place < line.end {
    return true
  }

  blocks.is_heading(line.text_in(text).trim_start_chars(indentation), grammar)
    and blocks.allows_depth_marker(line.text_in(text), grammar)
}
