// Goes through a document's lines, and separates its labels from its prose.
import ./blocks { Blocks, allows_depth_marker }
import ./captions
import ./code { Code }
import ./edits { Span, are_apart, are_in_order }
import ./grammar { Grammar }
import ./labels { Allowed, Label, Lettered, Opening, any_label, labels_fit }
import ./phrase { skip_space }
import ./search

const byte_order_mark = "\u{feff}"

type LineKind = blank | prose | heading | note_or_caption

pub data Layout {
  labels: List<Label> = [],
  lettered: List<Lettered> = [],

  // The stretches of prose. A reference may wrap from line to line, but only within one of these.
  passages: List<Span> = [],
  code: Code,
}

pub fn split(text: Str, grammar: Grammar) -> Layout {
  claim if succeeds { result.fits(text, grammar.style.series.size) }

  var lines = line_spans(text)
  found_code = if grammar.style.skips_code { code.find(text, lines) } else { Code {} }
  found_code.hide_fenced_lines(text, edit lines)

  var layout = of_lines(text, lines, found_code, grammar)
  if grammar.style.pairs_captions {
    layout.labels = captions.paired(layout.labels, text, grammar.style.series.size)
  }

  layout
}

fn of_lines(text: Str, lines: [Span], take found_code: Code, grammar: Grammar) -> Layout {
  proved require are_in_order(lines, text)

  claim result.fits(text, grammar.style.series.size)

  var layout = Layout { code: found_code }, previous = LineKind.blank, blocks = Blocks()
  for done, line in lines {
    invariant layout.fits(text, grammar.style.series.size)
    invariant layout.ends_by(if done == 0 { 0 } else { lines[done - 1].end })

    // `stet prove` can infer this, but `stet add` needs it to show that nothing panics.
    invariant if blocks.is_open() { done > 0 and not layout.passages.is_empty() }

    if is_blank(text, line) {
      previous = :blank
      blocks.close()
      continue
    }

    found = layout.opening_of(text, line, previous, lines[done + 1..], grammar)
    if found is some(opening) and not opening.may_be_word() {
      is_heading = opening.is_heading(grammar.style)
      previous = if is_heading { :heading } else { :note_or_caption }

      // A heading with a depth marker ends with its line. Any other may be a whole clause.
      blocks.add_labeled(line.text_in(text), can_wrap: not (is_heading and opening.has_marker()))
      layout.add(opening, line.end)
      continue
    }

    // A 3A that may be a word is kept for later, unless a reference may wrap onto it.
    previous = :prose
    carries_on = blocks.add_prose(line.text_in(text), grammar)
    if found is some(opening)
        and not (carries_on and grammar.awaits_number(lines[done - 1].text_in(text))) {
      layout.add(opening, line.end)
    } else if carries_on {
      layout.passages[layout.passages.size - 1].end = line.end
    } else {
      layout.passages.push(line)
    }
  }

  layout
}

// The rest of the opening's line begins a passage.
fn Layout.add(edit self, take opening: Opening, line_end: Size) {
  @passages.push(Span { start: opening.span().end, end: line_end })
  match take opening {
    :label(label) => @labels.push(label)
    :lettered(lettered) => @lettered.push(lettered)
  }
}

// Returns what the next line opens with, unless that's only the line above carrying on. `later` has
// the lines after it.
fn Layout.opening_of(
  self,
  text: Str,
  line: Span,
  previous: LineKind,
  later: [Span],
  grammar: Grammar,
) -> Opening? {
  proved require line.is_in(text)
    and every each in later { each.is_in(text) and line.end <= each.start }
  proved require if @passages.last() is some(above) {
    above.is_in(text) and above.end <= line.start
  }

  claim if result is some(opening) { opening.series() < grammar.style.series.size }
  claim if result is some(opening) { opening.is_on(line, text) }

  allowed = Allowed {
    paragraph_start: previous is not :prose,
    depth_marker: allows_depth_marker(line.text_in(text), grammar),
  }

  opening = try labels.opening_of(text, line, allowed, grammar)
  match previous {
    // Such a line is a part of the note or the caption, and is read as its third line would be.
    :note_or_caption
      if opening.is_heading(grammar.style) and opening.looks_wrapped(text, line, grammar.style) =>
        labels.opening_of(text, line, Allowed { ..allowed, paragraph_start: false }, grammar)
    :heading if @is_wrapped_number(opening, text, line, later, grammar) => none
    else => opening
  }
}

// `starts_paragraph` lets a label follow a heading's first line, but a reference that wraps out of
// that line has the better claim to the number.
fn Layout.is_wrapped_number(
  self,
  opening: Opening,
  text: Str,
  line: Span,
  later: [Span],
  grammar: Grammar,
) -> Bool {
  require line.is_in(text) and opening.series() < grammar.style.series.size
  proved require every each in later { each.is_in(text) and line.end <= each.start }
  proved require if @passages.last() is some(above) {
    above.is_in(text) and above.end <= line.start
  }

  if not opening.looks_wrapped(text, line, grammar.style) { return false }
  heading = @passages.last() else return false
  if not grammar.awaits_number(heading.text_in(text)) { return false }

  // Where a list ends depends on what follows it, so this reads as far as the clause could go.
  end = later.first_where(each => is_blank_or_labeled(text, each, grammar))?.end else text.size
  clause = Span { start: heading.start, end }
  search.find_in_passage(text, clause, @code, grammar).references
    .any(each => each.list_span().start <= opening.span().start < each.list_span().end)
}

fn is_blank_or_labeled(text: Str, line: Span, grammar: Grammar) -> Bool {
  require line.is_in(text)

  is_blank(text, line) or labels.opening_of(text, line, any_label, grammar) is not none
}

pub fn is_blank(text: Str, line: Span) -> Bool {
  require line.is_in(text)

  skip_space(text[..line.end], line.start) == line.end
}

pub fn line_spans(text: Str) -> List<Span> {
  claim are_in_order(result, text)

  var spans = List<Span>(), start = text.size - text.trim_prefix(byte_order_mark).size
  loop {
    decreases text.size - start

    end = start + text.bytes[start..].find_or_end('\n')
    spans.push(Span { start, end })
    if end == text.size { return spans }
    start = end + 1
  }
}

// Everything is a part of the text and of one of the series, and no two parts overlap.
pub spec fn Layout.fits(self, text: Str, series_count: Int) -> Bool {
  are_in_order(@passages, text)
    and labels_fit(@labels, text, series_count)
    and (every label in @labels {
      (every passage in @passages { label.is_apart_from(passage) })
        and every lettered in @lettered { label.is_apart_from(lettered.span) }
    })
    and every i, lettered in @lettered {
      lettered.fits(text)
        and lettered.series < series_count
        and (every j in 0..i { @lettered[j].span.end <= lettered.span.start })
        and every passage in @passages { are_apart(lettered.span, passage) }
    }
}

// Nothing goes past `end`, and the last passage comes after every number, so it's free to grow.
spec fn Layout.ends_by(self, end: Int) -> Bool {
  last = @passages.last() else return @labels.is_empty() and @lettered.is_empty()
  last.end <= end
    and (every label in @labels { label.end() <= last.start })
    and every lettered in @lettered { lettered.span.end <= last.start }
}
