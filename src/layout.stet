// Goes through a document's lines, and separates its labels from its prose.
import ./blocks { Blocks, allows_depth_marker }
import ./code { Code }
import ./edits { Span, are_apart, are_in_order }
import ./grammar { Grammar }
import ./labels { Allowed, Label, Lettered, Opening, any_label, labels_fit, opening_at }
import ./phrase { skip_space }
import ./search

const byte_order_mark = "\u{feff}"

type LineKind = blank | prose | heading | note_or_caption

pub data Layout {
  labels: List<Label> = [],
  lettered: List<Lettered> = [],

  // The stretches of prose. A reference may wrap from line to line, but only within one of these.
  passages: List<Span> = [],
  code: Code,
}

pub fn split(text: Str, grammar: Grammar) -> Layout {
  claim if succeeds { result.fits(text, grammar.style.series.size) }

  var lines = line_spans(text)
  found_code = if grammar.style.skips_code { code.find(text, lines) } else { Code {} }
  found_code.hide_fenced_lines(text, edit lines)

  var layout = Layout { code: found_code }, previous = LineKind.blank, blocks = Blocks()
  var label_line: Span? = none
  for done, line in lines {
    invariant layout.fits(text, grammar.style.series.size)
    invariant layout.ends_by(if done == 0 { 0 } else { lines[done - 1].end })

    // `stet prove` can infer these, but `stet add` needs them to show that nothing panics.
    invariant if blocks.is_open() { done > 0 and not layout.passages.is_empty() }
    invariant if label_line is some(above) {
      done > 0 and above.is_in(text) and above.end <= lines[done - 1].end
    }

    // Nothing in a label may match past the end of its line.
    up_to_line_end = text[..line.end]
    start = skip_space(up_to_line_end, line.start)
    if start == line.end {
      previous = :blank
      blocks.close()
      continue
    }

    allowed = Allowed {
      paragraph_start: previous is not :prose,
      depth_marker: allows_depth_marker(line.text_in(text), grammar),
    }

    var found = opening_at(up_to_line_end, start, allowed, grammar)

    // Such a line is a part of the note or the caption, and is read as its third line would be.
    if previous is :note_or_caption
        and found is some(opening)
        and opening.needs_blank_line(start, grammar.style) {
      found =
        opening_at(up_to_line_end, start, Allowed { ..allowed, paragraph_start: false }, grammar)
    }

    if previous is :heading
        and found is some(opening)
        and opening.span().start == start
        and layout.passages.last() is some(heading)
        and is_wrapped_number(text, heading, opening, lines[done + 1..], layout.code, grammar) {
      found = none
    }

    if found is some(opening) and not opening.may_be_word() {
      may_pair = grammar.style.pairs_captions
        and label_line is some(above)
        and are_image_and_caption(text, above, line)
      layout.add(opening, line.end, may_pair)
      if opening is :label(_) { label_line = line }
      is_heading = grammar.style.series[opening.series()].order is :by_depth
      previous = if is_heading { :heading } else { :note_or_caption }

      // A heading with a depth marker ends with its line. Any other may be a whole clause.
      can_wrap = not (is_heading and opening.has_marker())
      blocks.add_labeled(line.text_in(text), can_wrap)
      continue
    }

    previous = :prose
    carries_on = blocks.add_prose(line.text_in(text), grammar)
    if found is some(opening)
        and not (carries_on and grammar.awaits_number(lines[done - 1].text_in(text))) {
      layout.add(opening, line.end)
    } else if carries_on {
      layout.passages[layout.passages.size - 1].end = line.end
    } else {
      layout.passages.push(line)
    }
  }

  layout
}

// The rest of the opening's line begins a passage.
fn Layout.add(edit self, opening: Opening, line_end: Size, may_pair: Bool = false) {
  @passages.push(Span { start: opening.span().end, end: line_end })
  match opening {
    :label(label) if may_pair and @labels.last() is some(last) and last.can_pair_with(label) =>
      @labels[@labels.size - 1].twin_span = label.number_span
    :label(label) => @labels.push(label)
    :lettered(lettered) => @lettered.push(lettered)
  }
}

// Whether just one of two lines is an image, and only blank lines part them. It looks at the text,
// since fenced code has been emptied out of the list of lines.
fn are_image_and_caption(text: Str, above: Span, below: Span) -> Bool {
  require above.is_in(text) and below.is_in(text) and above.end <= below.start

  is_image(text, above) != is_image(text, below)
    and text[above.end..below.start].chars.all(char => char.is_space())
}

fn is_image(text: Str, line: Span) -> Bool {
  require line.is_in(text)

  text[skip_space(text, line.start)..].starts_with("![")
}

// `starts_paragraph` lets a label follow a heading's first line, but a reference that wraps out of
// that line has the better claim to the number. `later` has the lines after the opening's.
fn is_wrapped_number(
  text: Str,
  heading: Span,
  opening: Opening,
  later: [Span],
  found_code: Code,
  grammar: Grammar,
) -> Bool {
  require heading.is_in(text) and opening.series() < grammar.style.series.size
  proved require every line in later { line.is_in(text) and heading.end <= line.start }

  if not grammar.style.series[opening.series()].starts_paragraph { return false }
  if not grammar.awaits_number(heading.text_in(text)) { return false }

  // Where a list ends depends on what follows it, so this reads as far as the clause could go.
  end = later.first_where(line => is_blank_or_labeled(text, line, grammar))?.end else text.size
  search.find_in_passage(text, Span { start: heading.start, end }, found_code, grammar).references
    .any(each => each.list_span().start <= opening.span().start < each.list_span().end)
}

fn is_blank_or_labeled(text: Str, line: Span, grammar: Grammar) -> Bool {
  require line.is_in(text)

  up_to_line_end = text[..line.end]
  start = skip_space(up_to_line_end, line.start)
  start == line.end or opening_at(up_to_line_end, start, any_label, grammar) is not none
}

pub fn line_spans(text: Str) -> List<Span> {
  claim are_in_order(result, text)

  var spans = List<Span>(), start = text.size - text.trim_prefix(byte_order_mark).size
  loop {
    decreases text.size - start

    end = start + text.bytes[start..].find_or_end('\n')
    spans.push(Span { start, end })
    if end == text.size { return spans }
    start = end + 1
  }
}

// Everything is a part of the text and of one of the series, and no two parts overlap.
pub spec fn Layout.fits(self, text: Str, series_count: Int) -> Bool {
  are_in_order(@passages, text)
    and labels_fit(@labels, text, series_count)
    and (every label in @labels {
      (every passage in @passages { label.is_apart_from(passage) })
        and every lettered in @lettered { label.is_apart_from(lettered.span) }
    })
    and every i, lettered in @lettered {
      lettered.fits(text)
        and lettered.series < series_count
        and (every j in 0..i { @lettered[j].span.end <= lettered.span.start })
        and every passage in @passages { are_apart(lettered.span, passage) }
    }
}

// Nothing goes past `end`, and the last passage comes after every number, so it's free to grow.
spec fn Layout.ends_by(self, end: Int) -> Bool {
  last = @passages.last() else return @labels.is_empty() and @lettered.is_empty()
  last.end <= end
    and (every label in @labels { label.end() <= last.start })
    and every lettered in @lettered { lettered.span.end <= last.start }
}
