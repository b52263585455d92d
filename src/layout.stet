// Goes through a document's lines, and separates its labels from its prose.
import ./code
import ./edits { Span }
import ./grammar { Grammar }
import ./numbering { Number }
import ./numeral
import ./pattern { LabelPattern }
import ./phrase { skip_space }
import ./style { Style }

const byte_order_mark = "\u{feff}"

pub data Label {
  series: Size,
  number: Number,
  number_span: Span,

  // How many times the depth marker is repeated, if the label's pattern has one.
  marker_count: Size?,
}

// The 3a of a heading or a caption. It's a part of item 3, and is treated as a reference to that,
// so that it keeps in step with "see section 3a".
pub data Lettered { series: Size, span: Span }

type Opening = label(Label) | lettered(Lettered)

pub data Layout {
  labels: List<Label> = [],
  lettered: List<Lettered> = [],

  // The stretches of prose. A reference may wrap from line to line, but only within one of these.
  passages: List<Span> = [],
}

pub fn split(text: Str, grammar: Grammar) -> Layout {
  var lines = line_spans(text)
  if grammar.style.skips_code { code.hide_fenced_lines(text, edit lines) }

  var layout = Layout {}, follows_prose = false, is_in_passage = false
  for line in lines {
    // Nothing in a label may match past the end of its line.
    up_to_line_end = text[..line.end]
    start = skip_space(up_to_line_end, line.start)
    if start == line.end {
      follows_prose = false
      is_in_passage = false
    } else if opening_at(up_to_line_end, start, follows_prose, grammar) is some(opening) {
      (series, end) = layout.add(opening)
      layout.passages.push(Span { start: end, end: line.end })
      follows_prose = false

      // A note or a caption can wrap, but a heading ends with its line.
      is_in_passage = grammar.style.series[series].order is not :by_depth
    } else {
      if not is_in_passage { layout.passages.push(line) }
      layout.passages[layout.passages.size - 1].end = line.end
      follows_prose = true
      is_in_passage = true
    }
  }

  layout
}

// Returns the opening's series, and where its number ends.
fn Layout.add(edit self, opening: Opening) -> (Size, Size) {
  match opening {
    :label(label) => {
      @labels.push(label)
      (label.series, label.number_span.end)
    }
    :lettered(lettered) => {
      @lettered.push(lettered)
      (lettered.series, lettered.span.end)
    }
  }
}

fn line_spans(text: Str) -> List<Span> {
  body = text.trim_prefix(byte_order_mark)
  var spans = List<Span>(), start = text.size - body.size
  for line in body.split('\n') {
    spans.push(Span { start, end: start + line.size })
    start += line.size + 1
  }

  spans
}

fn opening_at(text: Str, start: Size, follows_prose: Bool, grammar: Grammar) -> Opening? {
  for series, patterns in grammar.patterns {
    if follows_prose and grammar.style.series[series].starts_paragraph { continue }
    for pattern in patterns.labels {
      if match_opening(text, start, pattern, series, grammar.style) is some(opening) {
        return opening
      }
    }
  }

  none
}

fn match_opening(
  text: Str,
  start: Size,
  pattern: LabelPattern,
  series: Size,
  style: Style,
) -> Opening? {
  var at = start, marker_count: Size? = none
  if pattern.depth_marker is some(marker) {
    while text.get(at) == marker { at += 1 }
    if at == start { return none }
    marker_count = at - start
  }

  at = try pattern.before.end_in(text, at)
  mark_size = if text[at..].starts_with(style.mark) { style.mark.size } else { 0 }
  written = try numeral.read_at(text, at + mark_size, style.series[series].numerals)
  number = try written.number
  if pattern.needs_dot and number.size == 1 { return none }

  end = written.span.end
  if text.get(end) is some('a'..='z') and pattern.after.end_in(text, end + 1) is not none {
    return :lettered(Lettered { series, span: Span { start: at, end: end + 1 } })
  }

  if mark_size > 0 or pattern.after.end_in(text, end) is none { return none }
  :label(Label { series, number, number_span: written.span, marker_count })
}
