// Goes through a document's lines, and separates its labels from its prose.
import ./code
import ./edits { Span }
import ./grammar { Grammar }
import ./numbering { Number }
import ./numeral { Numerals }
import ./pattern { LabelPattern }
import ./phrase { skip_space }

const byte_order_mark = "\u{feff}"

pub data Label {
  series: Size,
  number: Number,
  number_span: Span,

  // How many times the depth marker is repeated, if the label's pattern has one.
  marker_count: Size?,
}

pub data Layout {
  labels: List<Label> = [],

  // The stretches of prose. A reference may wrap from line to line, but only within one of these.
  passages: List<Span> = [],
}

pub fn split(text: Str, grammar: Grammar) -> Layout {
  var lines = line_spans(text)
  if grammar.style.skips_code { code.hide_fenced_lines(text, edit lines) }

  var layout = Layout {}, follows_prose = false, is_in_passage = false
  for line in lines {
    // Nothing in a label may match past the end of its line.
    up_to_line_end = text[..line.end]
    start = skip_space(up_to_line_end, line.start)
    if start == line.end {
      follows_prose = false
      is_in_passage = false
    } else if label_at(up_to_line_end, start, follows_prose, grammar) is some(label) {
      follows_prose = false
      is_in_passage = grammar.style.series[label.series].order is not :by_depth
      layout.passages.push(Span { start: label.number_span.end, end: line.end })
      layout.labels.push(label)
    } else {
      if not is_in_passage { layout.passages.push(line) }
      layout.passages[layout.passages.size - 1].end = line.end
      follows_prose = true
      is_in_passage = true
    }
  }

  layout
}

fn line_spans(text: Str) -> List<Span> {
  body = text.trim_prefix(byte_order_mark)
  var spans = List<Span>(), start = text.size - body.size
  for line in body.split('\n') {
    spans.push(Span { start, end: start + line.size })
    start += line.size + 1
  }

  spans
}

fn label_at(text: Str, start: Size, follows_prose: Bool, grammar: Grammar) -> Label? {
  for series, patterns in grammar.patterns {
    described = grammar.style.series[series]
    if follows_prose and described.starts_paragraph { continue }
    for pattern in patterns.labels {
      if match_label(text, start, pattern, series, described.numerals) is some(label) {
        return label
      }
    }
  }

  none
}

fn match_label(
  text: Str,
  start: Size,
  pattern: LabelPattern,
  series: Size,
  numerals: Numerals,
) -> Label? {
  var at = start, marker_count: Size? = none
  if pattern.depth_marker is some(marker) {
    while text.get(at) == marker { at += 1 }
    if at == start { return none }
    marker_count = at - start
  }

  written = try numeral.read_at(text, try pattern.before.end_in(text, at), numerals)
  number = try written.number
  if pattern.needs_dot and number.size == 1 { return none }
  _ = try pattern.after.end_in(text, written.span.end)
  Label { series, number, number_span: written.span, marker_count }
}
