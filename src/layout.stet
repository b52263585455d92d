// Goes through a document's lines, and separates its labels from its prose.
import ./blocks { Blocks, allows_depth_marker }
import ./code { Code }
import ./edits { Span, are_apart, are_in_order }
import ./files
import ./grammar { Grammar }
import ./numbering { Number }
import ./numeral { Numeral }
import ./pattern { LabelPattern }
import ./phrase { skip_mark, skip_space }
import ./search
import ./style { Style }
import ./suffix

const byte_order_mark = "\u{feff}"

pub data Label {
  series: Size,
  number: Number,
  number_span: Span,

  // How many times the depth marker is repeated, if the label's pattern has one.
  marker_count: Size?,

  // An image and its caption make one label. This is the number in the second of them.
  twin_span: Span? = none,
}

// The 3a of a heading or a caption. It's a part of item 3, and is treated as a reference to that,
// so that it keeps in step with "see section 3a".
// The span has any mark, the numeral and the suffix.
pub data Lettered {
  series: Size,
  span: Span,
  numeral: Numeral,
  suffix: Text,
  has_marker: Bool,

  // A heading's 3A, 3bis or 3(a) is written just like "3D", "3rd" or "401(k)".
  may_be_word: Bool = false,
}

// The series and the number of the item that it's a part of.
pub fn Lettered.item(self) -> (Size, Number?) { (@series, @numeral.number) }

type Opening = label(Label) | lettered(Lettered)

fn Opening.series(self) -> Size {
  match self {
    :label(label) => label.series
    :lettered(lettered) => lettered.series
  }
}

fn Opening.has_marker(self) -> Bool {
  match self {
    :label(label) => label.marker_count is not none
    :lettered(lettered) => lettered.has_marker
  }
}

fn Opening.may_be_word(self) -> Bool { self is :lettered(lettered) and lettered.may_be_word }

fn Opening.span(self) -> Span {
  match self {
    :label(label) => label.number_span
    :lettered(lettered) => lettered.span
  }
}

// Whether it's a heading that has to start a paragraph, and has nothing before its number to tell
// it from wrapped text.
fn Opening.needs_blank_line(self, line_start: Size, style: Style) -> Bool {
  require @series() < style.series.size

  series = style.series[@series()]
  series.order is :by_depth and series.starts_paragraph and @span().start == line_start
}

type LineKind = blank | prose | heading | note_or_caption

pub data Layout {
  labels: List<Label> = [],
  lettered: List<Lettered> = [],

  // The stretches of prose. A reference may wrap from line to line, but only within one of these.
  passages: List<Span> = [],
  code: Code,
}

pub fn split(text: Str, grammar: Grammar) -> Layout {
  claim if succeeds { result.fits(text, grammar.style.series.size) }

  var lines = line_spans(text)
  found_code = if grammar.style.skips_code { code.find(text, lines) } else { Code {} }
  found_code.hide_fenced_lines(text, edit lines)

  var layout = Layout { code: found_code }, previous = LineKind.blank, blocks = Blocks()
  var label_line: Span? = none
  for done, line in lines {
    invariant layout.fits(text, grammar.style.series.size)
    invariant layout.ends_by(if done == 0 { 0 } else { lines[done - 1].end })

    // `stet prove` can infer these, but `stet add` needs them to show that nothing panics.
    invariant if blocks.is_open() { done > 0 and not layout.passages.is_empty() }
    invariant if label_line is some(above) {
      done > 0 and above.is_in(text) and above.end <= lines[done - 1].end
    }

    // Nothing in a label may match past the end of its line.
    up_to_line_end = text[..line.end]
    start = skip_space(up_to_line_end, line.start)
    if start == line.end {
      previous = :blank
      blocks.close()
      continue
    }

    is_too_deep = not allows_depth_marker(line.text_in(text), grammar)
    var found = opening_at(up_to_line_end, start, previous is :prose, is_too_deep, grammar)

    // Such a line is a part of the note or the caption, and is read as its third line would be.
    if previous is :note_or_caption
        and found is some(opening)
        and opening.needs_blank_line(start, grammar.style) {
      found = opening_at(up_to_line_end, start, true, is_too_deep, grammar)
    }

    if previous is :heading
        and found is some(opening)
        and opening.span().start == start
        and layout.passages.last() is some(heading)
        and is_wrapped_number(text, heading, opening, lines[done + 1..], layout.code, grammar) {
      found = none
    }

    if found is some(opening) and not opening.may_be_word() {
      may_pair = grammar.style.pairs_captions
        and label_line is some(above)
        and are_image_and_caption(text, above, line)
      layout.add(opening, line.end, may_pair)
      if opening is :label(_) { label_line = line }
      is_heading = grammar.style.series[opening.series()].order is :by_depth
      previous = if is_heading { :heading } else { :note_or_caption }

      // A heading with a depth marker ends with its line. Any other may be a whole clause.
      can_wrap = not (is_heading and opening.has_marker())
      blocks.add_labeled(line.text_in(text), can_wrap)
      continue
    }

    previous = :prose
    carries_on = blocks.add_prose(line.text_in(text), grammar)
    if found is some(opening)
        and not (carries_on and grammar.awaits_number(lines[done - 1].text_in(text))) {
      layout.add(opening, line.end)
    } else if carries_on {
      layout.passages[layout.passages.size - 1].end = line.end
    } else {
      layout.passages.push(line)
    }
  }

  layout
}

// The rest of the opening's line begins a passage.
fn Layout.add(edit self, opening: Opening, line_end: Size, may_pair: Bool = false) {
  @passages.push(Span { start: opening.span().end, end: line_end })
  match opening {
    :label(label) if may_pair and @labels.last() is some(last) and last.can_pair_with(label) =>
      @labels[@labels.size - 1].twin_span = label.number_span
    :label(label) => @labels.push(label)
    :lettered(lettered) => @lettered.push(lettered)
  }
}

fn Label.can_pair_with(self, next: Label) -> Bool {
  @twin_span is none and @series == next.series and @number == next.number
}

// Whether just one of two lines is an image, and only blank lines part them. It looks at the text,
// since fenced code has been emptied out of the list of lines.
fn are_image_and_caption(text: Str, above: Span, below: Span) -> Bool {
  require above.is_in(text) and below.is_in(text) and above.end <= below.start

  is_image(text, above) != is_image(text, below)
    and text[above.end..below.start].chars.all(char => char.is_space())
}

fn is_image(text: Str, line: Span) -> Bool {
  require line.is_in(text)

  text[skip_space(text, line.start)..].starts_with("![")
}

// `starts_paragraph` lets a label follow a heading's first line, but a reference that wraps out of
// that line has the better claim to the number. `later` has the lines after the opening's.
fn is_wrapped_number(
  text: Str,
  heading: Span,
  opening: Opening,
  later: [Span],
  found_code: Code,
  grammar: Grammar,
) -> Bool {
  require heading.is_in(text) and opening.series() < grammar.style.series.size
  proved require every line in later { line.is_in(text) and heading.end <= line.start }

  if not grammar.style.series[opening.series()].starts_paragraph { return false }
  if not grammar.awaits_number(heading.text_in(text)) { return false }

  // Where a list ends depends on what follows it, so this reads as far as the clause could go.
  end = later.first_where(line => is_blank_or_labeled(text, line, grammar))?.end else text.size
  search.find_in_passage(text, Span { start: heading.start, end }, found_code, grammar).references
    .any(each => each.list_span().start <= opening.span().start < each.list_span().end)
}

fn is_blank_or_labeled(text: Str, line: Span, grammar: Grammar) -> Bool {
  require line.is_in(text)

  up_to_line_end = text[..line.end]
  start = skip_space(up_to_line_end, line.start)
  start == line.end or opening_at(up_to_line_end, start, false, false, grammar) is not none
}

pub fn line_spans(text: Str) -> List<Span> {
  claim are_in_order(result, text)

  var spans = List<Span>(), start = text.size - text.trim_prefix(byte_order_mark).size
  loop {
    decreases text.size - start

    end = start + text.bytes[start..].find_or_end('\n')
    spans.push(Span { start, end })
    if end == text.size { return spans }
    start = end + 1
  }
}

fn opening_at(
  text: Str,
  start: Size,
  follows_prose: Bool,
  is_too_deep: Bool,
  grammar: Grammar,
) -> Opening? {
  require text.is_boundary(start)

  claim if result is some(opening) { opening.series() < grammar.style.series.size }
  claim if result is some(opening) { start <= opening.span().start and opening.span().is_in(text) }
  claim if result is some(opening) { opening.fits(text) }

  var doubtful: Opening? = none
  for series, patterns in grammar.patterns {
    if follows_prose and grammar.style.series[series].starts_paragraph { continue }
    for pattern in patterns.labels {
      if is_too_deep and pattern.depth_marker is not none { continue }
      opening = match_opening(text, start, pattern, series, grammar.style) else continue
      if not opening.may_be_word() { return opening }
      if doubtful is none { doubtful = opening }
    }
  }

  doubtful
}

fn match_opening(
  text: Str,
  start: Size,
  pattern: LabelPattern,
  series: Size,
  style: Style,
) -> Opening? {
  require text.is_boundary(start) and series < style.series.size

  claim if result is some(opening) { opening.series() == series }
  claim if result is some(opening) { start <= opening.span().start and opening.span().is_in(text) }
  claim if result is some(opening) { opening.fits(text) }

  var at = start, marker_count: Size? = none
  if pattern.depth_marker is some(marker) {
    while text.get(at) == marker { at += 1 }

    if at == start { return none }
    marker_count = at - start
  }

  at = try pattern.before.end_in(text, at)
  written =
    try numeral.read_at(text, skip_mark(text, at, style.mark), style.series[series].numerals)
  number = try written.number
  if pattern.needs_dot and number.size == 1 { return none }

  end = written.span.end
  if files.has_extension_at(text, end) { return none }
  has_marker = marker_count is not none
  if text.get(end) is some('a'..='z') and pattern.after.end_in(text, end + 1) is not none {
    span = Span { start: at, end: end + 1 }
    return :lettered(Lettered {
      series,
      span,
      numeral: written,
      suffix: text[end..span.end],
      has_marker,
    })
  }

  if written.span.start == at and pattern.after.end_in(text, end) is not none {
    return :label(Label { series, number, number_span: written.span, marker_count })
  }

  span = Span { start: at, end: try suffix.end_at(text, end) }
  if pattern.after.end_in(text, span.end) is none { return none }
  :lettered(Lettered {
    series,
    span,
    numeral: written,
    suffix: text[end..span.end],
    has_marker,
    may_be_word: pattern.before.is_blank(),
  })
}

// Everything is a part of the text and of one of the series, and no two parts overlap.
pub spec fn Layout.fits(self, text: Str, series_count: Int) -> Bool {
  are_in_order(@passages, text)
    and labels_fit(@labels, text, series_count)
    and (every label in @labels {
      (every passage in @passages { label.is_apart_from(passage) })
        and every lettered in @lettered { label.is_apart_from(lettered.span) }
    })
    and every i, lettered in @lettered {
      lettered.fits(text)
        and lettered.series < series_count
        and (every j in 0..i { @lettered[j].span.end <= lettered.span.start })
        and every passage in @passages { are_apart(lettered.span, passage) }
    }
}

pub spec fn labels_fit(labels: [Label], text: Str, series_count: Int) -> Bool {
  every i, label in labels {
    label.fits(text)
      and label.series < series_count
      and every j in 0..i { labels[j].end() <= label.number_span.start }
  }
}

spec fn Label.fits(self, text: Str) -> Bool {
  @number_span.is_in(text)
    and @number_span.start < @number_span.end
    and if @twin_span is some(twin) {
      twin.is_in(text) and @number_span.end <= twin.start < twin.end
    }
}

spec fn Label.end(self) -> Int { (@twin_span else @number_span).end }

pub spec fn Label.has_number_at(self, span: Span) -> Bool {
  span == @number_span or @twin_span == some(span)
}

pub spec fn Label.is_apart_from(self, span: Span) -> Bool {
  are_apart(span, @number_span) and if @twin_span is some(twin) { are_apart(span, twin) }
}

pub fn Lettered.fits(self, text: Str) -> Bool {
  @span.is_in(text)
    and @numeral.span.is_in(text)
    and @span.start <= @numeral.span.start
    and @numeral.span.end < @span.end
}

spec fn Opening.fits(self, text: Str) -> Bool {
  match self {
    :label(label) => label.fits(text) and label.twin_span is none
    :lettered(lettered) => lettered.fits(text)
  }
}

// Nothing goes past `end`, and the last passage comes after every number, so it's free to grow.
spec fn Layout.ends_by(self, end: Int) -> Bool {
  last = @passages.last() else return @labels.is_empty() and @lettered.is_empty()
  last.end <= end
    and (every label in @labels { label.end() <= last.start })
    and every lettered in @lettered { lettered.span.end <= last.start }
}
