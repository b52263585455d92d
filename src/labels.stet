// Reads the label that a line begins with.
import ./edits { Span, are_apart }
import ./files
import ./grammar { Grammar }
import ./numbering { Number }
import ./numeral { Numeral }
import ./pattern { LabelPattern }
import ./phrase { skip_mark, skip_space }
import ./style { Style }
import ./suffix

pub data Label {
  series: Size,
  number: Number,
  number_span: Span,

  // How many times the depth marker is repeated, if the label's pattern has one.
  marker_count: Size?,

  // Whether its line begins with a Markdown image.
  is_image: Bool,

  // An image and its caption make one label. This is the number in the second of them.
  twin_span: Span? = none,
}

// The 3a of a heading or a caption. It's a part of item 3, and is treated as a reference to that,
// so that it keeps in step with "see section 3a".
// The span has any mark, the numeral and the suffix.
pub data Lettered {
  series: Size,
  span: Span,
  numeral: Numeral,
  suffix: Text,
  has_marker: Bool,

  // A heading's 3A, 3bis or 3(a) is written just like "3D", "3rd" or "401(k)".
  may_be_word: Bool = false,
}

// The series and the number of the item that it's a part of.
pub fn Lettered.item(self) -> (Size, Number?) { (@series, @numeral.number) }

pub type Opening = label(Label) | lettered(Lettered)

pub fn Opening.series(self) -> Size {
  match self {
    :label(label) => label.series
    :lettered(lettered) => lettered.series
  }
}

pub fn Opening.has_marker(self) -> Bool {
  match self {
    :label(label) => label.marker_count is not none
    :lettered(lettered) => lettered.has_marker
  }
}

pub fn Opening.may_be_word(self) -> Bool { self is :lettered(lettered) and lettered.may_be_word }

pub fn Opening.span(self) -> Span {
  match self {
    :label(label) => label.number_span
    :lettered(lettered) => lettered.span
  }
}

pub fn Opening.is_heading(self, style: Style) -> Bool {
  require @series() < style.series.size

  style.series[@series()].order is :by_depth
}

// Whether its series asks to be told from wrapped text, and it has nothing before its number that
// would tell.
pub fn Opening.looks_wrapped(self, text: Str, line: Span, style: Style) -> Bool {
  require line.is_in(text) and @series() < style.series.size

  style.series[@series()].starts_paragraph and @span().start == skip_space(text, line.start)
}

// Which kinds of label a line's place allows. A label of a series with `starts_paragraph` is a
// paragraph's start.
pub data Allowed { paragraph_start: Bool, depth_marker: Bool }

pub const any_label = Allowed { paragraph_start: true, depth_marker: true }

// What may be a word only counts if nothing else matches.
pub fn opening_of(document: Str, line: Span, allowed: Allowed, grammar: Grammar) -> Opening? {
  require line.is_in(document)

  claim if result is some(opening) { opening.series() < grammar.style.series.size }
  claim if result is some(opening) { opening.is_on(line, document) }

  // Nothing in a label may match past the end of its line.
  text = document[..line.end]
  start = skip_space(text, line.start)
  var doubtful: Opening? = none
  for series, patterns in grammar.patterns {
    if not allowed.paragraph_start and grammar.style.series[series].starts_paragraph { continue }
    for pattern in patterns.labels {
      if not allowed.depth_marker and pattern.depth_marker is not none { continue }
      opening = match_opening(text, start, pattern, series, grammar.style) else continue
      if not opening.may_be_word() { return opening }
      if doubtful is none { doubtful = opening }
    }
  }

  doubtful
}

fn match_opening(
  text: Str,
  start: Size,
  pattern: LabelPattern,
  series: Size,
  style: Style,
) -> Opening? {
  require text.is_boundary(start) and series < style.series.size

  claim if result is some(opening) { opening.series() == series }
  claim if result is some(opening) { start <= opening.span().start and opening.span().is_in(text) }
  claim if result is some(opening) { opening.fits(text) }

  var at = start, marker_count: Size? = none
  if pattern.depth_marker is some(marker) {
    while text.get(at) == marker { at += 1 }

    if at == start { return none }
    marker_count = at - start
  }

  at = try pattern.before.end_in(text, at)
  written =
    try numeral.read_at(text, skip_mark(text, at, style.mark), style.series[series].numerals)
  number = try written.number
  if pattern.needs_dot and number.size == 1 { return none }

  end = written.span.end
  if files.has_extension_at(text, end) { return none }
  has_small_letter =
    text.get(end) is some('a'..='z') and pattern.after.end_in(text, end + 1) is not none
  is_marked = written.span.start > at
  if not has_small_letter and not is_marked and pattern.after.end_in(text, end) is not none {
    is_image = text[start..].starts_with("![")
    return :label(Label { series, number, number_span: written.span, marker_count, is_image })
  }

  span = Span {
    start: at,
    end: if has_small_letter { end + 1 } else { try suffix.end_at(text, end) },
  }

  if pattern.after.end_in(text, span.end) is none { return none }
  :lettered(Lettered {
    series,
    span,
    numeral: written,
    suffix: text[end..span.end],
    has_marker: marker_count is not none,
    may_be_word: not has_small_letter and pattern.before.is_blank(),
  })
}

pub spec fn labels_fit(labels: [Label], text: Str, series_count: Int) -> Bool {
  every i, label in labels {
    label.fits(text)
      and label.series < series_count
      and every j in 0..i { labels[j].end() <= label.number_span.start }
  }
}

pub spec fn Label.fits(self, text: Str) -> Bool {
  @number_span.is_in(text)
    and @number_span.start < @number_span.end
    and if @twin_span is some(twin) {
      twin.is_in(text) and @number_span.end <= twin.start < twin.end
    }
}

pub spec fn Label.end(self) -> Int { (@twin_span else @number_span).end }

pub spec fn Label.has_number_at(self, span: Span) -> Bool {
  span == @number_span or @twin_span == some(span)
}

pub spec fn Label.is_apart_from(self, span: Span) -> Bool {
  are_apart(span, @number_span) and if @twin_span is some(twin) { are_apart(span, twin) }
}

pub fn Lettered.fits(self, text: Str) -> Bool {
  @span.is_in(text)
    and @numeral.span.is_in(text)
    and @span.start <= @numeral.span.start
    and @numeral.span.end < @span.end
}

spec fn Opening.fits(self, text: Str) -> Bool {
  match self {
    :label(label) => label.fits(text) and label.twin_span is none
    :lettered(lettered) => lettered.fits(text)
  }
}

pub spec fn Opening.is_on(self, line: Span, text: Str) -> Bool {
  @fits(text) and @span().is_in(text) and line.start <= @span().start and @span().end <= line.end
}
