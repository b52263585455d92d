// A Style that has been checked, with its patterns ready for matching.
import ./numeral
import ./pattern { InvalidStyle, LabelPattern, ReferencePattern }
import ./phrase { Phrase }
import ./style { Series, Style }

const other_separators: List<Text> = [",", ";", "/", "as well as"]

pub data Patterns { labels: List<LabelPattern>, references: List<ReferencePattern> }

pub data Grammar {
  style: Style,

  // These are in the order of the style's series.
  patterns: List<Patterns>,
  commas: List<Phrase>,
  conjunctions: List<Phrase>,
  dashes: List<Phrase>,
  outer_dashes: List<Phrase>,
  chapter_words: List<Phrase>,

  // The conjunctions, the commas and the dashes.
  joiners: List<Phrase>,

  // What may part a list from a number that was meant to be in it, besides any dash.
  separators: List<Phrase>,
} where patterns.size == style.series.size

pub fn Grammar.new(style: Style) -> Grammar {
  check_mark(style.mark, style.series)
  for series in style.series {
    check_chapters(series, style.series)
    if series.sorts_notes and series.order is not :by_first_mention {
      fail InvalidStyle { text: series.name, flaw: :not_by_mention }
    }
  }

  patterns = style.series.map(parse_patterns)
  check_unshared(style.series, patterns)
  Grammar {
    style,
    patterns,
    commas: parse_punctuation(style.commas),
    conjunctions: parse_punctuation(style.conjunctions),
    dashes: parse_punctuation(style.dashes),
    outer_dashes: parse_punctuation(style.outer_dashes),
    chapter_words: parse_punctuation(style.chapter_words.map(word => word.trim())),
    joiners: parse_punctuation(style.conjunctions + style.commas + style.dashes),
    separators: (style.commas + other_separators).map(text => Phrase(text.trim())),
  }
}

// Whether a line ends with words that a reference could have before one of its numbers.
pub fn Grammar.awaits_number(self, line: Str) -> Bool {
  @patterns.any(each => each.references.any(pattern => pattern.before.may_end(line)))
    or @joiners.any(phrase => phrase.may_end(line))
}

fn check_mark(mark: Str, series: [Series]) {
  check_punctuation(mark)

  // The space before a number is skipped, and would take part of the mark with it.
  if mark.chars.any(char => char.is_space()) {
    fail InvalidStyle { text: mark, flaw: :space_in_mark }
  }

  // With the mark XXX, figure XXX would go unseen, and figure XXXI would be a marked figure I.
  if series.any(each => numeral.read_at(mark, 0, each.numerals) is not none) {
    fail InvalidStyle { text: mark, flaw: :runs_into_number }
  }
}

fn check_chapters(series: Series, all: [Series]) {
  form = series.by_chapter else return
  if series.order is :by_depth {
    fail InvalidStyle { text: series.name, flaw: :headings_by_chapter }
  }

  if all.filter(each => each.name == form.headings()) is not [Series { order: :by_depth, .. }] {
    fail InvalidStyle { text: form.headings(), flaw: :no_chapters }
  }
}

fn parse_patterns(series: Series) -> Patterns {
  Patterns {
    labels: series.labels.map(text => LabelPattern.parse(text)),
    references: series.references.map(text => ReferencePattern.parse(text)),
  }
}

// If two series were referred to in the same way, the first would take the other's references.
fn check_unshared(series: [Series], patterns: [Patterns]) {
  require patterns.size == series.size

  for later in 0..series.size {
    for earlier in 0..later {
      if series[earlier].numerals != series[later].numerals { continue }
      for pattern in patterns[later].references {
        if patterns[earlier].references.any(
          other => other.before == pattern.before and other.after == pattern.after
        ) {
          fail InvalidStyle { text: pattern.text, flaw: :shared_pattern }
        }
      }
    }
  }
}

fn parse_punctuation(spellings: [Text]) -> List<Phrase> {
  for text in spellings { check_punctuation(text) }
  spellings.map(text => Phrase.joiner(text))
}

fn check_punctuation(text: Str) {
  if Phrase(text).is_blank() or text == "." or text.bytes.any(byte => byte.is_digit()) {
    fail InvalidStyle { text, flaw: :runs_into_number }
  }
}
