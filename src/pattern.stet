// Parses the patterns in which a caller describes labels and references, such as `Figure {n}:`.
import ./phrase { Phrase }

pub table Flaw        | advice: Str {
  label_slot          | `needs exactly one {n} or {n.n}`
  reference_slot      | `needs exactly one {n} or {list}`
  no_lead_in          | "needs some text before its number, or it would match every number"
  leading_space       | "can't begin with a space"
  shared_pattern      | "refers to two series that have the same numerals"
  space_in_mark       | "can't be a mark, since it has a space"
  runs_into_number    | "can't be told apart from the numbers beside it"
  headings_by_chapter | "is a series of headings, which can't be numbered by chapter"
  no_chapters         | "has to be the name of just one series, a series of headings, to give chapters"
  not_by_mention      | "can't have its notes sorted, since it isn't numbered by first mention"
}

// `text` is the part of the style that's at fault.
pub data InvalidStyle { text: Text, flaw: Flaw }

InvalidStyle is Shown {
  fn text(self) -> Text { "\"{@text}\" {@flaw.advice}" }
}

pub data LabelPattern {
  // A character that's repeated at the start to show the depth, as # is in Markdown.
  depth_marker: Ascii?,
  before: Phrase,
  needs_dot: Bool,
  after: Phrase,
}

// A pattern with {n} is a singular, and one with {list} is a plural.
pub type Plurality = singular | plural

pub data ReferencePattern { text: Text, before: Phrase, plurality: Plurality, after: Phrase }

pub fn LabelPattern.parse(pattern: Str) -> LabelPattern {
  depth_marker = leading_marker(pattern)
  rest = if depth_marker is none { pattern } else { pattern[3..] }
  (before, slot, after) = cut_slot(rest, [`{n}`, `{n.n}`])
    else fail InvalidStyle { text: pattern, flaw: :label_slot }

  // A line's indentation is skipped before it's matched, so this pattern would never match.
  if pattern != pattern.trim_start() { fail InvalidStyle { text: pattern, flaw: :leading_space } }
  LabelPattern { depth_marker, before, needs_dot: slot == `{n.n}`, after }
}

pub fn ReferencePattern.parse(pattern: Str) -> ReferencePattern {
  (before, slot, after) = cut_slot(pattern, [`{n}`, `{list}`])
    else fail InvalidStyle { text: pattern, flaw: :reference_slot }

  if before.is_blank() { fail InvalidStyle { text: pattern, flaw: :no_lead_in } }
  plurality: Plurality = if slot == `{list}` { :plural } else { :singular }
  ReferencePattern { text: pattern, before, plurality, after }
}

// Whether some text, such as a bracket, shows where the list of numbers ends.
pub fn ReferencePattern.is_closed(self) -> Bool { not @after.is_blank() }

fn leading_marker(pattern: Str) -> Ascii? {
  ['{', marker, '}', ..] = pattern.bytes else return none
  if marker.is_letter() or marker.is_digit() or marker.is_space() { none } else { Ascii.of(marker) }
}

// Splits a pattern around the place for its number, if it has just one and that's allowed.
fn cut_slot(pattern: Str, allowed: [Str]) -> (Phrase, Text, Phrase)? {
  if [`{n}`, `{n.n}`, `{list}`].sum(slot => pattern.count(slot)) != 1 { return none }
  for slot in allowed {
    if pattern.cut_text(slot) is (before, some(after)) {
      return (Phrase(before), slot, Phrase(after))
    }
  }

  none
}
