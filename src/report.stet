// What a caller gets back. Lines are counted from 1, in the text that was passed in.

// A row of the table: one label, with its numbers as they're written.
pub data Row {
  series: Text,
  old_number: Text,
  new_number: Text,
  line: Int,

  // The new number of the chapter where it stands, if its series is numbered by chapter.
  chapter: Text? = none,
}

pub type ProblemKind =
  | duplicate_label
  | reference_to_missing
  | reference_to_duplicate
  | unclear_range
  | marked_reference
  | doubtful_number

// Something for the author to put right. `number` is the old number.
pub data Problem { kind: ProblemKind, series: Text, number: Text, line: Int }

Problem is Shown {
  fn text(self) -> Text {
    item = "{@series} {@number}"
    message = match @kind {
      :duplicate_label => "{item} is labeled more than once"
      :reference_to_missing => "refers to {item}, which is missing"
      :reference_to_duplicate => "refers to {item}, which is labeled more than once"
      :unclear_range => "can't tell what {item} covers"
      :marked_reference => "the reference to {item} is still marked"
      :doubtful_number => "can't tell whether {item} is meant"
    }

    "line {@line}: {message}"
  }
}

pub data Renumbered {
  text: Text,

  // Every label, whether or not it changed, by series and then by line.
  table: List<Row>,

  // These are in order of their lines.
  problems: List<Problem>,
}

// The renumbered text wouldn't be read the way that the original was, as when a line that begins
// with a rewritten range comes to look like a label. Rewrapping or rewording the line mends it.
// Sorting notes can have the same effect, as when one would take in a paragraph that wasn't its
// own, or when notes first mention each other in a ring, and so would swap places on every run.
pub data Ambiguous { line: Int }

Ambiguous is Shown {
  fn text(self) -> Text {
    "line {@line} would be read differently once it's renumbered"
  }
}
