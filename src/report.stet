// What a caller gets back. Lines are counted from 1, in the text that was passed in.

// A row of the table: one label, with its numbers as they're written.
pub data Row { series: Text, old_number: Text, new_number: Text, line: Int }

pub data Renumbered {
  text: Text,

  // Every label, whether or not it changed, by series and then by line.
  table: List<Row>,
}
