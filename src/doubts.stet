// Says which of the reader's guesses about where a list ends make a difference to the writer.
import ./amounts { Amount }
import ./chapters { Chapters }
import ./index { Index }
import ./numbering { Number, Part }
import ./references { CitedNumber, Reference }
import ./targets { Members }

// Returns the numbers to report. `resolved` has the targets of each of the reference's entries,
// and `chapter` is the one that it points into, if its series restarts.
pub fn of_reference(
  reference: Reference,
  chapter: Part?,
  resolved: [Members],
  old_index: Index,
  new_index: Index,
) -> List<CitedNumber> {
  require resolved.size == reference.entries.size

  var found = List<CitedNumber>()
  last = reference.last_entry().first
  if reference.ends_in_guess
      and resolved[resolved.size - 1][0] is :item(_)
      and changes_meaning(last.within(chapter), old_index, new_index) {
    found.push(last)
  }

  if reference.left_out is some(next)
      and changes_meaning(next.within(chapter), old_index, new_index) {
    found.push(next)
  }

  found
}

// Returns the parts to report, of amounts such as "note 99,100".
pub fn of_amounts(
  amounts: [Amount],
  chapters: Chapters,
  old_index: Index,
  new_index: Index,
) -> List<CitedNumber> {
  amounts
    .flat_map(amount => amount.parts)
    .filter(
      part => changes_meaning(part.within(chapters.scope_at(part.span.start)), old_index, new_index)
    )
}

// Whether the number would stand for other labels, if it were left as it is.
fn changes_meaning(cited: CitedNumber, old_index: Index, new_index: Index) -> Bool {
  // A number that isn't reported can't have gained or lost a label.
  claim if not result and not cited.is_marked and cited.number is some(written) {
    every item: Size {
      has_number(old_index.numbers, item, written) == has_number(new_index.numbers, item, written)
    }
  }

  if cited.is_marked { return false }
  number = cited.number else return false
  before = old_index.find(number)
  before is :duplicated or before != new_index.find(number)
}

spec fn has_number(labels: [Number], item: Int, number: Number) -> Bool {
  0 <= item < labels.size and labels[item] == number
}
