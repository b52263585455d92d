// Writes a reference's list with its new numbers.
import ./index { Index }
import ./numbering { Number }
import ./numeral
import ./ranges
import ./references { Entry, Reference }
import ./style { Style }
import ./targets { Target }

// Writes references to one series. The index has its new numbers.
pub data Writer { index: read Index, style: read Style }

// `resolved` has the targets of each of the reference's entries.
pub fn Writer.list_text(self, reference: Reference, resolved: [List<Target>]) -> Text {
  var text = ""
  for position, entry in reference.entries {
    pieces = @pieces(entry, resolved[position])
    if pieces.size > 1 and position == resolved.size - 1 and not reference.is_closed {
      text.add(@ending(entry.joiner, pieces))
    } else {
      text.add(entry.joiner + pieces.join(@style.commas[0]))
    }
  }

  text
}

// Joins the pieces that end a list in a sentence. An "and" that came before them moves to the last.
fn Writer.ending(self, joiner: Str, pieces: [Text]) -> Text {
  comma = @style.commas[0]
  conjunction = @style.conjunctions[0]
  leading = pieces[..pieces.size - 1].join(comma)
  last = pieces[pieces.size - 1]
  if joiner.ends_with(conjunction) {
    "{comma}{leading}{joiner}{last}"
  } else {
    "{joiner}{leading}{conjunction}{last}"
  }
}

// Returns the numbers and ranges that take an entry's place.
fn Writer.pieces(self, entry: Entry, members: [Target]) -> List<Text> {
  range = entry.range else return [@target_text(members[0], "")]
  if members is [:broken(_)] { return [@target_text(members[0], range.dash)] }

  numbers = members.map(member => @new_number(member))
  runs = ranges.runs(numbers)
  if runs.size == 1 or (crosses_sections(entry) and @is_one_range(members, numbers)) {
    return [@range_text(members, range.dash)]
  }

  runs.map(run => if run.first == run.last {
    @target_text(members[run.first], range.plain_dash)
  } else {
    @range_text(members[run.first..run.last + 1], range.plain_dash)
  })
}

// A range such as 1.3–2.2 was never consecutive, and stays whole if it still covers the same items.
fn crosses_sections(entry: Entry) -> Bool {
  entry.first.number is some(first)
    and entry.range is some(range)
    and range.last.number is some(last)
    and not ranges.are_siblings(first, last)
}

fn Writer.is_one_range(self, members: [Target], numbers: [Number?]) -> Bool {
  first = numbers[0] else return false
  last = numbers[numbers.size - 1] else return false
  targets.of_range(first, last, @index) is some(covered) and covered == members
}

fn Writer.new_number(self, target: Target) -> Number? {
  if target is :item(item) { @index.numbers[item] } else { none }
}

fn Writer.range_text(self, members: [Target], dash: Str) -> Text {
  @target_text(members[0], dash) + dash + @target_text(members[members.size - 1], dash)
}

fn Writer.target_text(self, target: Target, dash: Str) -> Text {
  match target {
    :item(item) => numeral.write(@index.numbers[item])
    :broken(broken) => broken.ends.map(end => @style.mark + end).join(dash)
  }
}
