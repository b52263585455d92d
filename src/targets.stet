// Works out what each member of a reference's list points to.
import ./index { Index }
import ./numbering { Number }
import ./numeral { Numerals }
import ./ranges { Stretch }
import ./references { Entry, Mention }
import ./report { ProblemKind }

// A number, or the two ends of a range, that has to be marked.
pub data Broken { kind: ProblemKind, ends: List<Text> }

pub type Target = item(Size) | broken(Broken)

pub fn Target.found(self) -> Size? {
  if self is :item(item) { item } else { none }
}

pub spec fn are_within(members: [Target], item_count: Int) -> Bool {
  every member in members {
    if member is :item(item) { item < item_count }
  }
}

pub fn of_entry(entry: Entry, index: Index, numerals: Numerals) -> List<Target> {
  claim are_within(result, index.numbers.size)
  claim if entry.first.is_marked or (entry.range is some(marked) and marked.last.is_marked) {
    result is [:broken(_)]
  }

  range = entry.range else return [of_mention(entry.first, index)]
  ends: List<Text> = [entry.first.written, range.last.written]
  if entry.first.is_marked or range.last.is_marked {
    return [:broken(Broken { kind: :marked_reference, ends })]
  }

  if entry.first.number is some(first)
      and range.last.number is some(last)
      and of_range(first, last, index, numerals) is some(members) {
    return members
  }

  [:broken(Broken { kind: :unclear_range, ends })]
}

pub fn of_range(first: Number, last: Number, index: Index, numerals: Numerals) -> List<Target>? {
  stretches = try ranges.expand(first, last, index)
  stretches.map(stretch => of_number(stretch.first, index, () => written_ends(stretch, numerals)))
}

fn written_ends(stretch: Stretch, numerals: Numerals) -> List<Text> {
  first = numeral.write(stretch.first, numerals)
  if stretch.first == stretch.last {
    [first]
  } else {
    [first, numeral.write(stretch.last, numerals)]
  }
}

fn of_mention(mention: Mention, index: Index) -> Target {
  // A marked number never gets a target, and another only gets the one label that has it.
  claim if result is :item(item) {
    not mention.is_marked
      and item < index.numbers.size
      and every i, number in index.numbers { (mention.number == some(number)) == (i == item) }
  }

  if not mention.is_marked and mention.number is some(number) {
    return of_number(number, index, () => [mention.written])
  }

  kind: ProblemKind = if mention.is_marked { :marked_reference } else { :reference_to_missing }
  :broken(Broken { kind, ends: [mention.written] })
}

fn of_number(number: Number, index: Index, ends: fn() -> List<Text>) -> Target {
  match index.find(number) {
    :found(item) => :item(item)
    :missing => :broken(Broken { kind: :reference_to_missing, ends: ends() })
    :duplicated => :broken(Broken { kind: :reference_to_duplicate, ends: ends() })
  }
}
