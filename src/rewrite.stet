// Writes a reference's list with its new numbers.
import ./chapters { Chapters }
import ./index { Index }
import ./numbering { Number }
import ./ranges { Run }
import ./references { Entry, Reference }
import ./style { Series, Style }
import ./targets { Members, Target, are_within }

// Writes references to one series. The index has its new numbers.
pub data Writer {
  index: read Index,
  series: read Series,
  style: read Style,
  chapters: read Chapters,
}

// `resolved` has the targets of each of the reference's entries.
pub fn Writer.list_text(self, reference: Reference, resolved: [Members]) -> Text {
  require resolved.size == reference.entries.size
  proved require every members in resolved { are_within(members, @index.numbers.size) }

  conjunction = @style.conjunctions[0]

  // In "note 3 and note 1 of section 2", only the second would name the chapter.
  may_repeat_words = not @chapters.is_named_by(reference)
  var text = "", needs_conjunction = false
  for position, entry in reference.entries {
    var pieces = @pieces(entry, resolved[position])
    repeats_words = may_repeat_words and entry.is_outer_range()

    // This range has broken at its remark, where a comma alone wouldn't carry the list on.
    if pieces is ["", _, ..] and not repeats_words {
      if entry.first.plurality is :singular { pieces = [conjunction + pieces[1]] + pieces[2..] }
      needs_conjunction = reference.is_open_ended
    }

    is_last = position == resolved.size - 1
    if pieces.size > 1 and is_last and not reference.is_closed {
      text.add(@ending(entry, pieces, repeats_words))
    } else {
      joiner = if is_last and needs_conjunction { conjunction } else { entry.joiner }
      text.add(joiner + pieces.join(inner_joiner(entry, @style.commas[0], repeats_words)))
    }
  }

  text
}

// Joins the pieces that end a list in a sentence. An "and" that came before them moves to the last.
fn Writer.ending(self, entry: Entry, pieces: [Text], repeats_words: Bool) -> Text {
  require pieces.size >= 2

  comma = @style.commas[0]
  conjunction = @style.conjunctions[0]
  leading = pieces[..pieces.size - 1].join(inner_joiner(entry, comma, repeats_words))
  last = pieces[pieces.size - 1]
  if entry.joiner.ends_with(conjunction) {
    comma + leading + inner_joiner(entry, entry.joiner, repeats_words) + last
  } else {
    entry.joiner + leading + inner_joiner(entry, conjunction, repeats_words) + last
  }
}

fn inner_joiner(entry: Entry, joiner: Str, repeats_words: Bool) -> Text {
  if repeats_words and entry.range is some(range) { range.around(joiner) } else { joiner }
}

// Returns the numbers and ranges that take an entry's place. After a remark, a range's first number
// is empty, since it was written before the remark.
fn Writer.pieces(self, entry: Entry, members: Members) -> List<Text> {
  proved require are_within(members, @index.numbers.size)

  first = if entry.has_member(0) { @ends(members[0])[0] + entry.first.suffix } else { "" }
  range = entry.range else return [first]
  if range.side is some(:before_remark) { return [first] }
  runs = @runs(entry, members)
  dash = if runs.size == 1 { range.dash } else { range.plain_dash }
  runs.map(run => {
    var ends = @ends(members[run.first])

    // A range keeps both its ends even if they're one item, as they are in 3a–3c.
    if run.first < run.last or (runs.size == 1 and ends.size == 1) {
      ends += @ends(members[run.last])
    }

    if run.first == 0 { ends[0] = first }
    if run.last == members.size - 1 { ends[ends.size - 1] += range.last.suffix }
    ends.join(range.around(dash))
  })
}

fn Writer.runs(self, entry: Entry, members: Members) -> List<Run> {
  proved require are_within(members, @index.numbers.size)

  claim every run in result { run.first <= run.last < members.size }

  numbers = members.map(member => @new_number(member))
  if crosses_sections(entry) and @is_one_range(members, numbers) {
    [Run { first: 0, last: members.size - 1 }]
  } else {
    ranges.runs(numbers)
  }
}

// A range such as 1.3–2.2 was never consecutive, and stays whole if it still covers the same items.
fn crosses_sections(entry: Entry) -> Bool {
  entry.first.number is some(first)
    and entry.range is some(range)
    and range.last.number is some(last)
    and not ranges.are_siblings(first, last)
}

fn Writer.is_one_range(self, members: [Target], numbers: [Number?]) -> Bool {
  require numbers.size >= 1

  first = numbers[0] else return false
  last = numbers[numbers.size - 1] else return false
  targets.of_range(first, last, @index, @series) is some(covered) and covered == members
}

fn Writer.new_number(self, target: Target) -> Number? {
  require if target is :item(item) { item < @index.numbers.size }

  if target is :item(item) { @index.numbers[item] } else { none }
}

// Writes a target's number, or its first and last if it's a broken range.
fn Writer.ends(self, target: Target) -> List<Text> {
  require if target is :item(item) { item < @index.numbers.size }

  claim result.size >= 1

  match target {
    :item(item) => [@series.write(@index.numbers[item])]
    :broken(broken) => broken.ends.map(end => @style.mark + end)
  }
}
