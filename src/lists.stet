// Reads a reference's list, and decides where it stops.
import ./amounts { Amount, Before }
import ./edits { Span }
import ./files
import ./grammar { Grammar }
import ./numeral
import ./pattern { Plurality, ReferencePattern }
import ./phrase { Phrase, is_inside_word, skip_dashes, skip_mark, skip_space }
import ./references { CitedNumber, Entry, RangeEnd, Reference, list_end }
import ./suffix

const parentheses = ascii_set("()")

// What one pattern finds at one place.
pub type Match = reference(Reference, Sequel?) | amount(Amount)

// How far its reference goes. An amount has none, so any reference outdoes it.
pub fn Match.reach(self) -> Size {
  match self {
    :reference(reference, _) => reference.end
    :amount(_) => 0
  }
}

pub spec fn Match.lies_after(self, start: Int, text: Str, series_count: Int) -> Bool {
  match self {
    :reference(found, _) => found.lies_after(start, text) and found.series < series_count
    :amount(found) => start < found.end() <= text.size
  }
}

// Where a list may go on, after the remark in "figures 3 (left) and 4", and the position of the
// pattern that began it. The rest is a Reference of its own, since the remark may have others in
// it.
pub data Sequel { start: Size, position: Size, earlier: Reference }

pub fn Sequel.is_for(self, reader: ListReader, start: Size) -> Bool {
  @start == start and @earlier.series == reader.series and @position == reader.position
}

// Reads the references that one pattern describes. The text stops where the passage does.
pub data ListReader {
  text: Str,
  grammar: read Grammar,
  series: Size,

  // The pattern, and which of its series' it is.
  pattern: read ReferencePattern,
  position: Size,
} where series < grammar.style.series.size

// Reads what follows the pattern's words, which run from `words_start` to `start`.
pub fn ListReader.match_list(self, words_start: Size, start: Size) -> Match? {
  require @text.is_boundary(words_start) and @text.is_boundary(start)

  claim if result is some(found) { found.lies_after(start, @text, @grammar.style.series.size) }

  if @reference_at(words_start, start) is some(reference) { return @with_ending(reference) }
  :amount(try @amount_at(start))
}

// Reads the rest of the list that `earlier` began, after its remark.
pub fn ListReader.match_sequel(self, start: Size, earlier: Reference) -> Match? {
  require @text.is_boundary(start)

  claim if result is some(found) { found.lies_after(start, @text, @grammar.style.series.size) }

  @with_ending(try @sequel_at(start, earlier, earlier.last_entry().final_plurality()))
}

// What comes before a list's first entry, or before the first one after a remark.
type Lead = words | dash | conjunction | comma

// As many entries as joiners lead to, though the list may stop short of the last.
data Chain {
  entries: List<Entry>,

  // How many there are up to the one that follows the last conjunction, or 1 if there's none.
  up_to_conjunction: Size,
}

// How many of a chain's entries are in the list. See Reference for `is_open_ended`.
data Stop { size: Size, is_open_ended: Bool }

fn ListReader.reference_at(self, words_start: Size, start: Size) -> Reference? {
  require @text.is_boundary(words_start) and @text.is_boundary(start)

  claim if result is some(found) { found.lies_after(start, @text) and found.series == @series }

  chain = @chain_from(try @entry_at(start, :words, @pattern.plurality))
  stop = try @stop_in(chain, :words, was_open_ended: @pattern.plurality is :plural)
  var entries = take chain.entries
  entries.truncate(stop.size)

  // [3]-[5 more] isn't a range, but the [3] is still a reference.
  if @pattern.after.end_in(@text, list_end(entries)) is none {
    last = try entries.find_last_where(entry => entry.is_outer_range())
    entries.truncate(last + 1)
    entries[last].range = none
  }

  end = try @pattern.after.end_in(@text, list_end(entries))
  Reference {
    series: @series,
    entries,
    is_closed: @pattern.is_closed(),
    start: skip_space(@text, words_start),
    end,
    is_open_ended: stop.is_open_ended,
  }
}

fn ListReader.sequel_at(self, start: Size, earlier: Reference, plurality: Plurality) -> Reference? {
  require @text.is_boundary(start)

  claim if result is some(found) { found.lies_after(start, @text) and found.series == @series }

  (first, lead) = try @entry_after_remark(start, earlier.last_entry(), plurality)

  // The first joiner isn't a part of the list's span, so it's left as it is.
  chain = @chain_from(Entry { ..first, joiner: "" })
  stop = try @stop_in(chain, lead, was_open_ended: earlier.is_open_ended)
  var entries = take chain.entries
  entries.truncate(stop.size)
  Reference {
    series: @series,
    start: earlier.start,
    end: list_end(entries),
    has_earlier_entries: entries[0].has_member(0) or earlier.has_several_entries(),
    entries,
    is_closed: false,
    is_open_ended: stop.is_open_ended,
  }
}

// A list that nothing closes may run into the next clause, as in "in sections 3 and 4, 25 people".
// So unless its own clause ends there, it stops after its last conjunction, and only a plural goes
// on with commas alone. It's none if even the first entry belongs to the next clause, as the 25 of
// "in sections 3–5 (above), 25 people" does.
fn ListReader.stop_in(self, chain: Chain, lead: Lead, was_open_ended: Bool) -> Stop? {
  proved require 1 <= chain.up_to_conjunction <= chain.entries.size
  proved require @text.is_boundary(list_end(chain.entries))

  claim if result is some(stop) { 1 <= stop.size <= chain.entries.size }

  end = list_end(chain.entries)
  if @pattern.is_closed() or ends_clause(@text, end) {
    return Stop { size: chain.entries.size, is_open_ended: false }
  }

  first = chain.entries[0]
  has_conjunction = lead is :conjunction or chain.up_to_conjunction > 1
  is_open_ended = not has_conjunction and (was_open_ended or turns_plural(first))
  if (is_open_ended and lead is :words | :dash) or @is_plural_between_remarks(first, lead, end) {
    return Stop { size: max(up_to_singular(chain.entries), chain.up_to_conjunction), is_open_ended }
  }

  if lead is :comma and not has_conjunction { return none }
  Stop { size: chain.up_to_conjunction, is_open_ended }
}

// As "§1–§§3" does.
fn turns_plural(entry: Entry) -> Bool {
  entry.first.plurality is :singular and entry.final_plurality() is :plural
}

// As the 2 and the 3 of "sections 1 (a), 2, 3 (b)" are. `end` is where their chain ends.
fn ListReader.is_plural_between_remarks(self, first: Entry, lead: Lead, end: Size) -> Bool {
  require @text.is_boundary(end)

  lead is not :words and first.first.plurality is :plural and remark_end(@text, end) is not none
}

// `earlier` is the entry before the remark. Only a plural goes on with a comma.
fn ListReader.entry_after_remark(
  self,
  start: Size,
  earlier: Entry,
  plurality: Plurality,
) -> (Entry, Lead)? {
  require @text.is_boundary(start)

  claim if result is some((found, _)) { start <= found.start() and found.is_in(@text) }

  rest_of_range = @rest_of_range_at(start, earlier, plurality)

  // A style may have the same word for a dash and for a conjunction, and then it counts as both.
  if @entry_after(start, @grammar.conjunctions, plurality) is some(entry) {
    return (rest_of_range else entry, :conjunction)
  }

  if rest_of_range is some(entry) { return (entry, :dash) }
  if plurality is :singular { return none }
  (try @entry_after(start, @grammar.commas, plurality), :comma)
}

fn ListReader.rest_of_range_at(self, start: Size, begun: Entry, plurality: Plurality) -> Entry? {
  require @text.is_boundary(start)

  claim if result is some(found) { start == found.start() and found.is_in(@text) }

  if begun.side() is not some(:before_remark) { return none }
  range = try @range_end_at(start, plurality)
  Entry { first: begun.first, range: RangeEnd { ..range, side: :after_remark(start) } }
}

fn ListReader.chain_from(self, take first: Entry) -> Chain {
  proved require first.is_in(@text)

  spec start = (old first).start()

  claim 1 <= result.up_to_conjunction <= result.entries.size and result.entries[0] == old first
  claim every entry in result.entries { start <= entry.start() and entry.is_in(@text) }
  claim every i in 1..result.entries.size { result.entries[i].has_member(0) }

  var end = first.end(), entries: List<Entry> = [first], up_to_conjunction = 1
  loop {
    invariant start <= end
      and every entry in entries { start <= entry.start() and entry.is_in(@text) }
    decreases @text.size - end

    plurality = entries[entries.size - 1].final_plurality()
    joined = @entry_after(end, @grammar.conjunctions, plurality)
    if joined is not none { up_to_conjunction = entries.size + 1 }
    entry = (joined else @entry_after(end, @grammar.commas, plurality)) else break
    end = entry.end()
    entries.push(entry)
  }

  Chain { entries, up_to_conjunction }
}

// How many entries commas alone can join, which is up to the first with a singular's words.
fn up_to_singular(entries: [Entry]) -> Size {
  claim min(1, entries.size) <= result <= entries.size

  entries.find_where(entry => entry.final_plurality() is :singular).map(at => at + 1)
    else entries.size
}

// Returns where a remark in parentheses ends, if one comes next.
fn remark_end(text: Str, start: Size) -> Size? {
  require text.is_boundary(start)

  claim if result is some(end) { text.is_boundary(end) }

  opening = skip_space(text, start)
  if text.get(opening) != '(' { return none }
  closing = opening + 1 + try text.bytes[opening + 1..].find_in(parentheses)
  if text[closing] == ')' { closing + 1 } else { none }
}

fn ends_clause(text: Str, at: Size) -> Bool {
  require text.is_boundary(at)

  text.get(at) is some('.' | ';' | '?' | '!' | ')' | ']') or skip_space(text, at) == text.size
}

fn ListReader.entry_after(self, start: Size, joiners: [Phrase], plurality: Plurality) -> Entry? {
  require @text.is_boundary(start)

  claim if result is some(found) {
    start <= found.start() and found.is_in(@text) and found.has_member(0)
  }

  for joiner in joiners {
    end = joiner.end_in(@text, start) else continue
    entry = @entry_at(end, :joiner, plurality) else continue
    return Entry { ..entry, joiner: @text[start..end] }
  }

  none
}

// Notes what comes after a list, and what's uncertain about where it ends.
fn ListReader.with_ending(self, take reference: Reference) -> Match {
  require @text.is_boundary(list_end(reference.entries))

  if @pattern.is_closed() { return :reference(reference, none) }
  remark = remark_end(@text, list_end(reference.entries))
  sequel = remark.map(start => Sequel { start, position: @position, earlier: reference })
  last = reference.last_entry()
  end = @lone_suffixes_end(last)
  reference.left_out = @left_out_at(end, last.final_plurality())
  reference.after_chapter_word = @chapter_word_end(end)

  // Whether the list goes on past a remark is judged here by its first words, and not its latest.
  // So the 4 of "§1–§§3, 4 (a), 5 (b)" is a guess, though match_sequel will read the 5.
  reference.ends_in_guess = reference.is_open_ended
    and reference.has_several_entries()
    and not ends_clause(@text, end)
    and not (remark is some(start) and @sequel_at(start, reference, @pattern.plurality) is not none)
  :reference(reference, sequel)
}

// The spaces on both sides are a part of it. Of "de" and "de la", the longer wins.
fn ListReader.chapter_word_end(self, start: Size) -> Size? {
  require @text.is_boundary(start)

  if not @grammar.style.series[@series].restarts() { return none }
  at = skip_space(@text, start)
  @grammar.chapter_words
    .filter_map(word => {
      end = try word.end_in(@text, at)
      if is_inside_word(@text, end) { none } else { skip_space(@text, end) }
    })
    .max()
}

// In "figures 3a–c; 4", the entry stops before the "–c".
fn ListReader.lone_suffixes_end(self, last: Entry) -> Size {
  require @text.is_boundary(last.end())

  claim @text.is_boundary(result)

  var end = last.end()
  if (last.range?.last.suffix else last.first.suffix).is_empty() { return end }
  joiners = @grammar.joiners
  while @left_out_at(end, last.final_plurality()) is none
      and @lone_suffix_after(end, joiners) is some(next) {
    end = next
  }

  end
}

// Returns the number that comes next, if only a separator is before it.
fn ListReader.left_out_at(self, start: Size, plurality: Plurality) -> CitedNumber? {
  require @text.is_boundary(start)

  at = try @separator_end(start)
  if @has_amount_at(at, :separator, plurality) { none } else { @bare_number_at(at, plurality) }
}

// The spaces on both sides are a part of it.
fn ListReader.separator_end(self, start: Size) -> Size? {
  require @text.is_boundary(start)

  claim if result is some(end) { @text.is_boundary(end) }

  at = skip_space(@text, start)
  for separator in @grammar.separators {
    if separator.end_in(@text, at) is some(end) { return skip_space(@text, end) }
  }

  dashes_end = skip_dashes(@text, at)
  if dashes_end > at { skip_space(@text, dashes_end) } else { none }
}

fn ListReader.entry_at(self, start: Size, before: Before, plurality: Plurality) -> Entry? {
  require @text.is_boundary(start)

  claim if result is some(found) { start == found.start() and found.is_in(@text) }

  first = try @number_at(start, before, plurality)
  end = first.span.end
  range = @range_end_at(end, plurality) else @range_end_after_remark(end, plurality)
  Entry { first, range }
}

fn ListReader.range_end_after_remark(self, start: Size, plurality: Plurality) -> RangeEnd? {
  require @text.is_boundary(start)

  if @pattern.is_closed() { return none }
  range = try @range_end_at(try remark_end(@text, start), plurality)
  RangeEnd { ..range, side: :before_remark }
}

fn ListReader.range_end_at(self, start: Size, plurality: Plurality) -> RangeEnd? {
  require @text.is_boundary(start)

  claim if result is some(found) {
    start < found.last.span.end and @text.is_boundary(found.last.span.end) and found.side is none
  }

  for dash in @grammar.dashes {
    end = dash.end_in(@text, start) else continue

    // "Table 1 - 2020 results" is one table.
    if plurality is :singular and not @pattern.is_closed() and dash.is_pause() { continue }
    last = @number_at(end, :joiner, plurality) else continue
    return RangeEnd { dash: @text[start..end], plain_dash: dash.plain_text(), last }
  }

  @outer_range_end_at(start)
}

fn ListReader.outer_range_end_at(self, start: Size) -> RangeEnd? {
  require @text.is_boundary(start)

  claim if result is some(found) {
    start < found.last.span.end and @text.is_boundary(found.last.span.end) and found.side is none
  }

  dash_start = try @pattern.after.end_in(@text, start)
  for dash in @grammar.outer_dashes {
    dash_end = dash.end_in(@text, dash_start) else continue
    last = @second_end_at(dash_end) else continue
    return RangeEnd {
      closing: @text[start..dash_start],
      dash: @text[dash_start..dash_end],
      plain_dash: dash.plain_text(),
      opening: @text[dash_end..last.span.start],
      last,
    }
  }

  none
}

// Reads the second end of a range of whole references. Unless something closes the first end, its
// words can be those of any of the series' patterns that nothing closes.
fn ListReader.second_end_at(self, start: Size) -> CitedNumber? {
  require @text.is_boundary(start)

  claim if result is some(found) {
    start <= found.span.start < found.span.end and found.span.is_in(@text)
  }

  var longest: CitedNumber? = none
  for pattern in @grammar.patterns[@series].references {
    if (@pattern.is_closed() or pattern.is_closed()) and pattern != @pattern { continue }
    words_end = pattern.before.end_in(@text, start) else continue
    last = @number_at(words_end, :words, pattern.plurality) else continue
    if longest is some(other) and rank(other) >= rank(last) { continue }
    longest = last
  }

  longest
}

// The longer reading wins, and then the plural.
fn rank(cited: CitedNumber) -> (Size, Bool) { (cited.span.end, cited.plurality is :plural) }

fn ListReader.number_at(self, start: Size, before: Before, plurality: Plurality) -> CitedNumber? {
  require @text.is_boundary(start)

  claim if result is some(found) {
    start == found.span.start < found.span.end and @text.is_boundary(found.span.end)
  }

  if @has_amount_at(start, before, plurality) { return none }
  cited = try @bare_number_at(start, plurality)
  end = @suffixes_end(cited.span.end)
  CitedNumber { ..cited, span: Span { start, end }, suffix: @text[cited.span.end..end] }
}

// In "figures 3a–c and 4", the "–c" has to be passed to reach the 4. If no number follows, it's
// left to be read as prose, since it may begin another reference.
fn ListReader.suffixes_end(self, start: Size) -> Size {
  require @text.is_boundary(start)

  claim start <= result and @text.is_boundary(result)

  first_end = suffix.end_at(@text, start) else return start
  joiners = @grammar.joiners
  var end = first_end
  loop {
    decreases @text.size - end

    if @has_number_after(remark_end(@text, end) else end, joiners) { return end }
    end = @lone_suffix_after(end, joiners) else return first_end
  }
}

fn ListReader.has_number_after(self, start: Size, joiners: [Phrase]) -> Bool {
  require @text.is_boundary(start)

  joiners.any(
    joiner => joiner.end_in(@text, start) is some(next)
      and @bare_number_at(next, @pattern.plurality) is not none
  )
}

// Returns where the suffix ends.
fn ListReader.lone_suffix_after(self, start: Size, joiners: [Phrase]) -> Size? {
  require @text.is_boundary(start)

  claim if result is some(end) { start < end and @text.is_boundary(end) }

  for joiner in joiners {
    next = joiner.end_in(@text, start) else continue
    if suffix.lone_end_at(@text, next) is some(end) { return end }
  }

  none
}

fn ListReader.has_amount_at(self, start: Size, before: Before, plurality: Plurality) -> Bool {
  require @text.is_boundary(start)

  not @pattern.is_closed() and amounts.is_at(@text, start, before, plurality)
}

// Reads an amount such as 99,100 after the pattern's words, as the numbers that it would have if it
// were a list. A percentage couldn't be one.
fn ListReader.amount_at(self, start: Size) -> Amount? {
  require @text.is_boundary(start)

  claim if result is some(found) { start < found.end() <= @text.size }

  if not @has_amount_at(start, :words, @pattern.plurality) { return none }
  var parts = List<CitedNumber>(), at = start
  while @bare_number_at(at, @pattern.plurality) is some(part) {
    invariant start <= at and @text.is_boundary(at)
    invariant every each in parts { start < each.span.end <= @text.size }
    decreases @text.size - at

    next = @text.get(part.span.end)
    if next == '%' { return none }
    at = part.span.end + 1
    parts.push(part)
    if next != ',' { break }
  }

  if parts.is_empty() { none } else { Amount { series: @series, parts } }
}

// Reads a number with no suffix, even if it's a part of an amount.
fn ListReader.bare_number_at(self, start: Size, plurality: Plurality) -> CitedNumber? {
  require @text.is_boundary(start)

  claim if result is some(cited) {
    start == cited.span.start < cited.span.end and @text.is_boundary(cited.span.end)
  }

  number_start = skip_mark(@text, start, @grammar.style.mark)
  numerals = @grammar.style.series[@series].numerals
  found = try numeral.read_at(@text, number_start, numerals)
  if files.has_extension_at(@text, found.span.end) { return none }
  CitedNumber {
    span: Span { start, end: found.span.end },
    is_marked: number_start > start,
    written: @text[number_start..found.span.end],
    number: found.number,
    plurality,
  }
}
