// Reads a reference's list, and decides where it stops.
part lists_endings, lists_entries

import ./amounts { Amount, Before }
import ./edits { Span }
import ./files
import ./grammar { Grammar }
import ./numeral
import ./pattern { Plurality, ReferencePattern }
import ./phrase { Phrase, is_inside_word, skip_dashes, skip_mark, skip_space }
import ./references { CitedNumber, Entry, RangeEnd, Reference, list_end }
import ./suffix

const parentheses = ascii_set("()")

// What one pattern finds at one place.
pub type Match = reference(Reference, Sequel?) | amount(Amount)

// How far its reference goes. An amount has none, so any reference outdoes it.
pub fn Match.reach(self) -> Size {
  match self {
    :reference(reference, _) => reference.end
    :amount(_) => 0
  }
}

pub spec fn Match.lies_after(self, start: Int, text: Str, series_count: Int) -> Bool {
  match self {
    :reference(found, _) => found.lies_after(start, text) and found.series < series_count
    :amount(found) => start < found.end() <= text.size
  }
}

// Where a list may go on, after the remark in "figures 3 (left) and 4", and the position of the
// pattern that began it. The rest is a Reference of its own, since the remark may hold others.
pub data Sequel { start: Size, position: Size, earlier: Reference }

pub fn Sequel.is_for(self, reader: ListReader, start: Size) -> Bool {
  @start == start and @earlier.series == reader.series and @position == reader.position
}

// Reads the references that one pattern describes. The text stops where the passage does.
pub data ListReader {
  text: Str,
  grammar: read Grammar,
  series: Size,

  // The pattern, and which of its series' it is.
  pattern: read ReferencePattern,
  position: Size,
} where series < grammar.style.series.size

// Reads what follows the pattern's words, which run from `words_start` to `start`.
pub fn ListReader.match_list(self, words_start: Size, start: Size) -> Match? {
  require @text.is_boundary(words_start) and @text.is_boundary(start)

  claim if result is some(found) { found.lies_after(start, @text, @grammar.style.series.size) }

  if @reference_at(words_start, start) is some(reference) { return @with_ending(reference) }
  :amount(try @amount_at(start))
}

// Reads the rest of the list that `earlier` began, after its remark.
pub fn ListReader.match_sequel(self, start: Size, earlier: Reference) -> Match? {
  require @text.is_boundary(start)

  claim if result is some(found) { found.lies_after(start, @text, @grammar.style.series.size) }

  @with_ending(try @sequel_at(start, earlier, earlier.last_entry().final_plurality()))
}

// What comes before a list's first entry, or before the first one after a remark.
type Lead = words | dash | conjunction | comma

// As many entries as joiners lead to, though the list may stop short of the last.
data Chain {
  entries: List<Entry>,

  // How many there are up to the one that follows the last conjunction, or 1 if there's none.
  up_to_conjunction: Size,
}

// How many of a chain's entries are in the list. See Reference for `is_open_ended`.
data Stop { size: Size, is_open_ended: Bool }

fn ListReader.reference_at(self, words_start: Size, start: Size) -> Reference? {
  require @text.is_boundary(words_start) and @text.is_boundary(start)

  claim if result is some(found) { found.lies_after(start, @text) and found.series == @series }

  chain = @chain_from(try @entry_at(start, :words, @pattern.plurality))
  stop = try @stop_in(chain, :words, was_open_ended: @pattern.plurality is :plural)
  var entries = take chain.entries
  entries.truncate(stop.size)

  // [3]-[5 more] isn't a range, but the [3] is still a reference.
  if @pattern.after.end_in(@text, list_end(entries)) is none {
    last = try entries.find_last_where(entry => entry.is_outer_range())
    entries.truncate(last + 1)

    // If the dash reads as a remark, the list still goes on as the second end's words allow.
    entries[last].first.plurality = entries[last].final_plurality()
    entries[last].range = none
  }

  end = try @pattern.after.end_in(@text, list_end(entries))
  Reference {
    series: @series,
    entries,
    is_closed: @pattern.is_closed(),
    start: skip_space(@text, words_start),
    end,
    is_open_ended: stop.is_open_ended,
  }
}

fn ListReader.sequel_at(self, start: Size, earlier: Reference, plurality: Plurality) -> Reference? {
  require @text.is_boundary(start)

  claim if result is some(found) { found.lies_after(start, @text) and found.series == @series }

  (first, lead) = try @entry_after_remark(start, earlier.last_entry(), plurality)

  // The first joiner isn't a part of the list's span, so it's left as it is.
  chain = @chain_from(Entry { ..first, joiner: "" })
  stop = try @stop_in(chain, lead, was_open_ended: earlier.is_open_ended)
  var entries = take chain.entries
  entries.truncate(stop.size)
  Reference {
    series: @series,
    start: earlier.start,
    end: list_end(entries),
    has_earlier_entries: entries[0].has_member(0) or earlier.has_several_entries(),
    entries,
    is_closed: false,
    is_open_ended: stop.is_open_ended,
  }
}

// A list that nothing closes may run into the next clause, as in "in sections 3 and 4, 25 people".
// So unless its own clause ends there, it stops after its last conjunction, and only a plural goes
// on with commas alone. It's none if even the first entry belongs to the next clause, as the 25 of
// "in sections 3–5 (above), 25 people" does.
fn ListReader.stop_in(self, chain: Chain, lead: Lead, was_open_ended: Bool) -> Stop? {
  proved require 1 <= chain.up_to_conjunction <= chain.entries.size
  proved require @text.is_boundary(list_end(chain.entries))

  claim if result is some(stop) { 1 <= stop.size <= chain.entries.size }

  end = list_end(chain.entries)
  if @pattern.is_closed() or ends_clause(@text, end) {
    return Stop { size: chain.entries.size, is_open_ended: false }
  }

  first = chain.entries[0]
  has_conjunction = lead is :conjunction or chain.up_to_conjunction > 1
  is_open_ended = not has_conjunction and (was_open_ended or turns_plural(first))
  if (is_open_ended and lead is :words | :dash) or @is_plural_between_remarks(first, lead, end) {
    return Stop { size: max(up_to_singular(chain.entries), chain.up_to_conjunction), is_open_ended }
  }

  if lead is :comma and not has_conjunction { return none }
  Stop { size: chain.up_to_conjunction, is_open_ended }
}

// As "§1–§§3" does.
fn turns_plural(entry: Entry) -> Bool {
  entry.first.plurality is :singular and entry.final_plurality() is :plural
}

// As the 2 and the 3 of "sections 1 (a), 2, 3 (b)" are. `end` is where their chain ends.
fn ListReader.is_plural_between_remarks(self, first: Entry, lead: Lead, end: Size) -> Bool {
  require @text.is_boundary(end)

  lead is not :words and first.first.plurality is :plural and remark_end(@text, end) is not none
}

// `earlier` is the entry before the remark. Only a plural goes on with a comma.
fn ListReader.entry_after_remark(
  self,
  start: Size,
  earlier: Entry,
  plurality: Plurality,
) -> (Entry, Lead)? {
  require @text.is_boundary(start)

  claim if result is some((found, _)) { start <= found.start() and found.is_in(@text) }

  rest_of_range = @rest_of_range_at(start, earlier, plurality)

  // A style may have the same word for a dash and for a conjunction, and then it counts as both.
  if @entry_after(start, @grammar.conjunctions, plurality) is some(entry) {
    return (rest_of_range else entry, :conjunction)
  }

  if rest_of_range is some(entry) { return (entry, :dash) }
  if plurality is :singular { return none }
  (try @entry_after(start, @grammar.commas, plurality), :comma)
}

fn ListReader.chain_from(self, take first: Entry) -> Chain {
  proved require first.is_in(@text)

  spec start = (old first).start()

  claim 1 <= result.up_to_conjunction <= result.entries.size and result.entries[0] == old first
  claim every entry in result.entries { start <= entry.start() and entry.is_in(@text) }
  claim every i in 1..result.entries.size { result.entries[i].has_member(0) }

  var end = first.end(), entries: List<Entry> = [first], up_to_conjunction = 1
  loop {
    invariant start <= end
      and every entry in entries { start <= entry.start() and entry.is_in(@text) }
    decreases @text.size - end

    plurality = entries[entries.size - 1].final_plurality()
    joined = @entry_after(end, @grammar.conjunctions, plurality)
    if joined is not none { up_to_conjunction = entries.size + 1 }
    entry = (joined else @entry_after(end, @grammar.commas, plurality)) else break
    end = entry.end()
    entries.push(entry)
  }

  Chain { entries, up_to_conjunction }
}

// How many entries commas alone can join, which is up to the first with a singular's words.
fn up_to_singular(entries: [Entry]) -> Size {
  claim min(1, entries.size) <= result <= entries.size

  entries.find_where(entry => entry.final_plurality() is :singular).map(at => at + 1)
    else entries.size
}

// Returns where a remark in parentheses ends, if one comes next.
fn remark_end(text: Str, start: Size) -> Size? {
  require text.is_boundary(start)

  claim if result is some(end) { text.is_boundary(end) }

  opening = skip_space(text, start)
  if text.get(opening) != '(' { return none }
  closing = opening + 1 + try text.bytes[opening + 1..].find_in(parentheses)
  if text[closing] == ')' { closing + 1 } else { none }
}

fn ends_clause(text: Str, at: Size) -> Bool {
  require text.is_boundary(at)

  text.get(at) is some('.' | ';' | '?' | '!' | ')' | ']') or skip_space(text, at) == text.size
}
