// Reads one entry of a list: a number or a range, with its suffixes.
part of lists

fn ListReader.entry_after(self, start: Size, joiners: [Phrase], plurality: Plurality) -> Entry? {
  require @text.is_boundary(start)

  claim if result is some(found) {
    start <= found.start() and found.is_in(@text) and found.has_member(0)
  }

  for joiner in joiners {
    end = joiner.end_in(@text, start) else continue
    entry = @entry_at(end, :joiner, plurality) else continue
    return Entry { ..entry, joiner: @text[start..end] }
  }

  none
}

fn ListReader.entry_at(self, start: Size, before: Before, plurality: Plurality) -> Entry? {
  require @text.is_boundary(start)

  claim if result is some(found) { start == found.start() and found.is_in(@text) }

  first = try @number_at(start, before, plurality)
  end = first.span.end
  range = @range_end_at(end, plurality) else @range_end_after_remark(end, plurality)
  Entry { first, range }
}

fn ListReader.rest_of_range_at(self, start: Size, begun: Entry, plurality: Plurality) -> Entry? {
  require @text.is_boundary(start)

  claim if result is some(found) { start == found.start() and found.is_in(@text) }

  if begun.side() is not some(:before_remark) { return none }
  range = try @range_end_at(start, plurality)
  Entry { first: begun.first, range: RangeEnd { ..range, side: :after_remark(start) } }
}

fn ListReader.range_end_after_remark(self, start: Size, plurality: Plurality) -> RangeEnd? {
  require @text.is_boundary(start)

  if @pattern.is_closed() { return none }
  range = try @range_end_at(try remark_end(@text, start), plurality)
  RangeEnd { ..range, side: :before_remark }
}

fn ListReader.range_end_at(self, start: Size, plurality: Plurality) -> RangeEnd? {
  require @text.is_boundary(start)

  claim if result is some(found) {
    start < found.last.span.end and @text.is_boundary(found.last.span.end) and found.side is none
  }

  for dash in @grammar.dashes {
    end = dash.end_in(@text, start) else continue

    // "Table 1 - 2020 results" is one table.
    if plurality is :singular and not @pattern.is_closed() and dash.is_pause() { continue }
    last = @number_at(end, :joiner, plurality) else continue
    return RangeEnd { dash: @text[start..end], plain_dash: dash.plain_text(), last }
  }

  @outer_range_end_at(start)
}

fn ListReader.outer_range_end_at(self, start: Size) -> RangeEnd? {
  require @text.is_boundary(start)

  claim if result is some(found) {
    start < found.last.span.end and @text.is_boundary(found.last.span.end) and found.side is none
  }

  dash_start = try @pattern.after.end_in(@text, start)
  for dash in @grammar.outer_dashes {
    dash_end = dash.end_in(@text, dash_start) else continue
    last = @second_end_at(dash_end) else continue
    return RangeEnd {
      closing: @text[start..dash_start],
      dash: @text[dash_start..dash_end],
      plain_dash: dash.plain_text(),
      opening: @text[dash_end..last.span.start],
      last,
    }
  }

  none
}

// Reads the second end of a range of whole references. Unless something closes the first end, its
// words can be those of any of the series' patterns that nothing closes.
fn ListReader.second_end_at(self, start: Size) -> CitedNumber? {
  require @text.is_boundary(start)

  claim if result is some(found) {
    start <= found.span.start < found.span.end and found.span.is_in(@text)
  }

  var longest: CitedNumber? = none
  for pattern in @grammar.patterns[@series].references {
    if (@pattern.is_closed() or pattern.is_closed()) and pattern != @pattern { continue }
    words_end = pattern.before.end_in(@text, start) else continue
    last = @number_at(words_end, :words, pattern.plurality) else continue
    if longest is some(other) and rank(other) >= rank(last) { continue }
    longest = last
  }

  longest
}

// The longer reading wins, and then the plural.
fn rank(cited: CitedNumber) -> (Size, Bool) { (cited.span.end, cited.plurality is :plural) }

fn ListReader.number_at(self, start: Size, before: Before, plurality: Plurality) -> CitedNumber? {
  require @text.is_boundary(start)

  claim if result is some(found) {
    start == found.span.start < found.span.end and @text.is_boundary(found.span.end)
  }

  cited = try @bare_number_at(start, plurality)
  if @begins_amount(cited, before) { return none }
  end = @suffixes_end(cited.span.end)
  CitedNumber { ..cited, span: Span { start, end }, suffix: @text[cited.span.end..end] }
}

// In "figures 3a–c and 4", the "–c" has to be passed to reach the 4. If no number follows, it's
// left to be read as prose, since it may begin another reference.
fn ListReader.suffixes_end(self, start: Size) -> Size {
  require @text.is_boundary(start)

  claim start <= result and @text.is_boundary(result)

  first_end = suffix.end_at(@text, start) else return start
  joiners = @grammar.joiners
  var end = first_end
  loop {
    decreases @text.size - end

    if @has_number_after(remark_end(@text, end) else end, joiners) { return end }
    end = @lone_suffix_after(end, joiners) else return first_end
  }
}

fn ListReader.has_number_after(self, start: Size, joiners: [Phrase]) -> Bool {
  require @text.is_boundary(start)

  joiners.any(
    joiner => joiner.end_in(@text, start) is some(next)
      and @bare_number_at(next, @pattern.plurality) is not none
  )
}

// Returns where the suffix ends.
fn ListReader.lone_suffix_after(self, start: Size, joiners: [Phrase]) -> Size? {
  require @text.is_boundary(start)

  claim if result is some(end) { start < end and @text.is_boundary(end) }

  for joiner in joiners {
    next = joiner.end_in(@text, start) else continue
    if suffix.lone_end_at(@text, next) is some(end) { return end }
  }

  none
}

fn ListReader.begins_amount(self, cited: CitedNumber, before: Before) -> Bool {
  require cited.span.is_in(@text)

  not @pattern.is_closed() and amounts.begins_with(cited, before, @text)
}

// Reads an amount such as 99,100 after the pattern's words, as the numbers that it would have if it
// were a list. A percentage couldn't be one.
fn ListReader.amount_at(self, start: Size) -> Amount? {
  require @text.is_boundary(start)

  claim if result is some(found) { start < found.end() <= @text.size }

  var parts = List<CitedNumber>(), at = start
  while @bare_number_at(at, @pattern.plurality) is some(part) {
    invariant start <= at and @text.is_boundary(at)
    decreases @text.size - at

    if parts.is_empty() and not @begins_amount(part, :words) { return none }
    next = @text.get(part.span.end)
    if next == '%' { return none }
    at = part.span.end + 1
    parts.push(part)
    if next != ',' { break }
  }

  if parts.is_empty() { none } else { Amount { series: @series, parts } }
}

// Reads a number with no suffix, even if it's a part of an amount.
fn ListReader.bare_number_at(self, start: Size, plurality: Plurality) -> CitedNumber? {
  require @text.is_boundary(start)

  claim if result is some(cited) {
    start == cited.span.start < cited.span.end and @text.is_boundary(cited.span.end)
  }

  number_start = skip_mark(@text, start, @grammar.style.mark)
  numerals = @grammar.style.series[@series].numerals
  found = try numeral.read_at(@text, number_start, numerals)
  if files.has_extension_at(@text, found.span.end) { return none }
  CitedNumber {
    span: Span { start, end: found.span.end },
    is_marked: number_start > start,
    written: @text[number_start..found.span.end],
    number: found.number,
    plurality,
  }
}
