// Finds the references in a document, and takes their lists apart.
import ./code
import ./edits { Span }
import ./grammar { Grammar }
import ./layout { Layout, Lettered }
import ./numbering { Number }
import ./numeral
import ./pattern { ReferencePattern }
import ./phrase { Phrase, is_inside_word, skip_space }
import ./suffix

// A number in a reference. In ??3(b), `written` is "3", `suffix` is "(b)" and the span covers it
// all.
pub data Mention { span: Span, is_marked: Bool, written: Text, number: Number?, suffix: Text = "" }

// The second half of a range. `dash` is as it was written, and `plain_dash` has no line break.
// If each end is a whole reference, as in [3]–[5], `closing` is the "]" and `opening` is the "[".
pub data RangeEnd {
  closing: Text = "",
  dash: Text,
  plain_dash: Text,
  opening: Text = "",
  last: Mention,
}

// Returns what goes between two numbers that are written like this range's ends.
pub fn RangeEnd.around(self, joiner: Str) -> Text { @closing + joiner + @opening }

// One member of a list. `joiner` is the text between it and the member before it.
pub data Entry { joiner: Text, first: Mention, range: RangeEnd? }

pub fn Entry.span(self) -> Span {
  Span { start: @first.span.start, end: @range?.last.span.end else @first.span.end }
}

pub data Reference { series: Size, entries: List<Entry>, is_closed: Bool, end: Size }
  where entries.size >= 1

// The numbers and what joins them, without the words around them.
pub fn Reference.list_span(self) -> Span {
  Span { start: @entries[0].span().start, end: list_end(@entries) }
}

fn list_end(entries: [Entry]) -> Size { entries[entries.size - 1].span().end }

// Returns the references in the document's order.
pub fn find(document: Str, parts: Layout, grammar: Grammar) -> List<Reference> {
  var found = parts.passages.flat_map(passage => find_in_passage(document, passage, grammar))
  for lettered in parts.lettered { found.push(of_lettered(document, lettered, grammar)) }
  found.sort_by_int(reference => reference.end)
  found
}

fn of_lettered(document: Str, lettered: Lettered, grammar: Grammar) -> Reference {
  pattern = ReferencePattern { text: "", before: Phrase(""), is_plural: false, after: Phrase("") }
  reader = Reader { text: document[..lettered.span.end], grammar, series: lettered.series, pattern }
  reader.reference_at(lettered.span.start) else panic("the layout read a number here")
}

fn find_in_passage(document: Str, passage: Span, grammar: Grammar) -> List<Reference> {
  text = document[..passage.end]
  var found = List<Reference>(), at = passage.start
  while at < text.size {
    if grammar.style.skips_code and code.span_end(text, at) is some(end) {
      at = end
    } else if longest_at(text, at, grammar) is some(reference) {
      at = reference.end
      found.push(reference)
    } else {
      at += 1
    }
  }

  found
}

fn longest_at(text: Str, start: Size, grammar: Grammar) -> Reference? {
  if not text.is_boundary(start) or is_inside_word(text, start) { return none }
  var longest: Reference? = none
  for series, patterns in grammar.patterns {
    for pattern in patterns.references {
      list_start = pattern.before.end_in(text, start) else continue
      reference = Reader { text, grammar, series, pattern }.reference_at(list_start) else continue
      if reference.end > (longest?.end else start) { longest = reference }
    }
  }

  longest
}

// Reads the references that one pattern describes. The text stops where the passage does.
type Reader { text: Str, grammar: read Grammar, series: Size, pattern: read ReferencePattern }

fn Reader.reference_at(self, start: Size) -> Reference? {
  entries = @list_from(try @entry_at(start, ""))
  end = try @pattern.after.end_in(@text, list_end(entries))
  Reference { series: @series, entries, is_closed: @pattern.is_closed(), end }
}

// A list that nothing closes may run into the next clause, as in "in sections 3 and 4, 25 people".
// So unless its own clause ends there, it stops after its last conjunction, and only a plural makes
// a list with commas alone.
fn Reader.list_from(self, take first: Entry) -> List<Entry> {
  var entries: List<Entry> = [first], up_to_conjunction = 1
  loop {
    if @entry_after(list_end(entries), @grammar.conjunctions) is some(entry) {
      entries.push(entry)
      up_to_conjunction = entries.size
    } else {
      entry = @entry_after(list_end(entries), @grammar.commas) else break
      entries.push(entry)
    }
  }

  is_whole_list = @pattern.is_closed()
    or ends_clause(@text, list_end(entries))
    or (@pattern.is_plural and up_to_conjunction == 1)
  if not is_whole_list { entries.truncate(up_to_conjunction) }
  entries
}

fn ends_clause(text: Str, at: Size) -> Bool {
  text.get(at) is some('.' | ';' | '?' | '!' | ')' | ']') or skip_space(text, at) == text.size
}

fn Reader.entry_after(self, start: Size, joiners: [Phrase]) -> Entry? {
  for joiner in joiners {
    end = joiner.end_in(@text, start) else continue
    if @entry_at(end, @text[start..end]) is some(entry) { return entry }
  }

  none
}

fn Reader.entry_at(self, start: Size, joiner: Str) -> Entry? {
  first = try @mention_at(start)
  Entry {
    range: @range_end_at(first.span.end) else @outer_range_end_at(first.span.end),
    first,
    joiner,
  }
}

fn Reader.range_end_at(self, start: Size) -> RangeEnd? {
  for dash in @grammar.dashes {
    end = dash.end_in(@text, start) else continue
    last = @mention_at(end) else continue
    return RangeEnd { dash: @text[start..end], plain_dash: dash.plain_text(), last }
  }

  none
}

fn Reader.outer_range_end_at(self, start: Size) -> RangeEnd? {
  dash_start = try @pattern.after.end_in(@text, start)
  for dash in @grammar.outer_dashes {
    dash_end = dash.end_in(@text, dash_start) else continue
    end = @pattern.before.end_in(@text, dash_end) else continue
    last = @mention_at(end) else continue
    return RangeEnd {
      closing: @text[start..dash_start],
      dash: @text[dash_start..dash_end],
      plain_dash: dash.plain_text(),
      opening: @text[dash_end..end],
      last,
    }
  }

  none
}

fn Reader.mention_at(self, start: Size) -> Mention? {
  mention = try @bare_mention_at(start)
  end = @suffixes_end(mention.span.end)
  Mention { ..mention, span: Span { start, end }, suffix: @text[mention.span.end..end] }
}

// In "figures 3a–c and 4", the "–c" has to be passed to reach the 4. If no number follows, it's
// left to be read as prose, since it may begin another reference.
fn Reader.suffixes_end(self, start: Size) -> Size {
  first_end = suffix.end_at(@text, start) else return start
  joiners = @grammar.conjunctions + @grammar.commas + @grammar.dashes
  var end = first_end
  loop {
    starts = joiners.filter_map(joiner => joiner.end_in(@text, end))
    if starts.any(next => @bare_mention_at(next) is not none) { return end }
    end = starts.filter_map(next => suffix.lone_end_at(@text, next)).first() else return first_end
  }
}

fn Reader.bare_mention_at(self, start: Size) -> Mention? {
  mark = @grammar.style.mark
  is_marked = @text[start..].starts_with(mark)
  numerals = @grammar.style.series[@series].numerals
  found = try numeral.read_at(@text, if is_marked { start + mark.size } else { start }, numerals)
  Mention {
    span: Span { start, end: found.span.end },
    is_marked,
    written: found.span.text_in(@text),
    number: found.number,
  }
}
