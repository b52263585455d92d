// Reads what comes after a list: a remark, a chapter's name, or a number that was left out.
part of lists

// Notes what comes after a list, and what's uncertain about where it ends.
fn ListReader.with_ending(self, take reference: Reference) -> Match {
  require @text.is_boundary(list_end(reference.entries))

  if @pattern.is_closed() { return :reference(reference, none) }
  remark = remark_end(@text, list_end(reference.entries))
  sequel = remark.map(start => Sequel { start, position: @position, earlier: reference })
  last = reference.last_entry()
  end = @lone_suffixes_end(last)
  reference.left_out = @left_out_at(end, last.final_plurality())
  reference.after_chapter_word = @chapter_word_end(end)

  // Whether the list goes on past a remark is judged here by its first words, and not its latest.
  // So the 4 of "§1–§§3, 4 (a), 5 (b)" is a guess, though match_sequel will read the 5.
  reference.ends_in_guess = reference.is_open_ended
    and reference.has_several_entries()
    and not ends_clause(@text, end)
    and not (remark is some(start) and @sequel_at(start, reference, @pattern.plurality) is not none)
  :reference(reference, sequel)
}

// The spaces on both sides are a part of it. Of "de" and "de la", the longer wins.
fn ListReader.chapter_word_end(self, start: Size) -> Size? {
  require @text.is_boundary(start)

  if not @grammar.style.series[@series].restarts() { return none }
  at = skip_space(@text, start)
  @grammar.chapter_words
    .filter_map(word => {
      end = try word.end_in(@text, at)
      if is_inside_word(@text, end) { none } else { skip_space(@text, end) }
    })
    .max()
}

// In "figures 3a–c; 4", the entry stops before the "–c".
fn ListReader.lone_suffixes_end(self, last: Entry) -> Size {
  require @text.is_boundary(last.end())

  claim @text.is_boundary(result)

  var end = last.end()
  if (last.range?.last.suffix else last.first.suffix).is_empty() { return end }
  joiners = @grammar.joiners
  while @left_out_at(end, last.final_plurality()) is none
      and @lone_suffix_after(end, joiners) is some(next) {
    end = next
  }

  end
}

// Returns the number that comes next, if only a separator is before it.
fn ListReader.left_out_at(self, start: Size, plurality: Plurality) -> CitedNumber? {
  require @text.is_boundary(start)

  cited = try @bare_number_at(try @separator_end(start), plurality)
  if @begins_amount(cited, :separator) { none } else { cited }
}

// The spaces on both sides are a part of it.
fn ListReader.separator_end(self, start: Size) -> Size? {
  require @text.is_boundary(start)

  claim if result is some(end) { @text.is_boundary(end) }

  at = skip_space(@text, start)
  for separator in @grammar.separators {
    if separator.end_in(@text, at) is some(end) { return skip_space(@text, end) }
  }

  dashes_end = skip_dashes(@text, at)
  if dashes_end > at { skip_space(@text, dashes_end) } else { none }
}
