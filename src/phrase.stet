// Matches the fixed words around and between numbers, whatever their case and line breaks.
import unicode

// The characters are case-folded, and each run of white space is one ' '.
pub type Phrase { chars: List<Char>, may_wrap_after: Bool = false }

pub fn Phrase.new(text: Str) -> Phrase {
  var chars = List<Char>()
  for char in text.chars {
    if not char.is_space() {
      chars.push(unicode.fold_char(char))
    } else if chars.last() != ' ' {
      chars.push(' ')
    }
  }

  Phrase { chars }
}

// A line can break after a dash or a comma, though it has no space.
pub fn Phrase.joiner(text: Str) -> Phrase { Phrase { ..Phrase(text), may_wrap_after: true } }

pub fn Phrase.is_blank(self) -> Bool { @chars.all(char => char == ' ') }

pub fn Phrase.plain_text(self) -> Text { @chars.map(char => "{char}").join("") }

// Whether it's an em dash, or a dash with a space on each side, as prose has between its clauses.
pub fn Phrase.is_pause(self) -> Bool {
  @chars.all(char => char == ' ' or is_dash(char))
    and (@chars.has('—') or (@chars.first() == ' ' and @chars.last() == ' '))
}

// Unicode doesn't count the minus sign as one.
fn is_dash(char: Char) -> Bool {
  unicode.category(char) is :dash_punctuation or char == '\u{2212}'
}

// Whether the line ends with the phrase's last word. The rest of it could be on earlier lines.
pub fn Phrase.may_end(self, line: Str) -> Bool {
  last = @chars.find_last_where(char => char != ' ') else return false
  var rest = line.trim_end()
  for back in 0..=last {
    wanted = @chars[last - back]
    if wanted == ' ' { break }
    char = rest.next_back() else return false
    if unicode.fold_char(char) != wanted { return false }
  }

  true
}

// Returns where the phrase ends, if the text has it at `start`. A space also matches the text's
// end, so that a heading needs no title. It's inline because the search tries every pattern at
// nearly every word.
pub inline fn Phrase.end_in(self, text: Str, start: Size) -> Size? {
  require text.is_boundary(start)

  claim if result is some(end) { start <= end and text.is_boundary(end) }

  var at = start
  for wanted in @chars {
    if wanted == ' ' {
      end = skip_space(text, at)
      if end == at and at < text.size { return none }
      at = end
    } else {
      (char, end) = try char_at(text, at)
      if unicode.fold_char(char) != wanted { return none }
      at = end
    }
  }

  if @may_wrap_after { skip_line_break(text, at) } else { at }
}

fn skip_line_break(text: Str, start: Size) -> Size {
  require text.is_boundary(start)

  claim start <= result and text.is_boundary(result)

  end = skip_space(text, start)
  if text.bytes[start..end].has('\n') { end } else { start }
}

// Skips white space, and the ">" that carries a quotation on to another line.
pub fn skip_space(text: Str, start: Size) -> Size {
  require text.is_boundary(start)

  claim start <= result and text.is_boundary(result)

  var at = start, is_new_line = false
  while char_at(text, at) is some((char, end)) {
    if not char.is_space() and not (is_new_line and char == '>') { break }
    if char == '\n' { is_new_line = true }
    at = end
  }

  at
}

// Whether white space comes straight before a place, apart from any ">" of a quotation.
pub fn follows_space(text: Str, at: Size) -> Bool {
  require text.is_boundary(at)

  var before = text[..at].trim_end_chars(">")
  before.next_back() is some(char) and char.is_space()
}

pub fn skip_dashes(text: Str, start: Size) -> Size {
  require text.is_boundary(start)

  claim start <= result and text.is_boundary(result)

  var at = start
  while char_at(text, at) is some((char, end)) and is_dash(char) { at = end }
  at
}

// Returns where the number begins, which is `start` unless it's marked.
pub fn skip_mark(text: Str, start: Size, mark: Str) -> Size {
  require text.is_boundary(start)

  claim start <= result and text.is_boundary(result)

  rest = text[start..].strip_prefix(mark) else return start
  text.size - rest.size
}

// Returns a character, and where it ends.
inline fn char_at(text: Str, start: Size) -> (Char, Size)? {
  require text.is_boundary(start)

  claim if result is some((_, end)) { start < end and text.is_boundary(end) }

  var rest = text[start..]
  char = try rest.next_char()
  (char, text.size - rest.size)
}

// Only letters that have a case count, since Chinese and Japanese put no spaces between words.
// A combining accent is a part of the letter before it.
pub fn is_inside_word(text: Str, at: Size) -> Bool {
  require text.is_boundary(at)

  (next, _) = char_at(text, at) else return false
  if is_accent(next) { return true }
  if not has_case(next) { return false }
  var before = text[..at]
  while before.next_back() is some(char) {
    if not is_accent(char) { return has_case(char) }
  }

  false
}

pub fn has_accent_at(text: Str, at: Size) -> Bool {
  require text.is_boundary(at)

  char_at(text, at) is some((char, _)) and is_accent(char)
}

// None comes before U+0300, so most text needs no lookup.
fn is_accent(char: Char) -> Bool {
  char >= '\u{300}' and unicode.category(char) is :nonspacing_mark | :spacing_mark | :enclosing_mark
}

fn has_case(char: Char) -> Bool { unicode.is_lower(char) or unicode.is_upper(char) }
