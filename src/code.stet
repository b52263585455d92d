// Finds Markdown's fenced code and code spans, in which items[1] isn't a reference.
import ./edits { Span, are_in_order }
import ./margin { Columns, Margin, bullets }
import ./nesting { Indent, Nesting, code_indentation }

const backticks = ascii_set("`")
const tildes = ascii_set("~")

// Going on would leave the rest of the document with its old numbers.
pub data UnclosedFence { line: Int }

UnclosedFence is Shown {
  fn text(self) -> Text { "the code fence on line {@line} is never closed" }
}

// The backticks or tildes that opened a block, and their place.
data Fence { run: Str, column: Columns, quotes: Size }

pub data Code {
  // The position of each line that's part of a fenced block.
  fenced: List<Size> = [],

  // The stretches of indented code, in order. A code span that opens in one has to close in it.
  enclosures: List<Span> = [],
}

// Empties each line that's part of a fenced block.
pub fn Code.hide_fenced_lines(self, text: Str, edit lines: List<Span>) {
  proved require are_in_order(lines, text) and every at in @fenced { at < lines.size }

  claim are_in_order(lines, text)

  for at in @fenced { lines[at].end = lines[at].start }
}

pub fn find(text: Str, lines: [Span]) -> Code {
  proved require are_in_order(lines, text)

  claim if succeeds {
    every at in result.fenced { at < lines.size }
  }

  var code = Code {}, nested = Nesting(), is_in_paragraph = false, unclosed = Map<Text, Size>()
  for at, span in lines {
    if code.fenced.last() is some(last) and at <= last { continue }
    line = span.text_in(text)
    indented = nested.add(line)
    last: Size? = match (opening_fence(line), indented) {
      (none, _) => none
      (some(fence), some(indent)) => enclosed_block_end(
        text,
        lines,
        at,
        fence,
        edit unclosed,
        next => indent.holds(next.text_in(text)),
      )
      (some(fence), none) => block_end(text, lines, at, fence)
        else fail UnclosedFence { line: at + 1 }
    }

    if last is some(end) {
      for each in at..=end { code.fenced.push(each) }
      is_in_paragraph = false
    } else if indented is not none and not is_in_paragraph {
      code.add_indented(span)
    } else {
      content = Margin(line).rest
      is_in_paragraph = not content.is_blank() and not content.starts_with("#")
    }
  }

  code
}

fn Code.add_indented(edit self, line: Span) {
  if @enclosures.last() is some(above) and above.end == line.start - 1 {
    @enclosures[@enclosures.size - 1].end = line.end
  } else {
    @enclosures.push(line)
  }
}

// Returns the line that closes the block that opens on line `first`.
fn block_end(text: Str, lines: [Span], first: Size, fence: Fence) -> Size? {
  proved require are_in_order(lines, text)

  claim if result is some(last) { last < lines.size }

  for at in first + 1..lines.size {
    margin = Margin(lines[at].text_in(text))

    // A fence that's left open in a quotation mustn't be closed by a later block's.
    if margin.quotes < fence.quotes { break }
    if closes(margin, fence) { return at }
  }

  none
}

// The same for a fence in indented code, which is only being shown unless it's closed there too.
// `unclosed` has the line up to which each run stays open, so that the text is only searched once.
fn enclosed_block_end(
  text: Str,
  lines: [Span],
  first: Size,
  fence: Fence,
  edit unclosed: Map<Text, Size>,
  is_enclosed: fn(Span) -> Bool,
) -> Size? {
  proved require are_in_order(lines, text)

  claim if result is some(last) { last < lines.size }

  if unclosed.get(fence.run) is some(end) and first < end { return none }
  var at = first + 1
  while at < lines.size and is_enclosed(lines[at]) {
    if closes(Margin(lines[at].text_in(text)), fence) { return at }
    at += 1
  }

  unclosed[fence.run] = at
  none
}

fn opening_fence(line: Str) -> Fence? {
  margin = Margin(line, bullets)
  run = leading_run(margin.rest)
  is_code_span = run.has('`') and margin.rest[run.size..].has('`')
  if run.size < 3 or is_code_span { return none }
  Fence { run, column: margin.width, quotes: margin.quotes }
}

// A fence that's quoted or indented inside the block is a part of its code.
fn closes(margin: Margin, fence: Fence) -> Bool {
  content = margin.rest.trim_end()
  margin.quotes == fence.quotes
    and margin.width - code_indentation < fence.column
    and content.starts_with(fence.run)
    and leading_run(content) == content
}

// Such a line could be a paragraph of a list or a note too, but not a heading.
pub fn may_be_indented_code(line: Str) -> Bool { Margin(line).width >= code_indentation }

fn leading_run(text: Str) -> Str {
  claim text.is_boundary(result.size)

  text[..max(text.bytes.skip(0, backticks), text.bytes.skip(0, tildes))]
}

// Returns where to go on reading, if code begins at `start`. Backticks that are escaped, or that
// the same number of them don't close, hide nothing. `unclosed` has the lengths that are known not
// to come again, so that the text is only searched for each once.
pub fn span_end(text: Str, start: Size, enclosures: [Span], edit unclosed: Set<Int>) -> Size? {
  require start < text.size

  claim if result is some(end) { start < end <= text.size }

  if text[start] == '\\' and text.get(start + 1) is some('`' | '\\') { return start + 2 }
  if text[start] != '`' { return none }
  content_start = text.bytes.skip(start + 1, backticks)
  length = content_start - start
  if unclosed.has(length) { return content_start }
  var at = content_start
  while text.bytes[at..].find('`') is some(offset) {
    decreases text.size - at

    run_start = at + offset
    at = text.bytes.skip(run_start + 1, backticks)
    if at - run_start != length { continue }
    return if leaves_enclosure(start, at, enclosures) { content_start } else { at }
  }

  unclosed.add(length)
  content_start
}

fn leaves_enclosure(start: Size, end: Size, enclosures: [Span]) -> Bool {
  enclosures.get(enclosures.partition_point(each => each.end <= start)) is some(enclosure)
    and enclosure.start <= start
    and enclosure.end < end
}
