// Finds Markdown's fenced code and code spans, in which items[1] isn't a reference.
import ./edits { Span, are_in_order }
import ./margin { Columns, Margin }

const backticks = ascii_set("`")
const tildes = ascii_set("~")

// Markdown takes a line that's indented this far as code, whatever is on it.
const code_indentation = 4

// What can come before a fence that opens an item of a list.
const bullets = ascii_set(" \t>-*+.)0123456789")

// Going on would leave the rest of the document with its old numbers.
pub data UnclosedFence { line: Int }

UnclosedFence is Shown {
  fn text(self) -> Text { "the code fence on line {@line} is never closed" }
}

// The backticks or tildes that opened a block, and their place.
data Fence { run: Str, column: Columns, quotes: Size }

// Empties each line that's part of a fenced block.
pub fn hide_fenced_lines(text: Str, edit lines: List<Span>) {
  proved require are_in_order(lines, text)

  claim are_in_order(lines, text)

  for at in fenced_lines(text, lines) { lines[at].end = lines[at].start }
}

// Returns the position of each line that's part of a fenced block.
pub fn fenced_lines(text: Str, lines: [Span]) -> List<Size> {
  proved require are_in_order(lines, text)

  claim if succeeds {
    every at in result { at < lines.size }
  }

  var fenced = List<Size>(), open_fence: Fence? = none, opened_on = 0
  for at, span in lines {
    line = span.text_in(text)
    if open_fence is some(fence) {
      margin = Margin(line)

      // A fence that's left open in a quotation mustn't be closed by a later block's.
      if margin.quotes < fence.quotes { break }
      if closes(margin, fence) { open_fence = none }
    } else {
      fence = opening_fence(line) else continue
      open_fence = fence
      opened_on = at + 1
    }

    fenced.push(at)
  }

  if open_fence is not none { fail UnclosedFence { line: opened_on } }
  fenced
}

fn opening_fence(line: Str) -> Fence? {
  margin = Margin(line, bullets)
  run = leading_run(margin.rest)
  is_code_span = run.has('`') and margin.rest[run.size..].has('`')
  if run.size < 3 or is_code_span { return none }
  Fence { run, column: margin.width, quotes: margin.quotes }
}

// A fence that's quoted or indented inside the block is a part of its code.
fn closes(margin: Margin, fence: Fence) -> Bool {
  content = margin.rest.trim_end()
  margin.quotes == fence.quotes
    and margin.width - code_indentation < fence.column
    and content.starts_with(fence.run)
    and leading_run(content) == content
}

// Such a line could be a paragraph of a list or a note too, but not a heading.
pub fn may_be_indented_code(line: Str) -> Bool { Margin(line).width >= code_indentation }

fn leading_run(text: Str) -> Str {
  claim text.is_boundary(result.size)

  text[..max(text.bytes.skip(0, backticks), text.bytes.skip(0, tildes))]
}

// Returns where to go on reading, if code begins at `start`. Backticks that are escaped, or that
// the same number of them don't close, hide nothing. `unclosed` has the lengths that are known not
// to come again, so that the text is only searched for each once.
pub fn span_end(text: Str, start: Size, edit unclosed: Set<Int>) -> Size? {
  require start < text.size

  claim if result is some(end) { start < end <= text.size }

  if text[start] == '\\' and text.get(start + 1) is some('`' | '\\') { return start + 2 }
  if text[start] != '`' { return none }
  content_start = text.bytes.skip(start + 1, backticks)
  length = content_start - start
  if unclosed.has(length) { return content_start }
  var at = content_start
  while text.bytes[at..].find('`') is some(offset) {
    decreases text.size - at

    run_start = at + offset
    at = text.bytes.skip(run_start + 1, backticks)
    if at - run_start == length { return at }
  }

  unclosed.add(length)
  content_start
}
