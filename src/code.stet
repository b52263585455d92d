// Finds Markdown's fenced code and code spans, in which items[1] isn't a reference.
import ./edits { Span, are_in_order }

const backticks = ascii_set("`")
const tildes = ascii_set("~")

// What can come before a fence in a quotation, and before one that opens an item of a list.
const quoting = ascii_set(" \t>")
const bullets = ascii_set(" \t>-*+.)0123456789")

// Going on would leave the rest of the document with its old numbers.
pub data UnclosedFence { line: Int }

UnclosedFence is Shown {
  fn text(self) -> Text { "the code fence on line {@line} is never closed" }
}

// Empties each line that's part of a fenced block.
pub fn hide_fenced_lines(text: Str, edit lines: List<Span>) {
  proved require are_in_order(lines, text)

  claim are_in_order(lines, text)

  var open_fence: Str? = none, opened_on = 0
  for at in 0..lines.size {
    line = lines[at].text_in(text)
    if open_fence is some(fence) {
      if closes(line, fence) { open_fence = none }
    } else {
      fence = opening_fence(line) else continue
      open_fence = fence
      opened_on = at + 1
    }

    lines[at].end = lines[at].start
  }

  if open_fence is not none { fail UnclosedFence { line: opened_on } }
}

fn opening_fence(line: Str) -> Str? {
  content = line.trim_start_chars(bullets)
  fence = leading_run(content)
  is_code_span = fence.has('`') and content[fence.size..].has('`')
  if fence.size >= 3 and not is_code_span { fence } else { none }
}

fn closes(line: Str, fence: Str) -> Bool {
  content = line.trim_start_chars(quoting).trim_end()
  content.starts_with(fence) and leading_run(content) == content
}

fn leading_run(text: Str) -> Str {
  claim text.is_boundary(result.size)

  text[..max(text.bytes.skip(0, backticks), text.bytes.skip(0, tildes))]
}

// Returns where to go on reading, if code begins at `start`. Backticks that are escaped, or that
// the same number of them don't close, hide nothing.
pub fn span_end(text: Str, start: Size) -> Size? {
  require start < text.size

  claim if result is some(end) { start < end <= text.size }

  if text[start] == '\\' and text.get(start + 1) == '`' { return start + 2 }
  if text[start] != '`' { return none }
  content_start = text.bytes.skip(start + 1, backticks)
  var at = content_start
  while text.bytes[at..].find('`') is some(offset) {
    decreases text.size - at

    run_start = at + offset
    at = text.bytes.skip(run_start + 1, backticks)
    if at - run_start == content_start - start { return at }
  }

  content_start
}
