// Finds Markdown's fenced code and code spans, in which items[1] isn't a reference.
import ./edits { Span, are_in_order }
import ./margin { Columns, Margin, bullets }
import ./nesting { Indent, LineStart, Nesting, code_indentation }

const backticks = ascii_set("`")
const tildes = ascii_set("~")

// Going on would leave the rest of the document with its old numbers.
pub data UnclosedFence { line: Int }

UnclosedFence is Shown {
  fn text(self) -> Text { "the code fence on line {@line} is never closed" }
}

// The backticks or tildes that opened a block, and their place.
data Fence { run: Str, column: Columns, quotes: Size }

// Each list is in the document's order.
pub data Code {
  // From where each fenced block opens to the end of its last line.
  fenced: List<Span> = [],

  // The stretches of indented code. A code span that opens in one has to close in it.
  enclosures: List<Span> = [],
}

// Returns the fenced block that a line is a part of.
pub fn Code.block_of(self, line: Span) -> Span? {
  claim if result is some(block) { @fenced.has(block) and block.start <= line.end }

  block = try @fenced.get(@fenced.partition_point(each => each.end < line.end))
  if block.start <= line.end { block } else { none }
}

// Empties each line that's part of a fenced block, apart from any note's label.
pub fn Code.hide_fenced_lines(self, text: Str, edit lines: List<Span>) {
  proved require are_in_order(lines, text)
  proved require every block in @fenced { text.is_boundary(block.start) }

  claim are_in_order(lines, text)

  for edit line in lines {
    if @block_of(line) is some(block) { line.end = max(line.start, block.start) }
  }
}

pub fn find(text: Str, lines: [Span]) -> Code {
  proved require are_in_order(lines, text)

  claim if succeeds {
    every block in result.fenced { text.is_boundary(block.start) }
  }

  var code = Code {}, nested = Nesting(), is_in_paragraph = false, unclosed = Map<Text, Size>()
  for at, span in lines {
    if code.fenced.last() is some(block) and span.end <= block.end { continue }
    line = span.text_in(text)
    start = nested.add(line)
    later = lines[at + 1..]
    if opening_fence(line, start, later.first()?.text_in(text) else "") is some(fence) {
      end: Size? = if start.code is some(indent) {
        enclosed_block_end(
          text,
          span,
          later,
          fence,
          edit unclosed,
          next => indent.holds(next.text_in(text)),
        )
      } else {
        block_end(text, later, fence, nested.innermost()) else fail UnclosedFence { line: at + 1 }
      }

      if end is some(last) {
        code.fenced.push(Span { start: span.start + start.label_size, end: last })
        is_in_paragraph = false
        continue
      }
    }

    if start.code is not none and not is_in_paragraph {
      code.add_indented(span)
    } else {
      content = Margin(line).rest
      is_in_paragraph = not content.is_blank() and not content.starts_with("#")
    }
  }

  code
}

fn Code.add_indented(edit self, line: Span) {
  if @enclosures.last() is some(above) and above.end == line.start - 1 {
    @enclosures[@enclosures.size - 1].end = line.end
  } else {
    @enclosures.push(line)
  }
}

// Returns where a block ends. `later` has the lines after its fence, and `item` is the item or the
// note that it's in.
fn block_end(text: Str, later: [Span], fence: Fence, item: Indent?) -> Size? {
  proved require every span in later { span.is_in(text) }

  var follows_blank = false, has_left_item = false
  for span in later {
    line = span.text_in(text)
    margin = Margin(line)
    is_outside = item is some(indent) and not indent.holds(line)

    // A fence that's left open in a quotation, an item or a note mustn't be closed by a later
    // block's. But code is often pasted into an item without its indentation.
    if margin.quotes < fence.quotes { break }
    if closes(margin, fence) and not (has_left_item and is_outside) { return span.end }
    if follows_blank and is_outside { has_left_item = true }
    if has_left_item and line.contains(fence.run) { break }
    follows_blank = margin.rest.is_blank()
  }

  none
}

// The same for a fence in indented code, which is only being shown unless it's closed there too.
// `unclosed` has how far each run is known to stay open, so that the text is only searched once.
fn enclosed_block_end(
  text: Str,
  first: Span,
  later: [Span],
  fence: Fence,
  edit unclosed: Map<Text, Size>,
  is_enclosed: fn(Span) -> Bool,
) -> Size? {
  proved require every span in later { span.is_in(text) }

  if unclosed.get(fence.run) is some(end) and first.end <= end { return none }
  var searched = first.end
  for span in later {
    if not is_enclosed(span) { break }
    if closes(Margin(span.text_in(text)), fence) { return span.end }
    searched = span.end
  }

  unclosed[fence.run] = searched
  none
}

fn opening_fence(line: Str, start: LineStart, next_line: Str) -> Fence? {
  require line.is_boundary(start.label_size)

  margin = Margin(line[start.label_size..], bullets)
  run = leading_run(margin.rest)
  is_code_span = run.has('`') and margin.rest[run.size..].has('`')
  if run.size < 3 or is_code_span { return none }
  column = start.note.column + margin.width

  // After a note's label, the code and its closing fence may be lined up with the opening one.
  may_line_up = start.label_size > 0 and not next_line.contains(run)
  Fence {
    run,
    column: if may_line_up { max(column, Margin(next_line).width) } else { column },
    quotes: start.note.quotes + margin.quotes,
  }
}

// A fence that's quoted or indented inside the block is a part of its code.
fn closes(margin: Margin, fence: Fence) -> Bool {
  content = margin.rest.trim_end()
  margin.quotes == fence.quotes
    and margin.width - code_indentation < fence.column
    and content.starts_with(fence.run)
    and leading_run(content) == content
}

// Such a line could be a paragraph of a list or a note too, but not a heading.
pub fn may_be_indented_code(line: Str) -> Bool { Margin(line).width >= code_indentation }

fn leading_run(text: Str) -> Str {
  claim text.is_boundary(result.size)

  text[..max(text.bytes.skip(0, backticks), text.bytes.skip(0, tildes))]
}

// Returns where to go on reading, if code begins at `start`. Backticks that are escaped, or that
// the same number of them don't close, hide nothing. `unclosed` has the lengths that are known not
// to come again, so that the text is only searched for each once.
pub fn span_end(text: Str, start: Size, enclosures: [Span], edit unclosed: Set<Int>) -> Size? {
  require start < text.size

  claim if result is some(end) { start < end <= text.size }

  if text[start] == '\\' and text.get(start + 1) is some('`' | '\\') { return start + 2 }
  if text[start] != '`' { return none }
  content_start = text.bytes.skip(start + 1, backticks)
  length = content_start - start
  if unclosed.has(length) { return content_start }
  var at = content_start
  while text.bytes[at..].find('`') is some(offset) {
    decreases text.size - at

    run_start = at + offset
    at = text.bytes.skip(run_start + 1, backticks)
    if at - run_start != length { continue }
    return if leaves_enclosure(start, at, enclosures) { content_start } else { at }
  }

  unclosed.add(length)
  content_start
}

fn leaves_enclosure(start: Size, end: Size, enclosures: [Span]) -> Bool {
  enclosures.get(enclosures.partition_point(each => each.end <= start)) is some(enclosure)
    and enclosure.start <= start
    and enclosure.end < end
}
