// Finds Markdown's fenced code and code spans, in which items[1] isn't a reference.
import ./comments
import ./edits { Span, are_in_order }
import ./margin { Columns, Margin }
import ./nesting { Indent, LineStart, Nesting, code_indentation }

const backticks = ascii_set("`")
const tildes = ascii_set("~")

// Going on would leave the rest of the document with its old numbers.
pub data UnclosedFence { line: Int }

UnclosedFence is Shown {
  fn text(self) -> Text { "the code fence on line {@line} is never closed" }
}

// The backticks or tildes that opened a block, and their place.
data Fence { run: Str, column: Columns, quotes: Size }

// What a fence stands in. An item may be a note, and a comment has the place where it ends.
type Container = document | item(Indent) | indented_code(Indent) | comment(Size)

// Whether a fence that isn't closed in it is only being shown, rather than left open.
fn Container.is_enclosure(self) -> Bool { self is :indented_code(_) | :comment(_) }

fn Container.holds(self, text: Str, line: Span) -> Bool {
  require line.is_in(text)

  match self {
    :document => true
    :item(indent) | :indented_code(indent) => indent.holds(line.text_in(text))
    :comment(end) => line.end <= end
  }
}

// Each list is in the document's order.
pub data Code {
  // From where each fenced block opens to the end of its last line.
  fenced: List<Span> = [],

  // The comments and the stretches of indented code. A code span that opens in one has to close in
  // it.
  enclosures: List<Span> = [],
}

// Returns the fenced block that a line is a part of.
pub fn Code.block_of(self, line: Span) -> Span? {
  claim if result is some(block) { @fenced.has(block) and block.start <= line.end }

  block = try @fenced.get(@fenced.partition_point(each => each.end < line.end))
  if block.start <= line.end { block } else { none }
}

// Empties each line that's part of a fenced block, apart from any note's label.
pub fn Code.hide_fenced_lines(self, text: Str, edit lines: List<Span>) {
  proved require are_in_order(lines, text)
  proved require every block in @fenced { text.is_boundary(block.start) }

  claim are_in_order(lines, text)

  for edit line in lines {
    if @block_of(line) is some(block) { line.end = max(line.start, block.start) }
  }
}

pub fn find(text: Str, lines: [Span]) -> Code {
  proved require are_in_order(lines, text)

  claim if succeeds {
    every block in result.fenced { text.is_boundary(block.start) }
  }

  var finder = Finder { text }
  for at, line in lines {
    if finder.code.fenced.last() is some(block) and line.end <= block.end { continue }
    finder.add(line, lines[at + 1..], at + 1)
  }

  finder.code
}

type Finder {
  text: Str,
  code: Code = Code {},
  nesting: Nesting = Nesting(),
  is_in_paragraph: Bool = false,

  // Where the latest comment ends.
  comment_end: Size = 0,

  // How far each run is known to stay open, so that an enclosure is only searched for it once.
  unclosed: Map<Text, Size> = Map(),
}

// Takes the next line that's outside any fenced block. `later` has the lines after it.
fn Finder.add(edit self, span: Span, later: [Span], line_number: Int) {
  proved require span.is_in(@text) and every each in later { each.is_in(@text) }

  line = span.text_in(@text)
  is_in_comment = span.start < @comment_end
  start = if is_in_comment { LineStart {} } else { @nesting.add(line) }
  if opening_fence(line, start, later.first()?.text_in(@text) else "") is some(fence) {
    container = if is_in_comment { Container.comment(@comment_end) } else { @container_of(start) }
    if @block_end(span, later, fence, container) is some(end) {
      @code.fenced.push(Span { start: span.start + start.label_size, end })
      @is_in_paragraph = false
      return
    }

    if not container.is_enclosure() { fail UnclosedFence { line: line_number } }
  }

  if start.indented_code is not none and not @is_in_paragraph {
    @code.add_indented(span)
    return
  }

  content = Margin(line).rest
  @is_in_paragraph = not content.is_blank() and not content.starts_with("#")
  if line.contains(comments.opening) {
    @add_comments(span, span.end - Margin.with_markers(line[start.label_size..]).rest.size)
  }
}

// For the line that the nesting has just taken.
fn Finder.container_of(self, start: LineStart) -> Container {
  if start.indented_code is some(indent) { return :indented_code(indent) }
  if @nesting.innermost() is some(indent) { :item(indent) } else { :document }
}

// `text_start` is where the line goes on after its margin.
fn Finder.add_comments(edit self, line: Span, text_start: Int) {
  require line.is_in(@text)

  var at = max(line.start, @comment_end), unclosed = Set<Int>()
  while at < line.end {
    decreases line.end - at

    if span_end(@text[..line.end], at, [], edit unclosed) is some(end) {
      at = end
    } else if comments.end_at(@text, at, at == text_start) is some(end) {
      @code.enclosures.push(Span { start: at, end })
      @comment_end = end
      at = end
    } else {
      at += 1
    }
  }
}

fn Code.add_indented(edit self, line: Span) {
  if @enclosures.last() is some(above) and above.end == line.start - 1 {
    @enclosures[@enclosures.size - 1].end = line.end
  } else {
    @enclosures.push(line)
  }
}

// Returns where a block ends. `first` is its fence's line, and `later` has the lines after that.
fn Finder.block_end(
  edit self,
  first: Span,
  later: [Span],
  fence: Fence,
  container: Container,
) -> Size? {
  proved require every span in later { span.is_in(@text) }

  is_enclosed = container.is_enclosure()
  if is_enclosed and @unclosed.get(fence.run) is some(end) and first.end <= end { return none }
  var searched = first.end, follows_blank = false, has_left = false
  for at, span in later {
    line = span.text_in(@text)
    margin = Margin(line)
    is_inside = container.holds(@text, span)
    if closes(margin, fence) {
      may_be_outside = match container {
        // Code is often pasted into an item without its indentation.
        :document | :item(_) => not has_left

        // One that's straight under the code, with nothing under it, isn't opening another block.
        :indented_code(_) =>
          not follows_blank and (later.get(at + 1)?.text_in(@text) else "").is_blank()
        :comment(_) => false
      }

      if is_inside or may_be_outside { return span.end }
    }

    // A fence that's left open in a quotation, an item or a note mustn't be closed by a later
    // block's.
    if follows_blank and not is_inside { has_left = true }
    is_over = if is_enclosed {
      not is_inside
    } else {
      margin.quotes < fence.quotes or (has_left and line.contains(fence.run))
    }

    if is_over { break }
    searched = span.end
    follows_blank = margin.rest.is_blank()
  }

  @unclosed[fence.run] = searched
  none
}

fn opening_fence(line: Str, start: LineStart, next_line: Str) -> Fence? {
  require line.is_boundary(start.label_size)
  require start.note.column <= 4 * start.label_size and start.note.quotes <= start.label_size

  margin = Margin.with_markers(line[start.label_size..])
  run = leading_run(margin.rest)
  is_code_span = run.has('`') and margin.rest[run.size..].has('`')
  if run.size < 3 or is_code_span { return none }
  column = start.note.column + margin.width

  // After a note's label, the code and its closing fence may be lined up with the opening one.
  may_line_up = start.label_size > 0 and not next_line.contains(run)
  Fence {
    run,
    column: if may_line_up { max(column, Margin(next_line).width) } else { column },
    quotes: start.note.quotes + margin.quotes,
  }
}

// A fence that's quoted or indented inside the block is a part of its code.
fn closes(margin: Margin, fence: Fence) -> Bool {
  content = margin.rest.trim_end()
  margin.quotes == fence.quotes
    and margin.width - code_indentation < fence.column
    and content.starts_with(fence.run)
    and leading_run(content) == content
}

fn leading_run(text: Str) -> Str {
  claim text.is_boundary(result.size)

  text[..max(text.bytes.skip(0, backticks), text.bytes.skip(0, tildes))]
}

// Returns where to go on reading, if code begins at `start`. Backticks that are escaped, or that
// the same number of them don't close, hide nothing. `unclosed` has the lengths that are known not
// to come again, so that the text is only searched for each once.
pub fn span_end(text: Str, start: Size, enclosures: [Span], edit unclosed: Set<Int>) -> Size? {
  require start < text.size

  claim if result is some(end) { start < end <= text.size }

  if text[start] == '\\' and text.get(start + 1) is some('`' | '\\') { return start + 2 }
  if text[start] != '`' { return none }
  content_start = text.bytes.skip(start + 1, backticks)
  length = content_start - start
  if unclosed.has(length) { return content_start }
  var at = content_start
  while text.bytes[at..].find('`') is some(offset) {
    decreases text.size - at

    run_start = at + offset
    at = text.bytes.skip(run_start + 1, backticks)
    if at - run_start != length { continue }
    return if leaves_enclosure(start, at, enclosures) { content_start } else { at }
  }

  unclosed.add(length)
  content_start
}

fn leaves_enclosure(start: Size, end: Size, enclosures: [Span]) -> Bool {
  enclosures.get(enclosures.partition_point(each => each.end <= start)) is some(enclosure)
    and enclosure.start <= start
    and enclosure.end < end
}
