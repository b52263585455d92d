// Renumbers the Markdown on standard input. The document goes to standard output, and the numbers
// that changed and any problems go to standard error. It exits with 1 if there's a problem.
import io
import renumber

fn main() -> u8 {
  text = io.read_stdin().into_text() else {
    io.print_error("the document isn't UTF-8")
    return 1
  }

  result = renumber.apply(text, renumber.markdown)
  io.write_stdout(result.text)
  for row in result.table {
    if row.old_number != row.new_number {
      io.print_error("{row.series} {row.old_number} is now {row.new_number}")
    }
  }

  for problem in result.problems { io.print_error("{problem}") }
  if result.problems.is_empty() { 0 } else { 1 }
}
