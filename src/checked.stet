// A caller's patterns can overlap in any way, so new numbers may change how a line is read. This
// reads each result back, and refuses one that doesn't mean what the original did.
import ./grammar { Grammar }
import ./layout
import ./pass { Outcome }
import ./report { Ambiguous, Renumbered }
import ./search

pub fn renumber(text: Str, grammar: Grammar) -> Renumbered {
  claim if succeeds {
    pass.run(result.text, grammar).links == pass.run(text, grammar).links
  }

  claim if succeeds {
    pass.run(result.text, grammar).renumbered.text == result.text
  }

  // The two claims above hold because of the check below. These two hold without it.
  claim if succeeds and layout.split(text, grammar) returns parts {
    pass.changes_only_numbers(
      result.text,
      text,
      parts.labels,
      search.find(text, parts, grammar).references,
    )
  }

  claim if succeeds and layout.split(text, grammar) returns parts {
    pass.lists_every_label(
      result,
      text,
      parts.labels,
      search.find(text, parts, grammar).references,
      grammar.style,
    )
  }

  first = pass.run(text, grammar)
  second = pass.run(first.renumbered.text, grammar)
  if second.links != first.links or second.renumbered.text != first.renumbered.text {
    fail Ambiguous { line: line_of_difference(first, second) }
  }

  first.renumbered
}

fn line_of_difference(first: Outcome, second: Outcome) -> Int {
  for at, link in first.links {
    if second.links.get(at) != link { return first.link_lines[at] }
  }

  second.link_lines.get(first.links.size)
    else (first.renumbered.text.common_prefix(second.renumbered.text).count("\n") + 1)
}
