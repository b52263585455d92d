// Reads a document, numbers each series and writes the document again.
import scan { LineIndex }
import ./edits { Edit, Span }
import ./grammar { Grammar }
import ./index { Index }
import ./layout { Label }
import ./numeral
import ./plan
import ./references { Reference }
import ./report { Problem, ProblemKind, Renumbered, Row }
import ./rewrite { Writer }
import ./style { Series, Style }
import ./targets { Target }

type Pass {
  text: Str,
  style: read Style,
  lines: LineIndex,
  edits: List<Edit> = [],
  table: List<Row> = [],
  problems: List<Problem> = [],
}

pub fn run(text: Str, grammar: Grammar) -> Renumbered {
  parts = layout.split(text, grammar)
  found = parts.passages.flat_map(passage => references.find(text, passage, grammar))
  var pass = Pass { text, style: grammar.style, lines: LineIndex(text) }
  for position, series in grammar.style.series {
    pass.renumber(
      series,
      parts.labels.filter(label => label.series == position),
      found.filter(reference => reference.series == position),
    )
  }

  pass.problems.sort_by_int(problem => problem.line)
  Renumbered { text: edits.apply(text, pass.edits), table: pass.table, problems: pass.problems }
}

fn Pass.renumber(edit self, series: Series, labels: [Label], found: [Reference]) {
  old_index = Index(labels.map(label => label.number))
  resolved =
    found.map(reference => reference.entries.map(entry => targets.of_entry(entry, old_index)))
  new_index = Index(plan.new_numbers(series.order, labels, mentioned_items(resolved)))

  for item, label in labels {
    span = label.number_span
    old_number = span.text_in(@text)
    new_number = numeral.write(new_index.numbers[item])
    @edits.push(Edit { span, text: new_number })
    @table.push(Row { series: series.name, old_number, new_number, line: @line_of(span) })
    if old_index.find(label.number) is :duplicated {
      @flag(:duplicate_label, series, old_number, span)
    }
  }

  for position, reference in found { @update(reference, resolved[position], series, new_index) }
}

fn mentioned_items(resolved: [List<List<Target>>]) -> List<Size> {
  var items = List<Size>()
  for entries in resolved {
    for entry in entries {
      for target in entry {
        if target is :item(item) { items.push(item) }
      }
    }
  }

  items
}

fn Pass.update(
  edit self,
  reference: Reference,
  resolved: [List<Target>],
  series: Series,
  new_index: Index,
) {
  text = Writer { index: new_index, style: @style }.list_text(reference, resolved)
  @edits.push(Edit { span: reference.list_span(), text })
  for position, entry in reference.entries {
    for target in resolved[position] {
      if target is :broken(broken) {
        @flag(broken.kind, series, broken.ends.join("–"), entry.span())
      }
    }
  }
}

fn Pass.flag(edit self, kind: ProblemKind, series: Series, number: Str, span: Span) {
  @problems.push(Problem { kind, series: series.name, number, line: @line_of(span) })
}

fn Pass.line_of(self, span: Span) -> Int { @lines.line_at(span.start) }
