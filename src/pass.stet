// Reads a document, numbers each series and writes the document again.
import scan { LineIndex }
import ./edits { Edit }
import ./grammar { Grammar }
import ./labels
import ./numeral
import ./plan
import ./report { Renumbered, Row }

pub fn run(text: Str, grammar: Grammar) -> Renumbered {
  all_labels = labels.find(text, grammar)
  lines = LineIndex(text)
  var changes = List<Edit>(), table = List<Row>()
  for position, series in grammar.style.series {
    own_labels = all_labels.filter(label => label.series == position)
    numbers = plan.new_numbers(series.order, own_labels, [])
    for item, label in own_labels {
      span = label.number_span
      new_number = numeral.write(numbers[item])
      changes.push(Edit { span, text: new_number })
      table.push(Row {
        series: series.name,
        old_number: span.text_in(text),
        new_number,
        line: lines.line_at(span.start),
      })
    }
  }

  Renumbered { text: edits.apply(text, changes), table }
}
