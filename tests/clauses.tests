// A heading with no depth marker may be a whole clause, whose references wrap as they do in prose.
import renumber { Series, Style }
import ./helpers { notes, sections }

const clauses = Series { ..sections, labels: [`{n}. `, `{n.n} `], starts_paragraph: true }
const lease = Style { series: [clauses, notes] }

fn renumbered(text: Str) -> Text { renumber.apply(text, lease).text }

test "a reference wraps out of a numbered clause" {
  opening = "1. The tenant pays as set out in section\n"
  result = renumber.apply(
    "{opening}3 of this lease.\n\n3. Rent is due monthly.\n\n2. Repairs are shared.",
    lease,
  )

  expect result.text
    == "{opening}2 of this lease.\n\n2. Rent is due monthly.\n\n3. Repairs are shared."
  expect result.problems == []
}
