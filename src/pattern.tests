test "a pattern is split around its number" {
  expect LabelPattern.parse(`{#} {n.n}. `)
    == LabelPattern { depth_marker: '#', before: Phrase(" "), needs_dot: true, after: Phrase(". ") }

  expect LabelPattern.parse(`{n}. `).depth_marker is none
  expect ReferencePattern.parse(`\ref{{list}}`) == ReferencePattern {
    text: `\ref{{list}}`,
    before: Phrase(`\ref{`),
    plurality: :plural,
    after: Phrase(`}`),
  }
}

test "a pattern needs exactly one place for its number" {
  expect LabelPattern.parse(each("", "Figure", `{n} {n}`, `{list}`, `{#}`)) fails InvalidStyle {
    flaw: :label_slot,
    ..,
  }

  expect ReferencePattern.parse(each("", `see {n} {list}`, `see {n.n}`)) fails InvalidStyle {
    flaw: :reference_slot,
    ..,
  }
}

test "a pattern that would match every number, or none, is refused" {
  expect ReferencePattern.parse(each(`{n}`, ` {list}]`)) fails InvalidStyle {
    flaw: :no_lead_in,
    ..,
  }

  expect LabelPattern.parse(`  {n}. `) fails InvalidStyle { flaw: :leading_space, .. }
}
