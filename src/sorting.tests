import ./style { Series, Style }

fn read_back(text: Str) -> Int? {
  series = Series {
    name: "note",
    order: :by_first_mention,
    labels: [`[{n}]:`],
    references: [`[{n}]`],
    sorts_notes: true,
  }

  line_to_move(text, Grammar(Style { series: [series] }))
}

// No document is known to reach this check with a wrong result, so it's tried by itself.
test read_back {
  "[9]:\n[10]:\n\na\n[1]:" => none
  "[1]:\n[3]:\n[2]:"       => 3
  "[1]:\n[1]:"             => 2
  "[2]\n[1]:\n[2]:"        => 3
}
