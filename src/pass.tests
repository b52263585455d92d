import ./style { Series }

fn links(text: Str) -> List<Link> {
  figures = Series {
    name: "figure",
    order: :by_position,
    labels: [`Figure {n}:`],
    references: [`figures {list}`],
  }

  run("Figure 1:\nFigure 2:\nFigure 3:\n\n{text}", Grammar(Style { series: [figures] })).links
}

// The check on each call compares links, so it can only notice what they tell apart.
test "links differ if an item, its place or its suffix does" {
  original = links("figures 1a–3c, 9b")
  expect links("figures 1a, 2, 3c and ??9b") == original
  expect links(
    each(
      "figures 1–3c, 9b",
      "figures 1a–3, 9b",
      "figures 1a–3c, 9",
      "figures 1c–3a, 9b",
      "figures 1a, 2c, 3, 9b",
      "figures 1a, 3c, 9b",
      "figures 2, 1a, 3c, 9b",
      "figures 1a–3c, 2b",
    )
  ) != original
}
