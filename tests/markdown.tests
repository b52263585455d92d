import renumber { markdown }
import ./helpers { outcome }

const edited: [u8] = embed "../demo/mill.md"
const expected: [u8] = embed "golden/mill.md"

test "the demo's document is renumbered" {
  result = renumber.apply(edited.utf8_lossy(), markdown)
  expect result.text == expected.utf8_lossy()
  expect result.table.size == 10
  expect result.problems.map(problem => "{problem}")
    == ["line 6: refers to section 2, which is missing"]
}

test "a caption may be emphasized" {
  caption = each("Table 7: x", "*Table 7. x*", "**Table 7:** x", "**Table 7**: x")
  text = "{caption}\n\nSee table 7."
  expect renumber.apply(text, markdown).text == text.replace("7", "1")
}

test "references in a table are updated, and its other numbers are left alone" {
  top = "| Where | Page |\n|-|-|\n"
  expect outcome("## 2 A / ## 1 B / {top}| section 2 | 1 |\n| sections 1–2 | 2 |", markdown)
    == "## 1 A / ## 2 B / {top}| section 1 | 1 |\n| sections 2 and 1 | 2 |"
}

// Item 7 is the second of its kind, and is mentioned first.
fn before_labels(prose: Str) -> Text {
  labels = [
    "# 8 a", "# 7: b", "[^8]:", "[^7]:", "*Figure 8:", "![Figure 7.", "Table 8:", "**Table 7.",
  ]
  renumber.apply("{prose}\n\n{labels.join("\n")}", markdown).text.lines()[0]
}

test before_labels {
  "section 7; subsection 7; §7; § 7"        => "section 2; subsection 2; §2; § 2"
  "sections 7, 8 and subsections 7, 8 show" => "sections 2, 1 and subsections 2, 1 show"
  "§§7, 8 and §§ 7, 8 show"                 => "§§2, 1 and §§ 2, 1 show"
  "[^7]; note 7; footnote 7"                => "[^1]; note 1; footnote 1"
  "notes 7, 8 and footnotes 7, 8 show"      => "notes 1, 2 and footnotes 1, 2 show"
  "figure 7; fig. 7; table 7"               => "figure 2; fig. 2; table 2"
  "figures 7, 8 and figs. 7, 8 show"        => "figures 2, 1 and figs. 2, 1 show"
  "tables 7, 8 show"                        => "tables 2, 1 show"
}
