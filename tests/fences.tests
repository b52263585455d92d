// Prose is never taken for code, whatever backticks or tildes come before it.
import renumber { markdown }

fn manual(note: Str, usage: Int, setup: Int) -> Text {
  "## {usage} Usage\n\nRun it.[^1]\n\n{note}\n\nSee section {usage}.\n\n"
    + "## {setup} Setup\n\n```sh\nls\n```"
}

fn check_manual(note: Str) {
  result = renumber.apply(manual(note, 2, 1), markdown)
  expect result.text == manual(note, 1, 2)
  expect result.problems == []
}

test "a fence that's shown in indented code hides nothing" {
  check_manual("[^1]: Type this.\n\nLike so:\n\n    ```")
}

test "a traceback's tildes aren't refused" {
  text = "It fails:\n\n    print(a[0] / b)\n          ~~~~~^~~\n    ZeroDivisionError"
  result = renumber.apply(text, markdown)
  expect result.text == text and result.problems == []
}
