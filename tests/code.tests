import renumber { Style, UnclosedFence }
import ./helpers { renumbered, style }

fn around_code(text: Str) -> Text {
  renumber.apply(text, Style { ..style, skips_code: true }).text
}

// There are no notes, so each reference that's read gets marked.
test around_code {
  "`a[1]` [2] ``b`[3]`` [4]"          => "`a[1]` [??2] ``b`[3]`` [??4]"
  "`a\n[1]` [2] `b`"                  => "`a\n[1]` [??2] `b`"
  "a ` [1]\n\n[2] `"                  => "a ` [??1]\n\n[??2] `"
  "\\` [1] \\`"                       => "\\` [??1] \\`"
  "```[1]``` [2]"                     => "```[1]``` [??2]"
  "```sh\n# 5 x\n\n[1]\n```\n# 7 y"   => "```sh\n# 5 x\n\n[1]\n```\n# 1 y"
  "````\n```\n[1]\n~~~~\n````\r\n[2]" => "````\n```\n[1]\n~~~~\n````\r\n[??2]"
  "- ~~~\n  [1]\n  ~~~\n[2]"          => "- ~~~\n  [1]\n  ~~~\n[??2]"
}

expect around_code("text\n```\n[1]") fails UnclosedFence { line: 2 }

test "backticks are plain text unless the style says otherwise" {
  expect renumbered("`[1]`\n```") == "`[??1]`\n```"
}

test "code and prose aren't taken for each other" {
  expect around_code("```\n> ```\n> [1]\n> ```\n```") == "```\n> ```\n> [1]\n> ```\n```"
  expect around_code("```\n    ```\n[1]\n    ```\n```") == "```\n    ```\n[1]\n    ```\n```"
  expect around_code("## 7 A\n\n    # 5 Install") == "## 1 A\n\n    # 5 Install"
  expect around_code("\\\\`a` [1] `b`") == "\\\\`a` [??1] `b`"
}

expect around_code("> ```\n> a\n\n[1]\n\n```sh\nb\n```") fails UnclosedFence { line: 1 }
