import renumber { Style, UnclosedFence }
import ./helpers { renumbered, style }

fn around_code(text: Str) -> Text {
  renumber.apply(text, Style { ..style, skips_code: true }).text
}

// There are no notes, so each reference that's read gets marked.
test around_code {
  "`a[1]` [2] ``b`[3]`` [4]"          => "`a[1]` [??2] ``b`[3]`` [??4]"
  "`a\n[1]` [2] `b`"                  => "`a\n[1]` [??2] `b`"
  "a ` [1]\n\n[2] `"                  => "a ` [??1]\n\n[??2] `"
  "\\` [1] \\`"                       => "\\` [??1] \\`"
  "```[1]``` [2]"                     => "```[1]``` [??2]"
  "```sh\n# 5 x\n\n[1]\n```\n# 7 y"   => "```sh\n# 5 x\n\n[1]\n```\n# 1 y"
  "````\n```\n[1]\n~~~~\n````\r\n[2]" => "````\n```\n[1]\n~~~~\n````\r\n[??2]"
  "- ~~~\n  [1]\n  ~~~\n[2]"          => "- ~~~\n  [1]\n  ~~~\n[??2]"
}

expect around_code("text\n```\n[1]") fails UnclosedFence { line: 2 }

test "backticks are plain text unless the style says otherwise" {
  expect renumbered("`[1]`\n```") == "`[??1]`\n```"
}

test "code and prose aren't taken for each other" {
  expect around_code("```\n> ```\n> [1]\n> ```\n```") == "```\n> ```\n> [1]\n> ```\n```"
  expect around_code("```\n    ```\n[1]\n    ```\n```") == "```\n    ```\n[1]\n    ```\n```"
  expect around_code("## 7 A\n\n    # 5 Install") == "## 1 A\n\n    # 5 Install"
  expect around_code("\\\\`a` [1] `b`") == "\\\\`a` [??1] `b`"
}

expect around_code("> ```\n> a\n\n[1]\n\n```sh\nb\n```") fails UnclosedFence { line: 1 }

test "whatever is in a fenced block is kept, and the prose after it is read" {
  (opening, margin) = each(("", ""), ("> ", "> "), ("- ", "  "), ("> 10. ", ">     "), ("\t", "\t"))
  fence = each("```", "~~~~")
  inner = each("> ", ">", "    ", "\t\t", "- ", "x") + each(fence, "```", "~~~~~")
  lines = [inner + "", "# 5 [1]", "", inner + "", fence + ""].map(line => margin + line)
  block = "{opening}{fence}md\n{lines.join("\n")}"
  expect around_code("{block}\n\n[2]\n## 7 A") == "{block}\n\n[??2]\n## 1 A"
}

test "a heading can be indented by up to three spaces, and is code after that" {
  indentation = each("", " ", "   ", "    ", "     ", "\t", "  \t")
  number = if indentation.size <= 3 and not indentation.has('\t') { 1 } else { 5 }
  expect around_code("{indentation}# 5 A") == "{indentation}# {number} A"
}

test "only an odd number of backslashes escapes a backtick" {
  count = each(0..6)
  text = "\\".repeat(count) + "`[1]` [2]"
  expect around_code(text).contains("[1]") == (count % 2 == 0)
}
