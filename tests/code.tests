// Code spans and indented code. Fences are tested in fences.tests.
import ./helpers { around_code, renumbered }

test around_code {
  "`a[1]` [2] ``b`[3]`` [4]" => "`a[1]` [??2] ``b`[3]`` [??4]"
  "`a\n[1]` [2] `b`"         => "`a\n[1]` [??2] `b`"
  "a ` [1]\n\n[2] `"         => "a ` [??1]\n\n[??2] `"
  "\\` [1] \\`"              => "\\` [??1] \\`"
  "```[1]``` [2]"            => "```[1]``` [??2]"
}

test "backticks are plain text unless the style says otherwise" {
  expect renumbered("`[1]`\n```") == "`[??1]`\n```"
}

test "code and prose aren't taken for each other" {
  expect around_code("## 7 A\n\n    # 5 Install") == "## 1 A\n\n    # 5 Install"
  expect around_code("\\\\`a` [1] `b`") == "\\\\`a` [??1] `b`"
}

test "a heading can be indented by up to three spaces, and is code after that" {
  indentation = each("", " ", "   ", "    ", "     ", "\t", "  \t")
  number = if indentation.size <= 3 and not indentation.has('\t') { 1 } else { 5 }
  expect around_code("{indentation}# 5 A") == "{indentation}# {number} A"
}

test "only an odd number of backslashes escapes a backtick" {
  count = each(0..6)
  text = "\\".repeat(count) + "`[1]` [2]"
  expect around_code(text).contains("[1]") == (count % 2 == 0)
}
