// A reference may wrap from line to line, but not from one block of text into the next.
import ./helpers { rewritten_markdown }

// Here 4 becomes 2, 2 becomes 3, and 3 becomes 4.
test rewritten_markdown {
  "- see section 3\n- 4 apples"   => "- see section 4\n- 4 apples"
  "1. Read this section\n2. Sign" => "1. Read this section\n2. Sign"
  "## Release notes\n2024 was"    => "## Release notes\n2024 was"
  "> this section\n>\n> 4 people" => "> this section\n>\n> 4 people"
  "- a ` b\n- section 4 `c`"      => "- a ` b\n- section 2 `c`"
}
