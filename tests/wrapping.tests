// A range is read whole, however it's been wrapped or typeset.
import ./helpers { rewritten_markdown }

// Here 4 becomes 2, 2 becomes 3, and 3 becomes 4.
test rewritten_markdown {
  "sections 2–\n3 say"  => "sections 3–\n4 say"
  "sections 2-\n4 say"  => "sections 3-4 and 2 say"
  "§2–\n§4"             => "§3–§4 and §2"
  "sections 2\u{2212}3" => "sections 3\u{2212}4"
}
