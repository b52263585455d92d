// A list goes on past a remark in parentheses.
import ./helpers { rewritten }

// Here 4 becomes 2, 2 becomes 3, and 3 becomes 4.
test rewritten {
  "sections 3 (left) and 4 (right)" => "sections 4 (left) and 2 (right)"
  "sections 2 (a), 3 (b) or 4 show" => "sections 3 (a), 4 (b) or 2 show"
  "sections 2 (see §4) and 3"       => "sections 3 (see §2) and 4"
}
