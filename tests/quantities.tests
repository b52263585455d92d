// A number that's written as only a quantity would be is never a member of a list.
import ./helpers { rewritten }

// Here 4 becomes 2, 2 becomes 3, and 3 becomes 4.
test rewritten {
  "in section 3 and 2,500 patients" => "in section 4 and 2,500 patients"
  "rose from section 2 to 4%"       => "rose from section 3 to 4%"
}
