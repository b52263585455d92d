// Tells an amount, such as 4% or 2,500, from a number in a reference.
import ./numeral { digits }
import ./pattern { Plurality }
import ./phrase { follows_space }
import ./references { CitedNumber }

// The 1,200 of "the figure 1,200". It's left alone, though its parts may have been meant as a list.
pub data Amount { series: Size, parts: List<CitedNumber> } where parts.size >= 1

pub fn Amount.end(self) -> Size { @parts[@parts.size - 1].span.end }

// What comes straight before a number. A joiner carries a list on, and a separator is what parts
// a list from a number that's left out of it.
pub type Before = words | joiner | separator

// Whether there's an amount at `start`, in or after a list that nothing closes.
pub fn is_at(text: Str, start: Size, before: Before, plurality: Plurality) -> Bool {
  require text.is_boundary(start)

  // "notes 99,100" and "notes 1,2,500" are lists.
  may_be_amount = match before {
    :words => plurality is :singular
    :joiner => follows_space(text, start)
    :separator => true
  }

  may_be_amount and is_written_like_one(text, start)
}

fn is_written_like_one(text: Str, start: Size) -> Bool {
  require text.is_boundary(start)

  end = numeral.read_at(text, start, :digits)?.span.end else return false
  match text.get(end) {
    some('%') => true
    some(',') => text.bytes.skip(end + 1, digits) == end + 4
    else => false
  }
}
