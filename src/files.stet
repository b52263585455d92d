// Tells a file's name, such as "Figure 2b.png", from a reference or a label.
import ./phrase { is_inside_word, skip_dashes }
import ./suffix { letters_and_digits }

const extensions: List<Text> = [
  "png", "jpg", "jpeg", "gif", "svg", "webp", "tif", "tiff", "eps", "pdf", "csv", "xlsx", "docx",
]

// Whether the number that ends at `start` is followed by an extension, after any suffix.
pub fn has_extension_at(text: Str, start: Size) -> Bool {
  require text.is_boundary(start)

  dot = suffixes_end(text, start)
  if text.get(dot) != '.' { return false }
  end = text.bytes.skip(dot + 1, letters_and_digits)
  extensions.any(extension => text[dot + 1..end].equals_no_case_ascii(extension))
    and not is_inside_word(text, end)
}

// The "a-c" of "Figure 2a-c.png" is all suffix.
fn suffixes_end(text: Str, start: Size) -> Size {
  require text.is_boundary(start)

  claim text.is_boundary(result)

  var end = suffix.end_at(text, start) else return start
  while suffix.lone_end_at(text, skip_dashes(text, end)) is some(next) { end = next }
  end
}
