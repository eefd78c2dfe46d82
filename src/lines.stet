// What a line is, in both of the lists.

// LF, CR LF and a lone CR each end one line. A byte-order mark at the start is dropped.
pub fn lines_of(text: Str) -> List<Str> {
  // Whatever stands between two line ends is a line of its own, so none can hide in another.
  claim without_empty(result.map(line => line.bytes))
    == without_empty(between_ends(text.trim_prefix("\u{feff}")))

  text.lines()
}

spec fn between_ends(text: [u8]) -> [[u8]] { text.split_where(byte => byte is '\n' | '\r') }

spec fn without_empty(parts: [[u8]]) -> [[u8]] { parts.filter(part => part.size > 0) }
