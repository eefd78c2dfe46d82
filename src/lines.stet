// What a line is, in both of the lists.

part proofs/lines

// LF, CR LF and a lone CR each end one line. A byte-order mark at the start is dropped. If the
// text ends with a CR, an empty line follows it.
pub fn lines_of(text: Str) -> List<Str> {
  // Whatever stands between two line ends is a line of its own, so none can hide in another.
  claim without_empty(result.map(line => line.bytes))
    == without_empty(between_ends(text.trim_prefix("\u{feff}")))

  proof mark_is_on_first_line(text)
  proof cutting_twice_is_cutting_once(text.trim_prefix("\u{feff}"))
  ended_by_lf = text.lines()
  prove ended_by_lf.map(line => line.bytes) == text.trim_prefix("\u{feff}").bytes.line_list()
  var lines = List<Str>()
  for _done, line in ended_by_lf {
    invariant lines.map(each => each.bytes)
      == cut_at_cr(ended_by_lf[.._done].map(each => each.bytes))

    lines.append(line.split('\r').list())
  }

  lines
}

spec fn between_ends(text: [u8]) -> [[u8]] { text.split_where(byte => byte is '\n' | '\r') }

spec fn without_empty(parts: [[u8]]) -> [[u8]] { parts.filter(part => part.size > 0) }

expect lines_of("a\nb\r\nc\rd\r\r\ne\n\rf").join("|") == "a|b|c|d||e||f"
