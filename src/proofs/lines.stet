// Why cutting a text at LF or CR LF, and then at CR, finds all of its lines.
part of lines

spec fn cut_at_cr(parts: [[u8]]) -> [[u8]] { parts.flat_map(part => part.parts('\r')) }

proof fn cutting_twice_is_cutting_once(text: [u8]) {
  claim without_empty(cut_at_cr(text.line_list())) == without_empty(between_ends(text))

  end = text.find_or_end('\n')
  only_cr_is_left(text[..end])
  if end < text.size {
    cutting_twice_is_cutting_once(text[end + 1..])
    halves_are_cut_apart(text, end)
    if end > 0 and text[end - 1] == '\r' {
      halves_are_cut_apart(text[..end], end - 1)
      only_cr_is_left(text[..end - 1])
    }
  }
}

proof fn only_cr_is_left(line: [u8]) {
  require not line.has('\n')
  claim between_ends(line) == line.parts('\r')

  end = line.find_or_end('\r')
  if end < line.size { only_cr_is_left(line[end + 1..]) }
}

proof fn halves_are_cut_apart(text: [u8], at: Int) {
  require 0 <= at < text.size and text[at] is '\n' | '\r'
  claim between_ends(text) == between_ends(text[..at]) + between_ends(text[at + 1..])

  if text[..at].find_where(byte => byte is '\n' | '\r') is some(end) {
    halves_are_cut_apart(text[end + 1..], at - end - 1)
  }
}

proof fn mark_is_on_first_line(text: [u8]) {
  spec lines = text.line_list()
  claim if text.starts_with("\u{feff}") and text.size > 3 {
    lines.size > 0
      and lines[0].starts_with("\u{feff}")
      and text[3..].line_list() == [lines[0][3..]] + lines[1..]
  }
}
