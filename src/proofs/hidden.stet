// Why the words that are seen are the words that are read, if no word has a gap.
part of hidden

// The prover can't search Unicode's tables, so the build does.
const has_invisible_letter: Bool =
  "\u{ad}\u{200b}\u{200c}\u{200d}\u{200e}\u{200f}\u{2060}\u{feff}".char_list().any(is_in_word)

proof fn invisible_is_no_letter() {
  claim every character: Char { not (is_invisible(character) and is_word_char(character)) }
  prove not has_invisible_letter
}

// Whether `start..end` is the run of invisible characters that ends at `end`, which may be empty.
spec fn is_run_so_far(chars: [Char], start: Int, end: Int) -> Bool {
  0 <= start <= end <= chars.size
    and (start == 0 or not is_invisible(chars[start - 1]))
    and every at in start..end { is_invisible(chars[at]) }
}

// Where the visible character with this index is among them all, or their end if there's none.
spec fn place(chars: [Char], index: Int) -> Int {
  if chars.size == 0 { return 0 }
  before = chars[..chars.size - 1]
  if index < visible(before).size { return place(before, index) }
  if is_invisible(chars[before.size]) or index > visible(before).size {
    chars.size
  } else {
    before.size
  }
}

proof fn is_in_place(chars: [Char], index: Int) {
  require 0 <= index <= visible(chars).size

  spec at = place(chars, index)
  spec from = if index == 0 { 0 } else { place(chars, index - 1) + 1 }
  claim 0 <= from <= at <= chars.size
  claim if index < visible(chars).size {
    at < chars.size and chars[at] == visible(chars)[index]
  } else {
    at == chars.size
  }

  claim every between in from..at { is_invisible(chars[between]) }

  if chars.size > 0 {
    before = chars[..chars.size - 1]
    is_in_place(before, min(index, visible(before).size))
  }
}

proof fn stays_together(chars: [Char], start: Int, end: Int) {
  require not has_gap(chars, chars.size) and 0 <= start < end <= visible(chars).size
  require every at in start..end { is_word_char(visible(chars)[at]) }

  spec from = place(chars, start)
  spec to = place(chars, end - 1) + 1
  claim 0 <= from < to <= chars.size and chars[from..to] == visible(chars)[start..end]

  is_in_place(chars, end - 1)
  if start < end - 1 {
    stays_together(chars, start, end - 1)
    is_in_place(chars, end - 2)
  }
}

proof fn word_is_whole(text: Str, start: Int, end: Int) {
  spec chars = text.chars.remaining()

  require not has_gap(chars, chars.size) and is_word_at(visible(chars), start, end)

  claim has_word(text, spelling(visible(chars)[start..end]))

  invisible_is_no_letter()
  stays_together(chars, start, end)
  is_in_place(chars, start)
  is_in_place(chars, end)
  if start > 0 { is_in_place(chars, start - 1) }
  prove is_word_at(chars, place(chars, start), place(chars, end - 1) + 1)
}

proof fn words_are_whole(text: Str) {
  spec chars = text.chars.remaining()

  require not chars.has('\u{0}') and not has_gap(chars, chars.size)

  claim is_read_as_seen(text)

  seen = visible(chars)
  prove every end in 0..=seen.size {
    every start in 0..end {
      if is_word_at(seen, start, end) { has_word(text, spelling(seen[start..end])) }
    }
  } by {
    word_is_whole(text, start, end)
  }
}
