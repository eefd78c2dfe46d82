// An apostrophe at either end of a word may belong to it, as in "'tis", or may be a quotation mark,
// as in "'form'". There's no telling which.

// The word without the apostrophes at its ends.
pub spec fn bare(word: [u8]) -> [u8] { word.trim_chars("'") }

// How many apostrophes the word begins with.
pub spec fn opening(word: [u8]) -> Int { word.skip(0, "'") }

// Whether `quoted` is the word, with any number of apostrophes added at each end.
pub spec fn is_quoting(quoted: [u8], word: [u8]) -> Bool {
  any start in 0..=quoted.size { is_quoted_at(quoted, word, start) }
}

pub spec fn is_quoted_at(quoted: [u8], word: [u8], start: Int) -> Bool {
  appears_at(quoted, word, start)
    and every at, key in quoted { start <= at < start + word.size or key == '\'' }
}
