// Why it's enough to try as many quotes as a typo has apostrophes.
part of sparing

spec fn begins_quoted(opening: Int, word: [u8], quotes: [u8], start: [u8]) -> Bool {
  0 <= opening <= quotes.size and (quotes[..opening] + word + quotes).starts_with(start)
}

proof fn quotes_are_enough(word: [u8], quotes: [u8], typo: [u8], start: [u8]) {
  require every key in quotes { key == '\'' }
  require fires_at(start, typo) and typo.count(key => key == '\'') <= quotes.size
  claim begins_in_quotes(word, start)
    == any opening in 0..=quotes.size { begins_quoted(opening, word, quotes, start) }

  prove every opening in 0..=start.size {
    if begins_after(opening, word, start) { begins_quoted(opening, word, quotes, start) }
  } by {
    quotes_are_in_typo(typo, start, 0, opening)
    if opening + word.size < start.size {
      quotes_are_in_typo(typo, start, opening + word.size, start.size)
    }
  }
}

proof fn quotes_are_in_typo(typo: [u8], start: [u8], from: Int, to: Int) {
  require fires_at(start, typo) and 0 <= from <= to <= start.size
  require every at in from..to { start[at] == '\'' }
  claim to - from <= typo.count(key => key == '\'')

  // The first of them isn't a letter, so it's past all that the star stands for.
  if from < to { prove start[from] == '\'' }
}
