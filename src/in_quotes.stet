// Looks for a typo inside the single quotes at a word's ends, by looking up the word without them.
part of image

// How many single quotes are at each end of the latest word. `size` counts them, the keys between
// them, and the key that ended the word if there is one.
pub data Quotes { opening: Size, closing: Size, size: Size }
  where opening + closing < size < history_size

// Like `find`, for a word that it found nothing in. The match spans the quotes, and its tail has
// the closing ones, so that they're typed again.
pub fn Image.find_in_quotes(self, recent: [u8]) -> Match? {
  claim if succeeds and result is some(found) {
    found.size < recent.size
      and keys.ends_word(recent[found.size])
      and 1 <= found.tail + found.cut <= found.size
      and every age in 1..found.size { not keys.ends_word(recent[age]) }
  }

  claim if @quoted_lookup(recent) is :nothing { succeeds and result is none }
  claim if @quoted_lookup(recent) is :typo(size, tail, cut, letters) {
    succeeds
      and result is some(found)
      and (found.size, found.tail, found.cut) == (size, tail, cut)
      and found.letters == letters
  }

  claim terminates
  claim never allocates

  if not @looks_in_quotes { return none }
  quotes = try quotes_around(recent)
  size = quotes.size - quotes.opening - quotes.closing

  // The newest key is never a quote, and a space stands for the opening ones.
  var inside = [u8(' '); history_size]
  inside[0] = recent[0]
  inside[1..size].copy_from(recent[1 + quotes.closing..size + quotes.closing])

  found = try @find(inside[..size + 1])
  if @has_exception(quotes, inside[..size + 1]) { return none }
  Match { ..found, size: quotes.size, tail: found.tail + quotes.closing }
}

// Returns none if there are no quotes or nothing else, or if the word is too long. Quotes aren't
// known to be closing ones until the word has ended.
fn quotes_around(recent: [u8]) -> Quotes? {
  claim if result is some(quotes) { quotes.are_around(recent) }
  claim every quotes: Quotes {
    if quotes.are_around(recent) { result == quotes }
  }

  if not recent.has('\'') { return none }  // This only saves time.
  ending = if keys.ends_word(try recent.first()) { 1 } else { 0 }
  size = ending + try recent[ending..].find_where(keys.ends_word)
  word = recent[ending..size]
  closing = try word.find_where(key => key != '\'')
  opening = word.size - 1 - try word.find_last_where(key => key != '\'')
  if word.size > max_typo_size or opening + closing == 0 or (closing > 0 and ending == 0) {
    return none
  }

  Quotes { opening, closing, size }
}

// This reads through all the fixes, but it only happens when a typo is found.
fn Image.has_exception(self, quotes: Quotes, inside: [u8]) -> Bool {
  claim result == excepts(@bytes[header_size..@trie_offset], quotes, inside)

  fixes = @bytes[header_size..@trie_offset]
  for at in 0..fixes.size - 1 - inside.size {
    opening = fixes[at] & ~tag_mask
    has_opening = match fixes[at] & tag_mask {
      image.at_least_tag => opening <= quotes.opening
      image.exactly_tag => opening == quotes.opening
      else => false
    }

    if has_opening and fixes[at + 1] <= quotes.closing and has_codes(inside, fixes[at + 2..]) {
      return true
    }
  }

  false
}

fn has_codes(inside: [u8], codes: [u8]) -> Bool {
  require inside.size <= codes.size
  claim result == every age in 0..inside.size { key_code(inside, age) == codes[age] }

  for age, key in inside {
    if keys.code(key) != codes[age] { return false }
  }

  true
}
