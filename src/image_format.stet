// The format that's described at the top of image.stet, as spec functions. The lookup is proved to
// follow them, so that a proof about an image needn't look at the lookup's code.
part of image

// What an image says about the latest keys.
pub spec type Lookup = nothing | typo(size: Int, tail: Int, cut: Int, letters: List<u8>) | damaged

// Where the latest keys lead in a trie: to the leaf at an offset, once `size` keys are taken.
pub spec type Walk = nothing | leaf(at: Int, size: Int) | damaged

// Whether the tries are where the bytes say.
pub spec fn Image.has_tries(self) -> Bool {
  if @bytes.get(@trie_offset) != starred_mark { return @tries.plain == @trie_offset }
  @tries.starred == @trie_offset + starred_header_size
    and @bytes.be16(@trie_offset + 1) == @tries.spared
    and @bytes.be16(@trie_offset + 3) == @tries.plain
}

pub spec fn Image.lookup(self, recent: [u8]) -> Lookup {
  plain = @plain_lookup(recent)
  if plain is :nothing { @starred_lookup(recent) } else { plain }
}

pub spec fn Image.plain_lookup(self, recent: [u8]) -> Lookup {
  match walk_trie(@bytes, @tries.plain, @bytes.size, recent) {
    :nothing => :nothing
    :damaged => :damaged
    :leaf(at, size) => if key_code(recent, size) == keys.word_break {
      @edit_at(at, size, recent)
    } else {
      :nothing
    }
  }
}

pub spec fn Image.starred_lookup(self, recent: [u8]) -> Lookup {
  match walk_trie(@bytes, @tries.starred, @tries.spared, recent) {
    :nothing => :nothing
    :damaged => :damaged
    :leaf(at, typo_size) => {
      if any age in 0..min(typo_size, recent.size) { keys.ends_word(recent[age]) } {
        return :damaged
      }

      size = word_size(recent)
      if not is_starred_word(recent, typo_size, size) { return :nothing }
      if has_mixed_capitals(recent, size) { return :nothing }
      match walk_trie(@bytes, @tries.spared, @tries.plain, recent) {
        :damaged => :damaged
        :leaf(_, spared_size) if spared_size == size => :nothing
        else => @edit_at(at, size, recent)
      }
    }
  }
}

// How many keys have been typed since the last word break.
pub spec fn word_size(recent: [u8]) -> Int { recent.find_where(keys.ends_word) else recent.size }

// Whether a word of `size` keys has only letters before its last `typo_size`, and isn't too long.
pub spec fn is_starred_word(recent: [u8], typo_size: Int, size: Int) -> Bool {
  0 <= typo_size <= size <= max_typo_size
    and size < recent.size
    and keys.ends_word(recent[size])
    and every age in typo_size..size { recent[age].is_letter() }
}

// Whether the newest `size` keys have a small letter, and a capital that came after some letter.
pub spec fn has_mixed_capitals(recent: [u8], size: Int) -> Bool {
  size <= recent.size and any age in 0..size { recent[age] is 'a'..='z' } and any older in 0..size {
    recent[older].is_letter() and any age in 0..older { recent[age] is 'A'..='Z' }
  }
}

// What the leaf at `at` does to a word of `size` keys.
pub spec fn Image.edit_at(self, at: Int, size: Int, recent: [u8]) -> Lookup {
  node = @bytes.get(at) else return :damaged
  fix_number = fix_number_at(@bytes, at + 1) else return :damaged
  fix = nth_fix(@bytes[header_size..@trie_offset], fix_number)
  if not (leaf_tag <= node < high_bit and is_whole_fix(fix)) { return :damaged }
  (tail, cut) = (node - leaf_tag, fix[0] - high_bit)
  if not (1 <= tail + cut <= size <= recent.size) { return :damaged }
  if any age in 1..size { keys.ends_word(recent[age]) } { return :damaged }
  :typo(size, tail, cut, fix[1..])
}

// What the image says of the word as it's typed, or else of what's inside its quotes.
pub spec fn Image.full_lookup(self, recent: [u8]) -> Lookup {
  if @lookup(recent) is :nothing { @quoted_lookup(recent) } else { @lookup(recent) }
}

pub spec fn Image.quoted_lookup(self, recent: [u8]) -> Lookup {
  if not @looks_in_quotes { return :nothing }
  quotes = quotes_of(recent) else return :nothing
  inside = quotes.inside(recent)
  match @lookup(inside) {
    :nothing => :nothing
    :damaged => :damaged
    :typo(_, tail, cut, letters) => {
      if excepts(@bytes[header_size..@trie_offset], quotes, inside) { return :nothing }
      :typo(quotes.size, tail + quotes.closing, cut, letters)
    }
  }
}

// Returns 1 if the newest key ended a word.
pub spec fn ending_size(recent: [u8]) -> Int {
  if recent.first() is some(key) and keys.ends_word(key) { 1 } else { 0 }
}

// Whether these are all the quotes at the ends of the latest word, and may be left out.
pub spec fn Quotes.are_around(self, recent: [u8]) -> Bool {
  ending = ending_size(recent)
  (start, end) = (ending + @closing, @size - @opening)
  @opening + @closing > 0
    and (@closing == 0 or ending == 1)
    and start < end
    and @size <= ending + max_typo_size
    and @size < recent.size
    and keys.ends_word(recent[@size])
    and recent[start] != '\''
    and recent[end - 1] != '\''
    and every age in ending..@size {
      not keys.ends_word(recent[age]) and (start <= age < end or recent[age] == '\'')
    }
}

pub spec fn quotes_of(recent: [u8]) -> Quotes? {
  opaque

  claim if result is some(quotes) { quotes.are_around(recent) }
  claim every quotes: Quotes {
    if quotes.are_around(recent) { result == quotes }
  }

  ending = ending_size(recent)
  size = ending + word_size(recent[ending..])
  closing = try recent[ending..size].find_where(key => key != '\'')
  last = try recent[ending..size].find_last_where(key => key != '\'')
  if size > ending + max_typo_size { return none }
  quotes = Quotes { opening: size - ending - 1 - last, closing, size }
  if quotes.are_around(recent) { quotes } else { none }
}

// The latest word without its quotes, and a word break before it.
pub spec fn Quotes.inside(self, recent: [u8]) -> [u8] {
  if recent.size < @size { return [] }
  [recent[0]] + recent[1 + @closing..@size - @opening] + [' ']
}

// Whether the fixes are followed by an exception for the word.
pub spec fn excepts(fixes: [u8], quotes: Quotes, inside: [u8]) -> Bool {
  any at in 0..fixes.size { is_exception_at(fixes, at, quotes, inside) }
}

pub spec fn is_exception_at(fixes: [u8], at: Int, quotes: Quotes, inside: [u8]) -> Bool {
  0 <= at
    and at + 2 + inside.size <= fixes.size
    and (fixes[at] == exactly_tag + quotes.opening
      or at_least_tag <= fixes[at] <= at_least_tag + quotes.opening)
    and fixes[at + 1] <= quotes.closing
    and every age in 0..inside.size { key_code(inside, age) == fixes[at + 2 + age] }
}

// Returns -1 if there's no such key, or it has no code.
pub spec fn key_code(recent: [u8], age: Int) -> Int {
  if 0 <= age < recent.size and keys.code(recent[age]) is some(code) { code } else { -1 }
}

pub spec fn walk_trie(bytes: [u8], start: Int, end: Int, recent: [u8]) -> Walk {
  if start == end { :nothing } else { walk(bytes, start, recent, 0) }
}

// Reads on from the node at `at`, when `depth` keys have been taken.
pub spec fn walk(bytes: [u8], at: Int, recent: [u8], depth: Int) -> Walk {
  decreases max(bytes.size - at, 0)

  if not (0 <= at < bytes.size) { return :damaged }
  key = key_code(recent, depth)
  if key < 0 { return :nothing }
  node = Int(bytes[at])
  if leaf_tag <= node < high_bit { return :leaf(at, depth) }
  if at + 1 == bytes.size { return :damaged }
  if node < fork_tag {
    if key == node { walk(bytes, at + 1, recent, depth + 1) } else { :nothing }
  } else if node < long_fork_tag {
    if key == node - fork_tag { return walk(bytes, at + 2, recent, depth + 1) }
    walk(bytes, at + 2 + bytes[at + 1], recent, depth)
  } else if node < leaf_tag {
    if at + 2 >= bytes.size { return :damaged }
    if key == node - long_fork_tag { return walk(bytes, at + 3, recent, depth + 1) }
    walk(bytes, at + 3 + bytes[at + 1] * 256 + bytes[at + 2], recent, depth)
  } else {
    (second, third) = (key_code(recent, depth + 1), key_code(recent, depth + 2))
    if second < 0 or third < 0 { return :nothing }
    if (node - high_bit) * 256 + bytes[at + 1] != key * 1024 + second * 32 + third {
      return :nothing
    }

    walk(bytes, at + 2, recent, depth + 3)
  }
}

pub spec fn fix_number_at(bytes: [u8], at: Int) -> Int? {
  first = try bytes.get(at)
  if first < high_bit { return Int(first) }
  second = try bytes.get(at + 1)
  (first - high_bit) * 256 + second
}

pub spec fn nth_fix(fixes: [u8], number: Int) -> [u8] {
  rest = fixes_from(fixes, number)
  rest[..first_fix_size(rest)]
}

pub spec fn fixes_from(fixes: [u8], number: Int) -> [u8] {
  if number <= 0 { return fixes }
  rest = fixes_from(fixes, number - 1)
  rest[first_fix_size(rest)..]
}

pub spec fn first_fix_size(fixes: [u8]) -> Int {
  if fixes.is_empty() { return 0 }
  1 + (fixes[1..].find_where(byte => byte >= high_bit) else fixes.size - 1)
}

pub spec fn is_whole_fix(fix: [u8]) -> Bool {
  fix.size >= 1 and fix[0] >= high_bit and every at in 1..fix.size { is_printable(fix[at]) }
}
