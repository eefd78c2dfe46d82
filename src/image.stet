// The image's format, and the lookup that a keyboard runs on it after every key.
//
//   2 bytes   the size of the image, with every bit flipped
//   2 bytes   the offset of the trie
//   the fixes, and then any exceptions
//   the trie, which is empty if there are no typos
//
// Numbers of two bytes have their high byte first. The trie is read from the newest key backward,
// and is made of these nodes, where k, a, b and c are key codes (keys.stet):
//
//   000kkkkk            chain      The next key has to be k.
//   1aaaaabb bbbccccc   chain      The next three keys have to be a, b and c.
//   001kkkkk skip       fork       If the next key is k, take it and read on. If it isn't, jump
//   010kkkkk skip skip  long fork  over `skip` bytes, and try the same key there.
//   011ttttt number     leaf       The next key has to be a word break, and then a typo is found.
//
// A leaf has the number of a fix, as 0nnnnnnn or 1nnnnnnn nnnnnnnn. The fixes are numbered from 0,
// and each is a byte 1ccccccc and then any number of printable ASCII letters. To correct the typo,
// erase the newest t keys (the tail) and c more (the cut), type the letters, and type the tail
// again. So a fix holds only the mistake itself, and "recieve" shares its fix with "wierd".
//
// An image with starred typos has three tries in place of the one:
//
//   00011100  a chain that no key can take, so that firmware from before stars corrects nothing
//   2 bytes   the offset of the spared trie
//   2 bytes   the offset of the plain trie
//   the starred trie, in which any letters, and then a word break, may come after a leaf's keys
//   the spared trie, of the words at which no starred typo fires. Its leaves have no number.
//   the plain trie, which is read first
//
// The last two may be empty. No starred typo ends with another, so a lookup never has to go back.
// None fires in a word that has both a small letter and a capital that isn't its first letter.
//
// If a word has single quotes at its ends, and nothing is found in it, it's looked up again without
// them. A typo that's found then is corrected unless the word matches an exception:
//
//   110ooooo or 111ooooo   The word has at least o opening quotes, or exactly o,
//   000ccccc               at least c closing ones,
//   000kkkkk ...           and otherwise these keys, from the newest back to a word break.
//
// An image from before quotes has its size as it is. It has no exceptions, so quotes are never left
// out for it. Firmware from before quotes reads neither the size nor the exceptions.

// No image, however damaged, can crash the lookup.
must not panic

import ./keys

part image_format, in_quotes

pub const header_size = 4
pub const starred_header_size = 5
pub const max_size = 65_535
pub const max_fix_number = 0x7fff

// A keyboard remembers this many keys: a typo, and the word break on each side of it.
pub const history_size = 32
pub const max_typo_size = history_size - 2

pub const chain_tag: u8 = 0b000_00000
pub const fork_tag: u8 = 0b001_00000
pub const long_fork_tag: u8 = 0b010_00000
pub const leaf_tag: u8 = 0b011_00000
pub const at_least_tag: u8 = 0b110_00000
pub const exactly_tag: u8 = 0b111_00000
const tag_mask: u8 = 0b111_00000
pub const starred_mark: u8 = 0b000_11100

// Marks a chain of three keys, a fix's number that takes two bytes, and the start of a fix.
pub const high_bit: u8 = 0b1000_0000

pub type Damaged { pub offset: Int }

Damaged is Shown {
  fn text(self) -> Text { "not a typo table, or damaged at byte {@offset}" }
}

// Where each trie begins. One that's empty begins where the next does, or at the image's end.
pub data Tries { starred: Size, spared: Size, plain: Size }

// Only the headers have been checked. Other damage is found when a lookup reaches it.
pub type Image {
  pub readonly bytes: List<u8>,
  pub readonly trie_offset: Size,
  pub readonly tries: Tries,
  pub readonly looks_in_quotes: Bool,
}
  where header_size <= trie_offset <= tries.starred <= tries.spared <= tries.plain <= bytes.size
    and bytes.size <= max_size

pub fn Image.new(take bytes: List<u8>) -> Image {
  claim if succeeds {
    result.bytes == old bytes and result.bytes.be16(2) == result.trie_offset and result.has_tries()
  }

  claim if succeeds {
    result.looks_in_quotes == (result.bytes.be16(0) != result.bytes.size)
  }

  written_size = bytes.be16(0) else fail Damaged { offset: 0 }
  size = bytes.size
  looks_in_quotes = ~written_size == size
  if not looks_in_quotes and written_size != size { fail Damaged { offset: 0 } }
  trie_offset = bytes.be16(2) else fail Damaged { offset: 2 }
  if not (header_size <= trie_offset <= size) { fail Damaged { offset: 2 } }

  var tries = Tries { starred: trie_offset, spared: trie_offset, plain: trie_offset }
  if bytes.get(trie_offset) == starred_mark {
    damage = Damaged { offset: trie_offset }
    tries.starred += starred_header_size
    tries.spared = bytes.be16(Int(trie_offset) + 1) else fail damage
    tries.plain = bytes.be16(Int(trie_offset) + 3) else fail damage
    if not (tries.starred < tries.spared <= tries.plain <= size) { fail damage }
  }

  Image { bytes, trie_offset, tries, looks_in_quotes }
}

// A typo that spans the newest `size` keys, and how to correct it.
pub data Match { size: Size, tail: Size, cut: Size, letters: [u8] }

// Looks for a typo that ends at the newest key. `recent` has the newest key first.
pub fn Image.find(self, recent: [u8]) -> Match? {
  from self

  // A match reaches back exactly to the start of a word, and erases nothing before that.
  claim if succeeds and result is some(found) {
    found.size < recent.size
      and keys.ends_word(recent[found.size])
      and 1 <= found.tail + found.cut <= found.size
      and every age in 1..found.size { not keys.ends_word(recent[age]) }
  }

  // It reads the image as the format says.
  claim if @lookup(recent) is :nothing { succeeds and result is none }
  claim if @lookup(recent) is :typo(size, tail, cut, letters) {
    succeeds
      and result is some(found)
      and (found.size, found.tail, found.cut) == (size, tail, cut)
      and found.letters == letters
  }

  claim terminates
  claim never allocates

  if @follow(@tries.plain, @bytes.size, recent) is some((leaf, size))
      and code_at(recent, size) == keys.word_break {
    return @match_at(leaf, size, recent)
  }

  (leaf, typo_size) = try @follow(@tries.starred, @tries.spared, recent)
  size = try starred_word_size(recent, typo_size)
  if is_in_mixed_capitals(recent[..size]) { return none }
  if @follow(@tries.spared, @tries.plain, recent) is some((_, spared_size))
      and spared_size == size {
    return none
  }

  @match_at(leaf, size, recent)
}

// Returns the size of the word that ends with a starred typo, if the star can stand for the rest.
fn starred_word_size(recent: [u8], typo_size: Size) -> Size? {
  claim if result is some(size) {
    is_starred_word(recent, typo_size, size)
  } else {
    every size in 0..=max_typo_size { not is_starred_word(recent, typo_size, size) }
  }

  for size in typo_size..max_typo_size + 1 {
    key = try recent.get(size)
    if keys.ends_word(key) { return size }
    if not key.is_letter() { return none }
  }

  none
}

// A word such as "visitAssign" is likely to be a name that joins several. It has the newest key
// first, so its first letter is the last one here.
fn is_in_mixed_capitals(word: [u8]) -> Bool {
  claim result == has_mixed_capitals(word, word.size)

  first = word.find_last_where(key => key.is_letter()) else return false
  word.any(key => key is 'a'..='z') and word[..first].any(key => key is 'A'..='Z')
}

// Returns the leaf that the recent keys lead to in the trie from `start` to `end`, and how many
// keys were taken. The key after those is for the caller to judge.
fn Image.follow(self, start: Size, end: Size, recent: [u8]) -> (Size, Size)? {
  require start <= max_size
  spec walked = walk_trie(@bytes, start, end, recent)
  claim if walked is :nothing { succeeds and result is none }
  claim if walked is :leaf(at, size) {
    succeeds and result is some(found) and found.0 == at and found.1 == size
  }

  if start == end { return none }
  var at = start, depth: Size = 0
  loop {
    decreases max(@bytes.size - at, 0)
    invariant walked is :damaged or walked == walk(@bytes, at, recent, depth)

    key = try code_at(recent, depth)
    node = @byte(at)
    operand = node & ~tag_mask
    match node & tag_mask {
      image.chain_tag => {
        if key != operand { return none }
        at += 1
        depth += 1
      }
      image.fork_tag => {
        skip = @byte(at + 1)
        at += 2
        if key == operand { depth += 1 } else { at += skip }
      }
      image.long_fork_tag => {
        skip = @two_bytes(at + 1)
        at += 3
        if key == operand { depth += 1 } else { at += skip }
      }
      image.leaf_tag => return (at, depth)
      else => {
        typed = triple(key, try code_at(recent, depth + 1), try code_at(recent, depth + 2))
        if typed != @two_bytes(at) { return none }
        at += 2
        depth += 3
      }
    }
  }
}

// Reads the edit of a leaf that was found in a word of `size` keys.
fn Image.match_at(self, leaf: Size, size: Size, recent: [u8]) -> Match {
  from self
  require size < recent.size and leaf < @bytes.size
  claim if succeeds {
    result.size == size
      and 1 <= result.tail + result.cut <= size
      and every age in 1..size { not keys.ends_word(recent[age]) }
  }

  claim if @edit_at(leaf, size, recent) is :typo(_, tail, cut, letters) {
    succeeds and (result.tail, result.cut) == (tail, cut) and result.letters == letters
  }

  tail = @bytes[leaf] & ~tag_mask
  (cut, letters) = @fix_of_leaf(leaf)
  if not (1 <= tail + cut <= size) or recent[1..size].any(keys.ends_word) {
    fail Damaged { offset: leaf }
  }

  Match { size, tail, cut, letters }
}

// Returns the node for a chain of three keys.
pub fn triple(first: keys.Code, second: keys.Code, third: keys.Code) -> u16 {
  claim result == 0x8000 + first * 1024 + second * 32 + third

  (u16(high_bit) << 8) | (u16(first) << 10) | (u16(second) << 5) | u16(third)
}

fn code_at(recent: [u8], depth: Int) -> keys.Code? { keys.code(try recent.get(depth)) }

// Returns the cut and the letters. Counting through the fixes is slower than following an offset,
// but it only happens when a typo is found, and a number is more likely to fit in one byte.
fn Image.fix_of_leaf(self, leaf: Size) -> (Size, [u8]) {
  claim if leaf + 1 < @bytes.size and fix_number_at(@bytes, leaf + 1) is some(wanted) {
    fix = nth_fix(@bytes[header_size..@trie_offset], wanted)
    if is_whole_fix(fix) {
      succeeds and result.0 == fix[0] - high_bit and result.1 == fix[1..]
    }
  }

  first = @byte(leaf + 1)
  number = if first < high_bit { u16(first) } else { @two_bytes(leaf + 1) & max_fix_number }

  var rest = @bytes[header_size..@trie_offset]
  for _skipped in 0..number {
    invariant rest == fixes_from(@bytes[header_size..@trie_offset], _skipped)

    rest = rest[fix_size(rest)..]
  }

  if rest.is_empty() or rest[0] < high_bit { fail Damaged { offset: leaf } }
  letters = rest[1..fix_size(rest)]
  if not letters.all(is_printable) { fail Damaged { offset: leaf } }
  (rest[0] - high_bit, letters)
}

// Returns the size of the first fix, or 0 if there's none.
fn fix_size(fixes: [u8]) -> Size {
  claim min(1, fixes.size) <= result <= fixes.size
  claim result == first_fix_size(fixes)

  for at in 1..fixes.size {
    if fixes[at] >= high_bit { return at }
  }

  fixes.size
}

pub fn is_printable(letter: u8) -> Bool { letter is ' '..='~' }

fn Image.byte(self, at: Int) -> u8 { @bytes.get(at) else fail Damaged { offset: at } }

fn Image.two_bytes(self, at: Int) -> u16 { @bytes.be16(at) else fail Damaged { offset: at } }
