// Writes rules as an image, in the format that image.stet describes. sparing.stet and
// exceptions.stet decide which words the image has to protect from those rules.

import ./exceptions { is_needed }
import ./image { Image }
import ./keys
import ./rule { Exception, Fix, Rule, is_word, path_of, word_so_far }
import ./sparing { are_spared_by }
import ./stars { fires_at }

part proofs/encoder, proofs/encoded_exceptions, proofs/starred_tries

pub type TooLarge {}

type Trie = plain | starred | spared

// A rule or a spared word, as its trie sees it. `path` has the newest key first, and ends with the
// word break before the typo. A spared word has no edit.
type Leaf { trie: Trie, path: List<u8>, tail: Size = 0, fix_number: Size = 0 }
  claim @trie is not :spared or @fix_number == 0
  claim @path.size >= 2 and @path[@path.size - 1] == keys.word_break and @tail < image.history_size
  claim @path[0] <= keys.word_break
  claim every depth in 1..@path.size - 1 { @path[depth] < keys.word_break }

// Whether the image finds these rules and no others, whatever is typed, and is never found damaged.
pub spec fn holds_just(table: Image, rules: [Rule]) -> Bool {
  opaque
  every recent: List<u8> { is_right(table.lookup(recent), rules, recent) }
}

pub spec fn is_right(found: image.Lookup, rules: [Rule], recent: [u8]) -> Bool {
  match found {
    :nothing => every rule in rules {
      if rule.star is none or have_own_endings(rules) { not rule.fires(rules, recent) }
    }
    :typo(size, tail, cut, letters) => any rule in rules {
      rule.fires(rules, recent)
        and size == if rule.star is none { rule.pattern.size } else { image.word_size(recent) }
        and (tail, cut) == (rule.tail, rule.fix.cut)
        and letters == rule.fix.letters
    }
    :damaged => false
  }
}

// Whether no starred rule's pattern ends with a shorter one's, which it would hide.
pub spec fn have_own_endings(rules: [Rule]) -> Bool {
  every rule in rules {
    every other in rules {
      if rule.star is not none
          and other.star is not none
          and other.pattern.ends_with(rule.pattern) {
        other.pattern == rule.pattern
      }
    }
  }
}

// Whether the image has the exceptions that the rules need and no others, and is marked for quotes.
pub spec fn holds_exceptions(table: Image, rules: [Rule]) -> Bool {
  opaque
  table.looks_in_quotes and every quotes: image.Quotes {
    every inside: List<u8> {
      if is_one_word(inside) {
        image.excepts(fixes_of(table), quotes, inside) == any exception: Exception {
          is_needed(exception, rules) and exception.covers(quotes, inside)
        }
      }
    }
  }
}

pub spec fn is_one_word(inside: [u8]) -> Bool {
  inside.size >= 2 and keys.ends_word(inside[inside.size - 1])
}

// No two rules of one kind may have the same pattern. Adding a rule at the end always makes the
// image larger, which the search for the most rules that fit relies on. That's why the fixes are
// numbered in the order of their first use: a new rule can't lengthen an earlier one's number.
pub fn encode(rules: [Rule]) -> Image fails TooLarge {
  claim if succeeds {
    holds_just(result, rules) and holds_exceptions(result, rules)
  }

  // A rule takes at least a byte. Plain ones take at most seven more than their keys and letters,
  // and an exception takes three more than its keys.
  claim if succeeds { image.header_size + rules.size <= result.bytes.size }
  spec most = image.header_size
    + rules.sum(rule => 7 + rule.pattern.size + rule.fix.letters.size)
    + exceptions.needed_by(rules).sum(each => 3 + each.pattern.size)
  claim if rules.all(rule => rule.star is none) {
    if succeeds { result.bytes.size <= most } else { most > image.max_size }
  }

  (own_fixes, numbered) = number_fixes(rules)
  fixes = with_exceptions(own_fixes, exceptions.needed_by(rules))
  prove every index, rule in rules { stands_for(numbered[index], rule, fixes) } by {
    fixes_come_first(own_fixes, fixes[own_fixes.size..], numbered[index].fix_number)
  }

  words = sparing.words_for(rules)
  var spared = words.map(word => Leaf { trie: :spared, path: path_of(word) })
  var starred = numbered.filter(leaf => leaf.trie is :starred)
  spec all = numbered
  var plain = take numbered
  plain.retain(leaf => leaf.trie is not :starred)
  proof leaves_are_shared_out(all)
  prove plain.size + starred.size == rules.size
  prove if rules.all(rule => rule.star is none) { plain == all and starred.is_empty() }
  prove every leaf: Leaf {
    plain.has(leaf) == (all.has(leaf) and leaf.trie is not :starred)
  }

  prove every leaf: Leaf {
    starred.has(leaf) == (all.has(leaf) and leaf.trie is :starred)
  }

  table =
    assemble(fixes, sorted_trie(edit starred), sorted_trie(edit spared), sorted_trie(edit plain))

  proof tries_hold_rules(table, rules, all, plain, starred)
  prove has_spared_trie(table, words, spared)
  proof image_holds_rules(table, rules, plain, starred, words, spared)
  proof image_holds_exceptions(table, rules, exceptions.needed_by(rules))
  table
}

fn assemble(fixes: [u8], starred: [u8], spared: [u8], plain: [u8]) -> Image fails TooLarge {
  proved require not starred.is_empty()
    or (spared.is_empty() and plain.first() != image.starred_mark)
  spec size = image.header_size
    + fixes.size
    + starred.size
    + spared.size
    + plain.size
    + if starred.is_empty() { 0 } else { image.starred_header_size }
  claim fails == (size > image.max_size)
  claim if succeeds {
    result.bytes.size == size
      and result.looks_in_quotes
      and fixes_of(result) == fixes
      and result.bytes[result.tries.starred..result.tries.spared] == starred
      and result.bytes[result.tries.spared..result.tries.plain] == spared
      and result.bytes[result.tries.plain..] == plain
  }

  trie_offset = image.header_size + fixes.size
  starred_offset = trie_offset + if starred.is_empty() { 0 } else { image.starred_header_size }
  spared_offset = starred_offset + starred.size
  plain_offset = spared_offset + spared.size

  var bytes = List<u8>()
  bytes.put_be16(~(u16.of(plain_offset + plain.size) else fail TooLarge {}))
  bytes.put_be16(u16(trie_offset))
  bytes.extend(fixes)
  if not starred.is_empty() {
    bytes.push(image.starred_mark)
    bytes.put_be16(u16(spared_offset))
    bytes.put_be16(u16(plain_offset))
  }

  bytes.extend(starred)
  bytes.extend(spared)
  bytes.extend(plain)
  Image.new(bytes) catch _ { panic("the headers were just written") }
}

fn with_exceptions(fixes: [u8], needed: [Exception]) -> List<u8> {
  proved require every byte in fixes { byte < image.at_least_tag }
  claim result.size == fixes.size + needed.sum(each => 3 + each.pattern.size)
  claim result.starts_with(fixes)
  claim result.size == fixes.size or result[fixes.size] >= image.high_bit
  claim has_just(result, needed)

  var bytes = copy fixes
  for _done, exception in needed {
    // Only an exception's first byte has a tag, so no match begins inside one or runs on into one.
    invariant has_just(bytes, needed[.._done])

    bytes.append(exception_bytes(exception))
  }

  bytes
}

fn exception_bytes(exception: Exception) -> List<u8> {
  claim is_written_as(exception, result)

  tag = if exception.is_exact { image.exactly_tag } else { image.at_least_tag }
  [tag + u8(exception.opening), u8(exception.closing)] + path_of(exception.pattern)
}

fn sorted_trie(edit leaves: List<Leaf>) -> List<u8> fails TooLarge {
  claim is_permutation(leaves, old leaves)
  claim if succeeds {
    is_trie_of(result, leaves) and result.first() != image.starred_mark
  }

  claim if succeeds { leaves.size <= result.size <= most_trie_bytes(leaves) }
  claim if fails {
    most_trie_bytes(leaves) > image.max_size or not have_numbers(leaves)
  }

  // A word break has the largest code, so a path sorts after the longer ones that it begins. A leaf
  // has to be its node's last choice.
  leaves.sort_with((a, b) => a.path < b.path)
  proof if not leaves.is_empty() { trie_is_small(leaves, 0) }
  if leaves.is_empty() { [] } else { subtrie(leaves, 0) }
}

// Returns the image's fixes, and a leaf for each rule.
fn number_fixes(rules: [Rule]) -> (List<u8>, List<Leaf>) {
  claim result.1.size == rules.size and every leaf in result.1 { leaf.fix_number < rules.size }
  claim result.0.size + most_trie_bytes(result.1)
    <= rules.sum(rule => 7 + rule.pattern.size + rule.fix.letters.size)
  claim every index, rule in rules { stands_for(result.1[index], rule, result.0) }
  claim every byte in result.0 { byte < image.at_least_tag }

  var numbers = Map<Fix, Size>(), fixes = List<u8>(), leaves = List<Leaf>()
  spec var listed = List<Fix>()
  for _done, rule in rules {
    invariant fixes == listed.flat_map(fix_bytes) and listed.size == numbers.size
    invariant every fix, number in numbers { listed.get(number) == fix }
    invariant leaves.size == _done and listed.size <= _done
    invariant fixes.size + most_trie_bytes(leaves)
      <= rules[.._done].sum(each => 7 + each.pattern.size + each.fix.letters.size)
    invariant every index in 0.._done {
      has_keys_of(leaves[index], rules[index])
        and listed.get(leaves[index].fix_number) == rules[index].fix
    }

    if not numbers.has(rule.fix) {
      numbers[rule.fix] = numbers.size
      fixes.push(image.high_bit | u8(rule.fix.cut))
      fixes.extend(rule.fix.letters)
      spec listed = listed + [rule.fix]
    }

    fix_number = numbers.get(rule.fix) else panic("the fix was just numbered")
    trie: Trie = if rule.star is none { :plain } else { :starred }
    leaves.push(Leaf { trie, path: path_of(rule.pattern), tail: rule.tail, fix_number })
  }

  prove every number, fix in listed { image.nth_fix(fixes, number) == fix_bytes(fix) } by {
    fixes_read_back(listed, number)
  }

  (fixes, leaves)
}

// Encodes sorted leaves whose first `start` keys are the same, and have been matched. Every choice
// at a node gets a fork but the last, which needs no skip, and so begins the next chain.
fn subtrie(leaves: [Leaf], start: Int) -> List<u8> fails TooLarge {
  proved require is_branch(leaves, start)
  claim if succeeds { result == trie_bytes(leaves, start) and have_numbers(leaves) }
  claim if succeeds { result.size >= leaves.size }
  claim if fails {
    trie_bytes(leaves, start).size > 0xffff or not have_numbers(leaves)
  }

  var out = List<u8>(), rest = leaves, depth = start
  loop {
    invariant is_branch(rest, depth)
    invariant out + trie_bytes(rest, depth) == trie_bytes(leaves, start)
    invariant have_numbers(rest) == have_numbers(leaves)
    invariant out.size + rest.size >= leaves.size

    spec chain_start = depth
    first = rest[0]
    typo_size = first.path.size - 1
    chain = first.path[depth..typo_size].common_prefix(rest[rest.size - 1].path[depth..])
    write_chain(chain, edit out)
    depth += chain.size
    prove depth == chain_end(rest, chain_start)
    proof branch_splits(rest, chain_start)
    if depth == typo_size {
      if rest.size > 1 { panic("no two rules have the same pattern") }
      write_leaf(first, edit out)
      return out
    }

    key = first.path[depth]
    branch_size = rest.partition_point(leaf => leaf.path[depth] == key)
    prove branch_size == first_branch_size(rest, depth)
    write_fork(key, subtrie(rest[..branch_size], depth + 1), edit out)
    rest = rest[branch_size..]
  }
}

fn write_chain(chain: [u8], edit out: List<u8>) {
  claim out == old out + chain_bytes(chain)

  var rest = chain
  while not rest.is_empty() {
    invariant out + chain_bytes(rest) == old out + chain_bytes(chain)

    if rest is [first, second, third, ..] {
      out.put_be16(image.triple(first, second, third))
      rest = rest[3..]
    } else {
      out.push(image.chain_tag | keys.Code(rest[0]))
      rest = rest[1..]
    }
  }
}

fn write_fork(key: keys.Code, branch: [u8], edit out: List<u8>) {
  claim fails == (branch.size > 0xffff)
  claim if succeeds { out == old out + fork_bytes(key, branch.size) + branch }

  if u8.of(branch.size) is some(skip) {
    out.extend([image.fork_tag | key, skip])
  } else {
    out.push(image.long_fork_tag | key)
    out.put_be16(u16.of(branch.size) else fail TooLarge {})
  }

  out.extend(branch)
}

fn write_leaf(leaf: Leaf, edit out: List<u8>) {
  claim fails == (leaf.fix_number > image.max_fix_number)
  claim if succeeds { out == old out + leaf_bytes(leaf) }

  out.push(image.leaf_tag | u8(leaf.tail))
  if leaf.trie is :spared { return }
  if leaf.fix_number < image.high_bit {
    out.push(u8(leaf.fix_number))
  } else if leaf.fix_number <= image.max_fix_number {
    out.put_be16(u16(image.high_bit) << 8 | u16(leaf.fix_number))
  } else {
    fail TooLarge {}
  }
}
