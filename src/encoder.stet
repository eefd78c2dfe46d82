// Writes rules as an image, in the format that image.stet describes.

import ./image { Image }
import ./keys
import ./rule { Fix, Rule }

part proofs/encoder

pub type TooLarge {}

// A rule as the trie sees it. `path` has the newest key first, and ends with the word break before
// the typo.
type Leaf { path: List<u8>, tail: Size, fix_number: Size }
  claim @path.size >= 2 and @path[@path.size - 1] == keys.word_break and @tail < image.history_size
  claim @path[0] <= keys.word_break
  claim every depth in 1..@path.size - 1 { @path[depth] < keys.word_break }

// Whether the image finds these rules and no others, whatever is typed, and is never found damaged.
pub spec fn holds_just(table: Image, rules: [Rule]) -> Bool {
  opaque
  every recent: List<u8> { is_right(table.lookup(recent), rules, recent) }
}

pub spec fn is_right(found: image.Lookup, rules: [Rule], recent: [u8]) -> Bool {
  match found {
    :nothing => every rule in rules { not rule.is_set_off_by(recent) }
    :typo(size, tail, cut, letters) => any rule in rules {
      rule.is_set_off_by(recent)
        and (size, tail, cut) == (rule.pattern.size, rule.tail, rule.fix.cut)
        and letters == rule.fix.letters
    }
    :damaged => false
  }
}

// No two rules may have the same pattern. Adding a rule at the end always makes the image larger,
// which the search for the most rules that fit relies on. That's why the fixes are numbered in the
// order of their first use: a new rule can't lengthen an earlier one's number.
pub fn encode(rules: [Rule]) -> Image fails TooLarge {
  claim if succeeds { holds_just(result, rules) }

  // A rule takes at least a byte, and at most seven more than its keys and its fix's letters.
  spec most = image.header_size + rules.sum(rule => 7 + rule.pattern.size + rule.fix.letters.size)
  claim if succeeds { image.header_size + rules.size <= result.bytes.size <= most }
  claim if fails { most > image.max_size }

  (fixes, numbered) = number_fixes(rules)
  var leaves = take numbered

  // A word break has the largest code, so a path sorts after the longer ones that it begins. A leaf
  // has to be its node's last choice.
  leaves.sort_with((a, b) => a.path < b.path)
  proof if not leaves.is_empty() { trie_is_small(leaves, 0) }
  trie = if leaves.is_empty() { List<u8>() } else { subtrie(leaves, 0) }

  var bytes = List<u8>()
  bytes.put_be16(u16.of(image.header_size + fixes.size + trie.size) else fail TooLarge {})
  bytes.put_be16(u16(image.header_size + fixes.size))

  prove every leaf in leaves {
    any rule in rules { stands_for(leaf, rule, fixes) }
  }

  bytes.extend(fixes)
  bytes.extend(trie)
  table = Image.new(bytes) catch _ { panic("the header was just written") }
  proof image_holds_rules(table, rules, fixes, leaves)
  table
}

// Returns the image's fixes, and a leaf for each rule.
fn number_fixes(rules: [Rule]) -> (List<u8>, List<Leaf>) {
  claim result.1.size == rules.size and every leaf in result.1 { leaf.fix_number < rules.size }
  claim result.0.size + most_trie_bytes(result.1)
    <= rules.sum(rule => 7 + rule.pattern.size + rule.fix.letters.size)
  claim every index, rule in rules { stands_for(result.1[index], rule, result.0) }

  var numbers = Map<Fix, Size>(), fixes = List<u8>(), leaves = List<Leaf>()
  spec var listed = List<Fix>()
  for _done, rule in rules {
    invariant fixes == listed.flat_map(fix_bytes) and listed.size == numbers.size
    invariant every fix, number in numbers { listed.get(number) == fix }
    invariant leaves.size == _done and listed.size <= _done
    invariant fixes.size + most_trie_bytes(leaves)
      <= rules[.._done].sum(each => 7 + each.pattern.size + each.fix.letters.size)
    invariant every index in 0.._done {
      has_keys_of(leaves[index], rules[index])
        and listed.get(leaves[index].fix_number) == rules[index].fix
    }

    if not numbers.has(rule.fix) {
      numbers[rule.fix] = numbers.size
      fixes.push(image.high_bit | u8(rule.fix.cut))
      fixes.extend(rule.fix.letters)
      spec listed = listed + [rule.fix]
    }

    fix_number = numbers.get(rule.fix) else panic("the fix was just numbered")
    leaves.push(Leaf { path: rule.path(), tail: rule.tail, fix_number })
  }

  prove every number, fix in listed { image.nth_fix(fixes, number) == fix_bytes(fix) } by {
    fixes_read_back(listed, number)
  }

  (fixes, leaves)
}

// Encodes sorted leaves whose first `start` keys are the same, and have been matched. Every choice
// at a node gets a fork but the last, which needs no skip, and so begins the next chain.
fn subtrie(leaves: [Leaf], start: Int) -> List<u8> fails TooLarge {
  proved require is_branch(leaves, start)
  claim if succeeds { result == trie_bytes(leaves, start) and have_numbers(leaves) }
  claim if succeeds { result.size >= leaves.size }
  claim if fails {
    trie_bytes(leaves, start).size > 0xffff or not have_numbers(leaves)
  }

  var out = List<u8>(), rest = leaves, depth = start
  loop {
    invariant is_branch(rest, depth)
    invariant out + trie_bytes(rest, depth) == trie_bytes(leaves, start)
    invariant have_numbers(rest) == have_numbers(leaves)
    invariant out.size + rest.size >= leaves.size

    spec chain_start = depth
    first = rest[0]
    typo_size = first.path.size - 1
    chain = first.path[depth..typo_size].common_prefix(rest[rest.size - 1].path[depth..])
    write_chain(chain, edit out)
    depth += chain.size
    prove depth == chain_end(rest, chain_start)
    proof branch_splits(rest, chain_start)
    if depth == typo_size {
      if rest.size > 1 { panic("no two rules have the same pattern") }
      write_leaf(first, edit out)
      return out
    }

    key = first.path[depth]
    branch_size = rest.partition_point(leaf => leaf.path[depth] == key)
    prove branch_size == first_branch_size(rest, depth)
    write_fork(key, subtrie(rest[..branch_size], depth + 1), edit out)
    rest = rest[branch_size..]
  }
}

fn write_chain(chain: [u8], edit out: List<u8>) {
  claim out == old out + chain_bytes(chain)

  var rest = chain
  while not rest.is_empty() {
    invariant out + chain_bytes(rest) == old out + chain_bytes(chain)

    if rest is [first, second, third, ..] {
      out.put_be16(image.triple(first, second, third))
      rest = rest[3..]
    } else {
      out.push(image.chain_tag | keys.Code(rest[0]))
      rest = rest[1..]
    }
  }
}

fn write_fork(key: keys.Code, branch: [u8], edit out: List<u8>) {
  claim fails == (branch.size > 0xffff)
  claim if succeeds { out == old out + fork_bytes(key, branch.size) + branch }

  if u8.of(branch.size) is some(skip) {
    out.extend([image.fork_tag | key, skip])
  } else {
    out.push(image.long_fork_tag | key)
    out.put_be16(u16.of(branch.size) else fail TooLarge {})
  }

  out.extend(branch)
}

fn write_leaf(leaf: Leaf, edit out: List<u8>) {
  claim fails == (leaf.fix_number > image.max_fix_number)
  claim if succeeds { out == old out + leaf_bytes(leaf) }

  out.push(image.leaf_tag | u8(leaf.tail))
  if leaf.fix_number < image.high_bit {
    out.push(u8(leaf.fix_number))
  } else if leaf.fix_number <= image.max_fix_number {
    out.put_be16(u16(image.high_bit) << 8 | u16(leaf.fix_number))
  } else {
    fail TooLarge {}
  }
}
