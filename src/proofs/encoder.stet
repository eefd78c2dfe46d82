// Why an image finds just the rules that it was made from. The encoder is proved to write the bytes
// that `trie_bytes` gives, and the lemmas here show what a lookup makes of those.
part of encoder

spec fn low_byte(number: Int) -> u8 { u8(number.floor_mod(256)) }

spec fn fix_bytes(fix: Fix) -> [u8] { [low_byte(image.high_bit + fix.cut)] + fix.letters }

spec fn chain_bytes(chain: [u8]) -> [u8] {
  if chain.is_empty() { return [] }
  if chain.size < 3 { return [chain[0]] + chain_bytes(chain[1..]) }
  node = 0x8000 + chain[0] * 1024 + chain[1] * 32 + chain[2]
  [low_byte(node / 256), low_byte(node)] + chain_bytes(chain[3..])
}

spec fn fork_bytes(key: u8, skip: Int) -> [u8] {
  if skip < 256 { return [low_byte(image.fork_tag + key), low_byte(skip)] }
  [low_byte(image.long_fork_tag + key), low_byte(skip / 256), low_byte(skip)]
}

spec fn leaf_bytes(leaf: Leaf) -> [u8] {
  (node, number) = (low_byte(image.leaf_tag + leaf.tail), leaf.fix_number)
  if leaf.trie is :spared { return [node] }
  if number < image.high_bit { return [node, low_byte(number)] }
  [node, low_byte(image.high_bit + number / 256), low_byte(number)]
}

spec fn key_at(leaf: Leaf, depth: Int) -> Int {
  if 0 <= depth < leaf.path.size { leaf.path[depth] } else { -1 }
}

// Returns the depth at which the leaves' paths part, or else where their typo ends.
spec fn chain_end(leaves: [Leaf], depth: Int) -> Int {
  decreases max((leaves.first()?.path.size else 0) - depth, 0)
  claim result >= depth
  claim if leaves.size > 0 and depth < leaves[0].path.size {
    (first, last) = (leaves[0], leaves[leaves.size - 1])
    result < first.path.size
      and (result == first.path.size - 1 or key_at(first, result) != key_at(last, result))
      and every at in depth..result { key_at(first, at) == key_at(last, at) }
  }

  if leaves.is_empty() or depth >= leaves[0].path.size - 1 { return depth }
  if key_at(leaves[0], depth) != key_at(leaves[leaves.size - 1], depth) { return depth }
  chain_end(leaves, depth + 1)
}

// Returns how many of the first leaves have the same key at this depth.
spec fn first_branch_size(leaves: [Leaf], depth: Int) -> Int {
  if leaves.is_empty() { return 0 }
  key = key_at(leaves[0], depth)
  leaves.find_where(leaf => key_at(leaf, depth) != key) else leaves.size
}

spec fn trie_bytes(leaves: [Leaf], depth: Int) -> [u8] {
  decreases leaves.size

  if leaves.is_empty() or not (0 <= depth < leaves[0].path.size) { return [] }
  end = chain_end(leaves, depth)
  chain = chain_bytes(leaves[0].path[depth..end])
  split = first_branch_size(leaves, end)
  if not (0 < split < leaves.size) { return chain + leaf_bytes(leaves[0]) }
  branch = trie_bytes(leaves[..split], end + 1)
  chain + fork_bytes(leaves[0].path[end], branch.size) + branch + trie_bytes(leaves[split..], end)
}

// Whether each fix's number fits in a leaf.
spec fn have_numbers(leaves: [Leaf]) -> Bool {
  every leaf in leaves { leaf.fix_number <= image.max_fix_number }
}

// Whether the leaves are in order, and all have the same first `depth` keys and at least one more.
spec fn is_branch(leaves: [Leaf], depth: Int) -> Bool {
  leaves.size > 0
    and depth >= 0
    and every leaf in leaves {
      depth < leaf.path.size and every at in 0..depth { key_at(leaf, at) == key_at(leaves[0], at) }
    }
    and every j in 0..leaves.size {
      every i in 0..j { not leaves[j].path.less(leaves[i].path) }
    }
}

proof fn keys_ascend(leaves: [Leaf], depth: Int) {
  require is_branch(leaves, depth)
  claim every j in 0..leaves.size {
    every i in 0..j { key_at(leaves[i], depth) <= key_at(leaves[j], depth) }
  }
}

// What the first and the last of sorted leaves share, they all do.
proof fn all_share_chain(leaves: [Leaf], depth: Int) {
  require is_branch(leaves, depth)
  decreases leaves[0].path.size - depth
  claim is_branch(leaves, chain_end(leaves, depth))

  if chain_end(leaves, depth) > depth {
    // Each leaf's key lies between the first's and the last's, which are the same.
    keys_ascend(leaves, depth)
    all_share_chain(leaves, depth + 1)
  }
}

// After its chain, a branch either ends, or splits into two smaller ones.
proof fn branch_splits(leaves: [Leaf], depth: Int) {
  require is_branch(leaves, depth)

  spec end = chain_end(leaves, depth)
  spec split = first_branch_size(leaves, end)
  claim is_branch(leaves, end)
  claim every at, leaf in leaves {
    (key_at(leaf, end) == key_at(leaves[0], end)) == (at < split)
  }

  claim if end == leaves[0].path.size - 1 {
    split == leaves.size
  } else {
    0 < split < leaves.size
      and is_branch(leaves[..split], end + 1)
      and is_branch(leaves[split..], end)
  }

  all_share_chain(leaves, depth)
  keys_ascend(leaves, end)
  prove every at, leaf in leaves {
    (key_at(leaf, end) == key_at(leaves[0], end)) == (at < split)
  }
}

// A leaf has at most a byte for each key of its typo, three for a fork, and three of its own.
spec fn most_trie_bytes(leaves: [Leaf]) -> Int { leaves.sum(leaf => leaf.path.size + 5) }

proof fn chain_is_small(chain: [u8]) { claim chain_bytes(chain).size <= chain.size }

proof fn trie_is_small(leaves: [Leaf], depth: Int) {
  require is_branch(leaves, depth)
  decreases leaves.size
  claim trie_bytes(leaves, depth).size <= most_trie_bytes(leaves) - depth - 3

  branch_splits(leaves, depth)
  end = chain_end(leaves, depth)
  split = first_branch_size(leaves, end)
  chain_is_small(leaves[0].path[depth..end])
  if split < leaves.size {
    trie_is_small(leaves[..split], end + 1)
    trie_is_small(leaves[split..], end)
  }
}

// Whether the newest `count` keys are the first of the leaf's path.
spec fn follows(recent: [u8], leaf: Leaf, count: Int) -> Bool {
  every age in 0..count { image.key_code(recent, age) == key_at(leaf, age) }
}

// How many keys a leaf has, apart from the word break.
spec fn size_of(leaf: Leaf) -> Int { leaf.path.size - 1 }

// Whether no leaf's keys are the first of another's.
spec fn are_apart(leaves: [Leaf]) -> Bool {
  every leaf in leaves {
    every other in leaves { not goes_on_from(other, leaf) }
  }
}

spec fn goes_on_from(longer: Leaf, leaf: Leaf) -> Bool {
  size_of(leaf) < size_of(longer)
    and every at in 0..size_of(leaf) { key_at(leaf, at) == key_at(longer, at) }
}

// Whether the keys have to lead to this leaf.
spec fn leads_to(recent: [u8], leaf: Leaf, is_apart: Bool) -> Bool {
  follows(recent, leaf, leaf.path.size)
    or (is_apart
      and follows(recent, leaf, size_of(leaf))
      and image.key_code(recent, size_of(leaf)) >= 0)
}

spec fn is_right_walk(
  found: image.Walk,
  bytes: [u8],
  leaves: [Leaf],
  recent: [u8],
  is_apart: Bool,
) -> Bool {
  match found {
    :nothing => every leaf in leaves { not leads_to(recent, leaf, is_apart) }
    :leaf(at, size) => every leaf in leaves {
      if leads_to(recent, leaf, is_apart) { size == size_of(leaf) }
    } and any leaf in leaves { is_found(leaf, bytes, at, size, recent) }
    :damaged => false
  }
}

spec fn is_found(leaf: Leaf, bytes: [u8], at: Int, size: Int, recent: [u8]) -> Bool {
  size == size_of(leaf) and follows(recent, leaf, size) and appears_at(bytes, leaf_bytes(leaf), at)
}

proof fn chain_is_read(bytes: [u8], at: Int, recent: [u8], leaf: Leaf, depth: Int, end: Int) {
  require 0 <= depth <= end < leaf.path.size and follows(recent, leaf, depth)
  require appears_at(bytes, chain_bytes(leaf.path[depth..end]), at)
  require at + chain_bytes(leaf.path[depth..end]).size < bytes.size
  decreases end - depth
  claim image.walk(bytes, at, recent, depth)
    == if follows(recent, leaf, end) {
      image.walk(bytes, at + chain_bytes(leaf.path[depth..end]).size, recent, end)
    } else {
      :nothing
    }

  path = leaf.path
  if end - depth >= 3 {
    node = 0x8000 + path[depth] * 1024 + path[depth + 1] * 32 + path[depth + 2]
    prove bytes[at] * 256 + bytes[at + 1] == node

    if follows(recent, leaf, depth + 3) {
      chain_is_read(bytes, at + 2, recent, leaf, depth + 3, end)
    }
  } else if end > depth {
    if follows(recent, leaf, depth + 1) {
      chain_is_read(bytes, at + 1, recent, leaf, depth + 1, end)
    }
  }
}

proof fn fork_is_read(bytes: [u8], at: Int, recent: [u8], depth: Int, key: u8, skip: Int) {
  require key < 32 and 0 <= skip <= 0xffff and appears_at(bytes, fork_bytes(key, skip), at)

  spec after = at + fork_bytes(key, skip).size
  claim image.walk(bytes, at, recent, depth)
    == if image.key_code(recent, depth) < 0 {
      :nothing
    } else if image.key_code(recent, depth) == key {
      image.walk(bytes, after, recent, depth + 1)
    } else {
      image.walk(bytes, after + skip, recent, depth)
    }
}

proof fn trie_is_read(
  bytes: [u8],
  at: Int,
  recent: [u8],
  leaves: [Leaf],
  depth: Int,
  is_apart: Bool,
) {
  require not is_apart or are_apart(leaves)
  require is_branch(leaves, depth) and have_numbers(leaves) and follows(recent, leaves[0], depth)
  require bytes.size <= image.max_size and appears_at(bytes, trie_bytes(leaves, depth), at)
  decreases leaves.size
  claim is_right_walk(image.walk(bytes, at, recent, depth), bytes, leaves, recent, is_apart)

  branch_splits(leaves, depth)
  (first, end) = (leaves[0], chain_end(leaves, depth))
  chain = chain_bytes(first.path[depth..end])
  split = first_branch_size(leaves, end)

  // A leaf can only match if the keys follow the chain, and then take that leaf's side of the fork.
  prove every leaf in leaves {
    if leads_to(recent, leaf, is_apart) {
      follows(recent, first, end)
        and (split == leaves.size or image.key_code(recent, end) == key_at(leaf, end))
    }
  }

  if split == leaves.size {
    chain_is_read(bytes, at, recent, first, depth, end)
  } else {
    (branch, others) = (trie_bytes(leaves[..split], end + 1), trie_bytes(leaves[split..], end))
    fork = fork_bytes(first.path[end], branch.size)
    chain_is_read(bytes, at, recent, first, depth, end)
    fork_is_read(bytes, at + chain.size, recent, end, first.path[end], branch.size)
    after = at + chain.size + fork.size
    if follows(recent, first, end) and image.key_code(recent, end) == first.path[end] {
      trie_is_read(bytes, after, recent, leaves[..split], end + 1, is_apart)
    } else if follows(recent, first, end) {
      trie_is_read(bytes, after + branch.size, recent, leaves[split..], end, is_apart)
    }
  }
}

proof fn fixes_read_back(listed: [Fix], number: Int) {
  require 0 <= number < listed.size and every fix in listed { fix.cut < image.history_size }
  decreases number
  claim image.fixes_from(listed.flat_map(fix_bytes), number) == listed[number..].flat_map(fix_bytes)
  claim image.nth_fix(listed.flat_map(fix_bytes), number) == fix_bytes(listed[number])

  if number > 0 { fixes_read_back(listed, number - 1) }

  first_fix_ends(listed[number..])
}

// A fix's letters have no high bit, and the next fix begins with one.
proof fn first_fix_ends(listed: [Fix]) {
  require listed.size > 0 and every fix in listed { fix.cut < image.history_size }
  claim listed.flat_map(fix_bytes) == fix_bytes(listed[0]) + listed[1..].flat_map(fix_bytes)
  claim image.first_fix_size(listed.flat_map(fix_bytes)) == fix_bytes(listed[0]).size
}

spec fn has_path_of(leaf: Leaf, pattern: [u8]) -> Bool {
  leaf.path.size == pattern.size + 1 and every age in 0..pattern.size {
    keys.code(pattern[pattern.size - 1 - age]) == leaf.path[age]
  }
}

spec fn has_keys_of(leaf: Leaf, rule: Rule) -> Bool {
  leaf.tail == rule.tail
    and has_path_of(leaf, rule.pattern)
    and if rule.star is none { leaf.trie is :plain } else { leaf.trie is :starred }
}

spec fn stands_for(leaf: Leaf, rule: Rule, fixes: [u8]) -> Bool {
  has_keys_of(leaf, rule) and image.nth_fix(fixes, leaf.fix_number) == fix_bytes(rule.fix)
}

proof fn path_is_pattern(leaf: Leaf, rule: Rule, recent: [u8]) {
  require has_keys_of(leaf, rule) and rule.star is none
  claim follows(recent, leaf, leaf.path.size) == rule.is_set_off_by(recent)
  claim if rule.is_set_off_by(recent) {
    every age in 1..rule.pattern.size { not keys.ends_word(recent[age]) }
  }
}

pub proof fn order_is_ignored(table: Image, rules: [Rule], others: [Rule]) {
  require holds_just(table, rules) and holds_exceptions(table, rules)
  require rules.all(rule => others.has(rule)) and others.all(rule => rules.has(rule))
  claim holds_just(table, others)
  claim holds_exceptions(table, others)

  prove every each: Exception { is_needed(each, rules) == is_needed(each, others) }
  prove have_own_endings(rules) == have_own_endings(others)
}

spec fn fixes_of(table: Image) -> [u8] { table.bytes[image.header_size..table.trie_offset] }

spec fn is_trie_of(bytes: [u8], leaves: [Leaf]) -> Bool {
  bytes == trie_bytes(leaves, 0)
    and (if leaves.is_empty() {
      bytes.is_empty()
    } else {
      is_branch(leaves, 0) and not bytes.is_empty()
    })
    and have_numbers(leaves)
}

proof fn whole_trie_is_read(
  table: Image,
  start: Int,
  end: Int,
  leaves: [Leaf],
  recent: [u8],
  is_apart: Bool,
) {
  require 0 <= start <= end <= table.bytes.size and is_trie_of(table.bytes[start..end], leaves)
  require not is_apart or are_apart(leaves)
  claim is_right_walk(
    image.walk_trie(table.bytes, start, end, recent),
    table.bytes,
    leaves,
    recent,
    is_apart,
  )

  if not leaves.is_empty() {
    trie_is_read(table.bytes, start, recent, leaves, 0, is_apart)
  }
}

proof fn edit_is_read(table: Image, at: Int, leaf: Leaf, rule: Rule, size: Int, recent: [u8]) {
  require stands_for(leaf, rule, fixes_of(table)) and leaf.fix_number <= image.max_fix_number
  require appears_at(table.bytes, leaf_bytes(leaf), at)
  require rule.pattern.size <= size <= recent.size
  require every age in 1..size { not keys.ends_word(recent[age]) }
  claim table.edit_at(at, size, recent) == :typo(size, rule.tail, rule.fix.cut, rule.fix.letters)
}

spec fn has_plain_trie(table: Image, rules: [Rule], leaves: [Leaf]) -> Bool {
  is_trie_of(table.bytes[table.tries.plain..], leaves)
    and every rule in rules {
      rule.star is not none or any leaf in leaves { stands_for(leaf, rule, fixes_of(table)) }
    }
    and every leaf in leaves {
      any rule in rules {
        rule.star is none and stands_for(leaf, rule, fixes_of(table))
      }
    }
}

proof fn plain_lookup_is_right(table: Image, rules: [Rule], leaves: [Leaf], recent: [u8]) {
  require has_plain_trie(table, rules, leaves)
  claim if table.plain_lookup(recent) is :nothing {
    every rule in rules { not rule.is_set_off_by(recent) }
  } else {
    is_right(table.plain_lookup(recent), rules, recent)
  }

  whole_trie_is_read(table, table.tries.plain, table.bytes.size, leaves, recent, false)
  found = image.walk_trie(table.bytes, table.tries.plain, table.bytes.size, recent)
  if found is :leaf(at, size) and image.key_code(recent, size) == keys.word_break {
    if leaves.first_where(each => is_found(each, table.bytes, at, size, recent)) is some(leaf) {
      if rules.first_where(each => each.star is none and stands_for(leaf, each, fixes_of(table)))
          is some(rule) {
        path_is_pattern(leaf, rule, recent)
        edit_is_read(table, at, leaf, rule, size, recent)
        prove rule.fires(rules, recent)
      }
    }
  } else {
    prove every rule in rules { not rule.is_set_off_by(recent) } by {
      if rule.star is none
          and leaves.first_where(each => stands_for(each, rule, fixes_of(table))) is some(leaf) {
        path_is_pattern(leaf, rule, recent)
      }
    }
  }
}

proof fn leaves_are_shared_out(leaves: [Leaf]) {
  decreases leaves.size
  claim leaves.count(leaf => leaf.trie is :starred)
      + leaves.count(leaf => leaf.trie is not :starred)
    == leaves.size

  if not leaves.is_empty() { leaves_are_shared_out(leaves[..leaves.size - 1]) }
}

proof fn tries_hold_rules(
  table: Image,
  rules: [Rule],
  all: [Leaf],
  plain: [Leaf],
  starred: [Leaf],
) {
  require all.size == rules.size
  require every index, rule in rules { stands_for(all[index], rule, fixes_of(table)) }
  require every leaf: Leaf {
    plain.has(leaf) == (all.has(leaf) and leaf.trie is not :starred)
  }

  require every leaf: Leaf {
    starred.has(leaf) == (all.has(leaf) and leaf.trie is :starred)
  }

  require is_trie_of(table.bytes[table.tries.plain..], plain)
  require is_trie_of(table.bytes[table.tries.starred..table.tries.spared], starred)
  claim has_plain_trie(table, rules, plain)
  claim has_starred_trie(table, rules, starred)
}

proof fn image_holds_rules(
  table: Image,
  rules: [Rule],
  plain: [Leaf],
  starred: [Leaf],
  words: [List<u8>],
  spared: [Leaf],
) {
  require has_plain_trie(table, rules, plain) and has_starred_trie(table, rules, starred)
  require are_spared_by(words, rules) and has_spared_trie(table, words, spared)
  claim holds_just(table, rules)

  prove every recent: List<u8> { is_right(table.lookup(recent), rules, recent) } by {
    plain_lookup_is_right(table, rules, plain, recent)
    if table.plain_lookup(recent) is :nothing {
      starred_lookup_is_right(table, rules, starred, words, spared, recent)
    }
  }
}
