// Why the starred and spared tries together find a starred rule just when it fires.
part of encoder

spec fn has_starred_trie(table: Image, rules: [Rule], leaves: [Leaf]) -> Bool {
  is_trie_of(table.bytes[table.tries.starred..table.tries.spared], leaves)
    and every rule in rules {
      rule.star is none or any leaf in leaves { stands_for(leaf, rule, fixes_of(table)) }
    }
    and every leaf in leaves {
      any rule in rules {
        rule.star is not none and stands_for(leaf, rule, fixes_of(table))
      }
    }
}

spec fn has_spared_trie(table: Image, words: [List<u8>], leaves: [Leaf]) -> Bool {
  is_trie_of(table.bytes[table.tries.spared..table.tries.plain], leaves)
    and every word in words {
      any leaf in leaves { has_path_of(leaf, word) }
    }
    and every leaf in leaves {
      any word in words { has_path_of(leaf, word) }
    }
}

// A lookup follows a word's path just when the word so far ends with that word.
proof fn path_is_ending(leaf: Leaf, word: [u8], recent: [u8]) {
  require has_path_of(leaf, word) and is_word(word)
  claim follows(recent, leaf, word.size) == word_so_far(recent).ends_with(word)

  typed = word_so_far(recent)
  prove every age in 0..min(word.size, typed.size) {
    (image.key_code(recent, age) == key_at(leaf, age))
      == (typed[typed.size - 1 - age] == word[word.size - 1 - age])
  }
}

proof fn path_is_starred(leaf: Leaf, rule: Rule, recent: [u8]) {
  require has_keys_of(leaf, rule) and rule.star is not none

  spec size = image.word_size(recent)
  claim (size < recent.size and fires_at(word_so_far(recent), rule.pattern))
    == (follows(recent, leaf, size_of(leaf)) and image.is_starred_word(recent, size_of(leaf), size))
  claim if follows(recent, leaf, size_of(leaf)) { size_of(leaf) <= size }
}

proof fn spared_word_is_found(table: Image, words: [List<u8>], leaves: [Leaf], recent: [u8]) {
  require has_spared_trie(table, words, leaves) and every word in words { is_word(word) }
  require image.word_size(recent) < recent.size

  spec found = image.walk_trie(table.bytes, table.tries.spared, table.tries.plain, recent)
  claim found is not :damaged
  claim (found is :leaf(_, size) and size == image.word_size(recent))
    == any word in words { word == word_so_far(recent) }

  whole_trie_is_read(table, table.tries.spared, table.tries.plain, leaves, recent, false)
  prove every leaf in leaves {
    every word in words {
      if has_path_of(leaf, word) {
        (follows(recent, leaf, word.size) and word.size == image.word_size(recent))
          == (word == word_so_far(recent))
      }
    }
  } by {
    path_is_ending(leaf, word, recent)
  }
}

proof fn starred_leaves_are_apart(table: Image, rules: [Rule], leaves: [Leaf]) {
  require has_starred_trie(table, rules, leaves) and have_own_endings(rules)
  claim are_apart(leaves)

  prove every leaf in leaves {
    every longer in leaves { not goes_on_from(longer, leaf) }
  } by {
    if rules.first_where(each => each.star is not none and has_keys_of(leaf, each)) is some(rule)
        and rules.first_where(each => each.star is not none and has_keys_of(longer, each))
          is some(other)
        and goes_on_from(longer, leaf) {
      longer_path_has_ending(leaf, rule.pattern, longer, other.pattern)
    }
  }
}

proof fn longer_path_has_ending(leaf: Leaf, word: [u8], longer: Leaf, other: [u8]) {
  require has_path_of(leaf, word) and is_word(word)
  require has_path_of(longer, other) and is_word(other) and goes_on_from(longer, leaf)
  claim other.ends_with(word)
}

proof fn starred_lookup_is_right(
  table: Image,
  rules: [Rule],
  leaves: [Leaf],
  words: [List<u8>],
  spared: [Leaf],
  recent: [u8],
) {
  require has_starred_trie(table, rules, leaves)
  require are_spared_by(words, rules) and has_spared_trie(table, words, spared)
  require every rule in rules { not rule.is_set_off_by(recent) }
  claim is_right(table.starred_lookup(recent), rules, recent)

  is_apart = have_own_endings(rules)
  if is_apart { starred_leaves_are_apart(table, rules, leaves) }
  whole_trie_is_read(table, table.tries.starred, table.tries.spared, leaves, recent, is_apart)
  found = image.walk_trie(table.bytes, table.tries.starred, table.tries.spared, recent)
  size = image.word_size(recent)
  if size < recent.size { spared_word_is_found(table, words, spared, recent) }

  // The keys lead to the leaf of any starred rule that fires.
  prove every rule in rules {
    if is_apart and rule.star is not none and rule.fires(rules, recent) {
      found is :leaf(_, typo_size) and image.is_starred_word(recent, typo_size, size)
    }
  } by {
    if leaves.first_where(each => has_keys_of(each, rule)) is some(leaf) {
      path_is_starred(leaf, rule, recent)
      prove leads_to(recent, leaf, is_apart)
    }
  }

  if found is :leaf(at, typo_size)
      and leaves.first_where(each => is_found(each, table.bytes, at, typo_size, recent))
        is some(leaf)
      and rules.first_where(
        each => each.star is not none and stands_for(leaf, each, fixes_of(table))
      ) is some(rule) {
    path_is_starred(leaf, rule, recent)
    if image.is_starred_word(recent, typo_size, size)
        and not image.has_mixed_capitals(recent, size) {
      edit_is_read(table, at, leaf, rule, size, recent)
      prove rule.fires(rules, recent) == not any word in words { word == word_so_far(recent) }
    }
  }
}
