// Why a lookup finds just the exceptions that the rules need.
part of encoder

pub proof fn exceptions_are_read(table: Image, rules: [Rule], quotes: image.Quotes, inside: [u8]) {
  require holds_exceptions(table, rules) and is_one_word(inside)
  require inside.size <= image.history_size
  claim image.excepts(table.bytes[image.header_size..table.trie_offset], quotes, inside)
    == any exception: Exception {
      is_needed(exception, rules) and exception.covers(quotes, inside)
    }
}

spec fn is_written_as(exception: Exception, bytes: [u8]) -> Bool {
  size = exception.pattern.size
  tag = if exception.is_exact { image.exactly_tag } else { image.at_least_tag }
  bytes.size == size + 3
    and bytes[0] == tag + exception.opening
    and bytes[1] == exception.closing
    and bytes[size + 2] == keys.word_break
    and every age in 0..size {
      keys.code(exception.pattern[size - 1 - age]) == bytes[2 + age]
    }
}

spec fn has_just(bytes: [u8], listed: [Exception]) -> Bool {
  opaque
  every quotes: image.Quotes {
    every inside: List<u8> {
      if is_one_word(inside) {
        image.excepts(bytes, quotes, inside)
          == any exception in listed { exception.covers(quotes, inside) }
      }
    }
  }
}

proof fn image_holds_exceptions(table: Image, rules: [Rule], listed: [Exception]) {
  require table.looks_in_quotes and has_just(fixes_of(table), listed)
  require every each: Exception { listed.has(each) == is_needed(each, rules) }
  claim holds_exceptions(table, rules)
}

// The exceptions come after the fixes, and don't change how those are counted.
proof fn fixes_come_first(fixes: [u8], after: [u8], number: Int) {
  require after.is_empty() or after[0] >= image.high_bit
  require not image.fixes_from(fixes, number).is_empty()
  decreases max(number, 0)
  claim image.fixes_from(fixes + after, number) == image.fixes_from(fixes, number) + after
  claim image.nth_fix(fixes + after, number) == image.nth_fix(fixes, number)

  if number > 0 { fixes_come_first(fixes, after, number - 1) }
}
