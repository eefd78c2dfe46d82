import ./rule { Timing }
import ./samples { Word, numbered_word }

test "the format, worked by hand" {
  rules = [
    Rule("teh", "the", :at_word_end),
    Rule("wierd", "weird", :at_once),
    Rule("thier", "their", :at_once),
  ]
  header: List<u8> = [0xff, 0xff - 29, 0, 10]
  fixes: List<u8> = [0x82, 'h', 'e', 0x82, 'e', 'i']
  wierd: List<u8> = [0b001_00011, 5, 0b1_10001_00, 0b100_01000, 0b000_10110, 0b011_00010, 1]
  thier: List<u8> = [0b001_10001, 5, 0b1_00100_01, 0b000_00111, 0b000_10011, 0b011_00001, 1]
  teh: List<u8> = [0b1_11011_00, 0b111_00100, 0b000_10011, 0b011_00001, 0]
  expect encode(rules).bytes == header + fixes + wierd + thier + teh
  expect encode([]).bytes == [0xff, 0xff - 4, 0, 4]
}

test "the format with a starred typo, worked by hand" {
  rules = [Rule.starred("tino", "tion", ["latino".bytes]), Rule("tino", "tiny", :at_once)]
  header: List<u8> = [0xff, 0xff - 29, 0, 9]
  fixes: List<u8> = [0x82, 'o', 'n', 0x81, 'y']
  offsets: List<u8> = [0b000_11100, 0, 19, 0, 24]
  starred: List<u8> = [0b1_01110_01, 0b101_01000, 0b000_10011, 0b011_00000, 0]
  spared: List<u8> = [0b1_01110_01, 0b101_01000, 0b1_10011_00, 0b000_01011, 0b011_00000]
  plain: List<u8> = [0b1_01110_01, 0b101_01000, 0b000_10011, 0b011_00000, 1]
  expect encode(rules).bytes == header + fixes + offsets + starred + spared + plain
}

test "the format with exceptions, worked by hand" {
  goin = Exception { opening: 0, pattern: "goin ".bytes, closing: 1, is_exact: false }
  rules = [
    Rule { ..Rule("goin", "goin'", :at_word_end), exceptions: [goin] },
    Rule("'em", "'am", :at_once),
    Rule("e", "a", :at_once),
  ]
  fixes: List<u8> = [0x80, '\'', 0x81, 'a']
  for_intended: List<u8> = [0b110_00000, 1, 27, 13, 8, 14, 6, 27]
  for_typo: List<u8> = [0b111_00001, 0, 4, 27]
  expect fixes_and_exceptions(rules) == fixes + for_intended + for_typo
}

fn fixes_and_exceptions(rules: [Rule]) -> List<u8> {
  built = encode(rules)
  built.bytes[image.header_size..built.trie_offset]
}

test "a typo with an opening quote takes no more room, unless another would fire inside it" {
  rules = [Rule("'em", "'am", :at_once), Rule(each("em", "m"), "a", :at_once)]
  expect fixes_and_exceptions(rules).all(byte => byte < image.at_least_tag)
}

fn distinct_rules(drawn: [(Word, Word, Timing)]) -> List<Rule> {
  var rules = List<Rule>()
  for (typo, intended, timing) in drawn {
    added = Rule(typo.text(), intended.text(), timing)
    if rules.all(each => each.pattern != added.pattern) { rules.push(added) }
  }

  rules
}

fn rule_found(built: Image, typed: [u8]) -> Rule? {
  found = try built.find(concat([" ", typed]).reversed())
  fix = Fix { cut: found.cut, letters: found.letters }
  Rule { pattern: typed.last_items(found.size), tail: found.tail, fix }
}

test "the image finds each of its rules, and nothing else" (
  drawn: List<(Word, Word, Timing)>,
  others: List<Word>,
) {
  rules = distinct_rules(drawn)
  built = encode(rules)
  for each in rules { expect rule_found(built, each.pattern) == each }
  for other in others {
    for typed in [other.text(), other.text() + " "] {
      expect rule_found(built, typed) == rules.first_where(each => each.pattern == typed.bytes)
    }
  }
}

test "each rule that's added makes the image larger" (drawn: List<(Word, Word, Timing)>) {
  rules = distinct_rules(drawn)
  for count in 0..rules.size {
    expect encode(rules[..count]).bytes.size < encode(rules[..count + 1]).bytes.size
  }
}

// A starred rule spares its typo after the letters of each of the drawn words.
fn mixed_rules(drawn: [(Word, Word, Timing, List<Word>?)]) -> List<Rule> {
  var rules = List<Rule>()
  for (typo, intended, timing, starts) in drawn {
    var added = Rule(typo.text(), intended.text(), timing)
    if starts is some(words) {
      spared = words.map(word => concat([word.text().replace("'", ""), typo.text()]))
      added = Rule.starred(typo.text(), intended.text(), spared)
    }

    if not rules.any(each => clash(each, added)) { rules.push(added) }
  }

  rules
}

fn clash(one: Rule, other: Rule) -> Bool {
  if one.star is none or other.star is none {
    return one.star == other.star and one.pattern == other.pattern
  }

  one.pattern.ends_with(other.pattern) or other.pattern.ends_with(one.pattern)
}

test "a starred rule is found at the end of a word, unless any rule spares that word" (
  drawn: List<(Word, Word, Timing, List<Word>?)>,
  others: List<Word>,
) {
  rules = mixed_rules(drawn)
  built = encode(rules)
  var words = others.map(word => concat([word.text()]))
  for each in rules {
    if each.star is some(star) { words.extend(star.spared) }
    words.push(concat(["ab", each.pattern.trim()]))
    for size in 1..=each.pattern.trim().size { words.push(each.pattern[..size]) }
  }

  for word in words {
    is_spared = rules.any(each => if each.star is some(star) {
      star.spared.has(word)
    } else {
      each.pattern.starts_with(word)
    })

    expected = rules.filter(each => if each.star is none {
      each.pattern == word
    } else {
      not is_spared and word.strip_suffix(each.pattern) is some(start) and not start.has('\'')
    })

    expect rule_found(built, word)
      == expected.first().map(each => Rule { pattern: word, tail: each.tail, fix: each.fix })
  }
}

test "with starred rules too, each rule that's added makes the image larger" (
  drawn: List<(Word, Word, Timing, List<Word>?)>,
) {
  rules = mixed_rules(drawn)
  for count in 0..rules.size {
    expect encode(rules[..count]).bytes.size < encode(rules[..count + 1]).bytes.size
  }
}

fn numbered_rules(count: Int) -> List<Rule> {
  List.filled_by(count, n => Rule(numbered_word(n), numbered_word(n + 1), :at_once))
}

test "a large image, which needs long forks and long numbers for its fixes" {
  rules = numbered_rules(3000)
  built = encode(rules)
  for each in rules { expect rule_found(built, each.pattern) == each }
}

test "the longest typo, with the longest tail and the longest cut" {
  longest = Rule("a".repeat(30), each("b" + "a".repeat(30), "b"), :at_word_end)
  expect rule_found(encode([longest]), longest.pattern) == longest
}

test "rules that don't fit in 65,535 bytes are refused" {
  expect encode([Rule("a", "b".repeat(65_527), :at_once)]).bytes.size == 65_535
  expect encode([Rule("a", "b".repeat(65_528), :at_once)]) fails TooLarge {}
  expect encode(numbered_rules(each(10_000, 40_000))) fails TooLarge {}
}
