import ./rule { Timing }
import ./samples { Word, numbered_word }

test "the format, worked by hand" {
  rules = [
    Rule("teh", "the", :at_word_end),
    Rule("wierd", "weird", :at_once),
    Rule("thier", "their", :at_once),
  ]
  header: List<u8> = [0, 29, 0, 10]
  fixes: List<u8> = [0x82, 'h', 'e', 0x82, 'e', 'i']
  wierd: List<u8> = [0b001_00011, 5, 0b1_10001_00, 0b100_01000, 0b000_10110, 0b011_00010, 1]
  thier: List<u8> = [0b001_10001, 5, 0b1_00100_01, 0b000_00111, 0b000_10011, 0b011_00001, 1]
  teh: List<u8> = [0b1_11011_00, 0b111_00100, 0b000_10011, 0b011_00001, 0]
  expect encode(rules).bytes == header + fixes + wierd + thier + teh
  expect encode([]).bytes == [0, 4, 0, 4]
}

fn distinct_rules(drawn: [(Word, Word, Timing)]) -> List<Rule> {
  var rules = List<Rule>()
  for (typo, intended, timing) in drawn {
    added = Rule(typo.text(), intended.text(), timing)
    if rules.all(each => each.pattern != added.pattern) { rules.push(added) }
  }

  rules
}

fn rule_found(built: Image, typed: [u8]) -> Rule? {
  found = try built.find(concat([" ", typed]).reversed())
  fix = Fix { cut: found.cut, letters: found.letters }
  Rule { pattern: typed.last_items(found.size), tail: found.tail, fix }
}

test "the image finds each of its rules, and nothing else" (
  drawn: List<(Word, Word, Timing)>,
  others: List<Word>,
) {
  rules = distinct_rules(drawn)
  built = encode(rules)
  for each in rules { expect rule_found(built, each.pattern) == each }
  for other in others {
    for typed in [other.text(), other.text() + " "] {
      expect rule_found(built, typed) == rules.first_where(each => each.pattern == typed.bytes)
    }
  }
}

test "each rule that's added makes the image larger" (drawn: List<(Word, Word, Timing)>) {
  rules = distinct_rules(drawn)
  for count in 0..rules.size {
    expect encode(rules[..count]).bytes.size < encode(rules[..count + 1]).bytes.size
  }
}

fn numbered_rules(count: Int) -> List<Rule> {
  List.filled_by(count, n => Rule(numbered_word(n), numbered_word(n + 1), :at_once))
}

test "a large image, which needs long forks and long numbers for its fixes" {
  rules = numbered_rules(3000)
  built = encode(rules)
  for each in rules { expect rule_found(built, each.pattern) == each }
}

test "the longest typo, with the longest tail and the longest cut" {
  longest = Rule("a".repeat(30), each("b" + "a".repeat(30), "b"), :at_word_end)
  expect rule_found(encode([longest]), longest.pattern) == longest
}

test "rules that don't fit in 65,535 bytes are refused" {
  expect encode([Rule("a", "b".repeat(65_527), :at_once)]).bytes.size == 65_535
  expect encode([Rule("a", "b".repeat(65_528), :at_once)]) fails TooLarge {}
  expect encode(numbered_rules(each(10_000, 40_000))) fails TooLarge {}
}
