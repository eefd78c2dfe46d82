// Why the rules that `fill` puts in the image are those whose typos are listed as kept.
part of compiler

// The rules that are kept, of as many as `is_kept` covers.
spec fn chosen(rules: [Rule], is_kept: [Bool]) -> [Rule] {
  claim result.size <= is_kept.size

  last = is_kept.size - 1
  if not (0 <= last < rules.size) { return [] }
  chosen(rules, is_kept[..last]) + if is_kept[last] { [rules[last]] } else { [] }
}

spec fn has_all_plain(rules: [Rule], is_kept: [Bool]) -> Bool {
  every at in 0..min(rules.size, is_kept.size) { is_kept[at] or rules[at].star is not none }
}

proof fn rest_is_not_chosen(rules: [Rule], is_kept: [Bool], tried: Int) {
  require 0 <= tried <= is_kept.size <= rules.size
  require every at in tried..is_kept.size { not is_kept[at] }
  decreases is_kept.size
  claim identical(chosen(rules, is_kept), chosen(rules, is_kept[..tried]))

  if tried < is_kept.size {
    rest_is_not_chosen(rules, is_kept[..is_kept.size - 1], tried)
  }
}

proof fn chosen_are_kept(
  verdicts: [Verdict],
  ranked: [Candidate],
  rules: [Rule],
  is_kept: [Bool],
  count: Int,
) {
  require 0 <= count <= ranked.size and rules.size == ranked.size and is_kept.size == ranked.size
  require every at, each in ranked {
    identical(rules[at], each.rule) and each.is_kept(verdicts) == is_kept[at]
  }

  decreases count
  claim identical(kept_among(verdicts, ranked[..count]), chosen(rules, is_kept[..count]))
  claim keeps_all_plain(verdicts, ranked[..count]) == has_all_plain(rules, is_kept[..count])

  if count > 0 { chosen_are_kept(verdicts, ranked, rules, is_kept, count - 1) }
}

proof fn safe_rule_has_star(entries: [Entry], good: WordList, index: Int, kept: Rule) {
  require is_safe(entries, good, index, kept)
  claim 0 <= index < entries.size and entries[index].is_starred() == (kept.star is not none)
}
