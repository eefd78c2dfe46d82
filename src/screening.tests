import ./samples { Word }

fn verdicts(typos: Str, good: Str = "") -> List<Verdict> {
  screen(typo_list.parse(typos), WordList.new(good))
}

test "a typo is corrected at once, unless a longer word begins with it" {
  expect verdicts("teh -> the 1", "whiteh tea") == [:kept(Rule("teh", "the", :at_once), none)]
  expect verdicts("teh -> the 1", "Tehran") == [:kept(Rule("teh", "the", :at_word_end), "tehran")]
  expect verdicts("caf -> calf 1", "café")[0] is :kept(_, "café")
  expect verdicts("becaus -> because 1")[0] is :kept(_, "because")
  expect verdicts("occure -> occur 1\noccured -> occurred 1")
    is [:kept(_, "occured"), :kept(_, none)]
}

test "a word that the typist means is never a typo" {
  expect verdicts("Form -> from 1", each("FORM", "free-form")) == [:dropped(:good_word)]
  expect verdicts("lot -> lost 9\nalot -> a lot 1")[0] == :dropped(:intended_word(2))
  expect verdicts("english -> English 1") == [:dropped(:intended_word(1))]
  expect verdicts("ab -> ba 1\nba -> ab 1")
    == [:dropped(:intended_word(2)), :dropped(:intended_word(1))]
}

test "a good word in quotes is protected, but an intended word's apostrophe is its own" {
  expect verdicts("form -> from 1", each("‘form’", "'form'")) == [:dropped(:good_word)]
  expect verdicts("teh -> the 1", "'Tehran'")[0] is :kept(_, "tehran")
  expect verdicts("tis -> 'tis 1\ngoin -> goin' 1") is [:kept(_, none), :kept(_, "goin'")]
}

test "an apostrophe at the end of a typo may be a quotation mark beside a good word" {
  expect verdicts("'em -> them 1", "email") == [:kept(Rule("'em", "them", :at_word_end), "'email")]
  expect verdicts("{each("'were", "were'", "''were'")} -> we're 1", "were")
    == [:dropped(:quoted_good_word)]
  expect verdicts("dont' -> don't 1\n'til -> until 1", "do don't until")
    is [:kept(_, none), :kept(_, none)]
}

test "a typo waits for an intended word after opening quotes, even if that line is dropped" {
  expect verdicts("''em -> them 1\nemial -> Email 1")[0] is :kept(_, "''email")
  expect verdicts("''t -> it 1\ntis -> 'tis 1")[0] is :kept(_, "''tis")
  expect verdicts("'lo -> hello 1\na1ot -> a lot 1") is [:kept(_, "'lot"), :dropped(_)]
}

test "an intended word in quotes drops nothing, and only delays a typo if it goes on" {
  expect verdicts("{each("its'", "'its", "'its'")} -> its 1") is [:kept(_, none)]
  expect verdicts("'em -> them 1\nemial -> mail 1") is [:kept(_, none), :kept(_, none)]
}

test "a typo waits just when a word that may be typed goes on from it" (
  typos: List<(Word, Word)>,
  good: List<Word>,
) {
  var typed = typos.map(((typo, _)) => typo.text())
  for count in 0..=6 {
    for (_, intended) in typos { typed.push("'".repeat(count) + intended.text()) }
    for word in good {
      letters = word.text().trim_chars("'")
      if not letters.is_empty() { typed.push("'".repeat(count) + letters) }
    }
  }

  text = typos.map(((typo, intended)) => "{typo.text()} -> {intended.text()} 1").join("\n")
  for index, verdict in verdicts(text, good.map(word => word.text()).join("\n")) {
    :kept(kept, _) = verdict else continue
    typo = typos[index].0.text()
    expect kept.pattern.ends_with(" ") == typed.any(word => word != typo and word.starts_with(typo))
  }
}

test "of the lines for one typo, the first of the most frequent wins" {
  expect verdicts("wich -> witch 1\nWich -> which 5\nwich -> wish 5")
    is [:dropped(:outranked(2)), :kept(_, _), :dropped(:outranked(2))]
}

test "what a keyboard can't match or type is dropped" {
  expect verdicts("{each("th e", "t-he", "th3", "thé")} -> the 1") == [:dropped(:unmatchable_key)]
  expect verdicts("cafe -> café 1") == [:dropped(:untypable_correction)]
  expect verdicts("a".repeat(30) + " -> b 1") is [:kept(_, _)]
  expect verdicts("a".repeat(31) + " -> b 1") == [:dropped(:too_long)]
}

test "a starred typo spares good and intended words, and isn't dropped for being one" {
  expect verdicts("*tino -> *tion 1", "Latinos")
    == [:kept(Rule.starred("tino", "tion", ["latino".bytes]), none)]
  expect verdicts("*tino -> *tion 1", "'tino'")[0]
    == :kept(Rule.starred("tino", "tion", ["tino".bytes]), none)
  expect verdicts("*ign -> *ing 1\nd3sign -> Design 1")[0]
    == :kept(Rule.starred("ign", "ing", ["design".bytes]), none)
}

test "a starred line doesn't change a plain typo's verdict or timing" {
  plain = "tino -> tiny 1\ntion -> ton 1\nhte -> the 1\n'em -> them 1\n"
  starred = each("*tino -> *tion 9", "*htes -> *tinos 9", "*x -> *email hte 9")
  expect verdicts(plain + starred)[..4] == verdicts(plain)
}

test "a starred typo is dropped if it's part of a starred line, and the first is named" {
  expect verdicts("*ful -> *full 1") == [:dropped(:part_of(1))]
  expect verdicts("*ab -> *AB 1") == [:dropped(:part_of(1))]
  expect verdicts("*ab -> *x 9\n*c -> *é ABc 1\n*9ab9 -> *y 1")[0] == :dropped(:part_of(2))
  expect verdicts("*ab -> *x 9\n*{"z".repeat(40)}ab -> *y 1")[0] == :dropped(:part_of(2))
  expect verdicts("*ab -> *x 9\ncab -> abc 1")[0] is :kept(_, none)
}

test "the other reasons apply to what follows the star" {
  expect verdicts("{each("*th3", "**the", "* the")} -> *x 1") == [:dropped(:unmatchable_key)]
  expect verdicts("*{"a".repeat(30)} -> *b 1") is [:kept(_, _)]
  expect verdicts("*{"a".repeat(31)} -> *b 1") == [:dropped(:too_long)]
  expect verdicts("*cafe -> *café 1") == [:dropped(:untypable_correction)]
  expect verdicts("*ab -> *x 1\n*Ab -> *y 2") is [:dropped(:outranked(2)), :kept(_, _)]
}

fn exception_count(typos: Str, good: Str = "") -> Int {
  :kept(kept, _) = verdicts(typos, good)[0] else panic("the first typo is kept")
  kept.exceptions.size
}

test "a typo has an exception for an intended word's own apostrophe, even a dropped line's" {
  expect exception_count(each("tis -> 'tis 1", "goin -> goin' 1")) == 1
  expect exception_count("{each("twa -> two", "*wa -> *aw")} 1\ntw4s -> ’Twas 1") == 1
  expect exception_count("teh -> the 1\ntis -> 'tis 1", "'Tehran'") == 0
}
