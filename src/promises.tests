// These run the proved functions, which shows that real words meet their conditions.
import ./typo_list

const typos = "teh -> the 9\nform -> from 8\ncaf -> calf 7\ndon -> dot 6\nbecaus -> because 5"
  + "\n'bec -> beck 4"

test "a good word is left alone, in any case and before any key" {
  (word, typed) = each(
    ("tehran", "TEHRAN"),
    ("form", "Form"),
    ("'form'", "'Form’"),
    ("café", "café"),
    ("don't", "don’t"),
    ("because", "bEcAuSe"),
    ("'because'", "'Because'"),
  )

  pressed = (typed + each(" ", "\n", "-", "—")).char_list()
  expect is_left_alone(
    typo_list.parse(typos),
    "Tehran ‘form’ café don't",
    99,
    Desk(),
    word,
    pressed,
  )
}

test "without the good list, the typos fire in words such as Tehran and café" {
  table = compile(typo_list.parse(typos), WordList.new(""), 99).table
  expect replay.replay(table, "TEHRAN Form café don’t").screen == "THERAN From calfé dot’t"
}

test "a kept typo becomes its intended word, in any case and before any key" {
  (index, typed, shown) =
    each((0, "teh", "the"), (0, "TEH", "THE"), (2, "Caf", "Calf"), (4, "beCaus", "beCause"))

  ending = each(u8(' '), '\n', ')')
  (entries, good) = (typo_list.parse(typos), WordList.new("Tehran form"))
  expect screen_after_typo(entries, good, 99, Desk(), index, typed, ending)
    == "{shown}{Char(ending)}"
  expect screen_after_typo(entries, good, 99, Desk(), 1, "form", ending) is none
}

const habits =
  "*tino -> *tion 9\n*s' -> *s 8\n*hte -> *the 7\n*ful -> *full 6" + "\nstatinoo -> station 5"

test "a starred typo leaves a good word alone, in any case and in quotes" {
  (word, typed) = each(("latinos", "LATINOS"), ("latinos'", "Latinos'"), ("'the'", "'The'"))
  pressed = (typed + each(" ", "—")).char_list()
  expect is_left_alone(typo_list.parse(habits), "Latinos the", 99, Desk(), word, pressed)
}

test "a kept plain typo gets its own correction, though a starred one is part of it" {
  expect screen_after_typo(
    typo_list.parse(habits),
    WordList.new(""),
    99,
    Desk(),
    4,
    "Statinoo",
    '.',
  ) == "Station."
}

// Returns a desk on which "so " has been typed, and then all but the last of these keys.
fn before_last_key(entries: [Entry], good: WordList, pressed: Str) -> Desk {
  table = compile(entries, good, 99).table
  var desk = Desk()
  for key in "so {pressed[..pressed.size - 1]}".chars { _ = desk.press(table, key) }
  desk
}

fn after_habit(index: Size, typed: Str) -> Text? {
  (entries, good) = (typo_list.parse(habits), WordList.new("Latinos"))
  desk = before_last_key(entries, good, typed)
  screen_after_starred_typo(entries, good, 99, desk, index, typed)
}

test "a kept starred typo is corrected, and the letters before it stay as they were typed" {
  expect after_habit(0, "Relatino") == "so Relation" and after_habit(0, "NATINO") == "so NATION"
  expect after_habit(1, "cats'") == "so cats" and after_habit(2, "Hte") == "so The"
  expect after_habit(0, "statino") is none and after_habit(3, "awful") is none
}

test "a name in mixed capitals is left alone, in or out of quotes" {
  typed = each("reLatino", "NAtino", "natinO", "''getHte", "myCats'")
  (entries, good) = (typo_list.parse(habits), WordList.new(""))
  desk = before_last_key(entries, good, typed)
  expect screen_after_name(entries, good, 99, desk, typed) == "so {typed}"
}

fn in_quotes(list: Str, before: Str, typed: Str, after: Str) -> Text {
  (entries, good) = (typo_list.parse(list), WordList.new("Tehran"))
  desk = before_last_key(entries, good, "{before}{typed}{after}")
  screen_in_quotes(entries, good, 99, desk, before, typed, after)
}

test "a typo in quotes is corrected, and they stay unless they're its own" {
  list = "teh -> the 9\n*tino -> *tion 8"
  expect in_quotes(list, "''", "Teh", "'.") == "so ''The'."
  expect in_quotes(list, "", "TEH", "' ") == "so THE' "
  expect in_quotes(list, "'", "natino", "") == "so 'nation"
  expect in_quotes("'em -> them 1", "'", "em", "") == "so them"
  expect in_quotes("'em -> them 1", "''", "em", "") == "so ''em"
}
