// These run the proved functions, which shows that real words meet their conditions.
import ./typo_list

const typos = "teh -> the 9\nform -> from 8\ncaf -> calf 7\ndon -> done 6\nbecaus -> because 5"

test "a good word is left alone, in any case and before any key" {
  (word, typed) = each(
    ("tehran", "TEHRAN"),
    ("form", "Form"),
    ("café", "café"),
    ("don't", "don’t"),
    ("because", "bEcAuSe"),
  )

  pressed = (typed + each(" ", "\n", "-", "—")).char_list()
  expect is_left_alone(
    typo_list.parse(typos),
    "Tehran ‘form’ café don't",
    99,
    Desk(),
    word,
    pressed,
  )
}

test "a word that isn't on the list may be corrected" {
  expect not is_left_alone(typo_list.parse(typos), "", 99, Desk(), "form", "form ".char_list())
}
