import ./encoder
import ./rule { Rule }

const longest_typo = "abcdefghijklmnopqrstuvwxyzabcd"

fn sample_table() -> Image {
  encoder.encode([
    Rule("teh", "the", :at_word_end),
    Rule("hte", "the", :at_once),
    Rule("recieve", "receive", :at_once),
    Rule("ecause", "because", :at_once),
    Rule("im", "I'm", :at_word_end),
    Rule("u", "you", :at_word_end),
    Rule("alot", "a lot", :at_once),
    Rule(longest_typo, "alphabet", :at_word_end),
  ])
}

fn shown(typed: Str) -> Text { replay(sample_table(), typed).screen }

test "a correction replaces the key that sets it off" {
  expect replay(sample_table(), "recieve\né teh\n").events == [
    Event {
      line: 1,
      column: 7,
      correction: Correction { typo: "recieve".bytes, backspaces: 3, letters: "eive".bytes },
    },
    Event {
      line: 2,
      column: 6,
      correction: Correction { typo: "teh\n".bytes, backspaces: 2, letters: "he\n".bytes },
    },
  ]
}

test "a typo has to begin its word, and may have to end it" {
  expect shown("teh teh,hte(alot) recieved im ") == "the the,the(a lot) received I'm "
  untouched = "tehran white 2teh teh2 _teh éteh tehé teh's teh"
  expect shown(untouched) == untouched
}

test "capitals are kept" {
  expect shown("Teh Hte Ecause U Im ") == "The The Because You I'm "
  expect shown("TEH HTE ALOT IM ") == "THE THE A LOT I'M "
}

test "a first capital is kept after an apostrophe" {
  table = encoder.encode([
    Rule("tis", "'tis", :at_once),
    Rule("'em", "them", :at_word_end),
    Rule("'wtas", "'twas", :at_once),
    Rule("secnd", "2nd", :at_once),
  ])

  expect replay(table, "Tis 'Em 'Wtas Secnd ").screen == "'Tis Them 'Twas 2nd "
}

test "the backspace key is followed" {
  expect shown("tex\u{8}h té\u{7f}eh ") == "the the "
  expect shown("a \u{8}teh ") == "ateh "
  expect shown("\u{8}\u{8} teh ") == " the "
}

test "a typo that's typed again over its correction stays" {
  expect shown("teh \u{8}\u{8}\u{8}eh ") == "teh "
  expect shown("hte\u{8}\u{8}\u{8}hte ") == "hte "
}

test "the history holds the longest typo, and forgets safely" {
  expect shown("so {longest_typo}.") == "so alphabet."
  expect shown("x{longest_typo}.") == "x{longest_typo}."
  expect shown("x".repeat(40) + "\u{8}".repeat(each(30..40)) + "teh ").ends_with("xteh ")
}

test "a damaged image never changes the words before" (position: u8, byte: u8) {
  var bytes = sample_table().bytes
  bytes[position % bytes.size] = byte
  for typo in ["teh", "Hte", "recieve", "u", longest_typo] {
    screen = replay(Image.new(bytes), "123 {typo} ").screen catch image.Damaged(_) { continue }
    expect screen.starts_with("123 ")
  }
}

// A stroke may be several keys, so that generated typing often has a typo in it.
table Stroke | keys: Str {
  te         | "te"
  h          | "h"
  hte        | "hte"
  u          | "u"
  space      | " "
  enter      | "\n"
  accent     | "é"
  backspace  | "\u{8}"
  long_word  | "xxxxxxxxxxxxxxxxxxxxxxxxxxxxx"
}

// Works on whole words of the screen, with no table. `known` is how many of the screen's last
// characters the keyboard remembers, and the screen begins with a space that isn't shown.
fn shown_by_model(typed: Str) -> Text {
  corrections = [
    ("hte", "the"),
    ("teh ", "the "),
    ("teh\n", "the\n"),
    ("u ", "you "),
    ("u\n", "you\n"),
  ]
  var screen = " ", known = 1
  for key in typed.chars {
    if key == '\u{8}' {
      if screen.size > 1 { _ = screen.pop() }
      known = max(known - 1, 0)
      continue
    }

    screen.push_char(key)
    known = min(known + 1, 32)
    for (typo, intended) in corrections {
      if known > typo.size and (screen.ends_with(" {typo}") or screen.ends_with("\n{typo}")) {
        screen = screen[..screen.size - typo.size] + intended
        known = if key.is_space() { 1 } else { 0 }
      }
    }
  }

  screen[1..]
}

test "typing with backspaces agrees with a plain model" (strokes: List<Stroke>) {
  typed = strokes.map(stroke => stroke.keys).join("")
  expect shown(typed) == shown_by_model(typed)
}
