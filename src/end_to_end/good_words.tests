// No correction fires on a good word or an intended one.
import server/scenarios { read_file_bytes, write_file }
import /src/main { Setup, printed_by, uncorrected }
import /src/samples { Word }

test "a good word in curly quotes is left alone" with scenarios {
  setup = Setup { good: "‘form’\n" }
  expect setup.report().contains("line 3: form -> from: it's on the good list")
  expect setup.replay("form Form.\n") == uncorrected("form Form.")
}

test "a good word that's typed in single quotes is left alone" with scenarios {
  (typos, good, typed) = each(
    ("'em -> them 1", "email", "the 'email' field"),
    ("'cause -> because 1", "cause", "'cause and effect'"),
    ("were' -> we're 1", "were", "'as you were'"),
    ("form -> from 1", "'''''form'''''", "form"),
  )

  expect Setup { typos, good }.replay(typed) == uncorrected(typed)
}

test "an intended word that's typed in single quotes is left alone" with scenarios {
  setup = Setup { typos: "'em -> them 5\nemial -> email 3\nits' -> its 1\n", good: "the\n" }
  expect setup.report() == """
    Corrected only when the word ends:
      line 1: 'em -> them: "'email" begins with it

    Kept 3 of 3 typos, in 29 of 2,048 bytes.

    """
  expect setup.replay("'email' 'em emial\n") == """
    1:12: "'em " sends 3 backspaces and "them "
    1:17: "emial" sends 2 backspaces and "ail"
    After 2 corrections, the screen shows:
    'email' them email

    """
}

test "a second good list doesn't replace the first" with scenarios {
  Setup { good: "form" }.run(() => {
    write_file("names", "Tehran")
    _ = printed_by("compile typos -g good -g names -o image")
    expect printed_by("replay image", input: "form Tehran.\n") == uncorrected("form Tehran.")
  })
}

type GoodLists = List<List<Word>> where 1 <= it.size <= 3

test "several good lists act as one that has all their words" (lists: GoodLists) with scenarios {
  texts = lists.map(words => words.map(word => word.text()).join("\n"))
  typos = "a -> x 1\nb -> x 1\nab -> x 1\nba -> x 1\naa -> x 1\nbb -> x 1"
  Setup { typos, good: texts.join("\n") }.after_compile(report => {
    var options = ""
    for index, text in texts {
      write_file("part{index}", text)
      options.add(" -g part{index}")
    }

    expect printed_by("compile typos -o parts{options}") == report
    expect read_file_bytes("parts") == read_file_bytes("image")
  })
}
