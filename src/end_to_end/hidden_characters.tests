// A character that can't be seen is refused just where it would leave a word unprotected.
import server/scenarios { read_file_bytes, run_command, write_file }
import /src/main { Setup, failure, printed_by, uncorrected }
import /src/samples { Invisible, Word }

const splits = "is invisible, and would split the word that it's in"

test "a good list with a hidden character is refused, and the old image stays" with scenarios {
  (names, message) = each(
    ("Paris\rTe\u{ad}hran\n", "names:2: U+00AD {splits}"),
    ("Te\u{200c}\u{2060}hran\n", "names:1: U+200C {splits}"),
    (
      "T\u{0}e\u{0}h\u{0}r\u{0}a\u{0}n\u{0}\n\u{0}",
      "names:1: U+0000 isn't allowed, so if this file is UTF-16, save it as UTF-8",
    ),
  )

  Setup {}.after_compile(_ => {
    saved = read_file_bytes("image")
    write_file("names", names)
    write_file("later", "\u{0}")
    expect run_command("compile typos -g good -g names -o image -b 4") == failure(1, message)
    expect run_command("compile typos -g names -g later -o image -b 4") == failure(1, message)
    expect read_file_bytes("image") == saved
  })
}

test "an invisible character beside a good word is accepted" with scenarios {
  typos = "teh -> the 5\nform -> from 3\nwich -> which 2\n"
  good = "\u{feff}Tehran\u{200b}\n\u{feff}form\u{a0}wich\u{ad}\n"
  expected = """
    Corrected only when the word ends:
      line 1: teh -> the: "tehran" begins with it

    Dropped:
      line 2: form -> from: it's on the good list
      line 3: wich -> which: it's on the good list

    Kept 1 of 3 typos, in 12 of 2,048 bytes.

    """
  expect Setup { typos, good }.report() == expected

  // A word doesn't run on from one file into the next.
  Setup { typos, good: "Tehran\u{200b}" }.run(() => {
    write_file("names", "\u{feff}form wich")
    expect printed_by("compile typos -g good -g names -o image") == expected
  })
}

test "an invisible character inside an intended word is malformed" with scenarios {
  typos = "teh -> the 5\nthran -> Te\u{ad}\u{200b}hran 4\n"
  expect Setup { typos, good: "other\n" }.refusal() == failure(1, "typos:2: U+00AD {splits}")
}

test "a line may have an invisible character anywhere but inside an intended word" with scenarios {
  typos = """
    # from Te\u{ad}hran, 2026 # mine
    csharp -> C# 9
    incldue -> #include 8
    teh -> the 5
    thran -> Tehran\u{ad} 4
    *tino -> *ti\u{ad}on 3
    ad\u{ad}n -> and 2
    """
  expect Setup { typos, good: "other\n", options: "--quiet" }.report() == """
    Corrected only when the word ends:
      line 4: teh -> the: "tehran" begins with it

    Dropped:
      line 5: thran -> Tehran\u{ad}: a correction can only have printable ASCII
      line 6: *tino -> *ti\u{ad}on: a correction can only have printable ASCII
      line 7: ad\u{ad}n -> and: a typo can only have the letters a to z and apostrophes


    """
}

test "a list is refused, or else the good or intended word that a person sees is left alone" (
  before: Word?,
  unseen: List<Invisible>,
  after: Word?,
) with scenarios {
  (start, end) = (before?.text() else "", after?.text() else "")
  written = start + unseen.map(each => "{each.character}").join("") + end
  (good, intended) = each((written, ""), ("", written))
  typos = "a -> x 1\nb -> x 1\nab -> x 1\nba -> x 1\naa -> x 1\nbb -> x 1\nz -> x {intended} 1"
  setup = Setup { typos, good }
  is_split = before is not none and after is not none and not unseen.is_empty()
  if is_split {
    expect setup.refusal().exit_code == 1
  } else {
    expect setup.replay("{start}{end}\n") == uncorrected(start + end)
  }
}
