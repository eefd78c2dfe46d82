// What `compile` prints.
import server/scenarios { read_file_bytes }
import /src/main { Setup, printed_by }

test "compile saves the image, and says what was dropped" with scenarios {
  expected = """
    Corrected only when the word ends:
      line 1: teh -> the: "tehran" begins with it

    Dropped:
      line 3: form -> from: it's on the good list
      line 4: thier -> their: there's no room left in the budget

    Kept 2 of 4 typos, in 22 of 24 bytes.

    """
  Setup { options: "-b 24" }.after_compile(report => {
    expect report == expected
    expect read_file_bytes("image")?.size == 22
  })
}

test "--quiet leaves out the totals, and nothing else" with scenarios {
  Setup { options: "-b 24" }.after_compile(whole => {
    notes = whole.trim_suffix("Kept 2 of 4 typos, in 22 of 24 bytes.\n")
    expect notes.ends_with("in the budget\n\n")
    expect printed_by("compile typos -g good -o quiet -b 24 --quiet") == notes
    expect read_file_bytes("quiet") == read_file_bytes("image")
  })

  expect Setup { good: "", options: "--quiet" }.report() == ""
}

test "a dropped typo is listed with the reason that applies to it" with scenarios {
  long = "a".repeat(31)
  typos = """
    t\u{1b}he -> the 1
    {long} -> b 1
    the -> they 1
    teh -> ten 1
    teh -> the 2
    cafe -> café 1
    brb -> be right back 1
    were' -> we're 1

    """
  expect Setup { typos, good: "were", options: "-b 16" }.report() == """
    Dropped:
      line 1: t\u{fffd}he -> the: a typo can only have the letters a to z and apostrophes
      line 2: {long} -> b: it's longer than 30 letters
      line 3: the -> they: it's an intended word on line 1
      line 4: teh -> ten: line 5 has the same typo, and is at least as frequent
      line 6: cafe -> café: a correction can only have printable ASCII
      line 7: brb -> be right back: it wouldn't fit in the budget even alone
      line 8: were' -> we're: it's on the good list, apart from the apostrophes at its ends

    Kept 1 of 8 typos, in 11 of 16 bytes.

    """
}

test "a reason may name a later line, and the later line loses a tie" with scenarios {
  long = "a".repeat(31)
  typos = """
    {long} -> b 1
    lot -> lost 9
    alot -> a lot 5
    were' -> we're 4
    teh -> ten 2
    teh -> the 2

    """
  expect Setup { typos, good: "were\n", options: "--quiet" }.report() == """
    Dropped:
      line 1: {long} -> b: it's longer than 30 letters
      line 2: lot -> lost: it's an intended word on line 3
      line 4: were' -> we're: it's on the good list, apart from the apostrophes at its ends
      line 6: teh -> the: line 5 has the same typo, and is at least as frequent


    """
}
