// How the list of typos is read. src/typo_list.tests tries many more lines.
import server/scenarios
import /src/main { Setup, failure }

test "a lone carriage return ends a line of typos" with scenarios {
  typos = "# mine\rteh -> the 5\r\n\rform -> from 4\nadn -> and 3\r"
  expect Setup { typos, good: "form\nother\nword\n" }.report() == """
    Dropped:
      line 4: form -> from: it's on the good list

    Kept 2 of 3 typos, in 20 of 2,048 bytes.

    """
}

test "a starred typo with a plain correction is malformed" with scenarios {
  expect Setup { typos: "teh -> the 5\n*tino -> tion 80\n" }.refusal()
    == failure(1, "typos:2: expected *TYPO -> *CORRECTION FREQUENCY, as in: *tino -> *tion 80")
}

test "a comment at the end of a line is malformed" with scenarios {
  line =
    each("teh -> the 1,200 # was 80", "teh -> the 120 times # in 2026", "teh -> the # seen in 2024")

  refused = Setup { typos: "adn -> and 5\n{line}\n" }.refusal()
  expect refused.exit_code == 1 and refused.stdout == ""
  expect refused.stderr.starts_with("typo-table: typos:2: a # after ")
}
