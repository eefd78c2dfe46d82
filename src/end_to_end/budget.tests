// Which typos are kept when they don't all fit.
import server/scenarios
import /src/main { Setup, printed_by }

const words_with_ign = "campaign\nsovereign\nforeign\nbenign\nmalign\ndignity\nlignite\nensign\n"
  + "consign\nreign\npoignant\nindignant\nmisaligned\nunassigned\n"

test "the words that a starred typo spares count toward the budget" with scenarios {
  typos = "*ign -> *ing 50\nteh -> the 3"
  expect Setup { typos, good: words_with_ign, options: "--budget 20" }.report() == """
    Dropped:
      line 1: *ign -> *ing: it wouldn't fit in the budget even alone

    Kept 1 of 2 typos, in 11 of 20 bytes.

    """
}

test "a starred typo that doesn't fit leaves its room to the rarer typos" with scenarios {
  long = "with best wishes from all of us here, and see you all again very soon"
  typos = """
    teh -> the 90
    *ign -> *ing 50
    *tino -> *tion 40
    adn -> and 30
    bw -> {long} 5
    wiht -> with 1
    """
  setup = Setup { typos, good: words_with_ign, options: "--budget 80" }
  expect setup.report() == """
    Dropped:
      line 2: *ign -> *ing: there's no room left in the budget
      line 5: bw -> {long}: there's no room left in the budget
      line 6: wiht -> with: there's no room left in the budget

    Kept 3 of 6 typos, in 33 of 80 bytes.

    """
  expect setup.replay("teh goign natino adn bw wiht\n") == """
    1:3: "teh" sends 1 backspace and "he"
    1:16: "natino" sends 1 backspace and "on"
    1:20: "adn" sends 1 backspace and "nd"
    After 3 corrections, the screen shows:
    the goign nation and bw wiht

    """
}

test "no starred typo is kept after a plain one that doesn't fit" with scenarios {
  typos = "teh -> the 9\nbw -> with best wishes too 5\n*tino -> *tion 1\n"
  Setup { typos, good: "other\n", options: "--budget 30" }.after_compile(report => {
    expect report == """
      Dropped:
        line 2: bw -> with best wishes too: there's no room left in the budget
        line 3: *tino -> *tion: there's no room left in the budget

      Kept 1 of 3 typos, in 11 of 30 bytes.

      """
    expect printed_by("export image") == """
      // Made by typo-table, for typo_fix.c.
      static const uint8_t typo_table[11] TYPO_TABLE_STORAGE = \{
          0xff, 0xf4, 0x00, 0x07, 0x82, 0x68, 0x65, 0x9c, 0x93, 0x60, 0x00,
      };

      """
  })
}
