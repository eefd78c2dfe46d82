// What's corrected inside single quotes.
import server/scenarios { write_file }
import /src/main { Setup, printed_by }

const common = Setup {
  typos: "teh -> the 120\nrecieve -> receive 30\nalot -> a lot 20\nadn -> and 15\n"
    + "dont -> don't 10\nwit -> with 5\n",
  good: "Tehran\nother\n",
}

test "correcting in quotes adds nothing to the report or the image" with scenarios {
  expect common.report() == """
    Corrected only when the word ends:
      line 1: teh -> the: "tehran" begins with it
      line 6: wit -> with: "with" begins with it

    Kept 6 of 6 typos, in 56 of 2,048 bytes.

    """
}

test "a typo in single quotes is corrected, and the quotes stay" with scenarios {
  expect common.replay("'teh' 'recieve it' 'I saw teh'. 'teh end'\n") == """
    1:6: "'teh' " sends 3 backspaces and "he' "
    1:14: "'recieve" sends 3 backspaces and "eive"
    1:31: "teh'." sends 3 backspaces and "he'."
    1:37: "'teh " sends 2 backspaces and "he "
    After 4 corrections, the screen shows:
    'the' 'receive it' 'I saw the'. 'the end'

    """
}

test "a typo keeps its capitals in any number of quotes" with scenarios {
  expect common.replay("'Teh', 'TEH' '''Alot''' 'Dont' ('ADN') ''wit''\n") == """
    1:6: "'Teh'," sends 3 backspaces and "he',"
    1:13: "'TEH' " sends 3 backspaces and "HE' "
    1:20: "'''Alot" sends 2 backspaces and " lot"
    1:29: "'Dont" sends 0 backspaces and "'t"
    1:36: "'ADN" sends 1 backspace and "ND"
    1:47: "''wit''\\n" sends 2 backspaces and "h''\\n"
    After 6 corrections, the screen shows:
    'The', 'THE' '''A lot''' 'Don't' ('AND') ''with''

    """
}

test "an apostrophe inside a word is part of it, and a curly quote is too" with scenarios {
  typed = "teh's 'teh's' l'adn 2'adn 'teh'2 'xadn' ‘adn’\n'tex\u{8}h' x\u{8}'adn's'\n"
  expect common.replay(typed) == """
    2:8: "'teh' " sends 3 backspaces and "he' "
    2:14: "'adn" sends 1 backspace and "nd"
    After 2 corrections, the screen shows:
    teh's 'teh's' l'adn 2'adn 'teh'2 'xadn' ‘adn’
    'the' 'and's'

    """
}

test "the quotes count toward a word's 30 characters" with scenarios {
  typed = """
    '''''''''''''''''''''''''''adn
    ''''''''''''''''''''''''''''adn
    'teh''''''''''''''''''''''''''.
    'teh'''''''''''''''''''''''''''.

    """
  expect common.replay(typed) == """
    1:30: "'''''''''''''''''''''''''''adn" sends 1 backspace and "nd"
    3:31: "'teh''''''''''''''''''''''''''." sends 28 backspaces and "he''''''''''''''''''''''''''."
    After 2 corrections, the screen shows:
    '''''''''''''''''''''''''''and
    ''''''''''''''''''''''''''''adn
    'the''''''''''''''''''''''''''.
    'teh'''''''''''''''''''''''''''.

    """
}

test "a starred typo fires in quotes, and one with its own apostrophe doesn't" with scenarios {
  typos = "*tino -> *tion 80\n*'nt -> *n't 20\n'em -> them 5\n"
  setup = Setup { typos, good: "other\n", options: "--quiet" }
  expect setup.report() == ""
  expect setup.replay("'natino' ''Statinos'' 'TINO' 'did'nt' 'x2tino' l'natino 'em ''em\n") == """
    1:7: "'natino" sends 1 backspace and "on"
    1:18: "''Statino" sends 1 backspace and "on"
    1:27: "'TINO" sends 1 backspace and "ON"
    1:36: "'did'nt" sends 2 backspaces and "n't"
    1:59: "'em" sends 2 backspaces and "them"
    After 5 corrections, the screen shows:
    'nation' ''Stations'' 'TION' 'didn't' 'x2tino' l'natino them ''em

    """
}

test "an intended word's own apostrophe isn't taken for a quote" with scenarios {
  (typos, typed, shown) = each(
    ("tis -> 'tis 1", "tis 'tis ''Tis' tis'", "'tis 'tis ''Tis' 'tis'"),
    ("goin -> goin' 1", "goin goin' 'goin'' 'goin", "goin' goin' 'goin'' 'goin'"),
    ("twa -> two 2\ntw4s -> ''twas 1", "twa 'twa ''twas '''twas", "two 'two ''twas '''twas"),
    ("*wa -> *aw 2\ntwsa -> 'twas 1", "twa 'twas 'swa", "taw 'twas 'saw"),
  )

  expect Setup { typos }.screen(typed) == shown
}

test "a kept typo with its own apostrophe isn't cut short by one inside it" with scenarios {
  (typos, typed, shown) = each(
    ("tw -> to 2\n'twsa -> it was 1", "tw 'twsa ''tw", "to it was ''to"),
    ("e -> a 2\n*'em -> *them 1", "e 'em ''em", "a them ''am"),
    ("em -> me 2\n'em -> them 1", "em 'em ''em", "me them ''me"),
    ("tw -> to 2\n'twsa -> é 1", "'twsa", "'tosa"),
  )

  expect Setup { typos }.screen(typed) == shown
}

test "an image from before quotes corrects nothing inside them" with scenarios {
  Setup {}.run(() => {
    write_file("image", [u8(0), 10, 0, 6, 0x80, '\'', 0xc9, 0x13, 0x63, 0])
    expect printed_by("replay image", input: "tis 'tis\n") == """
      1:3: "tis" sends 2 backspaces and "'tis"
      After 1 correction, the screen shows:
      'tis 'tis

      """
  })
}
