// The two commands that read an image.
import server/scenarios { run_command, write_file }
import /src/main { Setup, failure, printed_by, uncorrected, usual_typos }

test "replay shows the backspaces and letters that the keyboard sends" with scenarios {
  typed = "Teh wierd form in Tehran\n\"untill teh\"teh\n"
  expected = """
    1:4: "Teh " sends 2 backspaces and "he "
    1:9: "wierd" sends 3 backspaces and "eird"
    2:7: "untill" sends 0 backspaces
    2:12: "teh\\"" sends 2 backspaces and "he\\""
    2:16: "teh\\n" sends 2 backspaces and "he\\n"
    After 5 corrections, the screen shows:
    The weird form in Tehran
    "until the"the

    """
  Setup { typos: usual_typos + "untill -> until 1" }.after_compile(_ => {
    write_file("keys", typed)
    expect printed_by("replay image", input: typed) == expected
    expect printed_by("replay image keys") == expected
    expect printed_by("replay image", input: "form") == uncorrected("form")
  })
}

test "replay shows a quote that's added, and takes BS and DEL for backspace" with scenarios {
  typos = "tis -> 'tis 5\ngoin -> goin' 4\nadn -> and 3\n"
  setup = Setup { typos, good: "other\n", options: "--quiet" }
  expect setup.report() == """
    Corrected only when the word ends:
      line 2: goin -> goin': "goin'" begins with it


    """
  expect setup.replay("tis 'tis goin goin'\nadx\u{7f}n adn\u{8}\u{8}\u{8}adn\n") == """
    1:3: "tis" sends 2 backspaces and "'tis"
    1:14: "goin " sends 0 backspaces and "' "
    2:5: "adn" sends 1 backspace and "nd"
    2:9: "adn" sends 1 backspace and "nd"
    After 4 corrections, the screen shows:
    'tis 'tis goin' goin'
    and adn

    """
}

test "replay refuses what isn't an image" with scenarios {
  Setup {}.run(() => {
    expect run_command("replay typos good")
      == failure(1, "typos: not a typo table, or damaged at byte 0")
    expect run_command("replay typos", input: "adn\n")
      == failure(1, "typos: not a typo table, or damaged at byte 0")
    write_file("image", [u8(0), 5, 0, 4, 0xff])
    expect run_command("replay image good")
      == failure(1, "image: not a typo table, or damaged at byte 4")
    expect run_command("replay x good") == failure(2, "\"x\": no such file or folder")
  })
}

test "export prints the image as a C array" with scenarios {
  expected = """
    // Made by typo-table, for typo_fix.c.
    static const uint8_t typo_table[14] TYPO_TABLE_STORAGE = \{
        0x00, 0x0e, 0x00, 0x07, 0x82, 0x68, 0x65, 0x00, 0x01, 0x02, 0x03, 0x04,
        0x61, 0x00,
    };

    """
  Setup {}.run(() => {
    write_file("image", [u8(0), 14, 0, 7, 0x82, 'h', 'e', 0, 1, 2, 3, 4, 0x61, 0])
    expect printed_by("export image") == expected
    expect run_command("export typos")
      == failure(1, "typos: not a typo table, or damaged at byte 0")
  })
}
