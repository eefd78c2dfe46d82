// Runs the real main on a simulated machine, for the tests in end_to_end/.
import server/scenarios {
  CommandResult, check_all_or_nothing, check_concurrent, read_file, read_file_bytes, run_command,
  write_file,
}

pub const usual_typos = "teh -> the 120\nwierd -> weird 30\nform -> from 20\nthier -> their 10\n"

// What's in the files `typos` and `good`, and any more options for compiling them. Each method
// starts on a new machine.
pub data Setup { typos: Text = usual_typos, good: Text = "Tehran\nform\n", options: Text = "" }

// For a test that runs its own commands.
pub fn Setup.run(self, scene: fn()) {
  scenarios.run(main, autostart: false, files: [("typos", @typos), ("good", @good)], scene)
}

// The same, once the lists have been compiled to the file `image`. The scene gets the report.
pub fn Setup.after_compile(self, scene: fn(Str)) {
  @run(() => scene(printed_by("compile typos -g good -o image {@options}")))
}

// Returns what `compile` prints.
pub fn Setup.report(self) -> Text {
  var printed = ""
  @after_compile(report => { printed = report })
  printed
}

// Returns what `replay` prints for these keys.
pub fn Setup.replay(self, typed: Str) -> Text {
  var printed = ""
  @after_compile(_ => { printed = printed_by("replay image", input: typed) })
  printed
}

// Returns what the screen shows after these keys and Enter, without the line end.
pub fn Setup.screen(self, typed: Str) -> Text {
  replayed = @replay("{typed}\n")
  (_, some(shown)) = replayed.cut_text("shows:\n") else panic("replay shows the screen")
  shown.strip_suffix("\n") else panic("Enter was typed last")
}

// Returns how `compile` ends, and expects it to save nothing.
pub fn Setup.refusal(self) -> CommandResult {
  var ended = CommandResult {}
  @run(() => {
    ended = run_command("compile typos -g good -o image {@options}")
    expect read_file("image") is none
  })

  ended
}

// Returns what a command prints, and expects it to succeed with no message.
pub fn printed_by(command: Str, input: Str = "") -> Text {
  CommandResult { exit_code, stdout, stderr } = run_command(command, input)
  expect exit_code == 0 and stderr == ""
  stdout
}

// What `replay` prints if nothing is corrected in this line.
pub fn uncorrected(line: Str) -> Text { "After 0 corrections, the screen shows:\n{line}\n" }

pub fn failure(exit_code: u8, message: Str) -> CommandResult {
  CommandResult { exit_code, stderr: "typo-table: {message}\n" }
}

fn with_tool(scene: fn()) { Setup {}.run(scene) }

const quoted_typos = "teh -> the 120\nrecieve -> receive 30\nalot -> a lot 20\nadn -> and 15\n"
  + "dont -> don't 10\nwit -> with 5\n"

fn check_in_quotes(typed: Str, replayed: Str) {
  compiled = """
    Corrected only when the word ends:
      line 1: teh -> the: "tehran" begins with it
      line 6: wit -> with: "with" begins with it

    Kept 6 of 6 typos, in 56 of 2,048 bytes.

    """
  with_tool(() => {
    write_file("typos", quoted_typos)
    write_file("good", "Tehran\nother\n")
    expect run_command("compile typos -g good -o image") == CommandResult { stdout: compiled }
    expect run_command("replay image", input: typed) == CommandResult { stdout: replayed }
  })
}

test "a typo in single quotes is corrected, and the quotes stay" with scenarios {
  typed = "'teh' 'recieve it' 'I saw teh'. 'teh end'\n"
  replayed = """
    1:6: "'teh' " sends 3 backspaces and "he' "
    1:14: "'recieve" sends 3 backspaces and "eive"
    1:31: "teh'." sends 3 backspaces and "he'."
    1:37: "'teh " sends 2 backspaces and "he "
    After 4 corrections, the screen shows:
    'the' 'receive it' 'I saw the'. 'the end'

    """
  check_in_quotes(typed, replayed)
}

test "a typo keeps its capitals in any number of quotes" with scenarios {
  typed = "'Teh', 'TEH' '''Alot''' 'Dont' ('ADN') ''wit''\n"
  replayed = """
    1:6: "'Teh'," sends 3 backspaces and "he',"
    1:13: "'TEH' " sends 3 backspaces and "HE' "
    1:20: "'''Alot" sends 2 backspaces and " lot"
    1:29: "'Dont" sends 0 backspaces and "'t"
    1:36: "'ADN" sends 1 backspace and "ND"
    1:47: "''wit''\\n" sends 2 backspaces and "h''\\n"
    After 6 corrections, the screen shows:
    'The', 'THE' '''A lot''' 'Don't' ('AND') ''with''

    """
  check_in_quotes(typed, replayed)
}

test "an apostrophe inside a word is part of it, and a curly quote is too" with scenarios {
  typed = "teh's 'teh's' l'adn 2'adn 'teh'2 'xadn' ‘adn’\n'tex\u{8}h' x\u{8}'adn's'\n"
  replayed = """
    2:8: "'teh' " sends 3 backspaces and "he' "
    2:14: "'adn" sends 1 backspace and "nd"
    After 2 corrections, the screen shows:
    teh's 'teh's' l'adn 2'adn 'teh'2 'xadn' ‘adn’
    'the' 'and's'

    """
  check_in_quotes(typed, replayed)
}

test "the quotes count toward a word's 30 characters" with scenarios {
  typed = """
    '''''''''''''''''''''''''''adn
    ''''''''''''''''''''''''''''adn
    'teh''''''''''''''''''''''''''.
    'teh'''''''''''''''''''''''''''.

    """
  replayed = """
    1:30: "'''''''''''''''''''''''''''adn" sends 1 backspace and "nd"
    3:31: "'teh''''''''''''''''''''''''''." sends 28 backspaces and "he''''''''''''''''''''''''''."
    After 2 corrections, the screen shows:
    '''''''''''''''''''''''''''and
    ''''''''''''''''''''''''''''adn
    'the''''''''''''''''''''''''''.
    'teh'''''''''''''''''''''''''''.

    """
  check_in_quotes(typed, replayed)
}

test "a starred typo fires in quotes, and one with its own apostrophe doesn't" with scenarios {
  typed = "'natino' ''Statinos'' 'TINO' 'did'nt' 'x2tino' l'natino 'em ''em\n"
  replayed = """
    1:7: "'natino" sends 1 backspace and "on"
    1:18: "''Statino" sends 1 backspace and "on"
    1:27: "'TINO" sends 1 backspace and "ON"
    1:36: "'did'nt" sends 2 backspaces and "n't"
    1:59: "'em" sends 2 backspaces and "them"
    After 5 corrections, the screen shows:
    'nation' ''Stations'' 'TION' 'didn't' 'x2tino' l'natino them ''em

    """
  with_tool(() => {
    write_file("typos", "*tino -> *tion 80\n*'nt -> *n't 20\n'em -> them 5\n")
    write_file("good", "other\n")
    expect run_command("compile typos -g good -o image --quiet") == CommandResult {}
    expect run_command("replay image", input: typed) == CommandResult { stdout: replayed }
  })
}

fn check_screen(list: Str, typed: Str, shown: Str) {
  with_tool(() => {
    write_file("typos", list)
    expect run_command("compile typos -g good -o image").exit_code == 0
    expect run_command("replay image", input: "{typed}\n").stdout.ends_with("shows:\n{shown}\n")
  })
}

test "an intended word's own apostrophe isn't taken for a quote" with scenarios {
  (list, typed, shown) = each(
    ("tis -> 'tis 1", "tis 'tis ''Tis' tis'", "'tis 'tis ''Tis' 'tis'"),
    ("goin -> goin' 1", "goin goin' 'goin'' 'goin", "goin' goin' 'goin'' 'goin'"),
    ("twa -> two 2\ntw4s -> ''twas 1", "twa 'twa ''twas '''twas", "two 'two ''twas '''twas"),
    ("*wa -> *aw 2\ntwsa -> 'twas 1", "twa 'twas 'swa", "taw 'twas 'saw"),
  )

  check_screen(list, typed, shown)
}

test "a kept typo with its own apostrophe isn't cut short by one inside it" with scenarios {
  (list, typed, shown) = each(
    ("tw -> to 2\n'twsa -> it was 1", "tw 'twsa ''tw", "to it was ''to"),
    ("e -> a 2\n*'em -> *them 1", "e 'em ''em", "a them ''am"),
    ("em -> me 2\n'em -> them 1", "em 'em ''em", "me them ''me"),
    ("tw -> to 2\n'twsa -> é 1", "'twsa", "'tosa"),
  )

  check_screen(list, typed, shown)
}

test "an image from before quotes were left out still corrects just what it did" with scenarios {
  stdout = """
    1:3: "tis" sends 2 backspaces and "'tis"
    After 1 correction, the screen shows:
    'tis 'tis

    """
  with_tool(() => {
    write_file("image", [u8(0), 10, 0, 6, 0x80, '\'', 0xc9, 0x13, 0x63, 0])
    expect run_command("replay image", input: "tis 'tis\n") == CommandResult { stdout }
  })
}

test "an option that takes one value is refused if it has two" with scenarios {
  (option, value) = each(("--out", "other"), ("--budget", "99"))
  with_tool(() => {
    expect run_command("compile typos -g good -o image -b 24 {option} {value}")
      == failure(2, "{option} was given twice (see --help)")
    expect read_file("image") is none and read_file("other") is none
  })
}

test "compile saves nothing if its input is wrong" with scenarios {
  with_tool(() => {
    write_file("bad", "teh -> the 1\nhte the 1\n")
    write_file("utf16", [u8(0xff), 0xfe, 'a', 0])
    expect run_command("compile bad -g good -o image")
      == failure(1, "bad:2: expected TYPO -> CORRECTION FREQUENCY, as in: teh -> the 120")
    expect run_command("compile typos -g x -o image") == failure(2, "\"x\": no such file or folder")
    expect run_command("compile typos -g utf16 -o image").exit_code == 2
    expect run_command("compile typos -o image").exit_code == 2
    expect run_command("compile typos -g good -o image -b 3").exit_code == 2
    expect run_command("compile typos -g good -o image -b 65536").exit_code == 2
    expect read_file("image") is none
  })
}

test "compile won't overwrite an input, and reports an image that it can't save" with scenarios {
  with_tool(() => {
    expect run_command("compile typos -g good -o ./typos")
      == failure(2, "--out would overwrite typos")
    expect run_command("compile typos -g good -o good") == failure(2, "--out would overwrite good")
    write_file("names", "")
    expect run_command("compile typos -g names -g good -g names -o good")
      == failure(2, "--out would overwrite good")
    expect read_file("typos") == usual_typos
    expect run_command("compile typos -g good -o missing/image").exit_code == 3
  })
}

test "whatever fails, the image is the old one or the new one" with scenarios {
  with_tool(() => {
    expect run_command("compile typos -g good -o image -b 24").exit_code == 0
    check_all_or_nothing("compile typos -g good -o image")
  })
}

test "two compiles at once act as if one ran after the other" with scenarios {
  with_tool(() => {
    check_concurrent("compile typos -g good -o image", "compile typos -g good -o image -b 24")
  })
}

test "replay shows the backspaces and letters that the keyboard sends" with scenarios {
  stdout = """
    1:4: "Teh " sends 2 backspaces and "he "
    1:9: "wierd" sends 3 backspaces and "eird"
    2:7: "untill" sends 0 backspaces
    2:12: "teh\\"" sends 2 backspaces and "he\\""
    2:16: "teh\\n" sends 2 backspaces and "he\\n"
    After 5 corrections, the screen shows:
    The weird form in Tehran
    "until the"the

    """
  typed = "Teh wierd form in Tehran\n\"untill teh\"teh\n"
  with_tool(() => {
    write_file("typos", usual_typos + "untill -> until 1")
    write_file("keys", typed)
    expect run_command("compile typos -g good -o image").exit_code == 0
    expect run_command("replay image", input: typed) == CommandResult { stdout }
    expect run_command("replay image keys") == CommandResult { stdout }
    expect run_command("replay image", input: "form")
      == CommandResult { stdout: "After 0 corrections, the screen shows:\nform\n" }
  })
}

test "replay refuses what isn't an image" with scenarios {
  with_tool(() => {
    expect run_command("replay typos good")
      == failure(1, "typos: not a typo table, or damaged at byte 0")
    write_file("image", [u8(0), 5, 0, 4, 0xff])
    expect run_command("replay image good")
      == failure(1, "image: not a typo table, or damaged at byte 4")
    expect run_command("replay x good") == failure(2, "\"x\": no such file or folder")
  })
}

test "export prints the image as a C array" with scenarios {
  stdout = """
    // Made by typo-table, for typo_fix.c.
    static const uint8_t typo_table[14] TYPO_TABLE_STORAGE = \{
        0x00, 0x0e, 0x00, 0x07, 0x82, 0x68, 0x65, 0x00, 0x01, 0x02, 0x03, 0x04,
        0x61, 0x00,
    };

    """
  with_tool(() => {
    write_file("image", [u8(0), 14, 0, 7, 0x82, 'h', 'e', 0, 1, 2, 3, 4, 0x61, 0])
    expect run_command("export image") == CommandResult { stdout }
    expect run_command("export typos")
      == failure(1, "typos: not a typo table, or damaged at byte 0")
  })
}
