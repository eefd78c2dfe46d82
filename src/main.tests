// Runs the real main on a simulated machine, for the tests in end_to_end/.
import server/scenarios { CommandResult, read_file, run_command }

pub const usual_typos = "teh -> the 120\nwierd -> weird 30\nform -> from 20\nthier -> their 10\n"
pub const usual_good = "Tehran\nform\n"

// What's in the files `typos` and `good`, and any more options for compiling them. Each method
// starts on a new machine.
pub data Setup { typos: Text = usual_typos, good: Text = usual_good, options: Text = "" }

// For a test that runs its own commands.
pub fn Setup.run(self, scene: fn()) {
  scenarios.run(main, autostart: false, files: [("typos", @typos), ("good", @good)], scene)
}

// The same, once the lists have been compiled to the file `image`. The scene gets the report.
pub fn Setup.after_compile(self, scene: fn(Str)) {
  @run(() => scene(printed_by("compile typos -g good -o image {@options}")))
}

// Returns what `compile` prints.
pub fn Setup.report(self) -> Text {
  var printed = ""
  @after_compile(report => { printed = report })
  printed
}

// Returns what `replay` prints for these keys.
pub fn Setup.replay(self, typed: Str) -> Text {
  var printed = ""
  @after_compile(_ => { printed = printed_by("replay image", input: typed) })
  printed
}

// Returns what the screen shows after these keys and Enter, without the line end.
pub fn Setup.screen(self, typed: Str) -> Text {
  replayed = @replay("{typed}\n")
  (_, some(shown)) = replayed.cut_text("shows:\n") else panic("replay shows the screen")
  shown.strip_suffix("\n") else panic("Enter was typed last")
}

// Returns how `compile` ends, and expects it to save nothing.
pub fn Setup.refusal(self) -> CommandResult {
  var ended = CommandResult {}
  @run(() => {
    ended = run_command("compile typos -g good -o image {@options}")
    expect read_file("image") is none
  })

  ended
}

// Returns what a command prints, and expects it to succeed with no message.
pub fn printed_by(command: Str, input: Str = "") -> Text {
  CommandResult { exit_code, stdout, stderr } = run_command(command, input)
  expect exit_code == 0 and stderr == ""
  stdout
}

// What `replay` prints if nothing is corrected in this line.
pub fn uncorrected(line: Str) -> Text { "After 0 corrections, the screen shows:\n{line}\n" }

pub fn failure(exit_code: u8, message: Str) -> CommandResult {
  CommandResult { exit_code, stderr: "typo-table: {message}\n" }
}
