// The command line: reads the files, runs a command, and turns each failure into an exit code.
import cli
import io
import system
import ./c_header
import ./compiler { Budget }
import ./hidden
import ./image { Damaged, Image }
import ./replay
import ./report
import ./typo_list
import ./word_list { WordList }

// Compiles a typist's usual mistakes into a table that keyboard firmware can check after every key.
type Command =
  | compile(typos: cli.File, Compile)         // build an image from lines such as "teh -> the 120"
  | replay(image: cli.File, keys: cli.File?)  // type a file or standard input, and show what's sent
  | export(image: cli.File)                   // print an image as a C header

data Compile {
  good: Files,            // the words that must never be corrected
  out: cli.File,          // where to save the image
  budget: Budget = 2048,  // the most bytes that the image may take
  quiet: Bool,            // leave out the line of totals
}

type Files = List<cli.File> where it.size > 0

Command is cli.Cli

Compile is cli.Cli {
  good as "-g --good FILE", out as "-o --out IMAGE", budget as "-b --budget BYTES"
}

// Each case holds the message for the user.
type Failure = invalid_input(Text) | cannot_start(Text) | write_failed(Text)

// Only `compile` writes a file.
claim never uses files except [files.read, compile]

fn compile(typos: cli.File, options: Compile) {
  // Whatever is saved fits in the budget.
  claim before io.save(_, saved) { saved.size <= options.budget }
  claim never uses files except [files.read, io.save]

  // What's saved and what's printed come from one compilation, of the files that were named, and
  // no hidden character has split a good word or an intended one.
  claim compiler.compile.calls.size <= 1
  claim before compiler.compile(entries, good, budget) {
    budget == options.budget
      and every entry in entries { entry.is_starred or hidden.is_read_as_seen(entry.intended) }
      and any read_text(file) returned text {
        file == typos and typo_list.parse(text) returns parsed and parsed == entries
      }
      and any read_texts(named) returned texts {
        named == options.good
          and good == WordList.new(texts.join("\n"))
          and every each in texts { hidden.is_read_as_seen(each) }
      }
  }

  claim before io.save(path, saved) {
    path == options.out.path()
      and any compiler.compile returned compiled { saved == compiled.table.bytes }
  }

  claim if succeeds {
    io.save returned _ and any compiler.compile(entries, _, budget) returned compiled {
      entries.size == compiled.verdicts.size
        and io.printed() == report.of_compilation(entries, compiled, budget, options.quiet).bytes
    }
  }

  typos_text = read_text(typos)
  entries = typo_list.parse(typos_text) catch e {
    fail Failure.invalid_input("{typos.text()}:{e.line}: {e.problem.message()}")
  }

  good_texts = read_texts(options.good)
  refuse_to_overwrite(typos, options.out)
  for file in options.good { refuse_to_overwrite(file, options.out) }
  for index, text in good_texts { refuse_hidden(options.good[index], text) }

  // A file's last line may have no end, and mustn't run into the next file's first.
  compilation = compiler.compile(entries, WordList.new(good_texts.join("\n")), options.budget)
  io.save(options.out.path(), compilation.table.bytes) catch e { fail Failure.write_failed("{e}") }
  print(report.of_compilation(entries, compilation, options.budget, options.quiet))
}

fn replay_keys(image_file: cli.File, keys: cli.File?) {
  table = read_image(image_file)
  typed = if keys is some(file) { read_text(file) } else { read_stdin_text() }
  replayed = replay.replay(table, typed.trim_prefix("\u{feff}")) catch e {
    fail damaged(image_file, e)
  }

  print(report.of_replay(replayed))
}

fn read_image(file: cli.File) -> Image {
  bytes = io.read(file.path(), max_bytes: image.max_size) catch e {
    fail Failure.cannot_start("{e}")
  }

  Image.new(bytes) catch e { fail damaged(file, e) }
}

fn damaged(file: cli.File, damage: Damaged) -> Failure { :invalid_input("{file.text()}: {damage}") }

fn refuse_to_overwrite(input: cli.File, out: cli.File) {
  is_same = io.is_same_file(input.path(), out.path()) catch e { fail Failure.cannot_start("{e}") }
  if is_same {
    fail Failure.cannot_start("--out would overwrite {input.text()}")
  }
}

fn refuse_hidden(file: cli.File, text: Str) {
  if hidden.first_in(text) is some(found) {
    fail Failure.invalid_input("{file.text()}:{found.line}: {hidden.explain(found.character)}")
  }
}

fn read_text(file: cli.File) -> Text {
  io.read_text(file.path()) catch e { fail Failure.cannot_start("{e}") }
}

fn read_texts(named: [cli.File]) -> List<Text> {
  claim if succeeds {
    result.size == named.size and every index, text in result {
      any read_text(file) returned contents { file == named[index] and contents == text }
    }
  }

  var texts = List<Text>()
  for file in named { texts.push(read_text(file)) }
  texts
}

fn read_stdin_text() -> Text {
  bytes = io.read_stdin() catch e { fail Failure.cannot_start("{e}") }
  bytes.into_text() else fail Failure.cannot_start("standard input isn't UTF-8")
}

fn print(text: Str) {
  io.with_stdout(add => add(text)) catch e {
    fail Failure.write_failed("the output is incomplete: {e}")
  }
}

fn run(command: Command) {
  match command {
    :compile(typos, options) => compile(typos, options)
    :replay(image_file, keys) => replay_keys(image_file, keys)
    :export(image_file) => print(c_header.of(read_image(image_file)))
  }
}

fn main() -> u8 {
  command = cli.read<Command>("typo-table", reject_repeats: true) catch e { return cli.report(e) }
  run(command) catch failure {
    (exit_code, message) = match failure {
      :invalid_input(message) => (u8(1), message)
      :cannot_start(message) => (u8(2), message)
      :write_failed(message) => (u8(3), message)
    }

    return io.report(exit_code, "typo-table: {system.unquoted_line(message)}")
  }

  0
}
