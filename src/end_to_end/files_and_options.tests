// What `compile` refuses on its command line, and how it saves the image.
import server/scenarios {
  check_all_or_nothing, check_concurrent, read_file, run_command, write_file,
}
import /src/main { Setup, failure, usual_good, usual_typos }

test "an option that takes one value is refused if it has two" with scenarios {
  (option, value) = each(("--out", "other"), ("--budget", "99"))
  Setup {}.run(() => {
    expect run_command("compile typos -g good -o image -b 24 {option} {value}")
      == failure(2, "{option} was given twice (see --help)")
    expect read_file("image") is none and read_file("other") is none
  })
}

test "compile saves nothing if its input is wrong" with scenarios {
  Setup {}.run(() => {
    write_file("bad", "teh -> the 1\nhte the 1\n")
    write_file("utf16", [u8(0xff), 0xfe, 'a', 0])
    expect run_command("compile bad -g good -o image")
      == failure(1, "bad:2: expected TYPO -> CORRECTION FREQUENCY, as in: teh -> the 120")
    expect run_command("compile typos -g x -o image") == failure(2, "\"x\": no such file or folder")
    expect run_command("compile typos -g utf16 -o image").exit_code == 2
    expect run_command("compile typos -o image").exit_code == 2
    expect run_command("compile typos -g good -o image -b 3").exit_code == 2
    expect run_command("compile typos -g good -o image -b 65536").exit_code == 2
    expect read_file("image") is none
  })
}

test "compile won't overwrite an input, and reports an image that it can't save" with scenarios {
  Setup {}.run(() => {
    expect run_command("compile typos -g good -o ./typos")
      == failure(2, "--out would overwrite typos")
    expect run_command("compile typos -g good -o good") == failure(2, "--out would overwrite good")
    write_file("names", "")
    expect run_command("compile typos -g names -g good -g names -o good")
      == failure(2, "--out would overwrite good")
    expect read_file("typos") == usual_typos and read_file("good") == usual_good
    expect run_command("compile typos -g good -o missing/image").exit_code == 3
  })
}

test "whatever fails, the image is the old one or the new one" with scenarios {
  Setup { options: "-b 24" }.after_compile(_ => {
    check_all_or_nothing("compile typos -g good -o image")
  })
}

test "two compiles at once act as if one ran after the other" with scenarios {
  Setup {}.run(() => {
    check_concurrent("compile typos -g good -o image", "compile typos -g good -o image -b 24")
  })
}
