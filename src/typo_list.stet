// Reads the list of typos, which has a line such as `teh -> the 120` for each.

must not panic

import ./hidden
import ./lines { lines_of }

// `typo` is in small letters. Whether a table can hold it is decided later, so that it's listed
// with the other dropped typos. A starred line's two stars are in neither text.
pub data Entry { line: Int, is_starred: Bool = false, typo: Text, intended: Text, frequency: Int }
  where frequency >= 0
    and not typo.is_empty()
    and typo.bytes.all(key => key is not 'A'..='Z')
    and not (is_starred and intended.is_empty())

// What the line has before its typo, and before its correction.
pub fn Entry.star(self) -> Str {
  if @is_starred { "*" } else { "" }
}

// Two lines have the same typo if this is the same, so `*tino` and `tino` are different typos.
pub fn Entry.key(self) -> (Bool, Str) { (@is_starred, @typo) }

pub type Problem = wrong_shape | bad_frequency | late_comment | wrong_stars | hidden(Char)

pub fn Problem.message(self) -> Text {
  match self {
    :wrong_shape => "expected TYPO -> CORRECTION FREQUENCY, as in: teh -> the 120"
    :bad_frequency => "expected the line to end with a frequency, a whole number from 0 to 2^63 - 1"
    :late_comment =>
      "a # after a digit or the first word looks like a comment: give it its own line"
    :wrong_stars => "expected *TYPO -> *CORRECTION FREQUENCY, as in: *tino -> *tion 80"
    :hidden(character) => hidden.explain(character)
  }
}

pub data InvalidLine { line: Int, problem: Problem }

// Skips blank lines, and lines that begin with #.
pub fn parse(text: Str) -> List<Entry> fails InvalidLine {
  // Every other line has an entry, so no typo goes missing before it gets a verdict.
  spec lines = lines_of(text.trim_prefix("\u{feff}"))
  claim if succeeds {
    result.map(entry => entry.line - 1)
      == range_list(0, lines.size).filter(index => has_typo(lines[index]))
  }

  claim if succeeds {
    every entry in result { entry.is_starred or hidden.is_read_as_seen(entry.intended) }
  }

  // `lines_of` drops a byte-order mark too, but only one. A tool that adds a mark to a file that
  // has one leaves two, and the second would spoil the first line.
  var entries = List<Entry>()
  for index, untrimmed in lines_of(text.trim_prefix("\u{feff}")) {
    content = untrimmed.trim()
    if content.is_empty() or content.starts_with("#") { continue }
    line = index + 1
    entries.push(parse_entry(content, line) catch problem { fail InvalidLine { line, problem } })
  }

  entries
}

spec fn has_typo(line: [u8]) -> Bool { line.trim().first() is some(first) and first != '#' }

fn parse_entry(content: Str, line: Int) -> Entry fails Problem {
  (written, some(rest)) = content.cut_text("->") else fail :wrong_shape
  if has_comment(rest) { fail :late_comment }
  var words = rest.words().list()
  digits = words.pop() else fail :wrong_shape
  if written.is_blank() or rest.contains("->") { fail :wrong_shape }
  frequency = digits.parse_digits(10) else fail :bad_frequency
  if words.is_empty() { fail :wrong_shape }
  entry = take_off_stars(Entry {
    line,
    typo: written.trim().lower_ascii(),
    intended: words.join(" "),
    frequency,
  })

  // A plain line's intended words are protected as good words are, even if it's dropped.
  if not entry.is_starred and hidden.first_in(entry.intended) is some(found) {
    fail :hidden(found.character)
  }

  entry
}

// A star before the typo makes the line a starred one, and then the correction needs one too.
fn take_off_stars(take written: Entry) -> Entry fails Problem {
  require not written.is_starred
  spec star = if (old written).typo[0] == '*' { "*".bytes } else { "".bytes }
  claim if succeeds {
    result.is_starred == (star.size > 0)
      and star + result.typo.bytes == (old written).typo.bytes
      and star + result.intended.bytes == (old written).intended.bytes
  }

  typo = written.typo.strip_prefix("*") else return written
  intended = written.intended.strip_prefix("*") else fail :wrong_stars
  if typo.is_empty() or intended.is_empty() { fail :wrong_stars }
  Entry { ..written, is_starred: true, typo, intended }
}

// Whether a # comes anywhere after a digit or the first word. Otherwise "the 120 # was 80" would be
// read as a long correction with a frequency of 80.
fn has_comment(rest: Str) -> Bool {
  (before_last, some(_)) = rest.trim_start().cut_last('#') else return false
  before_last.bytes.any(key => key.is_digit() or key.is_space())
}
