// Types a text on a keyboard, and keeps track of what the computer's screen would show.

import ./image { Image }
import ./keyboard { Correction, Keyboard }

// `line` and `column` say which key of the input set off the correction, counting from 1.
pub data Event { line: Int, column: Int, correction: Correction }
pub data Replay { events: List<Event>, screen: Text }

// Each character is one key. BS and DEL are the backspace key.
pub fn replay(table: Image, typed: Str) -> Replay {
  var board = Keyboard.new(), events = List<Event>(), screen = ""
  var line = 1, column = 1
  for key in typed.chars {
    if key is '\u{8}' | '\u{7f}' {
      board.backspace()
      _ = screen.pop()
    } else if board.press(table, key_byte(key)) is some(correction) {
      for _ in 0..correction.backspaces { _ = screen.pop() }
      screen.add(correction.letters.utf8() else panic("a correction is ASCII"))
      events.push(Event { line, column, correction })
    } else {
      screen.push_char(key)
    }

    (line, column) = if key == '\n' { (line + 1, 1) } else { (line, column + 1) }
  }

  Replay { events, screen }
}

// The keys outside ASCII are all alike to the table, so one byte can stand for any of them.
fn key_byte(key: Char) -> u8 {
  if Int(key) < 0x80 { u8(Int(key)) } else { 0x80 }
}
