// Types a text on a keyboard, and keeps track of what the computer's screen would show.

import ./image { Image }
import ./keyboard { Correction, Keyboard }
import ./keys

// `line` and `column` say which key of the input set off the correction, counting from 1.
pub data Event { line: Int, column: Int, correction: Correction }
pub data Replay { events: List<Event>, screen: Text }

// A keyboard, and the screen that it types on.
pub type Desk { pub readonly board: Keyboard, pub readonly screen: Text }
  claim is_on_screen(@board.history(), @screen.chars.remaining())

// Whether the screen ends with the keys that a keyboard remembers. The oldest of them may be a word
// break that only stands for the start of a word.
spec fn is_on_screen(history: [u8], screen: [Char]) -> Bool {
  every age, key in history {
    (age < screen.size and key == key_byte(screen[screen.size - 1 - age]))
      or (age == history.size - 1 and keys.ends_word(key))
  }
}

pub spec fn Desk.is_at_word_start(self) -> Bool {
  @board.history().first() is some(key) and keys.ends_word(key)
}

pub fn Desk.new() -> Desk {
  claim result.is_at_word_start()

  Desk { board: Keyboard.new(), screen: "" }
}

pub fn Desk.press(edit self, table: Image, key: Char) -> Correction? {
  // Whatever is in the image, a correction only erases keys of the word that's being typed.
  spec before = (old @screen).chars.remaining()
  claim if succeeds and result is some(sent) {
    sent.backspaces <= before.size
      and every erased in before[before.size - sent.backspaces..] {
        not keys.ends_word(key_byte(erased))
      }
      and before[..before.size - sent.backspaces].is_prefix_of(@screen.chars.remaining())
  }

  claim if succeeds and result is none {
    @board.history() == (old @board).history_with(key_byte(key))
  }

  claim if keys.ends_word(key_byte(key)) { @is_at_word_start() }

  // The screen shows what was sent.
  spec shown = (old @screen).bytes
  claim if succeeds and result is none { @screen.bytes == shown + "{key}".bytes }
  claim if succeeds and result is some(sent) and ends_in_ascii(shown, sent.backspaces) {
    @screen.bytes == shown[..shown.size - sent.backspaces] + sent.letters
  }

  sent = @board.press(table, key_byte(key)) catch damage {
    @screen.push_char(key)
    fail damage
  }

  if sent is some(correction) {
    for _erased in 0..correction.backspaces {
      invariant @screen.chars.remaining() == before[..before.size - _erased]
      invariant if ends_in_ascii(shown, correction.backspaces) {
        @screen.bytes == shown[..shown.size - _erased]
      }

      _ = @screen.pop()
    }

    @screen.add(correction.letters.utf8() else panic("a correction is ASCII"))
  } else {
    @screen.push_char(key)
  }

  sent
}

pub spec fn ends_in_ascii(text: [u8], count: Int) -> Bool {
  0 <= count <= text.size and every at in text.size - count..text.size { text[at] < 0x80 }
}

pub fn Desk.backspace(edit self) {
  @board.backspace()
  _ = @screen.pop()
}

// Each character is one key. BS and DEL are the backspace key.
pub fn replay(table: Image, typed: Str) -> Replay {
  var desk = Desk.new(), events = List<Event>(), line = 1, column = 1
  for key in typed.chars {
    if key is '\u{8}' | '\u{7f}' {
      desk.backspace()
    } else if desk.press(table, key) is some(correction) {
      events.push(Event { line, column, correction })
    }

    (line, column) = if key == '\n' { (line + 1, 1) } else { (line, column + 1) }
  }

  Replay { events, screen: take desk.screen }
}

// The keys outside ASCII are all alike to the table, so one byte can stand for any of them.
pub fn key_byte(key: Char) -> u8 {
  if Int(key) < 0x80 { u8(Int(key)) } else { 0x80 }
}
