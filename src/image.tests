// Corrects "teh" once its word has ended, and "wierd" and "recieve" at their last letters.
const by_hand: List<u8> = [
  0, 32, 0, 10,
  0x82, 'h', 'e',             // Fix 0 cuts two keys.
  0x82, 'e', 'i',             // So does fix 1.
  0b001_00011, 5,             // If the key is d:
  0b1_10001_00, 0b100_01000,  // r e i
  0b000_10110,                // w
  0b011_00010, 1,             // A tail of two keys, and fix 1.
  0b010_00100, 0, 7,          // If the key is e:
  0b1_10101_00, 0b100_01000,  // v e i
  0b1_00010_00, 0b100_10001,  // c e r
  0b011_00010, 0x80, 1,       // The same, with the number in its long form.
  0b000_11011,                // A word break
  0b1_00111_00, 0b100_10011,  // h e t
  0b011_00001, 0,             // A tail of one key, and fix 0.
]

fn found_in(bytes: [u8], typed: Str) -> (Int, Int, Int, Text)? {
  image = Image.new(bytes)
  found = try image.find(typed.bytes.reversed())
  (found.size, found.tail, found.cut, found.letters.utf8_lossy())
}

test "each kind of node, in an image that's worked by hand" {
  expect found_in(by_hand, " wierd") == (5, 2, 2, "ei")
  expect found_in(by_hand, "to Recieve") == (7, 2, 2, "ei")
  expect found_in(by_hand, "(teh)") == (4, 1, 2, "he")
  expect found_in(by_hand, each(" teh", "wierd", " awierd", " 2wierd", " weird", "")) is none
}

test "an image with no typos finds nothing" { expect found_in([0, 4, 0, 4], " teh ") is none }

test "an image that's cut short or has grown is refused" {
  expect Image.new(by_hand[..each(0..by_hand.size)]) fails Damaged { offset: 0 }
  expect Image.new(by_hand + [0]) fails Damaged { offset: 0 }
  expect Image.new([0, 4, 0, each(3, 5)]) fails Damaged { offset: 2 }
}

fn with_byte(at: Int, byte: u8) -> List<u8> {
  var bytes = copy by_hand
  bytes[at] = byte
  bytes
}

test "damage is reported when a lookup reaches it" {
  expect found_in(with_byte(11, 200), " teh ") fails Damaged { offset: 212 }
  expect found_in(with_byte(16, 2), " wierd") fails Damaged { offset: 15 }    // No such fix
  expect found_in(with_byte(7, 0x84), " wierd") fails Damaged { offset: 15 }  // Too long a cut
  expect found_in(with_byte(14, keys.word_break), "a  ierd") fails Damaged { offset: 15 }
  expect found_in(with_byte(8, '\n'), " wierd") fails Damaged { offset: 15 }
}

// Corrects "*tino" except in "latino", and "tino" itself in another way. Every byte is a literal,
// or the formatter would give each a line of its own.
const starred_by_hand: List<u8> = [
  0, 30, 0, 9,
  0x82, 'o', 'n',             // Fix 0 cuts two keys.
  0x81, 'y',                  // Fix 1 cuts one.
  0b000_11100, 0, 19, 0, 25,  // The starred mark, and the offsets of the last two tries
  0b1_01110_01, 0b101_01000,  // Starred: o n i
  0b000_10011,                // t
  0b011_00000, 0,             // No tail, and fix 0.
  0b1_01110_01, 0b101_01000,  // Spared: o n i
  0b000_10011,                // t
  0b000_00000,                // a
  0b000_01011,                // l
  0b011_00000,                // A spared word's leaf has no number.
  0b1_01110_01, 0b101_01000,  // Plain: o n i
  0b000_10011,                // t
  0b011_00000, 1,             // No tail, and fix 1.
]

test "a starred typo is found after any letters, and the match spans the word" {
  expect found_in(starred_by_hand, "a Natino") == (6, 0, 2, "on")
  expect found_in(starred_by_hand, " relatino") == (8, 0, 2, "on")
  expect found_in(starred_by_hand, " atino") == (5, 0, 2, "on")
  expect found_in(starred_by_hand, " {"a".repeat(26)}tino") == (30, 0, 2, "on")
  expect found_in(starred_by_hand, " {"a".repeat(27)}tino") is none
  expect found_in(starred_by_hand, each("natino", " x2tino", " my_natino", " 'natino")) is none
}

test "a spared word and a plain typo come before a starred typo" {
  expect found_in(starred_by_hand, " Latino") is none
  expect found_in(starred_by_hand, " tino") == (4, 0, 1, "y")
}

test "an image whose tries are out of order or out of reach is refused" {
  (at, byte) = each((11, 14), (11, 26), (13, 31))
  var bytes = copy starred_by_hand
  bytes[at] = u8(byte)
  expect Image.new(bytes) fails Damaged { offset: 9 }
  expect Image.new([0, 7, 0, 4, starred_mark, 0, 7]) fails Damaged { offset: 4 }
}

// Takes an image from before quotes, flips its size, and adds exceptions after its fixes.
fn with_exceptions(unflipped: [u8], exceptions: [u8]) -> List<u8> {
  var bytes = List<u8>()
  bytes.put_be16(~u16(unflipped.size + exceptions.size))
  bytes.put_be16(u16(unflipped[3] + exceptions.size))
  bytes + unflipped[4..unflipped[3]] + exceptions + unflipped[unflipped[3]..]
}

fn found_in_quotes(bytes: [u8], typed: Str) -> (Int, Int, Int, Text)? {
  image = Image.new(bytes)
  found = try image.find_in_quotes(typed.bytes.reversed())
  (found.size, found.tail, found.cut, found.letters.utf8_lossy())
}

test "a match spans the quotes, and has the closing ones in its tail" {
  bytes = with_exceptions(by_hand, [])
  expect found_in_quotes(bytes, " ''Wierd") == (7, 2, 2, "ei")
  expect found_in_quotes(bytes, "('teh)") == (5, 1, 2, "he")
  expect found_in_quotes(bytes, " teh''.") == (6, 3, 2, "he")
  expect found_in_quotes(with_exceptions(starred_by_hand, []), " 'natino") == (7, 0, 2, "on")
}

test "only quotes at a word's ends are left out" {
  typed = each(" l'wierd", " 2'wierd", "'wierd", " 'wierd'", " 'teh'", " teh's ", " '' ", " ", "")
  expect found_in_quotes(with_exceptions(by_hand, []), typed) is none
}

test "the quotes count toward 30 characters, and the key that ends the word doesn't" {
  bytes = with_exceptions(by_hand, [])
  expect found_in_quotes(bytes, " {"'".repeat(25)}wierd") == (30, 2, 2, "ei")
  expect found_in_quotes(bytes, " {"'".repeat(26)}wierd") is none
  expect found_in_quotes(bytes, " 'teh{"'".repeat(26)} ") == (31, 27, 2, "he")
  expect found_in_quotes(bytes, " 'teh{"'".repeat(27)} ") is none
}

test "exceptions, worked by hand" {
  wierd: List<u8> = [0b111_00010, 0, 3, 17, 4, 8, 22, keys.word_break]
  teh: List<u8> = [0b110_00001, 2, keys.word_break, 7, 4, 19, keys.word_break]
  bytes = with_exceptions(by_hand, wierd + teh)
  expect found_in_quotes(bytes, each(" ''wierd", " 'teh'' ", " ''TEH'''.")) is none
  expect found_in_quotes(bytes, each(" 'wierd", " '''wierd", " ''recieve", " 'teh' ", " teh'' "))
    is not none
  expect found_in(bytes, " wierd") == (5, 2, 2, "ei")
}

test "an image from before quotes finds nothing inside them, since it has no exceptions" {
  expect found_in_quotes(by_hand, each(" 'wierd", " 'teh' ")) is none
}

test "an image with a flipped size is refused if it's cut short or has grown" {
  bytes = with_exceptions(by_hand, [])
  expect Image.new(bytes[..each(0..bytes.size)]) fails Damaged { offset: 0 }
  expect Image.new(bytes + [0]) fails Damaged { offset: 0 }
}
